// The dock, where the parrot sits and speaks.
import ./parrot { Parrot }

pub view Stage() {
  <header class="stage">
    <h1>"The Parrot " <em>"Denies Everything"</em></h1>
    <p class="bubble">"I cannot talk."</p>
    <div class="dock"><Parrot gape={0.0} is_ruffled={false}/></div>
  </header>
}
