// The dock, where the parrot sits and speaks.
import ../game
import ../speech
import ../voice/articulation
import ../voice/tape { Cue }
import ./offcut { Offcut }
import ./parrot { Parrot }
import ./record { Record }
import ./statements { Statements }

pub view Stage() {
  <div class="stage">
    <header class="scene">
      <h1>"The Parrot " <em>"Denies Everything"</em></h1>
      <Bubble/>
      <div class="dock">
        <Parrot gape={gape(speech.cue)} is_ruffled={speech.caption == :outcry}/>
      </div>
    </header>
    <div class="papers">
      <Record/>
      if game.trial.is_closed() { <Statements/> }
    </div>
  </div>
}

view Bubble() {
  <div class="bubble">
    match speech.caption else :denial(game.latest_denial.text) {
      :denial(text) => <p class.brief={text.size < 30}>{text}</p>
      :outcry => <p class="outcry">"Rrawk!"</p>
      :splice(cuts) => <p class="spliced">
        for index, cut in cuts key index { <span class="run"><Offcut cut={cut}/></span> }
      </p>
    }
  </div>
}

// The first formant rises as a mouth opens, so it serves for the beak too.
fn gape(cue: Cue) -> F64 {
  match cue {
    :speech(sound, _) => (articulation.formants_at_start(sound).0 - 240.0) / 600.0
    :squawk => 1.0
    :join | :pause => 0.0
  }
}
