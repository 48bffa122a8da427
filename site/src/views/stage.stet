// The dock, where the parrot sits and speaks.
import icons { Icon }
import ../bench
import ../game
import ../speech
import ../voice/articulation
import ../voice/tape { Cue }
import ./offcut { Offcut }
import ./parrot { Parrot }
import ./record { Record }
import ./statements { Statements }

pub view Stage() {
  <div class="stage">
    <header class="scene">
      <h1>"The Parrot " <em>"Denies Everything"</em></h1>
      <Bubble/>
      <div class="dock">
        <Parrot gape={gape(speech.cue)} is_ruffled={speech.caption == :outcry}/>
      </div>
    </header>
    <Papers/>
  </div>
}

// In a narrow window, a closed case's papers fold away above the desk, and not below its ten
// strips.
view Papers() {
  var is_unfolded = false
  live is_closed = game.trial.is_closed()

  // They mustn't come between the parrot and a new goal or a success.
  task fold_for_goal {
    restart on bench.goal

    @is_unfolded = false
  }

  task fold_for_success {
    run while bench.verdict == :accepted

    @is_unfolded = false
  }

  // The button that has the focus folds away too.
  fn fold_for_reuse() {
    if @is_unfolded { Window.focus("bench") }
    @is_unfolded = false
  }

  <div class="papers" class.folding={@is_closed} class.unfolded={@is_unfolded}>
    if @is_closed {
      <button
        class="plain fold"
        aria-expanded={@is_unfolded}
        on.click={@is_unfolded = not @is_unfolded}
      >
        "Confession and transcript"
        <Icon name={if @is_unfolded { icons.chevron_up } else { icons.chevron_down }}/>
      </button>
    }
    <div class="sheets">
      <Record/>
      if @is_closed { <Statements on.reuse={fold_for_reuse()}/> }
    </div>
  </div>
}

view Bubble() {
  <div class="bubble">
    match speech.caption else :denial(bench.latest_denial.text) {
      :denial(text) => <p class.brief={text.size < 30}>{text}</p>
      :outcry => <p class="outcry">"Rrawk!"</p>
      :splice(cuts) => <p class="spliced">
        for index, cut in cuts key index {
          <span class="run"><Offcut cut={cut} can_light={index == speech.piece}/></span>
        }
      </p>
    }
  </div>
}

// The first formant rises as a mouth opens, so it serves for the beak too.
fn gape(cue: Cue) -> F64 {
  match cue {
    :speech(sound, _) => (articulation.formants_at_start(sound).0 - 240.0) / 600.0
    :squawk => 1.0
    :join | :pause => 0.0
  }
}
