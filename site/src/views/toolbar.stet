// The choice of case, and the buttons that aren't about one word.
import icons { Icon }
import widgets/dialog
import widgets/tabs
import ../game
import ../progress
import ../rules/docket { Charge }
import ../speech
import ./help { Help }

pub view Toolbar() {
  var shows_help = false

  <div class="toolbar">
    <tabs.Tabs
      id="cases"
      aria-label="Cases"
      items={Charge.all}
      selected={game.charge}
      on.select={game.open_case(value)}
    >
      view label(charge) {
        {charge.title}
        <small>"{progress.trial_of(charge).splices.size}/{charge.case().words.size}"</small>
      }
    </tabs.Tabs>
    <div class="tools">
      <Tool
        label="Start this case again"
        disabled={game.trial.splices.is_empty() and not progress.has_statements(game.charge)}
        on.click={await confirm_restart()}
      >
        <Icon name={icons.rotate_ccw}/>
      </Tool>
      <Tool
        label={if speech.is_muted { "Turn the sound on" } else { "Turn the sound off" }}
        on.click={speech.toggle_mute()}
      >
        <Icon name={if speech.is_muted { icons.volume_x } else { icons.volume_2 }}/>
      </Tool>
      <Tool label="How to play" on.click={@shows_help = true}>
        <Icon name={icons.circle_question_mark}/>
      </Tool>
    </div>
    if @shows_help { <Help on.close={@shows_help = false}/> }
  </div>
}

view Tool(label: Str, children: view(), ...button) {
  <button class="ghost icon" aria-label={label} data-tip={label} ...>children()</button>
}

fn confirm_restart() {
  detail = "Your splices for {game.charge.title} will be erased. So will its statements and any open request. The parrot would like that."
  if await dialog.confirm(
    "Start this case again?",
    detail: detail,
    accept: "Erase the tapes",
    is_destructive: true,
  ) {
    game.restart_case()
  }
}
