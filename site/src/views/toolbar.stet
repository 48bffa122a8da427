// The choice of case, and the buttons that aren't about one word.
import icons { Icon }
import widgets/dialog
import widgets/tabs
import ../game
import ../progress
import ../rules/docket { Charge }
import ../speech
import ./help { Help }
import ./icon_button { IconButton }

pub view Toolbar() {
  var shows_help = false

  <div class="toolbar">
    <tabs.Tabs
      id="cases"
      aria-label="Cases"
      items={Charge.all}
      selected={game.charge}
      on.select={game.open_case(value)}
    >
      view label(charge) {
        {charge.title}
        <small>"{progress.trial_of(charge).splices.size}/{charge.case().words.size}"</small>
      }
    </tabs.Tabs>
    <div class="tools">
      <IconButton
        label="Start this case again"
        disabled={game.trial.splices.is_empty() and not progress.has_statements(game.charge)}
        on.click={await confirm_restart()}
      >
        <Icon name={icons.rotate_ccw}/>
      </IconButton>
      <IconButton
        label={if speech.is_muted { "Turn the sound on" } else { "Turn the sound off" }}
        on.click={speech.toggle_mute()}
      >
        <Icon name={if speech.is_muted { icons.volume_x } else { icons.volume_2 }}/>
      </IconButton>
      <IconButton label="How to play" on.click={@shows_help = true}>
        <Icon name={icons.circle_question_mark}/>
      </IconButton>
    </div>
    if @shows_help { <Help on.close={@shows_help = false}/> }
  </div>
}

fn confirm_restart() {
  detail = "Your splices for {game.charge.title} will be erased. So will its statements and any open request. The parrot would like that."
  if await dialog.confirm(
    "Start this case again?",
    detail: detail,
    accept: "Erase the tapes",
    is_destructive: true,
  ) {
    game.restart_case()
  }
}
