// The choice of case, and the buttons that aren't about one word.
import icons { Icon }
import widgets/dialog
import widgets/tabs
import ../game
import ../progress
import ../rules/docket { Charge }

pub view Toolbar() {
  <div class="toolbar">
    <tabs.Tabs
      id="cases"
      aria-label="Cases"
      items={Charge.all}
      selected={game.charge}
      on.select={game.open_case(value)}
    >
      view label(charge) {
        {charge.title}
        <small>"{progress.trial_of(charge).splices.size}/{charge.case().words.size}"</small>
      }
    </tabs.Tabs>
    <div class="tools">
      <button
        class="ghost icon"
        aria-label="Start this case again"
        data-tip="Start this case again"
        disabled={game.trial.splices.is_empty()}
        on.click={await confirm_restart()}
      >
        <Icon name={icons.rotate_ccw}/>
      </button>
    </div>
  </div>
}

fn confirm_restart() {
  detail = "Your splices for {game.charge.title} will be erased. The parrot would like that."
  if await dialog.confirm(
    "Start this case again?",
    detail: detail,
    accept: "Erase the tapes",
    is_destructive: true,
  ) {
    game.restart_case()
  }
}
