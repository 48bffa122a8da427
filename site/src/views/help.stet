import widgets/dialog
import widgets/shortcuts
import ../commands
import ../rules/sound { Sound }
import ./example { Example }

pub view Steps() {
  <ol class="steps" aria-label="The rules">
    <li>
      <h3>"Snip"</h3>
      "Each denial is a strip of sounds. Any run of them makes a piece, even across words or lines. Cutting never uses a strip up."
    </li>
    <li>
      <h3>"Splice"</h3>
      "Join pieces to match the word's sounds, whatever its spelling. Par is the fewest pieces that can do it, and earns a ★."
    </li>
    <li>
      <h3>"Squawk"</h3>
      "The parrot has to say it. Then it denies everything at greater length, which gives you more to cut."
    </li>
  </ol>
}

pub view Help(on.close) {
  <dialog.Dialog class="help" aria-label="Instructions" on.close={on.close()}>
    <header>
      <h2>"How to extract a confession"</h2>
      <button on.click={on.close()}>"Close"</button>
    </header>
    <Steps/>
    <h3>"Cross-examination"</h3>
    <p>
      "Once a case is closed, type up to six words for the parrot to say, or let the court choose one. What you make goes in that case's transcript, where Reuse copies its pieces back to the bench."
    </p>
    <h3>"The sounds"</h3>
    <p>
      "The parrot has an American accent, which it denies. Choose a wanted sound on the bench to ring every tile that has it."
    </p>
    <ul class="sounds">
      for sound in Sound.all {
        <li><code>{sound.name}</code><Example sound={sound}/></li>
      }
    </ul>
    <h3>"Keys"</h3>
    <p>
      "Tab to a strip, move along it with the arrow keys, and press Enter at each end of a run."
    </p>
    <shortcuts.Sheet commands={commands.all}/>
  </dialog.Dialog>
}
