import widgets/dialog
import widgets/shortcuts
import widgets/tabs
import widgets/tooltips
import ./bench
import ./commands
import ./game
import ./progress
import ./requesting
import ./rules/archive { Archive }
import ./rules/drafts { Drafts }
import ./rules/saved_words { SavedWords }
import ./speech
import ./views/asking { Asking }
import ./views/bench as bench_view { Bench }
import ./views/help { Steps }
import ./views/stage { Stage }
import ./views/strips { Strips }
import ./views/toolbar { Toolbar }
import ./voice/speaker { Speaker, WebAudio }

with Speaker = WebAudio {}

// No handler can start a case again or strike out a statement unless the player has said yes, or
// find another way to save.
claim before SavedWords.forget { dialog.confirm returned true }
claim before Archive.forget { dialog.confirm returned true }
claim before Drafts.forget { dialog.confirm returned true }
claim before Archive.strike { dialog.confirm returned true }

// Nor can one replace or drop a request without a yes, if that would erase any pieces. The only
// other way to save a request is with a change to its own bench.
claim before requesting.carry_out(requests, change) {
  requests.losses(change).is_empty() or dialog.confirm returned true
}

claim never uses progress.drop_request except [requesting.carry_out]
claim never uses progress.keep_request except [requesting.carry_out, bench.keep]

claim never uses Storage.set except [
  progress.submit,
  progress.submit_statement,
  progress.strike,
  progress.keep_bench,
  progress.keep_request,
  progress.drop_request,
  progress.forget,
  progress.note_opened,
  speech.toggle_mute,
]

view Page() {
  var listener = shortcuts.Listener()

  <div
    class="court"
    on.keydown={
      if event.in_text_field { return }
      if @listener.press(event, commands.all) is some(order) { commands.run(order) }
    }
  >
    <Stage/>
    <main class="desk">
      <Toolbar/>
      if progress.leaves_words_out or progress.leaves_statements_out {
        <p class="alert warning" role="status">
          "Some saved words couldn't be restored, so they've been left out."
        </p>
      }
      <tabs.Panel id="cases" class="case">
        if game.is_past_last_word { <Asking key={game.charge}/> }
        <Bench/>
        <Strips strips={bench.strips}/>
        if game.round < 2 { <Steps/> }
      </tabs.Panel>
    </main>
    <dialog.ConfirmDialog/>
    <tooltips.Tooltips/>
  </div>
}
