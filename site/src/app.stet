import widgets/dialog
import widgets/tabs
import widgets/tooltips
import ./game
import ./views/bench { Bench }
import ./views/stage { Stage }
import ./views/strips { Strips }
import ./views/toolbar { Toolbar }
import ./voice/speaker { Speaker, WebAudio }

with Speaker = WebAudio {}

view Page() {
  <div class="court">
    <Stage/>
    <main class="desk">
      <Toolbar/>
      <tabs.Panel id="cases" class="case">
        <Bench/>
        <Strips strips={game.strips}/>
      </tabs.Panel>
    </main>
    <dialog.ConfirmDialog/>
    <tooltips.Tooltips/>
  </div>
}
