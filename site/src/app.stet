import ./game
import ./views/bench { Bench }
import ./views/stage { Stage }
import ./views/strips { Strips }
import ./voice/speaker { Speaker, WebAudio }

with Speaker = WebAudio {}

view Page() {
  <div class="court">
    <Stage/>
    <main class="desk">
      <Bench/>
      <Strips strips={game.strips}/>
    </main>
  </div>
}
