// The two kinds of help that the player can ask for: hints, and rings round a wanted sound's tiles.
import ./bench
import ./rules/sound { Sound }
import ./rules/splice { Cut }
import ./scrolling

// The first pieces of a splice that makes par, as far as the player has asked to see them.
pub var given: List<Cut> = []
pub live next = bench.solution.get(@given.size)

// The wanted sound whose tiles are ringed on the strips.
pub var ringed: Sound? = none

pub fn give_next() {
  cut = @next else return
  @given.push(cut)
  bench.withdraw_verdict()
  bench.cancel_cut()
  scrolling.to_run(cut)
  scrolling.to_end_of_status(bench.goal)
}

pub fn toggle_rings(sound: Sound) {
  @ringed = if @ringed == sound { none } else { sound }
}

pub fn clear() {
  @given.clear()
  @ringed = none
}
