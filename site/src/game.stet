// The state of play: the word that's asked for, and the splice that's on the bench.
import extra/sortable
import ./progress
import ./rules/docket { Charge }
import ./rules/scissors { Scissors, Spot }
import ./rules/sound { respell }
import ./rules/splice { Cut }
import ./speech
import ./voice/lines

pub data Piece { key id: Int, cut: Cut, name: Text }

// What came of playing the splice. It lasts until the splice is changed.
pub type Verdict = accepted | rejected

// In pixels. A browser stops scrolling at the end, so nothing has to be measured.
const past_the_end = 10_000_000

pub var charge = progress.last_opened
pub var round: Size = progress.trial_of(progress.last_opened).splices.size
pub var pieces: List<Piece> = []
pub var blades = Scissors()
pub var verdict: Verdict? = none

// The first pieces of a splice that makes par, as far as the player has asked to see them.
pub var hints: List<Cut> = []
var next_piece_id = 0

pub live case = @charge.case()
pub live trial = progress.trial_of(@charge)
pub live strips = @case.strips(@round)

// After the last word there's none, and the player can splice whatever they like.
pub live word = @case.words.get(@round)
pub live is_word_made = @round < @trial.splices.size

// A success brings on the next denial at once, though its strip waits for the next word.
pub live latest_denial =
  @case.denials[if @verdict == :accepted { @strips.size } else { @strips.size - 1 }]

pub live next_hint = @case.solutions.get(@round)?.get(@hints.size)
pub live cuts = @pieces.map(piece => piece.cut)
pub live sounds = splice.sounds_of(@strips, @cuts)

// The bench has only pieces of the strips on offer, and its verdict is about those pieces.
tested claim @cuts.all(cut => cut.fits(@strips))
tested claim if @verdict == :accepted { @word?.sounds == @sounds }

pub fn press(spot: Spot) { @blades.press(spot) }
pub fn move_to(spot: Spot) { @blades.move_to(spot) }
pub fn cancel_cut() { @blades = Scissors() }

pub fn click(spot: Spot) {
  if @blades.click(spot) is some(cut) { add_piece(cut) }
}

// A drag can end anywhere, so it's the window that hears of it.
task finish_drags {
  loop {
    await Window.wait_for(["pointerup"])
    if @blades.release() is some(cut) { add_piece(cut) }
  }
}

task abandon_drags {
  loop {
    await Window.wait_for(["blur", "contextmenu", "pointercancel"])
    @blades.interrupt()
  }
}

fn add_piece(cut: Cut) {
  lay_on_bench(cut)
  note_change()
  speech.perform([lines.spliced(@strips, [cut])])

  // The new piece is the last. Scrolling it into view by its id could scroll the page too.
  Window.scroll("pieces", 0, past_the_end)
}

fn lay_on_bench(cut: Cut) {
  name = respell(splice.sounds_of(@strips, [cut]))
  @pieces.push(Piece { id: @next_piece_id, cut, name })
  @next_piece_id += 1
}

pub fn move_piece(move: sortable.Move<Int>) {
  move.apply(edit @pieces, piece => piece.id)
  note_change()
}

pub fn remove_piece(id: Int) {
  @pieces.retain(piece => piece.id != id)
  note_change()
}

pub fn clear_bench() {
  @pieces.clear()
  note_change()
  cancel_cut()
}

fn note_change() {
  @verdict = none
  progress.keep_bench(@charge, @round, @cuts)
}

// Brings back the pieces that the player left on this word's bench.
fn restore_bench() {
  @pieces.clear()
  for cut in progress.bench_of(@charge, @round) {
    if cut.fits(@strips) { lay_on_bench(cut) }
  }
}

task restore_first_bench { restore_bench() }

pub fn play_splice() {
  if @pieces.is_empty() { return }
  cancel_cut()
  var script: List<lines.Line> = [lines.spliced(@strips, @cuts)]
  if progress.submit(@charge, @round, @cuts) {
    @verdict = :accepted
    script += [lines.outcry, lines.denial(@latest_denial, @strips.size)]

    // The word is on record, so another try at it starts afresh.
    progress.keep_bench(@charge, @round, [])

    // On a phone, the parrot may have been scrolled out of sight.
    Window.scroll("html", 0, 0)
  } else {
    @verdict = :rejected
  }

  speech.perform(script)
}

pub fn show_hint() {
  cut = @next_hint else return
  @hints.push(cut)
  @verdict = none
  cancel_cut()
  Window.scroll_into_view("sound-{cut.strip}-{cut.from}")
}

// Goes to the first word that hasn't been made, or else to the ending.
pub fn move_on() {
  if not @is_word_made { return }
  open_round(@trial.splices.size)
  if @word is none {
    speech.perform(
      lines.confession(@trial) + [lines.outcry, lines.denial(@latest_denial, @strips.size - 1)]
    )
  }
}

// Choosing the word that's already open does nothing, unless it has just been made.
pub fn choose_round(number: Size) {
  if number != @round or @verdict == :accepted { open_round(number) }
}

fn open_round(number: Size) {
  @round = number
  @hints.clear()
  @verdict = none
  cancel_cut()
  restore_bench()
  Window.scroll("html", 0, 0)
}

pub fn open_case(chosen: Charge) {
  if chosen == @charge { return }
  speech.hush()
  @charge = chosen
  progress.note_opened(chosen)
  open_round(@trial.splices.size)
}

pub fn restart_case() {
  speech.hush()
  progress.forget(@charge)
  open_round(0)
}

// Another tab can start the case again, which takes back what has been earned in this one.
task follow_restarts {
  run while @round > @trial.splices.size or (@verdict == :accepted and not @is_word_made)

  open_round(@trial.splices.size)
}
