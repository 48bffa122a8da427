// The bench that's showing: what it's for, the pieces on it, and what came of playing them.
import extra/sortable
import ./progress
import ./rules/docket { Charge }
import ./rules/goal { Goal }
import ./rules/requests { Request }
import ./rules/scissors { Scissors, Spot }
import ./rules/sound { respell }
import ./rules/splice { Cut }
import ./rules/statement { Statement }
import ./rules/transcript { Entry }
import ./scrolling
import ./speech
import ./voice/lines

pub data Piece { key id: Int, cut: Cut, name: Text }

// What came of playing the splice. It lasts until the splice is changed.
pub type Verdict = accepted | rejected

pub var goal =
  Goal.of_round(progress.last_opened, progress.trial_of(progress.last_opened).splices.size)

pub var pieces: List<Piece> = []
pub var blades = Scissors()
pub var verdict: Verdict? = none
var next_piece_id = 0

pub live strips = @goal.strips()
pub live statement: Statement? = if @goal is :statement(asked) { asked } else { none }

// The word or the statement, and a splice that makes it at par. Free splicing has neither.
pub live wanted = @goal.phrase()
pub live solution = @goal.solution()
pub live par = @solution.size

pub live cuts = @pieces.map(piece => piece.cut)
pub live sounds = splice.sounds_of(@strips, @cuts)

// Making a word brings on the next denial at once, though its strip waits for the next word.
pub live has_earned_denial = @verdict == :accepted and @goal is :word(_, _)
live latest_exhibit: Size = if @has_earned_denial { @strips.size } else { @strips.size - 1 }
pub live latest_denial = @goal.charge().case().denials[@latest_exhibit]

// The bench has only pieces of the strips on offer, and its verdict is about those pieces.
tested claim @cuts.all(cut => cut.fits(@strips))
tested claim if @verdict == :accepted { @wanted?.sounds == @sounds }

task restore_first_bench { restore(@goal.charge(), @goal.round()) }

// Brings back the pieces that the player left in this round, and after the last word, any request.
pub fn restore(charge: Charge, round: Size) {
  usual = Goal.of_round(charge, round)
  if usual is :free(_) and progress.request_of(charge) is some(request) {
    show_request(request)
  } else {
    show(usual, progress.cuts_for(usual))
  }
}

pub fn show_request(request: Request) { show(:statement(request.statement), request.cuts) }

// Takes a new wording of the sounds that are already wanted, and any later pieces from another tab.
pub fn update_request(request: Request) {
  @goal = :statement(request.statement)
  if request.cuts != @cuts { replace_pieces(request.cuts) }
}

fn show(chosen: Goal, cuts: [Cut]) {
  @goal = chosen
  cancel_cut()
  replace_pieces(cuts)
}

fn replace_pieces(cuts: [Cut]) {
  withdraw_verdict()
  @pieces.clear()
  for cut in cuts { lay(cut) }
}

fn lay(cut: Cut) {
  name = respell(splice.sounds_of(@strips, [cut]))
  @pieces.push(Piece { id: @next_piece_id, cut, name })
  @next_piece_id += 1
}

pub fn press(spot: Spot) { @blades.press(spot) }
pub fn move_to(spot: Spot) { @blades.move_to(spot) }
pub fn cancel_cut() { @blades = Scissors() }

pub fn click(spot: Spot) {
  if @blades.click(spot) is some(cut) { add_pieces([cut]) }
}

// A drag can end anywhere, so it's the window that hears of it.
task finish_drags {
  loop {
    await Window.wait_for(["pointerup"])
    if @blades.release() is some(cut) { add_pieces([cut]) }
  }
}

task abandon_drags {
  loop {
    await Window.wait_for(["blur", "contextmenu", "pointercancel"])
    @blades.interrupt()
  }
}

pub fn reuse(entry: Entry) {
  // It saves nothing but the bench.
  claim never uses Storage.set except [progress.keep_bench, progress.keep_request]

  if not entry.can_be_cut_in(@goal.round()) { return }
  cancel_cut()
  add_pieces(entry.cuts)

  // In a small window, the bench may be out of sight.
  if @pieces.last() is some(piece) { scrolling.to_piece(piece.id) }
}

fn add_pieces(cuts: [Cut]) {
  for cut in cuts { lay(cut) }

  note_change()
  speech.perform([lines.spliced(@strips, cuts)])
  scrolling.to_last_piece()
}

pub fn move_piece(move: sortable.Move<Int>) {
  move.apply(edit @pieces, piece => piece.id)
  note_change()
}

pub fn remove_piece(id: Int) {
  @pieces.retain(piece => piece.id != id)
  note_change()
}

pub fn clear() {
  @pieces.clear()
  note_change()
  cancel_cut()
}

fn note_change() {
  withdraw_verdict()
  keep(@cuts)
}

fn keep(cuts: [Cut]) {
  match @goal {
    :word(_, _) | :free(_) => progress.keep_bench(@goal.charge(), @goal.round(), cuts)
    :statement(asked) => progress.keep_request(asked, cuts)
  }
}

pub fn play_splice() {
  if @pieces.is_empty() { return }
  cancel_cut()
  var script: List<lines.Line> = [lines.spliced(@strips, @cuts)]
  is_accepted = match @goal {
    // The free bench has no word to make, but a tab that slept still learns of a restart this way.
    :word(_, _) | :free(_) => progress.submit(@goal.charge(), @goal.round(), @cuts)
    :statement(asked) => progress.submit_statement(asked, @cuts)
  }

  if is_accepted {
    @verdict = :accepted
    script += retort()

    // It's on record, so another try at it starts afresh.
    keep([])

    // On a phone, the parrot may have been scrolled out of sight.
    scrolling.to_top()
  } else {
    @verdict = :rejected
    scrolling.to_end_of_status(@goal)
  }

  speech.perform(script)
}

// What the parrot says once it's been caught out.
pub fn retort() -> List<lines.Line> {
  [lines.outcry, lines.denial(@latest_denial, @latest_exhibit)]
}

pub fn withdraw_verdict() { @verdict = none }
