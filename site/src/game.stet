// The state of play: the word or statement that's asked for, and the splice that's on the bench.
import extra/sortable
import widgets/dialog
import ./progress
import ./rules/docket { Charge }
import ./rules/goal { Goal }
import ./rules/requests { Change, Request, Requests }
import ./rules/ruling
import ./rules/scissors { Scissors, Spot }
import ./rules/sound { Sound, respell }
import ./rules/splice { Cut }
import ./rules/statement { Statement }
import ./rules/transcript { Entry }
import ./speech
import ./voice/lines

pub data Piece { key id: Int, cut: Cut, name: Text }

// What came of playing the splice. It lasts until the splice is changed.
pub type Verdict = accepted | rejected

// In pixels. A browser stops scrolling at the end, so nothing has to be measured.
const past_the_end = 10_000_000

// Which bench is showing.
pub var goal =
  Goal.of_round(progress.last_opened, progress.trial_of(progress.last_opened).splices.size)

pub var pieces: List<Piece> = []
pub var blades = Scissors()
pub var verdict: Verdict? = none

// The first pieces of a splice that makes par, as far as the player has asked to see them.
pub var hints: List<Cut> = []

// The wanted sound whose tiles are marked on the strips.
pub var sought: Sound? = none
var next_piece_id = 0

pub live charge = @goal.charge()
pub live round = @goal.round()
pub live case = @charge.case()
pub live trial = progress.trial_of(@charge)
pub live transcript = progress.transcript_of(@charge)
pub live strips = @goal.strips()
pub live is_word_made = @round < @trial.splices.size

// The statement that's asked for, which can only be after the last word.
pub live request: Statement? = if @goal is :request(statement) { statement } else { none }

// The word or the statement, and a splice that makes it at par. Free splicing has neither.
pub live wanted = @goal.phrase()
live solution = @goal.solution()
pub live par = @solution.size

// Making a word brings on the next denial at once, though its strip waits for the next word.
live has_earned_denial = @verdict == :accepted and @goal is :word(_, _)
live latest_exhibit: Size = if @has_earned_denial { @strips.size } else { @strips.size - 1 }
pub live latest_denial = @case.denials[@latest_exhibit]

pub live next_hint = @solution.get(@hints.size)
pub live cuts = @pieces.map(piece => piece.cut)
pub live sounds = splice.sounds_of(@strips, @cuts)

// The bench has only pieces of the strips on offer, and its verdict is about those pieces.
tested claim @cuts.all(cut => cut.fits(@strips))
tested claim if @verdict == :accepted { @wanted?.sounds == @sounds }

// A statement is asked only of its own case, and only with all ten strips on offer.
tested claim if @request is some(request) { request.charge == @charge and @strips == @case.denials }

pub fn press(spot: Spot) { @blades.press(spot) }
pub fn move_to(spot: Spot) { @blades.move_to(spot) }
pub fn cancel_cut() { @blades = Scissors() }

pub fn click(spot: Spot) {
  if @blades.click(spot) is some(cut) { add_pieces([cut]) }
}

// A drag can end anywhere, so it's the window that hears of it.
task finish_drags {
  loop {
    await Window.wait_for(["pointerup"])
    if @blades.release() is some(cut) { add_pieces([cut]) }
  }
}

task abandon_drags {
  loop {
    await Window.wait_for(["blur", "contextmenu", "pointercancel"])
    @blades.interrupt()
  }
}

pub fn reuse(entry: Entry) {
  // It saves nothing but the bench.
  claim never uses Storage.set except [progress.keep_bench, progress.keep_request]

  if not entry.can_be_cut_in(@round) { return }
  cancel_cut()
  add_pieces(entry.cuts)

  // In a small window, the bench may be out of sight.
  if @pieces.last() is some(piece) { Window.scroll_into_view("piece-{piece.id}") }
}

fn add_pieces(cuts: [Cut]) {
  for cut in cuts { lay_on_bench(cut) }

  note_change()
  speech.perform([lines.spliced(@strips, cuts)])

  // The newest piece is the last. Scrolling it into view by its id could scroll the page too.
  Window.scroll("pieces", 0, past_the_end)
}

fn lay_on_bench(cut: Cut) {
  name = respell(splice.sounds_of(@strips, [cut]))
  @pieces.push(Piece { id: @next_piece_id, cut, name })
  @next_piece_id += 1
}

pub fn move_piece(move: sortable.Move<Int>) {
  move.apply(edit @pieces, piece => piece.id)
  note_change()
}

pub fn remove_piece(id: Int) {
  @pieces.retain(piece => piece.id != id)
  note_change()
}

pub fn clear_bench() {
  @pieces.clear()
  note_change()
  cancel_cut()
}

fn note_change() {
  @verdict = none
  keep_bench(@cuts)
}

fn keep_bench(cuts: [Cut]) {
  match @goal {
    :word(_, _) | :free(_) => progress.keep_bench(@charge, @round, cuts)
    :request(statement) => progress.keep_request(statement, cuts)
  }
}

// Brings back the pieces that the player left in this round, and after the last word, any request.
fn restore_bench(chosen: Charge, number: Size) {
  usual = Goal.of_round(chosen, number)
  if usual is :free(_) and progress.request_of(chosen) is some(left) {
    show_bench(:request(left.statement), left.cuts)
  } else {
    show_bench(usual, progress.cuts_for(usual))
  }
}

fn show_bench(chosen: Goal, cuts: [Cut]) {
  @goal = chosen
  cancel_cut()
  replace_pieces(cuts)
}

fn replace_pieces(cuts: [Cut]) {
  @verdict = none
  @pieces.clear()
  for cut in cuts { lay_on_bench(cut) }
}

task restore_first_bench { restore_bench(@charge, @round) }

pub fn play_splice() {
  if @pieces.is_empty() { return }
  cancel_cut()
  var script: List<lines.Line> = [lines.spliced(@strips, @cuts)]
  is_accepted = match @goal {
    // The free bench has no word to make, but a tab that slept still learns of a restart this way.
    :word(_, _) | :free(_) => progress.submit(@charge, @round, @cuts)
    :request(statement) => progress.submit_statement(statement, @cuts)
  }

  if is_accepted {
    @verdict = :accepted
    script += [lines.outcry, lines.denial(@latest_denial, @latest_exhibit)]

    // It's on record, so another try at it starts afresh.
    keep_bench([])

    // On a phone, the parrot may have been scrolled out of sight.
    Window.scroll("html", 0, 0)
  } else {
    @verdict = :rejected
    show_end_of_status()
  }

  speech.perform(script)
}

pub fn show_hint() {
  cut = @next_hint else return
  @hints.push(cut)
  @verdict = none
  cancel_cut()
  Window.scroll_into_view("sound-{cut.strip}-{cut.from}")
  show_end_of_status()
}

// A long statement's hints and objections overflow, and the newest hint or the fault comes last.
fn show_end_of_status() {
  if @request is not none { Window.scroll("status", 0, past_the_end) }
}

pub fn seek(sound: Sound) {
  @sought = if @sought == sound { none } else { sound }
}

// Goes to the first word that hasn't been made, or else to the ending.
pub fn move_on() {
  if not @is_word_made { return }
  open_round(@charge, @trial.splices.size)
  if @goal is not :word(_, _) {
    speech.perform(
      lines.confession(@trial) + [lines.outcry, lines.denial(@latest_denial, @strips.size - 1)]
    )
  }
}

// Choosing the word that's already open does nothing, unless it has just been made.
pub fn choose_round(number: Size) {
  if number != @round or @verdict == :accepted { open_round(@charge, number) }
}

fn open_round(chosen: Charge, number: Size) {
  restore_bench(chosen, number)
  start_afresh()
}

fn start_afresh() {
  @hints.clear()
  @sought = none
  Window.scroll("html", 0, 0)
}

// Returns false if the player would rather keep the open request.
pub fn ask(take statement: Statement) -> Bool {
  if not await change_request(:ask(statement)) { return false }

  // That frees the shortcuts, and puts a phone's keyboard away.
  Window.focus("bench")
  true
}

pub fn drop_request() { _ = await change_request(:drop) }

// Asks first if the change would erase any pieces, and returns whether it was made.
fn change_request(take change: Change) -> Bool {
  var agreed = List<Request>()

  // Another tab may cut pieces while the question is open, and a yes doesn't cover those.
  loop {
    requests = latest_requests() else return false
    losses = requests.losses(change)
    if losses.all(loss => agreed.has(loss)) {
      carry_out(requests, change)
      return true
    }

    verb = if change is :drop { "Drop" } else { "Replace" }
    is_agreed = await dialog.confirm(
      "{verb} the request?",
      detail: ruling.warning(losses),
      accept: "{verb} it",
      is_destructive: true,
    )

    if not is_agreed { return false }
    agreed = losses
  }
}

// Returns none if another tab has started the case again.
fn latest_requests() -> Requests? {
  if not progress.is_still_closed(@charge) { return none }
  progress.read_drafts_again()
  unfinished: List<Cut> = if @verdict == :accepted { [] } else { @cuts }
  Requests {
    shown: @request.map(statement => Request { statement, cuts: unfinished }),
    saved: progress.request_of(@charge),
  }
}

fn carry_out(requests: Requests, change: Change) {
  after = requests.after(change)
  match after.saved {
    some(saved) => progress.keep_request(saved.statement, saved.cuts)
    none => progress.drop_request(@charge)
  }

  // What's shown isn't read back from the save, which may still have another tab's request.
  shown = after.shown else return open_round(@charge, @case.words.size)

  // Asking for the sounds that are already wanted keeps the hints, unless they've just been made.
  is_already_wanted =
    change is :ask(statement) and @request is some(request) and request.sounds_like(statement)
  if is_already_wanted and @verdict != :accepted {
    @goal = :request(shown.statement)
    if shown.cuts != @cuts { replace_pieces(shown.cuts) }
  } else {
    show_bench(:request(shown.statement), shown.cuts)
    start_afresh()
  }
}

pub fn open_case(chosen: Charge) {
  if chosen == @charge { return }
  speech.hush()
  progress.note_opened(chosen)
  open_round(chosen, progress.trial_of(chosen).splices.size)
}

pub fn restart_case() {
  speech.hush()
  progress.forget(@charge)
  open_round(@charge, 0)
}

// Another tab can start the case again, which takes back what has been earned in this one.
task follow_restarts {
  run while @round > @trial.splices.size or (@has_earned_denial and not @is_word_made)

  open_round(@charge, @trial.splices.size)
}

// A statement that's been struck out, here or in another tab, is no longer on the record.
task follow_strikes {
  run while @verdict == :accepted
    and @request is some(request)
    and @transcript.place_of(request) is none

  @verdict = none
}
