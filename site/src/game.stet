// The open case, and moving between its words or to another case.
import ./bench
import ./hints
import ./progress
import ./rules/docket { Charge }
import ./rules/requests { Request }
import ./scrolling
import ./speech
import ./voice/lines

// The open case is the one whose bench is showing.
pub live charge = bench.goal.charge()
pub live round = bench.goal.round()
pub live case = @charge.case()
pub live trial = progress.trial_of(@charge)
pub live transcript = progress.transcript_of(@charge)
pub live is_word_made = @round < @trial.splices.size
pub live is_past_last_word = @round == @case.words.size

// Goes to the first word that hasn't been made, or else to the ending.
pub fn move_on() {
  if not @is_word_made { return }
  open_round(@charge, @trial.splices.size)
  if @is_past_last_word { speech.perform(lines.confession(@trial) + bench.retort()) }
}

// Choosing the word that's already open does nothing, unless it has just been made.
pub fn choose_round(number: Size) {
  if number != @round or bench.verdict == :accepted { open_round(@charge, number) }
}

pub fn open_case(chosen: Charge) {
  if chosen == @charge { return }
  speech.hush()
  progress.note_opened(chosen)
  open_round(chosen, progress.trial_of(chosen).splices.size)
}

pub fn restart_case() {
  speech.hush()
  progress.forget(@charge)
  open_round(@charge, 0)
}

// Goes to this request, or if the case no longer has one, to the free bench.
pub fn open_request(request: Request?) {
  match request {
    some(chosen) => bench.show_request(chosen)
    none => bench.restore(@charge, @case.words.size)
  }

  start_afresh()
}

fn open_round(chosen: Charge, number: Size) {
  bench.restore(chosen, number)
  start_afresh()
}

fn start_afresh() {
  hints.clear()
  scrolling.to_top()
}

// Another tab can start the case again, which takes back what has been earned in this one.
task follow_restarts {
  run while @round > @trial.splices.size or (bench.has_earned_denial and not @is_word_made)

  open_round(@charge, @trial.splices.size)
}

// A statement that's been struck out, here or in another tab, is no longer on the record.
task follow_strikes {
  run while bench.verdict == :accepted
    and bench.statement is some(made)
    and @transcript.place_of(made) is none

  bench.withdraw_verdict()
}
