// Asking for a statement or dropping the request, with a question first if that would erase pieces.
import widgets/dialog
import ./bench
import ./game
import ./progress
import ./rules/requests { Change, Request, Requests }
import ./rules/ruling
import ./rules/splice { Cut }
import ./rules/statement { Statement }

// A statement is asked only of its own case, and only with all ten strips on offer.
tested claim if bench.statement is some(asked) {
  asked.charge == game.charge and bench.strips == game.case.denials
}

// Returns false if the player would rather keep the open request.
pub fn ask_for(take statement: Statement) -> Bool {
  if not await change_request(:ask(statement)) { return false }

  // That frees the shortcuts, and puts a phone's keyboard away.
  Window.focus("bench")
  true
}

pub fn drop() { _ = await change_request(:drop) }

// Asks first if the change would erase any pieces, and returns whether it was made.
fn change_request(take change: Change) -> Bool {
  var agreed = List<Request>()

  // Another tab may cut pieces while the question is open, and a yes doesn't cover those.
  loop {
    requests = latest_requests() else return false
    losses = requests.losses(change)
    if losses.all(loss => agreed.has(loss)) {
      carry_out(requests, change)
      return true
    }

    verb = if change is :drop { "Drop" } else { "Replace" }
    is_agreed = await dialog.confirm(
      "{verb} the request?",
      detail: ruling.warning(losses),
      accept: "{verb} it",
      is_destructive: true,
    )

    if not is_agreed { return false }
    agreed = losses
  }
}

// Returns none if another tab has started the case again.
fn latest_requests() -> Requests? {
  if not progress.is_still_closed(game.charge) { return none }
  progress.read_drafts_again()
  unfinished: List<Cut> = if bench.verdict == :accepted { [] } else { bench.cuts }
  Requests {
    shown: bench.statement.map(statement => Request { statement, cuts: unfinished }),
    saved: progress.request_of(game.charge),
  }
}

// What's shown isn't read back from the save, which may be left with another tab's request.
fn carry_out(requests: Requests, change: Change) {
  after = requests.after(change)
  match after.saved {
    some(saved) => progress.keep_request(saved.statement, saved.cuts)
    none => progress.drop_request(game.charge)
  }

  if after.shown is some(shown) and is_being_made(shown.statement) {
    bench.update_request(shown)
  } else {
    game.open_request(after.shown)
  }
}

// Whether its sounds are already wanted, and haven't just been made. If so, the hints are kept.
fn is_being_made(statement: Statement) -> Bool {
  bench.verdict != :accepted and bench.statement is some(open) and open.sounds_like(statement)
}
