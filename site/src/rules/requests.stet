// What asking for a statement, or dropping one, does to a case's request, and what that erases.
import ./splice { Cut }
import ./statement { Statement }

// A statement that's asked for, and those of its pieces that haven't just been accepted.
pub data Request { statement: Statement, cuts: List<Cut> }

// A tab goes on with the request that it shows, so another tab can make these two differ.
pub data Requests { shown: Request?, saved: Request? }

pub type Change = ask(Statement) | drop

fn is_for(request: Request?, statement: Statement) -> Bool {
  claim result == (request?.statement.phrase.sounds == statement.phrase.sounds)

  request is some(it) and it.statement.sounds_like(statement)
}

fn has_pieces(request: Request?) -> Bool {
  claim result == (request is some(it) and it.cuts.size > 0)

  request is some(it) and not it.cuts.is_empty()
}

pub fn Requests.after(self, change: Change) -> Requests {
  match change {
    :ask(statement) => @after_asking(statement)
    :drop => @after_dropping()
  }
}

fn Requests.after_asking(self, statement: Statement) -> Requests {
  // Saved pieces come first, since they're the later change.
  cuts: List<Cut> = if is_for(@saved, statement) and has_pieces(@saved) {
    @saved?.cuts else []
  } else if is_for(@shown, statement) {
    @shown?.cuts else []
  } else {
    []
  }

  // Asking for what's already wanted brings no question, so it mustn't save over another's pieces.
  asked = Request { statement, cuts }
  leaves_saved = is_for(@shown, statement) and not is_for(@saved, statement) and has_pieces(@saved)
  Requests { shown: asked, saved: if leaves_saved { @saved } else { asked } }
}

fn Requests.after_dropping(self) -> Requests {
  left = if @shown is some(shown) and is_for(@saved, shown.statement) { none } else { @saved }
  Requests { shown: left, saved: left }
}

// The requests whose pieces this change would erase, which the player has to be asked about.
pub fn Requests.losses(self, change: Change) -> List<Request> {
  after = @after(change)
  var lost = List<Request>()
  if @shown is some(shown) and has_pieces(shown) and not is_for(after.shown, shown.statement)
      and not (is_for(@saved, shown.statement) and has_pieces(@saved)) {
    lost.push(shown)
  }

  if @saved is some(saved) and has_pieces(saved) and not is_for(after.saved, saved.statement) {
    lost.push(saved)
  }

  lost
}
