// What asking for a statement, or dropping one, does to a case's request, and what that erases.
import ./splice { Cut }
import ./statement { Statement }

// A statement that's asked for, and those of its pieces that haven't just been accepted.
pub data Request { statement: Statement, cuts: List<Cut> }

// A tab goes on with the request that it shows, so another tab can make these two differ.
pub data Requests { shown: Request?, saved: Request? }

pub type Change = ask(Statement) | drop

fn is_for(request: read Request?, statement: Statement) -> Bool {
  claim result == (request?.statement.phrase.sounds == statement.phrase.sounds)

  request is some(it) and it.statement.sounds_like(statement)
}

fn has_pieces(request: read Request?) -> Bool {
  claim result == (request is some(it) and it.cuts.size > 0)

  request is some(it) and not it.cuts.is_empty()
}

// Whether the request has just the other's sounds and pieces, however it's worded.
spec fn keeps(request: Request?, other: Request) -> Bool {
  is_for(request, other.statement) and request?.cuts == other.cuts
}

pub fn Requests.after(self, change: Change) -> Requests {
  match change {
    :ask(statement) => @after_asking(statement)
    :drop => @after_dropping()
  }
}

fn Requests.after_asking(self, statement: Statement) -> Requests {
  // The statement is shown, with the saved request's pieces if it has that one's sounds. A new one
  // is saved, and starts with none.
  claim result.shown?.statement == statement
  claim if @saved is some(saved) and has_pieces(saved) and is_for(saved, statement) {
    keeps(result.shown, saved)
  }

  claim if not is_for(@shown, statement) and not is_for(@saved, statement) {
    result.saved == result.shown and not has_pieces(result.shown)
  }

  // Saved pieces come first, since they're the later change.
  cuts: List<Cut> = if is_for(@saved, statement) and has_pieces(@saved) {
    @saved?.cuts else []
  } else if is_for(@shown, statement) {
    @shown?.cuts else []
  } else {
    []
  }

  // Asking for what's already wanted brings no question, so it mustn't save over another's pieces.
  asked = Request { statement, cuts }
  leaves_saved = is_for(@shown, statement) and not is_for(@saved, statement) and has_pieces(@saved)
  Requests { shown: asked, saved: if leaves_saved { @saved } else { asked } }
}

fn Requests.after_dropping(self) -> Requests {
  // The saved request goes only if it sounds like the one that's shown. Otherwise it's shown.
  spec is_same = @saved?.statement.phrase.sounds == @shown?.statement.phrase.sounds
  claim result.shown == result.saved
  claim if is_same { result.saved is none } else { result.saved == @saved }

  left = if @shown is some(shown) and is_for(@saved, shown.statement) { none } else { @saved }
  Requests { shown: left, saved: left }
}

// The requests whose pieces this change would erase, which the player has to be asked about.
pub fn Requests.losses(self, change: Change) -> List<Request> {
  // Saved pieces stay saved or are asked about, whichever tab cut them.
  claim if @saved is some(saved) and has_pieces(saved) {
    result.has(saved) != keeps(@after(change).saved, saved)
  }

  // Shown pieces stay shown or are asked about, unless their request has later ones in the save.
  claim if @shown is some(shown) and has_pieces(shown) {
    (is_for(@saved, shown.statement) and has_pieces(@saved))
      or result.has(shown) != keeps(@after(change).shown, shown)
  }

  // Nothing else is asked about, and there's no question for the sounds that are already wanted.
  claim every loss in result { has_pieces(loss) and (@shown == loss or @saved == loss) }
  claim if change is :ask(statement) and is_for(@shown, statement) { result.is_empty() }

  after = @after(change)
  var lost = List<Request>()
  if @shown is some(shown)
      and has_pieces(shown)
      and not is_for(after.shown, shown.statement)
      and not (is_for(@saved, shown.statement) and has_pieces(@saved)) {
    lost.push(shown)
  }

  if @saved is some(saved) and has_pieces(saved) and not is_for(after.saved, saved.statement) {
    lost.push(saved)
  }

  lost
}
