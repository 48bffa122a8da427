// Every case's transcript, in the form that the browser keeps.
import json { Json, RawJson }
import ./docket { Charge }
import ./splice { Cut, is_correct, makes }
import ./statement { Statement }
import ./transcript { Entry, Transcript }

data Filed is Json { wording: Text, cuts: List<Cut> }

// A case is known by its charge's name, and its oldest statement comes first.
pub type Archive { statements: Map<Text, List<Filed>> = Map() }
pub Archive is Json

pub fn Archive.new() -> Archive { Archive {} }

// The saved cases, still to be read one by one.
data Outline is Json { statements: Map<Text, RawJson> }

// This makes no statement. So it can hold the place of one that can't be read, or of such a case.
const unreadable = Filed { wording: "", cuts: [] }

// Reads each statement by itself. Returns none if it can't find the cases at all.
pub fn Archive.read(text: Str) -> Archive? {
  if json.try_decode<Archive>(text) is some(whole) { return whole }
  outline = try json.try_decode<Outline>(text)
  var archive = Archive()
  for name, case in outline.statements { archive.statements[name] = read_statements(case) }

  archive
}

fn read_statements(case: RawJson) -> List<Filed> {
  statements = json.try_decode<List<RawJson>>(case.text()) else return [unreadable]
  statements.map(raw => json.try_decode<Filed>(raw.text()) else unreadable)
}

fn Archive.filed(self, charge: Charge) -> List<Filed> { @statements.get(charge.name) else [] }

// Whether anything is saved for this case, even if it's damaged.
pub fn Archive.has_statements(self, charge: Charge) -> Bool { not @filed(charge).is_empty() }

pub fn Archive.transcript(self, charge: Charge) -> Transcript { replayed(charge, @filed(charge)) }

// Saved statements may be from an older script, or written by hand, so each is judged again.
fn replayed(charge: Charge, statements: [Filed]) -> Transcript {
  claim result.charge == charge and result.entries.size <= statements.size

  // A damaged statement costs no other its entry.
  claim every filed in statements {
    if filed.is_honest(charge) and Statement.read(charge, filed.wording) is some(statement) {
      result.place_of(statement) is not none
    }
  }

  // A transcript that was saved comes back whole, and in order.
  claim every saved: Transcript {
    if saved.charge == charge and is_filing_of(statements, saved.entries) { result == saved }
  }

  var transcript = Transcript(charge)
  for at, filed in statements {
    invariant every saved: Transcript {
      if saved.charge == charge and is_filing_of(statements, saved.entries) {
        transcript.entries == saved.entries[..at]
      }
    }

    statement = Statement.read(charge, filed.wording) else continue
    _ = transcript.submit(statement, filed.cuts)
  }

  transcript
}

spec fn is_filing_of(statements: [Filed], entries: [Entry]) -> Bool {
  statements.size == entries.size and every at, entry in entries {
    Statement.read(entry.statement.charge, statements[at].wording) == entry.statement
      and statements[at].cuts == entry.cuts
  }
}

// Whether a saved statement can't be read, or doesn't make its sounds.
pub fn Archive.leaves_statements_out(self) -> Bool {
  claim result == not every charge: Charge {
    every filed in @filed(charge) { filed.is_honest(charge) }
  }

  for charge in Charge.all {
    for filed in @filed(charge) {
      statement = Statement.read(charge, filed.wording) else return true
      if not is_correct(charge.case().denials, filed.cuts, statement.phrase.sounds) { return true }
    }
  }

  false
}

spec fn Filed.is_honest(self, charge: Charge) -> Bool {
  Statement.read(charge, @wording) is some(statement)
    and makes(charge.case().denials, @cuts, statement.phrase.sounds)
}

// Returns whether the splice is correct.
pub fn Archive.submit(edit self, statement: Statement, cuts: [Cut]) -> Bool {
  claim result == makes(statement.charge.case().denials, cuts, statement.phrase.sounds)
  claim if not result { identical(self, old self) }

  // The case is read back as its transcript was left, and the other cases are untouched.
  claim if @transcript(statement.charge) returns after {
    after == submitted((old self).transcript(statement.charge), statement, cuts)
  }

  claim every other: Charge {
    other == statement.charge or @filed(other) == (old self).filed(other)
  }

  // A splice that doesn't change the transcript doesn't clear its damage away either.
  spec before = (old self).transcript(statement.charge)
  claim if submitted(before, statement, cuts) == before { identical(self, old self) }

  // Play never spoils an honest save.
  claim if @leaves_statements_out() { (old self).leaves_statements_out() }

  var transcript = @transcript(statement.charge)
  if not transcript.submit(statement, cuts) { return false }
  @keep(transcript)
  true
}

pub fn Archive.strike(edit self, statement: Statement) {
  claim if @transcript(statement.charge) returns after {
    after == struck((old self).transcript(statement.charge), statement)
  }

  claim every other: Charge {
    other == statement.charge or @filed(other) == (old self).filed(other)
  }

  spec before = (old self).transcript(statement.charge)
  claim if struck(before, statement) == before { identical(self, old self) }
  claim if @leaves_statements_out() { (old self).leaves_statements_out() }

  var transcript = @transcript(statement.charge)
  transcript.strike(statement)
  @keep(transcript)
}

// A claim can't call a method that edits, so these do it on a copy.
fn submitted(take transcript: Transcript, statement: Statement, cuts: [Cut]) -> Transcript {
  proved require statement.charge == transcript.charge

  _ = transcript.submit(statement, cuts)
  transcript
}

fn struck(take transcript: Transcript, statement: Statement) -> Transcript {
  transcript.strike(statement)
  transcript
}

fn Archive.keep(edit self, transcript: Transcript) {
  spec charge = transcript.charge
  claim if @transcript(charge) returns after { after == transcript }
  claim every other: Charge { other == charge or @filed(other) == (old self).filed(other) }

  // A case's damaged statements stay in the save, for the notice, until its transcript changes.
  claim if transcript == (old self).transcript(charge) {
    identical(self, old self)
  } else {
    every filed in @filed(charge) { filed.is_honest(charge) }
  }

  if transcript == @transcript(transcript.charge) { return }
  @statements[transcript.charge.name] = transcript.entries.map(entry => filing(entry))
}

fn filing(entry: Entry) -> Filed {
  Filed { wording: entry.statement.phrase.text, cuts: entry.cuts }
}

// Erases one case's statements.
pub fn Archive.forget(edit self, charge: Charge) {
  claim @filed(charge).is_empty() and @transcript(charge).entries.is_empty()
  claim every other: Charge { other == charge or @filed(other) == (old self).filed(other) }

  @statements[charge.name] = []
}

// Nothing is lost on the way through JSON.
pub proof fn reads_back(archive: Archive) { claim Archive.read(json.encode(archive)) == archive }
