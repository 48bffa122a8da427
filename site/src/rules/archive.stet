// Every case's transcript, in the form that the browser keeps.
import json { Json, RawJson }
import ./docket { Charge }
import ./splice { Cut, is_correct, makes }
import ./statement { Statement }
import ./transcript { Entry, Transcript }

data Filed is Json { wording: Text, cuts: List<Cut> }

// A case is known by its charge's name, and its oldest statement comes first.
pub type Archive { statements: Map<Text, List<Filed>> = Map() }
pub Archive is Json

pub fn Archive.new() -> Archive { Archive {} }

// The saved cases, still to be read one by one.
data Outline is Json { statements: Map<Text, RawJson> }

// This makes no statement. So it can hold the place of one that can't be read, or of such a case.
const unreadable = Filed { wording: "", cuts: [] }

// Reads each statement by itself. Returns none if it can't find the cases at all.
pub fn Archive.read(text: Str) -> Archive? {
  if json.try_decode<Archive>(text) is some(whole) { return whole }
  outline = try json.try_decode<Outline>(text)
  var archive = Archive()
  for name, case in outline.statements { archive.statements[name] = read_statements(case) }

  archive
}

fn read_statements(case: RawJson) -> List<Filed> {
  statements = json.try_decode<List<RawJson>>(case.text()) else return [unreadable]
  statements.map(raw => json.try_decode<Filed>(raw.text()) else unreadable)
}

fn Archive.filed(self, charge: Charge) -> List<Filed> { @statements.get(charge.name) else [] }

// Whether anything is saved for this case, even if it's damaged.
pub fn Archive.has_statements(self, charge: Charge) -> Bool { not @filed(charge).is_empty() }

// Saved statements may be from an older script, or written by hand, so each is judged again.
pub fn Archive.transcript(self, charge: Charge) -> Transcript {
  claim result.charge == charge

  var transcript = Transcript(charge)
  for filed in @filed(charge) {
    statement = Statement.read(charge, filed.wording) else continue
    _ = transcript.submit(statement, filed.cuts)
  }

  transcript
}

// Whether a saved statement is missing from its case's transcript.
pub fn Archive.leaves_statements_out(self) -> Bool {
  Charge.all.any(charge => not @filed(charge).all(filed => filed.is_honest(charge)))
}

fn Filed.is_honest(self, charge: Charge) -> Bool {
  statement = Statement.read(charge, @wording) else return false
  is_correct(charge.case().denials, @cuts, statement.phrase.sounds)
}

// Returns whether the splice is correct.
pub fn Archive.submit(edit self, statement: Statement, cuts: [Cut]) -> Bool {
  claim result == makes(statement.charge.case().denials, cuts, statement.phrase.sounds)
  claim if not result { identical(self, old self) }
  claim every other: Charge {
    other == statement.charge or @filed(other) == (old self).filed(other)
  }

  var transcript = @transcript(statement.charge)
  if not transcript.submit(statement, cuts) { return false }
  @keep(transcript)
  true
}

pub fn Archive.strike(edit self, statement: Statement) {
  claim every other: Charge {
    other == statement.charge or @filed(other) == (old self).filed(other)
  }

  var transcript = @transcript(statement.charge)
  transcript.strike(statement)
  @keep(transcript)
}

// A case's damaged statements stay in the save, and so does the notice, until its transcript
// changes.
fn Archive.keep(edit self, transcript: Transcript) {
  if transcript == @transcript(transcript.charge) { return }
  @statements[transcript.charge.name] = transcript.entries.map(entry => filing(entry))
}

fn filing(entry: Entry) -> Filed {
  Filed { wording: entry.statement.phrase.text, cuts: entry.cuts }
}

// Erases one case's statements.
pub fn Archive.forget(edit self, charge: Charge) {
  claim @filed(charge).is_empty() and @transcript(charge).entries.is_empty()
  claim every other: Charge { other == charge or @filed(other) == (old self).filed(other) }

  @statements[charge.name] = []
}

// Nothing is lost on the way through JSON.
pub proof fn reads_back(archive: Archive) { claim Archive.read(json.encode(archive)) == archive }
