// Every case's words, and which case was open, in the form that the browser keeps. The other two
// saves of a game are in archive.stet and drafts.stet.
import json { Json, RawJson }
import ./case { Case }
import ./docket { Charge }
import ./splice { Cut, makes }
import ./trial { Trial }

// Both fields know a case by its charge's name.
pub type SavedWords { pub last_opened: Text = "", splices: Map<Text, List<List<Cut>>> = Map() }
pub SavedWords is Json

pub fn SavedWords.new() -> SavedWords {
  claim every charge: Charge { result.splices_of(charge).is_empty() }
  claim not result.leaves_words_out()

  SavedWords {}
}

// A save whose parts are still to be read, each by itself.
data Outline is Json { last_opened: RawJson?, splices: Map<Text, RawJson> }

// A splice of no pieces makes no word. So one can hold the place of a word that can't be read, or
// of the first word of such a case.
const unreadable: List<Cut> = []

// Reads as much of a save as it can. Returns none if it can't find the cases at all.
pub fn SavedWords.read(text: Str) -> SavedWords? {
  if json.try_decode<SavedWords>(text) is some(whole) { return whole }
  outline = try json.try_decode<Outline>(text)
  var saved = SavedWords()
  if outline.last_opened is some(raw) and json.try_decode<Text>(raw.text()) is some(name) {
    saved.last_opened = name
  }

  for name, case in outline.splices { saved.splices[name] = read_words(case) }

  saved
}

fn read_words(case: RawJson) -> List<List<Cut>> {
  words = json.try_decode<List<RawJson>>(case.text()) else return [unreadable]
  words.map(word => json.try_decode<List<Cut>>(word.text()) else unreadable)
}

pub fn SavedWords.trial(self, charge: Charge) -> Trial {
  // The claims below read a case through this, so it has to give that case's own words.
  claim identical(result.case, charge.case()) and result.splices.is_prefix_of(@splices_of(charge))

  Trial(charge.case(), @splices_of(charge))
}

fn SavedWords.splices_of(self, charge: Charge) -> List<List<Cut>> {
  @splices.get(charge.name) else []
}

// Whether the save has a word that its case doesn't count.
pub fn SavedWords.leaves_words_out(self) -> Bool {
  claim result == not every charge: Charge { is_honest(charge.case(), @splices_of(charge)) }

  Charge.all.any(charge => @trial(charge).splices.size < @splices_of(charge).size)
}

spec fn is_honest(case: Case, splices: [List<Cut>]) -> Bool {
  splices.size <= case.words.size and every round in 0..splices.size {
    makes(case.strips(round), splices[round], case.words[round].sounds)
  }
}

// Returns whether the splice is correct.
pub fn SavedWords.submit(edit self, charge: Charge, round: Size, cuts: [Cut]) -> Bool {
  spec before = (old self).trial(charge)
  spec judged = submitted(before, round, cuts)
  claim result == judged.0

  // The case is read back as its trial left it, except that making a stale word again brings back
  // those that were saved after it. The other cases are untouched.
  claim judged.1.splices.is_prefix_of(@trial(charge).splices)
  claim if before.splices == (old self).splices_of(charge) { @trial(charge) == judged.1 }
  claim every other: Charge { other == charge or @trial(other) == (old self).trial(other) }

  // A wrong splice saves nothing, and a right one costs no other word its saved splice. That
  // includes those that a trial leaves out, because an earlier one no longer fits the script.
  claim if not result { identical(self, old self) }
  claim every other: Charge {
    every at: Size {
      (other == charge and at == round)
        or @splices_of(other).get(at) == (old self).splices_of(other).get(at)
    }
  }

  // Play never spoils an honest save.
  claim if @leaves_words_out() { (old self).leaves_words_out() }

  var newest = @trial(charge)
  if not newest.submit(round, cuts) { return false }
  best = newest.splices[round]
  var words = @splices_of(charge)
  if round == words.size { words.push(best) } else { words[round] = best }
  @splices[charge.name] = words
  true
}

// A claim can't call a method that edits, so this does it on a copy.
fn submitted(take trial: Trial, round: Size, cuts: [Cut]) -> (Bool, Trial) {
  is_correct = trial.submit(round, cuts)
  (is_correct, trial)
}

// Starts one case again.
pub fn SavedWords.forget(edit self, charge: Charge) {
  // Its saved words go, and the other cases keep all of theirs, even those that a trial leaves out.
  claim @trial(charge).splices.is_empty()
  claim every other: Charge {
    @splices_of(other) == if other == charge { [] } else { (old self).splices_of(other) }
  }

  claim if @leaves_words_out() { (old self).leaves_words_out() }

  @splices[charge.name] = []
}

// Nothing is lost on the way through JSON.
pub proof fn reads_back(saved: SavedWords) { claim SavedWords.read(json.encode(saved)) == saved }
