// What's kept in the browser between visits.
import json { Json }
import storage
import ./rules/docket { Charge }
import ./rules/splice { Cut }
import ./rules/trial { Trial }

// Both fields know a case by its charge's name.
data Saved { last_opened: Text = "", splices: Map<Text, List<List<Cut>>> = Map() }
Saved is Json

fn Saved.trial(self, charge: Charge) -> Trial {
  Trial(charge.case(), @splices.get(charge.name) else [])
}

live saved = storage.slot("progress", Saved {})

pub live last_opened = Charge.from_name(@saved.value.last_opened) else :talking
pub live first_unfinished = Charge.all.first_where(charge => not trial_of(charge).is_closed())

pub fn trial_of(charge: Charge) -> Trial { @saved.value.trial(charge) }

// Returns whether the splice is correct.
pub fn submit(charge: Charge, round: Size, cuts: [Cut]) -> Bool {
  @saved.change(it => {
    var newest = it.trial(charge)
    is_correct = newest.submit(round, cuts)
    it.splices[charge.name] = newest.splices
    is_correct
  })
}

pub fn note_opened(charge: Charge) { @saved.change(it => it.last_opened = charge.name) }

pub fn forget(charge: Charge) { @saved.change(it => it.splices[charge.name] = []) }
