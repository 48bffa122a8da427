// What's kept in the browser between visits.
import storage
import ./rules/docket { Charge }
import ./rules/drafts { Drafts }
import ./rules/saved { Saved }
import ./rules/splice { Cut }
import ./rules/trial { Trial }

live saved = storage.slot("progress", Saved(), from_text: Saved.read)

// These change with every piece, so they're kept apart from the words. If storage is full, a notice
// with each word is enough.
live drafts = storage.slot("drafts", Drafts(), from_text: Drafts.read, shows_notice: false)

pub live last_opened = Charge.from_name(@saved.value.last_opened) else :talking
pub live leaves_words_out = @saved.is_unreadable or @saved.value.leaves_words_out()
pub live first_unfinished = Charge.all.first_where(charge => not trial_of(charge).is_closed())

pub fn trial_of(charge: Charge) -> Trial { @saved.value.trial(charge) }

// Returns whether the splice is correct.
pub fn submit(charge: Charge, round: Size, cuts: [Cut]) -> Bool {
  @saved.change(it => it.submit(charge, round, cuts))
}

pub fn bench_of(charge: Charge, round: Size) -> List<Cut> { @drafts.value.bench(charge, round) }

pub fn keep_bench(charge: Charge, round: Size, cuts: [Cut]) {
  @drafts.change(it => it.keep(charge, round, cuts))
}

pub fn note_opened(charge: Charge) { @saved.change(it => it.last_opened = charge.name) }

pub fn forget(charge: Charge) {
  @saved.change(it => it.forget(charge))
  @drafts.change(it => it.forget(charge))
}
