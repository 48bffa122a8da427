// What's kept in the browser between visits.
import storage
import ./rules/archive { Archive }
import ./rules/docket { Charge }
import ./rules/drafts { Drafts, request_round }
import ./rules/goal { Goal }
import ./rules/requests { Request }
import ./rules/saved_words { SavedWords }
import ./rules/splice { Cut }
import ./rules/statement { Statement }
import ./rules/transcript { Transcript }
import ./rules/trial { Trial }

live saved_words = storage.slot("progress", SavedWords(), from_text: SavedWords.read)

// Statements are kept apart from the words, so that neither can cost the other.
live archive = storage.slot("transcripts", Archive(), from_text: Archive.read)

// These change with every piece, so they're kept apart from the words. If storage is full, a notice
// with each word is enough.
live drafts = storage.slot("drafts", Drafts(), from_text: Drafts.read, shows_notice: false)

pub live last_opened = Charge.from_name(@saved_words.value.last_opened) else :talking
pub live leaves_words_out = @saved_words.is_unreadable or @saved_words.value.leaves_words_out()
pub live leaves_statements_out = @archive.is_unreadable or @archive.value.leaves_statements_out()
pub live first_unfinished = Charge.all.first_where(charge => not trial_of(charge).is_closed())

pub fn trial_of(charge: Charge) -> Trial { @saved_words.value.trial(charge) }

// Returns whether the splice is correct.
pub fn submit(charge: Charge, round: Size, cuts: [Cut]) -> Bool {
  @saved_words.change(it => it.submit(charge, round, cuts))
}

// The pieces that were left on a bench. They may be from an older script, so any that aren't on its
// strips are left off.
pub fn cuts_for(goal: Goal) -> List<Cut> {
  round = if goal is :statement(_) { request_round(goal.charge()) } else { goal.round() }
  @drafts.value.bench(goal.charge(), round).filter(cut => cut.fits(goal.strips()))
}

pub fn keep_bench(charge: Charge, round: Size, cuts: [Cut]) {
  @drafts.change(it => it.keep(charge, round, cuts))
}

pub fn has_statements(charge: Charge) -> Bool { @archive.value.has_statements(charge) }
pub fn transcript_of(charge: Charge) -> Transcript { @archive.value.transcript(charge) }

// Returns whether the splice is correct, and the case is still closed.
pub fn submit_statement(statement: Statement, cuts: [Cut]) -> Bool {
  is_still_closed(statement.charge) and @archive.change(it => it.submit(statement, cuts))
}

pub fn strike(statement: Statement) { @archive.change(it => it.strike(statement)) }

pub fn request_of(charge: Charge) -> Request? {
  statement = try @drafts.value.requested(charge)
  Request { cuts: cuts_for(:statement(statement)), statement }
}

// This tab may have slept while another changed a request.
pub fn read_drafts_again() { @drafts.read_again() }

pub fn keep_request(statement: Statement, cuts: [Cut]) {
  if is_still_closed(statement.charge) { @drafts.change(it => it.keep_request(statement, cuts)) }
}

pub fn drop_request(charge: Charge) { @drafts.change(it => it.drop_request(charge)) }

// This tab may have slept while another started the case again.
pub fn is_still_closed(charge: Charge) -> Bool {
  @saved_words.read_again()
  trial_of(charge).is_closed()
}

pub fn note_opened(charge: Charge) { @saved_words.change(it => it.last_opened = charge.name) }

pub fn forget(charge: Charge) {
  @saved_words.change(it => it.forget(charge))
  @archive.change(it => it.forget(charge))
  @drafts.change(it => it.forget(charge))
}
