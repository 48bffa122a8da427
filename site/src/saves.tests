// Saved games for the page tests to open. Each is the text that the browser would have kept.
import json
import test_tabs { BrowserTab, open_blank_tab }
import ./rules/archive { Archive }
import ./rules/docket { Charge }
import ./rules/fixtures { asked }
import ./rules/splice { Cut }

pub fn open_game(
  words: Str,
  transcripts: Str? = none,
  drafts: Str? = none,
  is_muted: Bool = false,
  window: (Int, Int)? = none,
  has_touch: Bool = false,
) -> BrowserTab {
  tab = open_blank_tab()
  if has_touch { tab.add_touch_screen() }
  if window is some((width, height)) { tab.resize(width, height) }
  tab.store(:local, "progress", words)
  tab.store(:local, "transcripts", transcripts)
  tab.store(:local, "drafts", drafts)
  if is_muted { tab.store(:local, "muted", "true") }
  tab.visit("/")
  tab
}

// One case is open, and its words before this round have been made at par.
pub fn at_word(charge: Charge, round: Size) -> Text {
  with_splices(charge, charge.case().solutions[..round])
}

pub fn with_splices(charge: Charge, splices: [List<Cut>]) -> Text {
  words_save(charge, Map.of([charge], _ => (Text(charge.name), splices.map(cuts => cuts))))
}

// All three cases are closed at par, and this one is showing.
pub fn closed(charge: Charge) -> Text {
  words_save(charge, Map.of(Charge.all, it => (Text(it.name), it.case().solutions)))
}

fn words_save(open: Charge, splices: Map<Text, List<List<Cut>>>) -> Text {
  json.fill(`{"last_opened": ?, "splices": ?}`, open.name, splices)
}

// A save of transcripts, in which The Gold has these statements at par.
pub fn gold_transcript(wordings: [Text]) -> Text {
  var archive = Archive()
  for wording in wordings {
    statement = asked(:gold, wording)
    _ = archive.submit(statement, statement.solution)
  }

  json.encode(archive)
}

// One statement's part of such a save, at par.
pub fn filed(charge: Charge, wording: Str) -> Text {
  json.fill(`{"wording":?,"cuts":?}`, wording, asked(charge, wording).solution)
}

// A save knows a case by its charge's name, and a piece by its place in a denial. So renaming a
// charge, or editing a denial or a pronunciation, can cost players their words.
pub const first_edition_save: Str = embed "first_edition_save.json"
