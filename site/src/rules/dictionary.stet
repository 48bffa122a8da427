// The built-in pronouncing dictionary. It's read when the page is built, so a mistake in
// dictionary.txt stops the build.
import ./sound { Sound }

data Entry { spelling: Text, sounds: List<Sound> }

const source: Str = embed "dictionary.txt"
const entries: List<Entry> = source.trim().lines().map(line => parse_entry(line))

pub const words: List<Text> = entries.map(entry => entry.spelling)

// Reads a line such as "talk: t aw k".
fn parse_entry(line: Str) -> Entry {
  (spelling, some(names)) = line.cut_text(": ") else panic("a dictionary line has no colon")
  var sounds = List<Sound>()
  for name in names.split(' ') {
    sounds.push(Sound.from_name(name) else panic("the dictionary names an unknown sound"))
  }

  Entry { spelling, sounds }
}

// Looks up a word as it's written in a sentence, so capitals and a closing mark are ignored.
pub fn pronounce(written: Str) -> List<Sound>? {
  spelling = unpunctuated(written)
  entry = try entries.first_where(entry => entry.spelling.equals_no_case_ascii(spelling))
  entry.sounds
}

pub fn unpunctuated(written: Str) -> Str {
  has_mark = written.bytes.last() is some('.' | ',' | '!' | '?')
  if has_mark { written.first_bytes(written.size - 1) } else { written }
}

// The dictionary has straight apostrophes, and a phone types curly ones.
pub fn straightened(typed: Str) -> Text { typed.replace("’", "'").replace("‘", "'") }

// Returns every word that's pronounced with exactly these sounds.
pub fn spellings(sounds: [Sound]) -> List<Text> {
  entries.filter(entry => entry.sounds == sounds).map(entry => entry.spelling)
}
