import ./docket { Charge }
import ./statement { Statement, vocabulary }

fn suggested(charge: Charge, line: Str) -> List<Text> {
  Typing(line, line.size).suggestions(vocabulary(charge))
}

expect suggested(:talking, "chee") == []
expect suggested(:crackers, "Chee") == ["cheese"]
expect suggested(:crackers, "grandma’") == ["grandma's"]
expect suggested(:crackers, "") == []

expect Typing("I goo ten", 5).completed("good") == Typing { before: "I good ", after: "ten" }
expect Typing("cannot", 3).completed("cannot") == Typing { before: "cannot ", after: "not" }

fn is_known_to_ask(word: Str) -> Bool {
  _ = Statement.ask(:gold, word) catch reason { return reason is :lacking(_, _) }
  true
}

test "a completion erases nothing but a non-word that touches the caret" {
  gap = each(" ", "  ", "\u{a0}", "\t", "\u{feff}")
  for word in dictionary.words {
    for written in [word, word.upper_ascii(), word.replace("'", "’"), word[1..], "{word}x"] {
      for mark in ["", ".", ",", "!", "?", "!!"] {
        for after in ["{written}{mark}", "{written}{mark}{gap}ten zz", "{gap}{written}{mark}"] {
          words = unicode.words(after)
          is_mended =
            words.first() is some(first) and after.starts_with(first) and not is_known_to_ask(first)
          kept = Typing { before: "goo", after }.completed("good").after
          expect after.ends_with(kept)
          expect unicode.words(kept) == words[if is_mended { 1 } else { 0 }..]
        }
      }
    }
  }
}
