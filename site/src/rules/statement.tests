import ./sound { respell }

fn par_of(charge: Charge, typed: Str) -> Int { Statement.ask(charge, typed).solution.size }

test "capitals, spaces and closing marks don't matter, and par is for the whole" {
  statement = Statement.ask(:talking, "  i LOVE my  lawyer! ")
  expect statement.phrase.text == "i LOVE my lawyer!"
  expect respell(statement.phrase.sounds) == "eye-l-uh-v-m-eye-l-oy-er"
  expect statement.solution.size == 3
  var apart = 0
  for word in ["I.", "love,", "my?", "lawyer"] { apart += par_of(:talking, word) }

  expect apart == 5
}

expect par_of(:crackers, "I stole the cheese") == 6
expect par_of(:crackers, "Grandma’s") == 3
expect par_of(:gold, "good\u{a0}\tnight") == 3
expect par_of(:gold, "Massachusetts ".repeat(6)) == 18

expect Statement.ask(:talking, "I stole the cheese") fails Refusal.lacking("cheese", [:ch])
expect Statement.ask(:talking, "judge") fails Refusal.lacking("judge", [:j])
expect Statement.ask(:talking, "I love Zelda cheese") fails Refusal.unknown("Zelda")
expect Statement.ask(:talking, "I love cheese Zelda") fails Refusal.lacking("cheese", [:ch])
expect Statement.ask(:talking, "no !") fails Refusal.unknown("!")
expect Statement.ask(:talking, "no ".repeat(7)) fails Refusal.word_count(7)
expect Statement.ask(:talking, "Zelda ".repeat(7)) fails Refusal.word_count(7)
expect Statement.ask(:talking, "") fails Refusal.word_count(0)
expect Statement.ask(:talking, "   ") fails Refusal.word_count(0)

expect lacking_sounds(Charge.talking.case().denials, [:j, :a, :ch, :j]) == [:j, :ch]

test "whatever is typed is either refused or can be read again" (charge: Charge, typed: Text) {
  statement = Statement.ask(charge, "no {typed}") catch _ { return }
  expect Statement.read(charge, statement.phrase.text) == statement
}

// These were counted by another program.
expect Charge.all.map(charge => vocabulary(charge).size) == [306, 317, 307]

test "a word is in a case's vocabulary exactly when it wouldn't be refused" (charge: Charge) {
  words = vocabulary(charge)
  for word in dictionary.words {
    is_accepted = (Statement.ask(charge, word).phrase.text == word) catch _ { false }
    expect words.has(word) == is_accepted
  }
}
