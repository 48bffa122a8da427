const denials: List<Text> = ["I cannot talk.", "Nobody taught me.", "That was the teapot."]

test "a word earns the next strip" {
  case = Case("Meet.", denials)
  expect case.strips(0).map(strip => strip.text) == denials[..2]
  expect case.strips(1).map(strip => strip.text) == denials
  expect case.par(0) == 2
}

// Its p is only on the strip that it would earn.
expect Case("Pot.", denials) fails :cannot_be_made("Pot.")
expect Case("Yodel.", denials) fails :unknown_word("Yodel.")
expect Case("Meet me.", denials) fails :wrong_count

// The last has more letters than the one before, but no more sounds.
expect Case("Me.", ["Me.", "Cat.", "Thought."]) fails :not_longer("Thought.")
