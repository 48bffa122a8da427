import ./fixtures { cut_of, first_strips, said }

fn says(cuts: [Cut], word: Str) -> Bool { is_correct(first_strips(), cuts, said(word).sounds) }

test "spelling doesn't matter" {
  expect says([cut_of(0, 3, 6)], each("knot", "not"))
  expect says([cut_of(1, 9, 11), cut_of(0, 5, 6)], each("meet", "meat"))
}

test "the sounds have to be all there, in order, with none to spare" {
  expect not says([cut_of(1, 9, 11)], "meet")
  expect not says([cut_of(0, 5, 6), cut_of(1, 9, 11)], "meet")
  expect not says([cut_of(1, 9, 11), cut_of(0, 5, 7)], "meet")
  expect not says([], "meet")
}

test "a run can be used twice" {
  (d, oh) = (cut_of(1, 4, 5), cut_of(1, 1, 2))
  expect says([d, oh, d, oh], "dodo")
}

test "a cut that's empty, backward or off the strips spoils a splice" {
  stray = each(cut_of(0, 2, 2), cut_of(0, 3, 1), cut_of(0, 9, 10), cut_of(2, 0, 1))
  expect not says([cut_of(0, 3, 6), stray], "not")
}

expect matching_start([:m, :ee, :n], [:m, :ee, :t]) == 2
expect matching_start([], [:m]) == 0
