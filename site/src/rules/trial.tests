import ./docket { Charge }
import ./fixtures { cut_of }

const meet_in_two: List<Cut> = [cut_of(1, 9, 11), cut_of(0, 5, 6)]
const meet_in_three: List<Cut> = [cut_of(1, 9, 10), cut_of(1, 10, 11), cut_of(0, 5, 6)]

fn talking(saved: [List<Cut>]) -> Trial { Trial(Charge.talking.case(), saved) }

test "the best splice of a word is kept" {
  var trial = talking([])
  expect trial.over_par(0) is none
  expect trial.submit(0, meet_in_three)
  expect (trial.over_par(0), trial.total_pieces(), trial.total_par()) == (1, 3, 2)
  expect trial.submit(0, meet_in_two)
  expect trial.submit(0, meet_in_three)
  expect trial.splices == [meet_in_two]
}

test "of two splices that are as short, the newer is kept, and the other words are left alone" {
  naughty = Charge.talking.case().solutions[1]
  other_meet: List<Cut> = [cut_of(1, 9, 11), cut_of(1, 8, 9)]
  var trial = talking([meet_in_two, naughty])
  expect trial.submit(0, other_meet)
  expect trial.splices == [other_meet, naughty]
}

test "a word can't be skipped" {
  var trial = talking([])
  expect not trial.submit(1, Charge.talking.case().solutions[1])
}

test "an earlier word can't use a later strip" {
  var trial = talking([meet_in_three])
  expect not trial.submit(0, [cut_of(1, 9, 11), cut_of(2, 2, 3)])
}

test "a saved game is believed up to its first bad splice" {
  var saved = copy Charge.talking.case().solutions
  expect talking(saved).is_closed()
  saved[3] = [cut_of(40, 0, 1)]
  expect talking(saved).splices == saved[..3]
}

test "a saved game with more splices than there are words keeps just the words" {
  whole = Charge.talking.case().solutions
  expect talking(whole + [meet_in_two]).splices == whole
}

test "a case has no star until every word is at par" {
  at_par = Charge.talking.case().solutions
  expect not talking([]).has_star()
  expect not talking(at_par[..7]).has_star()
  var trial = talking([meet_in_three] + at_par[1..])
  expect (trial.word_has_star(0), trial.word_has_star(1), trial.has_star()) == (false, true, false)
  expect trial.submit(0, meet_in_two)
  expect trial.word_has_star(0) and trial.has_star()
}
