import ./fixtures { asked, cut_of, sound_by_sound }

fn scores(transcript: Transcript) -> List<Text> {
  transcript.entries.map(entry => "{entry.statement.phrase.text} +{entry.over_par()}")
}

test "statements with the same sounds are one entry, with its first wording and its place" {
  (night, ten, knight) =
    (asked(:gold, "good night"), asked(:gold, "ten ten"), asked(:gold, "good knight"))
  var transcript = Transcript(:gold)
  expect transcript.submit(night, sound_by_sound(night)) and transcript.submit(ten, ten.solution)
  expect scores(transcript) == ["good night +3", "ten ten +0"]
  expect transcript.submit(knight, knight.solution)
  expect transcript.submit(knight, sound_by_sound(knight))
  expect scores(transcript) == ["good night +0", "ten ten +0"]
  transcript.strike(knight)
  transcript.strike(knight)
  expect scores(transcript) == ["ten ten +0"]
}

test "of two splices that are as short, the newer is kept, and a wrong one is refused" {
  eye = asked(:gold, "I")
  var transcript = Transcript(:gold)
  expect transcript.submit(eye, [cut_of(0, 0, 1)]) and transcript.submit(eye, [cut_of(2, 0, 1)])
  expect not transcript.submit(eye, [cut_of(0, 1, 2)]) and not transcript.submit(eye, [])
  expect transcript.entries.map(entry => entry.cuts) == [[cut_of(2, 0, 1)]]
}

test "an entry can be cut again from the first round that has all of its strips" {
  var made = Transcript(:gold)
  six = asked(:gold, "I am six")
  expect made.submit(six, six.solution)
  expect List.filled_by(9, round => round).filter(round => not made.entries[0].can_be_cut_in(round))
    == [0]
}
