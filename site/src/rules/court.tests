import ./docket { Charge }
import ./fixtures { asked }

fn words(transcript: Transcript, open: Statement? = none) -> List<Text> {
  choices(transcript, open).map(choice => choice.phrase.text)
}

expect Charge.all.map(charge => words(Transcript(charge)).size) == [75, 73, 60]
expect Set.of(choices(Transcript(:crackers), none).map(choice => choice.phrase.sounds)).size == 71

test "a word that one strip makes at par is too easy" {
  expect words(Transcript(:gold)).has("guilty") and asked(:gold, "guilty").solution.size == 4
  pirate = asked(:gold, "pirate")
  expect not words(Transcript(:gold)).has("pirate") and pirate.solution.size == 5
  expect best_splice(Charge.gold.case().denials[9..], pirate.phrase.sounds)?.size == 5
}

test "a word of the confession isn't chosen, however hard it is" {
  expect is_hard(asked(:crackers, "grandma's"))
  expect not words(Transcript(:crackers)).has("grandma's")
}

test "nor is one that sounds like a statement in the transcript, or like the open request" {
  four = asked(:crackers, "FOUR!")
  var transcript = Transcript(:crackers)
  all = words(transcript)
  others = all.filter(word => word != "for" and word != "four")
  expect others.size == 71 and words(transcript, open: four) == others
  expect transcript.submit(four, four.solution)
  expect words(transcript) == others
  transcript.strike(four)
  expect words(transcript) == all
}
