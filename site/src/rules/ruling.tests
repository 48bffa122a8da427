import ./statement { Statement }

const meet: List<Sound> = [:m, :ee, :t]

expect objection([:m], meet) == "Objection! The court heard m. It still needs ee-t."

expect objection([:m, :ee, :t, :aw, :k], meet)
  == "Objection! The court heard m-ee-t-aw-k. It should stop before aw-k."

expect objection([:m, :a, :t], meet)
  == "Objection! The court heard “MAT”. Sound 2 should be ee as in “see”, not a as in “cat”."

expect what_was_heard([:n, :eye, :t]) == "The court heard “KNIGHT” or “NIGHT”."

expect refusal(:word_count(7)) == "A statement has one to six words, and that has 7."
expect refusal(:unknown("Zelda!")) == "“ZELDA” isn't in the dictionary."
expect refusal(:unknown("!")) == "“!” isn't in the dictionary."

expect refusal(:lacking("judge,", [:j, :ch]))
  == "“JUDGE” needs j as in “jam” and ch as in “chin”, which this case's strips lack."

// The reason that this line is refused, if it is.
fn answer_to(typed: Str) -> Text? {
  _ = Statement.ask(:talking, typed) catch reason { return refusal(reason) }
  none
}

test "a refusal quotes what was typed, less a lone closing mark, and that's refused in turn" {
  marks = ["", ".", ",", "!", "?"]
  stem = each("no", "Grandma's", "cheese", "zelda", "n!o", "")
  for first in marks {
    for second in marks {
      for third in marks {
        ending = "{first}{second}{third}"
        if stem.is_empty() and ending.is_empty() { continue }
        answer = answer_to("{stem}{ending}") else continue
        quote = answer.trim_prefix("“").cut_text("”").0
        expect answer_to(quote) == answer
        expect quote
          == stem.upper_ascii() + if ending.size == 1 and stem != "" { "" } else { ending }
      }
    }
  }
}
