const meet: List<Sound> = [:m, :ee, :t]

expect objection([:m], meet) == "Objection! The court heard m. It still needs ee-t."

expect objection([:m, :ee, :t, :aw, :k], meet)
  == "Objection! The court heard m-ee-t-aw-k. It should stop before aw-k."

expect objection([:m, :a, :t], meet)
  == "Objection! The court heard “MAT”. Sound 2 should be ee as in “see”, not a as in “cat”."

expect transcript([:n, :eye, :t]) == "The court heard “KNIGHT” or “NIGHT”."

expect refusal(:word_count(7)) == "A statement has one to six words, and that has 7."
expect refusal(:unknown("Zelda!")) == "“ZELDA” isn't in the dictionary."
expect refusal(:unknown("!")) == "“!” isn't in the dictionary."

expect refusal(:lacking("judge,", [:j, :ch]))
  == "“JUDGE” needs j as in “jam” and ch as in “chin”, which this case's strips lack."
