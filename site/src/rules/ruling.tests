const meet: List<Sound> = [:m, :ee, :t]

expect objection([:m], meet) == "Objection! The court heard m. It still needs ee-t."

expect objection([:m, :ee, :t, :aw, :k], meet)
  == "Objection! The court heard m-ee-t-aw-k. It should stop before aw-k."

expect objection([:m, :a, :t], meet)
  == "Objection! The court heard “MAT”. Sound 2 should be ee as in “see”, not a as in “cat”."

expect transcript([:n, :eye, :t]) == "The court heard “KNIGHT” or “NIGHT”."
