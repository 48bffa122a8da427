import ./fixtures { asked }

// Its case, its round, how many strips it has, what it wants and its par.
fn outline(goal: Goal) -> (Charge, Int, Int, Text?, Int) {
  (goal.charge(), goal.round(), goal.strips().size, goal.phrase()?.text, goal.solution().size)
}

expect outline(Goal.of_round(:talking, 0)) == (:talking, 0, 2, "Meet", 2)
expect outline(Goal.of_round(:gold, 7)) == (:gold, 7, 9, "Massachusetts.", 3)
expect outline(Goal.of_round(:gold, 8)) == (:gold, 8, 10, none, 0)
expect outline(:statement(asked(:gold, "guilty"))) == (:gold, 8, 10, "guilty", 4)
