// How far a player has got with one case.
import ./case { Case }
import ./par { is_best }
import ./splice { Cut, is_correct, makes }

// `splices` has the player's best splice for each word that they've made so far.
pub type Trial { pub readonly case: Case, pub readonly splices: List<List<Cut>> }
  claim @splices.size <= @case.words.size
  claim every round in 0..@splices.size {
    makes(@case.strips(round), @splices[round], @case.words[round].sounds)
  }

// Saved splices may be from an older script, or written by hand, so each is judged again.
pub fn Trial.new(take case: Case, saved: [List<Cut>]) -> Trial {
  claim identical(result.case, old case)

  // The saved splices are kept as they are, up to the first that doesn't make its word.
  spec kept = result.splices.size
  claim result.splices.is_prefix_of(saved)
  claim if kept < saved.size and kept < result.case.words.size {
    not makes(result.case.strips(kept), saved[kept], result.case.words[kept].sounds)
  }

  var trial = Trial { case, splices: [] }
  for round, cuts in saved { _ = trial.submit(round, cuts) }

  trial
}

// An honest saved game comes back whole.
pub proof fn comes_back_whole(trial: Trial) { claim Trial(trial.case, trial.splices) == trial }

// Whether the court has asked for this word yet.
pub fn Trial.has_asked(self, round: Size) -> Bool {
  round <= @splices.size and round < @case.words.size
}

pub fn Trial.is_closed(self) -> Bool { @splices.size == @case.words.size }

// Returns whether the splice is correct. A word can be tried again, and its best splice is kept.
pub fn Trial.submit(edit self, round: Size, cuts: [Cut]) -> Bool {
  spec before = old self
  spec is_asked = round <= before.splices.size and round < before.case.words.size
  claim result == (is_asked and makes(@case.strips(round), cuts, @case.words[round].sounds))
  claim identical(@case, before.case)
  claim if not result { identical(self, before) }

  // A success is on record, and a new word moves the trial on by exactly one.
  claim if result {
    @splices.size == max(before.splices.size, round + 1) and @splices[round].size <= cuts.size
  }

  // The splice on record is the player's own: this one, unless their earlier one was shorter. So
  // trying again never worsens a score.
  spec had_better = round < before.splices.size and before.splices[round].size < cuts.size
  claim if result and not had_better { @splices[round] == cuts }
  claim if had_better { identical(self, before) }

  // The other words' splices stay as they were.
  claim every at in 0..before.splices.size { at == round or @splices[at] == before.splices[at] }

  if not @has_asked(round) { return false }
  if not is_correct(@case.strips(round), cuts, @case.words[round].sounds) { return false }
  if round == @splices.size {
    @splices.push(cuts)
  } else if cuts.size <= @splices[round].size {
    @splices[round] = cuts
  }

  true
}

// Returns none if the word hasn't been made yet.
pub fn Trial.over_par(self, round: Size) -> Int? {
  claim (result is none) == (round >= @splices.size)
  claim if result is some(extra) { @case.par(round) + extra == @splices[round].size }

  // Nobody is ever under par.
  claim if result is some(extra) { extra >= 0 }

  cuts = try @splices.get(round)
  cuts.size - @case.par(round)
}

// A word has a star exactly when it's been made, and no splice could make it in fewer pieces.
pub fn Trial.word_has_star(self, round: Size) -> Bool {
  claim result == @is_unbeatable(round)

  @over_par(round) == 0
}

// The case has a star exactly when that's true of all its words.
pub fn Trial.has_star(self) -> Bool {
  claim result == every round in 0..@case.words.size { @is_unbeatable(round) }

  for round in 0..@case.words.size {
    if not @word_has_star(round) { return false }
  }

  true
}

spec fn Trial.is_unbeatable(self, round: Size) -> Bool {
  round < @splices.size and is_best(@case.strips(round), @splices[round], @case.words[round].sounds)
}

pub fn Trial.total_pieces(self) -> Int { @splices.sum(cuts => cuts.size) }

// The par of the words that have been made so far.
pub fn Trial.total_par(self) -> Int {
  claim result == range_list(0, @splices.size).sum(round => @case.par(round))
  claim result <= @splices.sum(cuts => cuts.size)

  @case.solutions[..@splices.size].sum(cuts => cuts.size)
}
