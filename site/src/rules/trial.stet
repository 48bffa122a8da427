// How far a player has got with one case.
import ./case { Case }
import ./splice { Cut, is_correct, makes }

// `splices` has the player's best splice for each word that they've made so far.
pub type Trial { pub readonly case: Case, pub readonly splices: List<List<Cut>> }
  claim @splices.size <= @case.words.size
  claim every round in 0..@splices.size {
    makes(@case.strips(round), @splices[round], @case.words[round].sounds)
  }

// Saved splices may be from an older script, or written by hand, so each is judged again.
pub fn Trial.new(take case: Case, saved: [List<Cut>]) -> Trial {
  var trial = Trial { case, splices: [] }
  for round, cuts in saved { _ = trial.submit(round, cuts) }

  trial
}

// Whether the court has asked for this word yet.
pub fn Trial.has_asked(self, round: Size) -> Bool {
  round <= @splices.size and round < @case.words.size
}

pub fn Trial.is_closed(self) -> Bool { @splices.size == @case.words.size }

// Returns whether the splice is correct. A word can be tried again, and its best splice is kept.
pub fn Trial.submit(edit self, round: Size, cuts: [Cut]) -> Bool {
  spec before = old self
  claim result
    == (before.has_asked(round) and makes(@case.strips(round), cuts, @case.words[round].sounds))
  claim identical(@case, before.case)
  claim if not result { identical(self, before) }

  // A success is on record, and a new word moves the trial on by exactly one.
  claim if result {
    @splices.size == max(before.splices.size, round + 1) and @splices[round].size <= cuts.size
  }

  // Trying again never costs the player a word, or worsens a score.
  claim every at in 0..before.splices.size { @splices[at].size <= before.splices[at].size }

  if not @has_asked(round) { return false }
  if not is_correct(@case.strips(round), cuts, @case.words[round].sounds) { return false }
  if round == @splices.size {
    @splices.push(cuts)
  } else if cuts.size <= @splices[round].size {
    @splices[round] = cuts
  }

  true
}

// Returns none if the word hasn't been made yet.
pub fn Trial.over_par(self, round: Size) -> Int? {
  // Nobody is ever under par.
  claim if result is some(extra) { extra >= 0 }

  cuts = try @splices.get(round)
  cuts.size - @case.par(round)
}

pub fn Trial.total_pieces(self) -> Int { @splices.sum(cuts => cuts.size) }

// The par of the words that have been made so far.
pub fn Trial.total_par(self) -> Int { @case.solutions[..@splices.size].sum(cuts => cuts.size) }
