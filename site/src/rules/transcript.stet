// The statements that have been made in one case.
import ./docket { Charge }
import ./par { is_best }
import ./splice { Cut, is_correct, makes }
import ./statement { Statement }

// A statement as it was first worded, and the player's best splice of it.
pub type Entry { pub readonly statement: Statement, pub readonly cuts: List<Cut> }
  claim makes(@statement.charge.case().denials, @cuts, @statement.phrase.sounds)

// The entries are in the order in which they were first made.
pub type Transcript { pub readonly charge: Charge, pub readonly entries: List<Entry> }
  claim every entry in @entries { entry.statement.charge == @charge }
  // There's one entry for each list of sounds.
  claim every later in 0..@entries.size {
    every earlier in 0..later {
      @entries[earlier].statement.phrase.sounds != @entries[later].statement.phrase.sounds
    }
  }

pub fn Transcript.new(charge: Charge) -> Transcript { Transcript { charge, entries: [] } }

// Finds the entry that has this statement's sounds, however it's worded.
pub fn Transcript.place_of(self, statement: Statement) -> Size? {
  claim if result is some(at) {
    at < @entries.size and @entries[at].statement.phrase.sounds == statement.phrase.sounds
  } else {
    every entry in @entries { entry.statement.phrase.sounds != statement.phrase.sounds }
  }

  @entries.find_where(entry => entry.statement.sounds_like(statement))
}

// Returns whether the splice is correct. A statement can be made again, and its best splice is
// kept.
pub fn Transcript.submit(edit self, statement: Statement, cuts: [Cut]) -> Bool {
  proved require statement.charge == @charge

  spec before = old @entries
  claim result == makes(@charge.case().denials, cuts, statement.phrase.sounds)
  claim @charge == old @charge
  claim if not result { identical(self, old self) }

  // New sounds get a new entry, after the rest. Otherwise the entry keeps its wording and its
  // place, and takes this splice unless its own is shorter. So trying again never worsens a score.
  claim if result {
    if (old self).place_of(statement) is some(at) {
      @entries.size == before.size
        and @entries[at].statement == before[at].statement
        and @entries[at].cuts
          == if before[at].cuts.size < cuts.size { before[at].cuts } else { cuts }
    } else {
      @entries.size == before.size + 1
        and @entries[before.size].statement == statement
        and @entries[before.size].cuts == cuts
    }
  }

  // The other entries stay as they were.
  claim every at, entry in before {
    entry.statement.phrase.sounds == statement.phrase.sounds or @entries[at] == entry
  }

  if not is_correct(@charge.case().denials, cuts, statement.phrase.sounds) { return false }
  match @place_of(statement) {
    none => @entries.push(Entry { statement, cuts })
    some(at) => if cuts.size <= @entries[at].cuts.size { @entries[at].cuts = cuts }
  }

  true
}

// Removes the entry that has this statement's sounds. The others stay as they were, in order.
pub fn Transcript.strike(edit self, statement: Statement) {
  claim @charge == old @charge
  claim @place_of(statement) is none
  claim if (old self).place_of(statement) is some(at) {
    @entries == (old @entries)[..at] + (old @entries)[at + 1..]
  } else {
    identical(self, old self)
  }

  if @place_of(statement) is some(at) { _ = @entries.remove(at) }
}

pub fn Entry.over_par(self) -> Int {
  // Nobody is ever under par, and a ★ goes to just the splices that can't be beaten.
  claim result >= 0 and @statement.solution.size + result == @cuts.size
  claim (result == 0) == is_best(@statement.charge.case().denials, @cuts, @statement.phrase.sounds)

  @cuts.size - @statement.solution.size
}

// A word that's tried again has only the strips that it had at first, which may not be enough.
pub fn Entry.can_be_cut_in(self, round: Size) -> Bool {
  require round <= @statement.charge.case().words.size

  spec case = @statement.charge.case()
  claim result == every cut in @cuts { cut.strip < case.strips(round).size }

  // After the last word none is refused, and one that's allowed says just what it did before.
  claim if round == case.words.size { result }
  claim if result { makes(case.strips(round), @cuts, @statement.phrase.sounds) }

  proof splice.later_strips_change_nothing(case.strips(round), case.denials, @cuts)
  @cuts.all(cut => cut.fits(@statement.charge.case().strips(round)))
}
