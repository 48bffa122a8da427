// Finds par. Always taking the longest run that comes next uses the fewest pieces, because the tail
// of a run is a run too, so getting further sooner never costs a piece later.
import ./phrase { Phrase }
import ./sound { Sound }
import ./splice { Cut, joined, makes, matching_start }

// Whether `best` makes the target, and no splice of these strips makes it in fewer pieces.
pub spec fn is_best(strips: [Phrase], best: [Cut], target: [Sound]) -> Bool {
  makes(strips, best, target) and every rival: List<Cut> {
    if makes(strips, rival, target) { best.size <= rival.size }
  }
}

// Returns a splice with the fewest pieces, or none if the strips can't make the target.
pub fn best_splice(strips: [Phrase], target: [Sound]) -> List<Cut>? {
  claim if result is some(best) { is_best(strips, best, target) }
  claim if result is none {
    every rival: List<Cut> { not makes(strips, rival, target) }
  }

  // If any splice makes the target, then as many longest runs do too.
  prove every rival: List<Cut> {
    if makes(strips, rival, target) { reach(strips, target, rival.size) == target.size }
  } by {
    stays_ahead(strips, target, rival)
  }

  var cuts = List<Cut>(), done: Size = 0
  while done < target.size {
    invariant done == reach(strips, target, cuts.size)
    invariant makes(strips, cuts, target[..done])
    invariant every fewer in 0..cuts.size { reach(strips, target, fewer) < target.size }

    cut = longest_run(strips, target, done) else {
      prove every pieces: Size { reach(strips, target, pieces) <= done } by {
        stays_stuck(strips, target, done, pieces)
      }

      return none
    }

    cuts.push(cut)
    done += cut.length()
  }

  cuts
}

// Whether the cut's sounds are the target's, starting from its sound `at`.
spec fn supplies(strips: [Phrase], cut: Cut, target: [Sound], at: Int) -> Bool {
  cut.fits(strips)
    and 0 <= at
    and at + cut.length() <= target.size
    and strips[cut.strip].sounds[cut.from..cut.to] == target[at..at + cut.length()]
}

fn longest_run(strips: [Phrase], target: [Sound], at: Size) -> Cut? {
  require at <= target.size
  claim if result is some(cut) { supplies(strips, cut, target, at) }
  claim every other: Cut {
    if supplies(strips, other, target, at) { other.length() <= length_of(result) }
  }

  var longest: Cut? = none
  for strip, phrase in strips {
    for from in 0..phrase.sounds.size {
      // No run that starts before this place is longer.
      invariant every other: Cut {
        if (other.strip < strip or (other.strip == strip and other.from < from))
            and supplies(strips, other, target, at) {
          other.length() <= length_of(longest)
        }
      }

      length = matching_start(phrase.sounds[from..], target[at..])
      if length > length_of(longest) { longest = Cut { strip, from, to: from + length } }
    }
  }

  longest
}

fn length_of(cut: Cut?) -> Int { cut?.length() else 0 }

// How many of the target's sounds are made by taking the longest run this many times.
spec fn reach(strips: [Phrase], target: [Sound], pieces: Int) -> Int {
  claim 0 <= result <= target.size

  if pieces <= 0 { return 0 }
  before = reach(strips, target, pieces - 1)
  before + length_of(longest_run(strips, target, before))
}

// No splice makes more of the target than the same number of longest runs do.
proof fn stays_ahead(strips: [Phrase], target: [Sound], rival: [Cut]) {
  spec made = joined(strips, rival).size
  claim if made <= target.size and makes(strips, rival, target[..made]) {
    made <= reach(strips, target, rival.size)
  }

  last = rival.last() else return
  if made > target.size or not makes(strips, rival, target[..made]) { return }
  earlier = rival[..rival.size - 1]
  start = joined(strips, earlier).size
  stays_ahead(strips, target, earlier)
  lead = reach(strips, target, earlier.size)
  if lead < made { tail_is_a_run(strips, target, last, start, lead) }
}

// Where no run starts, no number of runs gets any further.
proof fn stays_stuck(strips: [Phrase], target: [Sound], at: Size, pieces: Size) {
  require at <= target.size and longest_run(strips, target, at) is none
  claim reach(strips, target, pieces) <= at

  if pieces == 0 { return }
  stays_stuck(strips, target, at, pieces - 1)
  start = reach(strips, target, pieces - 1)
  if longest_run(strips, target, start) is some(cut) and at < start + cut.length() {
    tail_is_a_run(strips, target, cut, start, at)
  }
}

// From anywhere inside a run, the longest run gets at least to that one's end.
proof fn tail_is_a_run(strips: [Phrase], target: [Sound], cut: Cut, start: Size, at: Size) {
  require supplies(strips, cut, target, start) and start <= at < start + cut.length()
  claim start + cut.length() <= at + length_of(longest_run(strips, target, at))

  prove supplies(strips, Cut { ..cut, from: cut.from + at - start }, target, at)
}
