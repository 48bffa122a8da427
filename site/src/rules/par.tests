import ./fixtures { cut_of, first_strips, said }
import ./phrase { made_up }

fn par_for(word: Str) -> Size? { best_splice(first_strips(), said(word).sounds)?.size }

expect par_for("knot") == 1
expect par_for("meet") == 2
expect par_for("naughty") == 3
expect par_for("dodo") == 4
expect par_for("cheese") is none

test "a run can cross from one word to the next" {
  expect best_splice([said("I flew until dawn.")], said("fluent").sounds) == [cut_of(0, 1, 7)]
}

test "a run can't cross from one strip to the next" {
  expect best_splice([said("Me"), said("tea")], said("meet").sounds)?.size == 2
}

// With so few sounds, runs often overlap.
type Note = Int where 0 <= it <= 2

// Tries every place where the last piece could begin.
fn fewest_pieces(strips: [Phrase], target: [Sound]) -> Int? {
  var fewest: List<Int?> = [0]
  for end in 1..=target.size {
    var options = List<Int>()
    for start in 0..end {
      before = fewest[start] else continue
      if strips.any(strip => has_run(strip.sounds, target[start..end])) { options.push(before + 1) }
    }

    fewest.push(options.min())
  }

  fewest[target.size]
}

fn has_run(sounds: [Sound], run: [Sound]) -> Bool {
  for end in run.size..=sounds.size {
    if sounds[end - run.size..end] == run { return true }
  }

  false
}

test "par agrees with a search that isn't greedy" (tapes: List<List<Note>>, notes: List<Note>) {
  strips = tapes.map(tape => made_up(tape.map(note => Sound.all[note])))
  target = notes.map(note => Sound.all[note])
  expect best_splice(strips, target).map(best => Int(best.size)) == fewest_pieces(strips, target)
}
