// Turns gestures into cuts. A run is cut by dragging across it, or by clicking each of its ends.
import ./splice { Cut }

// One sound on one strip.
pub data Spot { strip: Size, at: Size }

pub fn Spot.is_in(self, cut: Cut) -> Bool { @strip == cut.strip and cut.from <= @at < cut.to }

// Whether the cut has the sounds at both of these ends, those between them, and no others.
spec fn spans(cut: Cut, end: Spot, other_end: Size) -> Bool {
  ends = (Int(cut.from), cut.to - 1)
  cut.strip == end.strip
    and cut.from < cut.to
    and (ends == (end.at, other_end) or ends == (other_end, end.at))
}

// The run that's marked goes from `anchor` to the sound at `reach`, in either direction.
pub type Scissors {
  pub readonly anchor: Spot? = none,
  reach: Size = 0,
  pressed: Spot? = none,
  is_dragging: Bool = false,
}

pub fn Scissors.new() -> Scissors { Scissors {} }

// What would be cut if the gesture ended now.
pub fn Scissors.marked(self) -> Cut? {
  claim if @anchor is some(end) {
    result is some(cut) and spans(cut, end, @reach)
  } else {
    result is none
  }

  anchor = try @anchor
  Cut { strip: anchor.strip, from: min(anchor.at, @reach), to: max(anchor.at, @reach) + 1 }
}

pub fn Scissors.press(edit self, spot: Spot) { @pressed = spot }

pub fn Scissors.move_to(edit self, spot: Spot) {
  if @pressed is some(start) and start.strip == spot.strip and start != spot {
    @anchor = start
    @is_dragging = true
  }

  if @anchor?.strip == spot.strip { @reach = spot.at }
}

// A drag that ends where it began is left marked, since the browser goes on to send a click.
pub fn Scissors.release(edit self) -> Cut? {
  // A drag cuts nothing but the run that was shown as marked.
  claim if result is not none { result == (old self).marked() and @anchor is none }

  if @is_dragging and @anchor?.at != @reach { return @finish() }
  @pressed = none
  @is_dragging = false
  none
}

// Abandons a drag whose end may never be heard of. A clicked mark stays, since a finger may have to
// scroll to reach the other end.
pub fn Scissors.interrupt(edit self) {
  if @pressed is not none { self = Scissors() }
}

pub fn Scissors.click(edit self, spot: Spot) -> Cut? {
  // A second click on the same strip cuts from the first to there. Any other marks just that sound.
  claim if old @anchor is some(first) and first.strip == spot.strip {
    result is some(cut) and spans(cut, first, spot.at) and @anchor is none
  } else {
    result is none and @anchor == spot and @reach == spot.at
  }

  @reach = spot.at
  if @anchor?.strip == spot.strip { return @finish() }
  @anchor = spot
  none
}

fn Scissors.finish(edit self) -> Cut? {
  cut = @marked()
  self = Scissors()
  cut
}

// The page makes its gestures an event at a time. These make them whole, for their claims' sake.

// A drag from one sound to another on its strip cuts just that run, in either direction. It doesn't
// matter what was marked before, or where the pointer strayed on the way.
pub fn dragged(before: Scissors, first: Spot, path: [Spot], last: Size) -> Cut? {
  claim if last != first.at { result is some(cut) and spans(cut, first, last) }

  var blades = before
  blades.press(first)
  for spot in path { blades.move_to(spot) }

  blades.move_to(Spot { ..first, at: last })
  blades.release()
}

// Nor can the pointer shift a clicked mark on its way to the second click.
pub fn clicked(first: Spot, path: [Spot], last: Size) -> Cut? {
  claim result is some(cut) and spans(cut, first, last)

  var blades = Scissors()
  _ = blades.press_and_click(first)
  for spot in path { blades.move_to(spot) }

  blades.press_and_click(Spot { ..first, at: last })
}

// A press gives its tile the focus, which counts as a move.
fn Scissors.press_and_click(edit self, spot: Spot) -> Cut? {
  @press(spot)
  @move_to(spot)
  _ = @release()
  @click(spot)
}
