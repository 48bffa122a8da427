// Turns gestures into cuts. A run is cut by dragging across it, or by clicking each of its ends.
import ./splice { Cut }

// One sound on one strip.
pub data Spot { strip: Size, at: Size }

pub fn Spot.is_in(self, cut: Cut) -> Bool { @strip == cut.strip and cut.from <= @at < cut.to }

// The run that's marked goes from `anchor` to the sound at `reach`, in either direction.
pub type Scissors {
  pub readonly anchor: Spot? = none,
  reach: Size = 0,
  pressed: Spot? = none,
  is_dragging: Bool = false,
}

pub fn Scissors.new() -> Scissors { Scissors {} }

// What would be cut if the gesture ended now.
pub fn Scissors.marked(self) -> Cut? {
  claim if result is some(cut) { cut.from < cut.to }

  anchor = try @anchor
  Cut { strip: anchor.strip, from: min(anchor.at, @reach), to: max(anchor.at, @reach) + 1 }
}

pub fn Scissors.press(edit self, spot: Spot) { @pressed = spot }

pub fn Scissors.move_to(edit self, spot: Spot) {
  if @pressed is some(start) and start.strip == spot.strip and start != spot {
    @anchor = start
    @is_dragging = true
  }

  if @anchor?.strip == spot.strip { @reach = spot.at }
}

// A drag that ends where it began is left marked, since the browser goes on to send a click.
pub fn Scissors.release(edit self) -> Cut? {
  if @is_dragging and @anchor?.at != @reach { return @finish() }
  @pressed = none
  @is_dragging = false
  none
}

// Abandons a drag whose end may never be heard of. A clicked mark stays, since a finger may have to
// scroll to reach the other end.
pub fn Scissors.interrupt(edit self) {
  if @pressed is not none { self = Scissors() }
}

pub fn Scissors.click(edit self, spot: Spot) -> Cut? {
  @reach = spot.at
  if @anchor?.strip == spot.strip { return @finish() }
  @anchor = spot
  none
}

fn Scissors.finish(edit self) -> Cut? {
  cut = @marked()
  self = Scissors()
  cut
}
