// Whether one box shows in another, for the page tests to share. Each test says how much it allows.
import test_tabs { BoundingBox }

// How many pixels of a box stick out past a frame's edge, on its worse side. It's zero or less if
// none do.
pub data Overhang { across: F64, down: F64 }

pub fn overhang(box: BoundingBox, frame: BoundingBox) -> Overhang {
  Overhang {
    across: max(frame.x - box.x, box.x + box.width - frame.x - frame.width),
    down: max(frame.y - box.y, box.y + box.height - frame.y - frame.height),
  }
}

pub fn Overhang.is_at_most(self, pixels: F64) -> Bool { @across <= pixels and @down <= pixels }

// A browser scrolls up and down by whole pixels, so less than one may be cut off that way.
pub fn is_scrolled_into(box: BoundingBox, frame: BoundingBox) -> Bool {
  out = overhang(box, frame)
  out.across <= 0.0 and out.down < 1.0
}

pub fn window_box(size: (Int, Int)) -> BoundingBox {
  BoundingBox { x: 0.0, y: 0.0, width: F64(size.0), height: F64(size.1) }
}

const sample = BoundingBox { x: 10.0, y: 20.0, width: 30.0, height: 40.0 }

expect overhang(sample, sample) == Overhang { across: 0.0, down: 0.0 }
expect overhang(sample, window_box((37, 100))) == Overhang { across: 3.0, down: -20.0 }
expect overhang(window_box((15, 65)), sample) == Overhang { across: 10.0, down: 20.0 }
expect is_scrolled_into(BoundingBox { ..sample, y: 20.5 }, sample)
expect not is_scrolled_into(BoundingBox { ..sample, y: 21.0 }, sample)
expect not is_scrolled_into(BoundingBox { ..sample, x: 10.5 }, sample)
