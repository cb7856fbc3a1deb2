// Sizes of window to try, and a check that something is in one.
import random
import test_tabs { BrowserTab }

pub const sideways_phones: List<(Int, Int)> = [
  (568, 280), (640, 320), (667, 331), (844, 340), (932, 370),
]

// Windows of all sizes from the least to the most, with more of the small ones. As a test's
// parameters they'd need a new tab each, which is too slow.
pub fn draw_windows(count: Int, least: (Int, Int), most: (Int, Int)) -> List<(Int, Int)> {
  var rng = random.new(1)
  List.filled_by(
    count,
    _ => (
      least.0 + rng.below(1 + rng.below(most.0 - least.0)),
      least.1 + rng.below(1 + rng.below(most.1 - least.1)),
    ),
  )
}

// Expects all of an element to be in a window of this size, with nothing over it.
pub fn expect_in_plain_view(tab: BrowserTab, target: Str, width: Int, height: Int) {
  box = tab.bounding_box(target)
  expect 0.0 <= box.x and box.x + box.width <= F64(width)
  expect 0.0 <= box.y and box.y + box.height <= F64(height)

  // This fails if something else is at the point. The corners are rounded, so they're left out.
  (middle_x, middle_y) = (box.width / 2.0, box.height / 2.0)
  for y in [1.0, box.height - 1.0] { tab.point_at(target, middle_x, y) }
  for x in [1.0, box.width - 1.0] { tab.point_at(target, x, middle_y) }

  // Pointing didn't have to scroll.
  expect tab.bounding_box(target) == box
}
