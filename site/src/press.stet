// How a move was asked for.

const double_click_ms = 300.0

// A click or a tap has the time at which it was made, and not at which it was answered, so a slow
// frame can't stretch a double click into two single ones.
pub type Press = key | click(at: F64)

// Enter or Space on a button sends a click too, but with a count of 0.
pub fn press_of(event: PointerEvent) -> Press {
  if event.click_count == 0 { :key } else { :click(event.time_stamp) }
}

pub fn Press.is_second_half(self, first_click_at: F64?) -> Bool {
  self is :click(at) and first_click_at is some(first) and at - first < double_click_ms
}
