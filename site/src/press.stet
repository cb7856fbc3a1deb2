// How a move was asked for, and the guard against a double click.

const double_click_ms = 300.0

// A click or a tap has the time at which it was made, and not at which it was answered, so a slow
// frame can't stretch a double click into two single ones.
pub type Press = key | click(at: F64)

// Enter or Space on a button sends a click too, but with a count of 0.
pub fn press_of(event: PointerEvent) -> Press {
  if event.click_count == 0 { :key } else { :click(event.time_stamp) }
}

// When a click or a tap last brought a new morning.
var morning_click_at: F64? = none

// This is for a press that has passed a day, asked Grandma or sown a seed.
pub fn guard_new_morning(press: Press) {
  if press is :click(at) { @morning_click_at = at }
}

// The second half of a double click was aimed at the morning before, so it mustn't make a move.
pub fn is_second_half(press: Press) -> Bool {
  press is :click(at) and @morning_click_at is some(first) and at - first < double_click_ms
}
