// A click can leave the table under the pointer, where the rest of a double click would shoot. Stet
// drops such a press on a button by itself, but not on a picture.

// In milliseconds. It's measured between the events' own times, since a busy page hears them late.
const half_a_second = 500.0

var result_click: PointerEvent? = none
var latest_click: PointerEvent? = none

// For Try again, Next target and Grow your own.
pub fn note_on_result(click: PointerEvent) { @result_click = click }

// For the end of every press that isn't on the table.
pub fn note(click: PointerEvent) { @latest_click = click }

// Whether a press on the table may be the second half of a double click on something else.
pub fn may_include(press: PointerEvent) -> Bool {
  if @result_click is some(click) and is_soon_after(click, press) { return true }
  @latest_click is some(click) and is_soon_after(click, press) and is_now_on_table(click, press)
}

fn is_soon_after(click: PointerEvent, press: PointerEvent) -> Bool {
  press.time_stamp - click.time_stamp <= half_a_second
}

fn is_now_on_table(click: PointerEvent, press: PointerEvent) -> Bool {
  (left, top) = (press.client_x - press.x, press.client_y - press.y)
  0.0 < click.client_x - left < press.width and 0.0 < click.client_y - top < press.height
}
