// A click can leave the table under the pointer, where the rest of a double click would shoot. Stet
// drops such a press on a button by itself, but not on a picture. So this remembers the clicks on
// other things, and the table asks about them before it takes a press.
import browser

// In milliseconds. It's measured between the events' own times, since a busy page hears them late.
const half_a_second = 500.0

// The table always waits after a result's button. After anything else, it only waits if it has come
// to be where that click was.
type Clicked = result_button | anything_else

var latest_clicks = Map<Clicked, PointerEvent>()

// Try again, Next target or Grow your own.
pub view ResultButton(label: Str, on.press) {
  <button
    class="primary"
    on.click={
      @latest_clicks[:result_button] = event
      on.press()
    }
  >
    {label}
  </button>
}

// This hears the end of every press on the page. The table never waits after one of its own.
pub fn remember_click(release: PointerEvent) {
  if not went_to_table(release) { @latest_clicks[:anything_else] = release }
}

// The event's path is asked and not its target, which a shot may have taken off the table by now.
fn went_to_table(release: PointerEvent) -> Bool {
  path = browser.event_of(release.handle)?.composed_path() else []
  path.any(target => target.as<Element>()?.id == "table")
}

// Whether a press on the table may be the second half of a double click on something else.
pub fn may_be_second_click(press: PointerEvent) -> Bool {
  @latest_clicks.any((clicked, click) => {
    press.time_stamp - click.time_stamp <= half_a_second
      and (clicked == :result_button or is_now_on_table(click, press))
  })
}

// The page may have moved since the click, so this goes by where the table is at the press. That
// event has the pointer's place both in the window and on the table, and the difference between
// them is the table's corner.
fn is_now_on_table(click: PointerEvent, press: PointerEvent) -> Bool {
  (left, top) = (press.client_x - press.x, press.client_y - press.y)
  0.0 < click.client_x - left < press.width and 0.0 < click.client_y - top < press.height
}
