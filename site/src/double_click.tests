import test_tabs { BrowserTab, css, open_tab, wait }
import ./helpers { click_toward, is_flying, open_with_flake, take_shot }
import ./rules/shot { Shot }

with test_tabs

const first_frost = Shot { aim: 30, bounces: 2, frost: :star }
const half_of_it = Shot { aim: 30, bounces: 1, frost: :star }

type Pointer = mouse | finger

// Presses whatever is at this spot on the page.
fn press_at(tab: BrowserTab, x: F64, y: F64, pointer: Pointer) {
  if pointer == :mouse {
    tab.point_at(css("html"), x, y)
    tab.pointer_down()
    tab.pointer_up()
  } else {
    tab.finger_down(css("html"), x, y)
    tab.finger_up()
  }
}

fn press_twice(tab: BrowserTab, button: Str, pause: Duration, pointer: Pointer) {
  box = tab.bounding_box(button)
  (x, y) = (box.x + box.width / 2.0, box.y + box.height / 2.0)
  press_at(tab, x, y, pointer)
  wait(pause)
  press_at(tab, x, y, pointer)
}

fn matched_dare() -> BrowserTab {
  tab = open_with_flake("plate-4-240")
  tab.visit("/?dare=9.star-2-30")
  take_shot(tab, first_frost)
  tab
}

fn shots_and_edges(tab: BrowserTab) -> List<Text> { tab.texts(css(".figures dd")) }
fn attempt(tab: BrowserTab) -> List<Text> { tab.texts(css(".scoreboard h2, .shots, .result h2")) }

test "a double click on Grow your own leaves the flake as it was" {
  set_time_limit(120s)
  tab = matched_dare()
  press_twice(tab, "Grow your own", each(50ms, 300ms, 450ms), each(Pointer.all))
  wait(1s)
  expect shots_and_edges(tab) == ["1", "132"] and tab.stored(:local, "flake") == `"plate-4-240"`
  click_toward(tab, 20.0)
  expect is_flying(tab)
  tab.click("Undo")
  tab.reload()
  expect shots_and_edges(tab) == ["1", "132"]
}

test "a double click on Try again or Next target leaves the new attempt its shot" {
  set_time_limit(120s)
  (tab, pointer) = (open_tab("/"), each(Pointer.all))
  tab.click("Targets")
  take_shot(tab, half_of_it)
  press_twice(tab, "Try again", 300ms, pointer)
  wait(1s)
  expect attempt(tab) == ["First Frost", "1 shot left"]
  take_shot(tab, first_frost)
  press_twice(tab, "Next target", 300ms, pointer)
  wait(1s)
  expect attempt(tab) == ["Crown", "1 shot left"] and tab.is_visible("Crown, 0 of 3 stars")
}
