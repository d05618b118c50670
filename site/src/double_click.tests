import test_tabs { BrowserTab, css, open_tab, wait }
import ./helpers/games { first_frost, half_of_first_frost }
import ./helpers/page {
  click_toward, is_flying, open_with_flake, point_toward, shots_and_edges, take_shot,
}

with test_tabs

type Pointer = mouse | finger

// All that can be pressed is in this.
fn surface(tab: BrowserTab) -> Text {
  css(if tab.count(css("dialog")) > 0 { "dialog" } else { "html" })
}

// Presses whatever is at this spot in the window.
fn press_at(tab: BrowserTab, x: F64, y: F64, pointer: Pointer) {
  corner = tab.bounding_box(surface(tab))
  if pointer == :mouse {
    tab.point_at(surface(tab), x - corner.x, y - corner.y)
    tab.pointer_down()
    tab.pointer_up()
  } else {
    tab.finger_down(surface(tab), x - corner.x, y - corner.y)
    tab.finger_up()
  }
}

// The second press is at the same spot, whatever has come there. That's `share` of the way along
// the button.
fn press_twice(tab: BrowserTab, button: Str, pause: Duration, pointer: Pointer, share: F64 = 0.5) {
  box = tab.bounding_box(button)
  (x, y) = (box.x + box.width * share, box.y + box.height / 2.0)
  press_at(tab, x, y, pointer)
  wait(pause)
  press_at(tab, x, y, pointer)
}

fn matched_dare() -> BrowserTab {
  tab = open_with_flake("plate-4-240")
  tab.visit("/?dare=9.star-2-30")
  tab.set_frame_rate(10)
  take_shot(tab, first_frost)
  tab
}

fn attempt(tab: BrowserTab) -> List<Text> { tab.texts(css(".scoreboard h2, .shots, .result h2")) }

test "a double click on Grow your own leaves the flake as it was" {
  set_time_limit(120s)
  tab = matched_dare()
  press_twice(tab, "Grow your own", each(50ms, 300ms, 450ms), each(Pointer.all))
  wait(1s)
  expect shots_and_edges(tab) == ["1", "132"] and tab.stored(:local, "flake") == `"plate-4-240"`
  click_toward(tab, 20.0)
  expect is_flying(tab)
  tab.click("Undo")
  tab.reload()
  expect shots_and_edges(tab) == ["1", "132"]
}

test "a double click on Try again or Next target leaves the new attempt its shot" {
  set_time_limit(120s)
  (tab, pointer) = (open_tab("/"), each(Pointer.all))
  tab.click("Targets")
  take_shot(tab, half_of_first_frost)
  press_twice(tab, "Try again", 300ms, pointer)
  wait(1s)
  expect attempt(tab) == ["First Frost", "1 shot left"]
  take_shot(tab, first_frost)
  press_twice(tab, "Next target", 300ms, pointer)
  wait(1s)
  expect attempt(tab) == ["Crown", "1 shot left"] and tab.is_visible("Crown, 0 of 3 stars")
}

test "after a result's button, the whole table waits for half a second, however long the press" {
  set_time_limit(120s)
  tab = matched_dare()
  if each(true, false) {
    tab.click("Grow your own")
  } else {
    tab.press_in("Grow your own", "enter")
  }

  pause = each(450ms, 550ms)
  wait(pause)
  point_toward(tab, 20.0)
  tab.pointer_down()
  wait(200ms)
  tab.pointer_up()
  expect is_flying(tab) == (pause > 500ms)
}

test "Shoot and Space don't wait after a result's button" {
  set_time_limit(120s)
  tab = matched_dare()
  tab.click("Grow your own")
  if each(true, false) { tab.click("Shoot") } else { tab.press("space") }
  expect is_flying(tab)
}

test "the table doesn't wait after a button that's beside it" {
  tab = open_tab("/")
  tab.click(each("Needle", "Targets"))
  click_toward(tab, 20.0)
  expect is_flying(tab)
}

test "the table doesn't wait after a click of its own" {
  tab = open_tab("/")
  click_toward(tab, 20.0)
  tab.press("ctrl+z")
  click_toward(tab, 20.0)
  expect is_flying(tab)
}

type Screen = free_play | target | result | help | pattern | toast

fn show(tab: BrowserTab, screen: Screen) {
  tab.store(:local, "flake", `"plate-4-240"`)
  tab.visit(match screen {
    :result => "/?dare=9.star-2-30"
    :toast => "/?dare="
    else => "/"
  })

  match screen {
    :target => tab.click("Targets")
    :result => take_shot(tab, first_frost)
    :help => tab.click("How to play")
    :pattern => tab.click("Cutting pattern")
    else => {}
  }

  wait(1s)
}

// The name of each button that can be pressed, which `screen` writes as [Star, on] or [Dismiss: ×].
// Crown stands for all the levels.
fn buttons(tab: BrowserTab) -> List<Text> {
  tab.screen()
    .split('[')
    .list()[1..]
    .map(rest => rest.cut(']').0.cut(':').0.replace(", on", ""))
    .filter(name => not name.ends_with(", disabled"))
    .filter(name => not name.ends_with("stars") or name.starts_with("Crown"))
}

// A button may go, or shorten a page that's scrolled down. In these windows, that brings the table
// under some of them.
test "on every screen, a double click shoots only if it's on Shoot" {
  set_time_limit(120s)
  screen = each(Screen.all)
  (width, height, pointer) = each((390, 700, Pointer.finger), (1920, 1400, :mouse))
  tab = open_tab("/")
  tab.resize(width, height)
  tab.set_frame_rate(4)
  tab.set_reduced_motion(true)
  show(tab, screen)
  var shooters = List<Text>()
  offered = buttons(tab)
  for button in offered {
    tab.scroll_by(surface(tab), 0.0, 1000.0)
    tab.focus(button)
    press_twice(tab, button, 200ms, pointer, share: 0.9)
    if is_flying(tab) { shooters.push(button) }
    show(tab, screen)
  }

  // Shoot is behind a dialog, and has no shots left beside a result.
  can_shoot = screen is :free_play | :target | :toast
  expect not offered.is_empty() and shooters == (if can_shoot { ["Shoot"] } else { [] })
}

test "a later click beside the table doesn't end the wait after a result's button" {
  set_time_limit(120s)
  tab = matched_dare()
  for button in ["Grow your own", "Needle"] { tab.click(button) }
  click_toward(tab, 20.0)
  expect not is_flying(tab)
  wait(550ms)
  click_toward(tab, 20.0)
  expect is_flying(tab)
}

test "a click that the table drops neither ends its wait nor lengthens it" {
  set_time_limit(120s)
  (tab, pointer) = (open_tab("/"), each(Pointer.all))
  tab.resize(1920, 1400)
  tab.click("How to play")
  wait(1s)
  box = tab.bounding_box("Close")
  for is_late in [false, false, false, true] {
    press_at(tab, box.x + box.width / 2.0, box.y + box.height / 2.0, pointer)
    expect is_flying(tab) == is_late
    wait(200ms)
  }
}
