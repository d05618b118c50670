import test_tabs { BrowserTab, css, open_blank_tab, open_tab, wait }
import ./helpers/games { first_frost }
import ./helpers/page { is_flying, take_shot }

with test_tabs

test "the table and the Shoot button fit on one screen, in both ways to play" {
  (width, height) = each((375, 740), (1280, 640), (844, 390), (667, 375))
  tab = open_tab("/")
  tab.resize(width, height)
  for mode in ["Free play", "Targets"] {
    tab.click(mode)
    expect not tab.overflows_horizontally(css("html"))
    for box in [tab.bounding_box(css("#table")), tab.bounding_box("Shoot")] {
      expect box.y >= 0.0 and box.y + box.height <= F64(height)
    }
  }
}

fn match_first_frost(tab: BrowserTab) {
  tab.set_frame_rate(4)
  tab.click("Targets")
  take_shot(tab, first_frost)
  wait(1s)
}

fn check_table(tab: BrowserTab) {
  expect tab.bounding_box(css(".glass")).width >= 160.0
  expect not tab.overflows_horizontally(css("html"))
}

fn check_result(tab: BrowserTab) {
  (result, page) = (tab.bounding_box(css(".result")), tab.bounding_box(css("html")))
  expect result.x >= 0.0 and result.x + result.width <= page.width
  expect result.y >= page.y and not tab.overflows_horizontally(css(".result"))
  controls = tab.bounding_boxes(css(":is(button, input):not(.result *)"))
  expect controls.size == 27 and not controls.any(control => control.overlaps(result))
}

test "a small window has a table to shoot on, and a result that covers no other control" {
  set_time_limit(120s)
  (width, height) = each((412, 400), (427, 240), (360, 350), (568, 320), (320, 180))
  tab = open_tab("/")
  tab.resize(width, height)
  check_table(tab)
  tab.click(css("#table"))
  expect is_flying(tab)

  match_first_frost(tab)
  check_table(tab)
  check_result(tab)
  for button in ["Cutting pattern", "Close", "Next target"] { tab.click(button) }
  expect tab.texts(css(".scoreboard h2")) == ["Crown"]
}

// These run from the smallest window up, and fall on both sides of each change of layout.
const widths = [320, 360, 412, 500, 568, 592, 593, 632, 633, 700, 832, 833, 1280]
const heights = [180, 200, 240, 320, 400, 480, 481, 600, 800, 1200]

test "in every window, the table is large enough and the page and its result fit the width" {
  set_time_limit(120s)
  tab = open_blank_tab()

  // Buttons are larger on a touch screen.
  if each(false, true) { tab.add_touch_screen() }
  tab.visit("/")
  tab.set_reduced_motion(true)
  has_result = each(false, true)
  if has_result { match_first_frost(tab) }
  for width in widths {
    for height in heights {
      tab.resize(width, height)
      check_table(tab)
      if has_result { check_result(tab) }
    }
  }
}

// The left side and the width of the table, and then of the panel.
test "a laptop has the panel beside the table, and so does a phone unless it's upright" {
  (width, height, wanted) = each(
    (1280, 800, [46.0, 768.0, 866.0, 368.0]),
    (844, 390, [62.0, 358.0, 454.0, 328.0]),
    (390, 800, [16.0, 358.0, 16.0, 358.0]),
  )
  tab = open_tab("/")
  tab.resize(width, height)
  boxes = tab.bounding_boxes(css("#table, .panel"))
  expect boxes.flat_map(box => [box.x.round(), box.width.round()]) == wanted
}

test "one more pixel of width takes the panel from under the table to beside it" {
  (width, height) = each((592, 400), (632, 500), (832, 900))
  tab = open_tab("/")
  for is_beside in [false, true] {
    tab.resize(if is_beside { width + 1 } else { width }, height)
    (stage, panel) = (tab.bounding_box(css("#table")), tab.bounding_box(css(".panel")))
    expect (panel.x >= stage.x + stage.width) == is_beside
    expect (panel.y >= stage.y + stage.height) == not is_beside
  }
}
