import test_tabs { BoundingBox, BrowserTab, css, open_blank_tab, open_tab, wait }
import ./helpers { is_flying, take_shot }
import ./rules/shot { Shot }

with test_tabs

fn match_first_frost(tab: BrowserTab) {
  tab.set_frame_rate(4)
  tab.click("Targets")
  take_shot(tab, Shot { aim: 30, bounces: 2, frost: :star })
  wait(1s)
}

fn check_table(tab: BrowserTab) {
  expect tab.bounding_box(css(".glass")).width >= 160.0
  expect not tab.overflows_horizontally(css("html"))
}

fn check_result(tab: BrowserTab) {
  (result, page) = (tab.bounding_box(css(".result")), tab.bounding_box(css("html")))
  expect result.x >= 0.0 and result.x + result.width <= page.width
  expect result.y >= page.y and not tab.overflows_horizontally(css(".result"))
  controls = tab.bounding_boxes(css(":is(button, input):not(.result *)"))
  expect controls.size == 27 and not controls.any(control => control.overlaps(result))
}

test "a small window has a table to shoot on, and a result that covers no other control" {
  set_time_limit(120s)
  (width, height) = each((412, 400), (427, 240), (360, 350), (568, 320), (320, 180))
  tab = open_tab("/")
  tab.resize(width, height)
  check_table(tab)
  tab.click(css("#table"))
  expect is_flying(tab)

  match_first_frost(tab)
  check_table(tab)
  check_result(tab)
  for button in ["Cutting pattern", "Close", "Next target"] { tab.click(button) }
  expect tab.texts(css(".scoreboard h2")) == ["Crown"]
}
