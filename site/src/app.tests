import test_tabs { css, open_tab }

with test_tabs

test "the table and the Shoot button fit on one screen, in both ways to play" {
  (width, height) = each((375, 740), (1280, 640), (844, 390), (667, 375))
  tab = open_tab("/")
  tab.resize(width, height)
  for mode in ["Free play", "Targets"] {
    tab.click(mode)
    expect not tab.overflows_horizontally(css("html"))
    for box in [tab.bounding_box(css("#table")), tab.bounding_box("Shoot")] {
      expect box.y >= 0.0 and box.y + box.height <= F64(height)
    }
  }
}

test "random steps break nothing" {
  set_time_limit(120s)
  open_tab(each("/", "/?dare=needle-1-0_plate-3-180")).run_random_steps(40)
}
