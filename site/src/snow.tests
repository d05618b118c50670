import test_tabs { BrowserTab, css }
import ./helpers { drawn, edge_count, open_with_flake, points_of }
import ./rules/vector { Vector }

with test_tabs

// The corners of a picture's path, leaving out any that its view box cuts off.
fn shown_corners(tab: BrowserTab, picture: Str) -> List<Vector> {
  box = tab.attribute(css(picture), "viewBox") else ""
  [left, top, width, height] =
    box.split(' ').list().filter_map(word => word.to_float()) else panic("that isn't a view box")
  points_of(tab.attribute(css("{picture} path"), "d") else "").filter(corner => {
    left <= corner.x <= left + width and top <= corner.y <= top + height
  })
}

fn expect_whole_copies(tab: BrowserTab) {
  expect tab.count(css(".snow svg")) == 14
  corners = drawn(tab, ".outline")
  for place in 1..=14 {
    shown = shown_corners(tab, ".snow svg:nth-child({place})")
    expect shown.size == corners.size
    expect shown == corners
  }
}

test "the falling copies of a very large flake keep their tips" {
  tab = open_with_flake("star-1-3559_needle-11-961")
  expect edge_count(tab) == 312
  expect_whole_copies(tab)
}
