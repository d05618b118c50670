import test_tabs { open_tab }
import ./helpers { click_toward, drawn, edge_count, point_toward, rounded }

with test_tabs

test "the table begins as a plain hexagon" {
  corners = rounded(drawn(open_tab("/"), ".outline"))
  expect corners
    == [(100.0, 0.0), (50.0, -87.0), (-50.0, -87.0), (-100.0, 0.0), (-50.0, 87.0), (50.0, 87.0)]
}

test "the guide follows the pointer, and grows nothing" {
  tab = open_tab("/")
  point_toward(tab, 120.0)
  expect rounded(drawn(tab, ".route")[..2]) == [(0.0, 0.0), (75.0, 43.0)]
  expect edge_count(tab) == 6
}

test "a click grows just the triangles that the guide showed" {
  tab = open_tab("/")
  point_toward(tab, 20.0)
  promised = drawn(tab, ".ghosts")
  click_toward(tab, 20.0)
  outline = drawn(tab, ".outline")
  expect promised.size > 18 and outline.size == 6 + promised.size
  expect promised.all(corner => outline.has(corner))

  // A star's first tip is 86.6 + 57.7 from the center.
  expect rounded(outline).has((0.0, -144.0))
}
