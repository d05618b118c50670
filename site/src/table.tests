import test_tabs { BrowserTab, css, open_tab, wait }
import ./helpers/page {
  click_toward, drawn, edge_count, is_flying, let_it_land, open_with_flake, point_toward,
}
import ./helpers/svg { rounded }
import ./rules/vector { Vector, toward }

with test_tabs

test "the table begins as a plain hexagon" {
  corners = rounded(drawn(open_tab("/"), ".outline"))
  expect corners
    == [(100.0, 0.0), (50.0, -87.0), (-50.0, -87.0), (-100.0, 0.0), (-50.0, 87.0), (50.0, 87.0)]
}

test "the guide follows the pointer, and grows nothing" {
  tab = open_tab("/")
  point_toward(tab, 120.0)
  expect tab.attribute(css("#table .pointer"), "transform") == "rotate(120)"
  expect rounded(drawn(tab, ".route")[..2]) == [(0.0, 0.0), (75.0, 43.0)]
  expect edge_count(tab) == 6
}

test "a click grows just the triangles that the guide showed" {
  tab = open_tab("/")
  point_toward(tab, 20.0)
  promised = drawn(tab, ".ghosts")
  click_toward(tab, 20.0)
  let_it_land(tab)
  outline = drawn(tab, ".outline")
  expect promised.size > 18 and outline.size == 6 + promised.size
  expect promised.all(corner => outline.has(corner))

  // A star's first tip is 86.6 + 57.7 from the center.
  expect rounded(outline).has((0.0, -144.0))
}

test "nothing grows until the speck gets to the wall" {
  tab = open_tab("/")
  click_toward(tab, 20.0)
  wait(200ms)
  expect edge_count(tab) == 6
  wait(400ms)
  expect edge_count(tab) == 24
}

// Whether a line from the point to the right crosses the polygon an odd number of times.
fn is_within(point: Vector, corners: [Vector]) -> Bool {
  var is_odd = false
  for i, a in corners {
    b = corners[(i + 1) % corners.size]
    if (a.y > point.y) != (b.y > point.y)
        and point.x < a.x + (point.y - a.y) / (b.y - a.y) * (b.x - a.x) {
      is_odd = not is_odd
    }
  }

  is_odd
}

fn drawn_speck(tab: BrowserTab) -> Vector {
  [x, y] = ["cx", "cy"].filter_map(
    name => tab.attribute(css("g:not(.echo) > .trail + .speck"), name)?.to_float()
  ) else panic("there's no speck")
  Vector { x, y }
}

test "the speck that's drawn is inside the outline that's drawn" {
  tab = open_tab("/")
  tab.click("Shoot")
  var frames = 0
  while is_flying(tab) {
    trail = drawn(tab, "g:not(.echo) > .trail")

    // Where the speck rests against a wall, it's closer than the drawing's rounding.
    if (trail[1] - trail[0]).length() > 1.0 {
      expect (drawn_speck(tab) - trail[1]).length() < 0.01
      expect is_within(trail[1], drawn(tab, ".outline"))
      frames += 1
    }

    wait(50ms)
  }

  expect frames > 15
}

test "a double click takes one shot" {
  tab = open_tab("/")
  point_toward(tab, 20.0)
  promised = drawn(tab, ".ghosts")
  tab.double_click(css("#table"))
  let_it_land(tab)
  wait(1s)
  expect edge_count(tab) == 6 + promised.size and not is_flying(tab)
}

test "a right click, or letting go off the table, doesn't shoot" {
  tab = open_tab("/")
  tab.right_click(css("#table"))
  point_toward(tab, 20.0)
  tab.pointer_down()
  tab.point_at(css("#table"), 230.0, 0.0)
  tab.pointer_up()
  expect not is_flying(tab)
}

test "a finger aims while it's down and shoots when it lifts, unless it's interrupted" {
  tab = open_tab("/")
  tab.finger_down(css("#table"), 0.0, -150.0)
  tab.cancel_touch()
  expect not is_flying(tab)

  tab.finger_down(css("#table"), 0.0, -150.0)
  tab.finger_move(css("#table"), 0.0, 150.0)
  tab.finger_down(css("#table"), 150.0, 0.0, finger: 2)
  tab.finger_up(finger: 2)
  expect rounded(drawn(tab, ".route"))[1] == (0.0, 87.0)
  tab.finger_up()
  expect is_flying(tab)
}

test "sliding a finger off the round table calls the shot off" {
  tab = open_tab("/")
  tab.finger_down(css("#table"), 50.0, -50.0)
  tab.finger_move(css("#table"), 185.0, -185.0)
  tab.finger_up()
  expect not is_flying(tab)
}

test "in every direction, letting go shoots on the table and not off it" {
  set_time_limit(120s)
  tab = open_tab("/")
  (width, height) = each((1280, 800), (375, 740))
  tab.resize(width, height)
  rim = (tab.attribute(css(".glass"), "r") else "").to_float() else panic("there's no table")
  for degrees in 0..360 by 45 {
    for share in [1.08, 0.99] {
      spot = toward(F64(degrees)) * rim * share
      tab.finger_down(css("#table"), 0.0, -50.0)
      tab.finger_move(css("#table"), spot.x, spot.y)
      tab.finger_up()
      expect is_flying(tab) == (share < 1.0)
    }

    tab.press("ctrl+z")
  }
}

test "the guide rests after a shot, until the player aims again" {
  tab = open_tab("/")
  tab.click("Shoot")
  let_it_land(tab)
  expect tab.count(css(".guide.resting")) == 1
  tab.press("left")
  expect tab.count(css(".guide.resting")) == 0
}

test "a finger that comes down while the last shot is in the air can take the next" {
  tab = open_tab("/")
  tab.type("Bounces", "1")
  tab.click("Shoot")
  tab.finger_down(css("#table"), 50.0, -150.0)
  let_it_land(tab)
  tab.finger_up()
  let_it_land(tab)
  expect edge_count(tab) == 60
}

test "a point pops outward from the wall" {
  tab = open_tab("/")
  tab.type("Aim", "0")
  tab.type("Bounces", "1")
  tab.click("Shoot")
  var heights = List<F64>()
  while is_flying(tab) {
    heights.push(drawn(tab, ".outline").map(corner => -corner.y.round()).max() else 0.0)
    wait(30ms)
  }

  expect heights == heights.sorted() and heights.first() == 87.0 and heights.last() == 144.0
  expect heights.any(height => 100.0 < height < 140.0)
}

test "a small flake and a large one both fill most of the dial" {
  tab = open_with_flake(each("plate-1-0", "needle-1-0"))
  share = tab.bounding_box(css(".outline")).height / tab.bounding_box(css(".glass")).height
  expect 0.85 < share < 1.0
}
