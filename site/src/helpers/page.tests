// Ways for any test to work the page and to read it back.
import test_tabs { BrowserTab, becomes_true, css, open_blank_tab }
import ../rules/shot { Shot }
import ../rules/vector { Vector, toward }
import ./svg { points_of }

pub fn drawn(tab: BrowserTab, selector: Str) -> List<Vector> {
  points_of(tab.attribute(css("#table {selector}"), "d") else panic("that isn't a path"))
}

// The corners of a picture's path, leaving out any that its view box cuts off.
pub fn shown_corners(tab: BrowserTab, picture: Str) -> List<Vector> {
  box = tab.attribute(css(picture), "viewBox") else ""
  [left, top, width, height] =
    box.split(' ').list().filter_map(word => word.to_float()) else panic("that isn't a view box")
  points_of(tab.attribute(css("{picture} path"), "d") else "").filter(corner => {
    left <= corner.x <= left + width and top <= corner.y <= top + height
  })
}

pub fn edge_count(tab: BrowserTab) -> Int { drawn(tab, ".outline").size }

pub fn point_toward(tab: BrowserTab, degrees: F64) {
  spot = toward(degrees) * 180.0
  tab.point_at(css("#table"), spot.x, spot.y)
}

pub fn click_toward(tab: BrowserTab, degrees: F64) {
  point_toward(tab, degrees)
  tab.pointer_down()
  tab.pointer_up()
}

pub fn is_flying(tab: BrowserTab) -> Bool { tab.count(css("#table .trail")) > 0 }

pub fn let_it_land(tab: BrowserTab) {
  expect is_flying(tab)
  expect becomes_true(15s, () => not is_flying(tab))
}

pub fn line_up(tab: BrowserTab, shot: Shot) {
  tab.click(shot.frost.label)
  tab.type("Bounces", "{shot.bounces}")
  tab.type("Aim", "{shot.degrees()}")
}

pub fn take_shot(tab: BrowserTab, shot: Shot) {
  line_up(tab, shot)
  tab.click("Shoot")
  let_it_land(tab)
}

pub fn readings(tab: BrowserTab) -> List<Text> { tab.texts(css(".reading")) }
pub fn shots_and_edges(tab: BrowserTab) -> List<Text> { tab.texts(css(".figures dd")) }
pub fn report(tab: BrowserTab) -> Text { tab.texts(css(".report")).join("") }

pub fn open_with_flake(recipe: Str) -> BrowserTab {
  tab = open_blank_tab()
  tab.store(:local, "flake", "\"{recipe}\"")
  tab.visit("/")
  tab
}

// These set and read the choices in the cutting pattern's dialog.
pub fn pick(tab: BrowserTab, size: Int, tool: Str) {
  tab.type("Size", "{size}")
  tab.type("Tool", tool)
}

pub fn picked(tab: BrowserTab) -> Text {
  expect tab.texts(css(".size")) == ["{tab.value("Size")} cm"]
  holes = if tab.is_checked("Holes for thread") { " with holes" } else { "" }
  "{tab.value("Size")} {tab.value("Tool")}{holes}"
}
