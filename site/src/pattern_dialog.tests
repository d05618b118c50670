import test_tabs { BrowserTab, css, open_tab, wait }
import ./helpers/games { doily, first_frost }
import ./helpers/measures { across, least_gap }
import ./helpers/page { edge_count, is_flying, open_with_flake, pick, picked, take_shot }
import ./helpers/svg { cut_line, cut_lines, line_in, points_of, rounded }
import ./rules/levels { Level }
import ./rules/shot { Shot }
import ./rules/vector { Vector }

with test_tabs

test "both downloads are of the flake on the table, even after it has changed" {
  tab = open_with_flake("needle-1-0_plate-1-200")
  tab.click("Cutting pattern")
  tab.click("Download outline")
  tab.click("Close")
  tab.click("Undo")
  tab.click("Cutting pattern")
  tab.click("Download sheet")
  shown = points_of(tab.attribute(css(".folding .cut"), "d") else "")

  [whole, sheet] = tab.downloads() else panic("there should be two files")
  expect whole.name == "snowflake-outline.svg" and cut_line(whole.text()).size == 60
  expect sheet.name == "snowflake-fold-and-cut.svg"
  expect rounded(cut_line(sheet.text())) == [(23.0, -40.0), (8.0, -40.0), (0.0, -80.0)]
  expect shown == cut_line(sheet.text())
}

test "a printout has only the folding sheet, at its true size" {
  tab = open_tab("/")
  tab.click("Cutting pattern")
  expect tab.bounding_boxes(css(".paper")).size == 2
    and tab.is_visible("Print")
    and tab.is_visible(css("#size"))
  tab.set_printing(true)
  [paper] = tab.bounding_boxes(css(".paper")) else panic("there should be one sheet")
  expect [paper.width, paper.height].map(pixels => (pixels * 25.4 / 96.0).round()) == [186.0, 240.0]
  expect tab.attribute(css(".folding .paper"), "viewBox") == "-93 -93 186 240"
  expect not tab.is_visible("Print")
    and not tab.is_visible(css("#table"))
    and not tab.is_visible(css("#size"))
}

fn downloaded(tab: BrowserTab, button: Str) -> Text {
  tab.click(button)
  tab.downloads().last()?.text() else panic("nothing was downloaded")
}

fn previewed(tab: BrowserTab, selector: Str) -> List<Vector> {
  points_of(tab.attribute(css(selector), "d") else panic("that isn't a path"))
}

test "each choice applies at once to both previews and both downloads" {
  set_time_limit(120s)
  tab = open_with_flake(Level.blizzard.recipe)
  tab.click("Cutting pattern")
  for (size, tool, edges) in [
    (16, Text("Every point"), 600),
    (16, "Knife or machine", 420),
    (16, "Child's scissors", 96),
    (16, "Scissors", 168),
    (40, "Scissors", 420),
  ] {
    pick(tab, size, tool)
    outline = cut_line(downloaded(tab, "Download outline"))
    expect outline.size == edges and across(outline) == 10.0 * F64(size)
    expect previewed(tab, ".whole .cut") == outline
    expect tab.is_visible("One closed path, {size} cm across, for a cutting machine or a stencil.")

    sheet = downloaded(tab, "Download sheet")
    expect cut_line(sheet).size == edges / 12 + 1
      and across(line_in(sheet, "rim")) == 10.0 * F64(size) + 8.0
    expect previewed(tab, ".folding .cut") == cut_line(sheet)
  }
}

fn summary(tab: BrowserTab) -> List<Text> { tab.texts(css(".summary p, .summary button")) }

test "the dialog says what's lost, and offers the smallest size that loses nothing" {
  tab = open_with_flake("star-4-280_star-4-70")
  tab.click("Cutting pattern")
  expect picked(tab) == "16 scissors" and edge_count(tab) == 240
  expect summary(tab)
    == ["Keeps 5 of 7 points. The narrowest place is 2.09 mm.", "Keep them all at 17 cm"]
  expect previewed(tab, ".whole .lost").size == 2 * 12 * 3 and tab.is_visible("Pink is left out.")
  (outline, sheet) = (downloaded(tab, "Download outline"), downloaded(tab, "Download sheet"))
  expect cut_line(outline).size == 168 and line_in(sheet, "faint").size == 168
  expect not outline.contains("lost") and not sheet.contains("lost")

  tab.click("Keep them all at 17 cm")
  expect picked(tab) == "17 scissors"
    and summary(tab) == ["Keeps 7 of 7 points. The narrowest place is 2.05 mm."]
  expect previewed(tab, ".whole .lost") == [] and not tab.is_visible("Pink is left out.")
  larger = cut_line(downloaded(tab, "Download outline"))
  expect larger.size == 240 and across(larger) == 170.0 and least_gap(larger).round_to(2) == 2.05
  expect tab.attribute(css(".folding .paper"), "aria-label") == "A template of one wedge to cut"
  expect edge_count(tab) == 240 and tab.stored(:local, "flake") == `"star-4-280_star-4-70"`
}

test "the dialog says so if no size keeps every point" {
  tab = open_with_flake(Level.blizzard.recipe)
  tab.click("Cutting pattern")
  tab.type("Tool", "Every point")
  expect summary(tab) == ["Keeps 17 of 17 points. The narrowest place is 0.28 mm."]
  for (tool, kept) in [(Text("Knife or machine"), 12), ("Scissors", 5), ("Child's scissors", 3)] {
    tab.type("Tool", tool)
    expect summary(tab)[0].starts_with("Keeps {kept} of 17 points.")
    expect summary(tab)[1..] == ["No size keeps them all with this tool."]
  }
}

test "the narrowest place is measured after the pattern has been enlarged" {
  tab = open_with_flake("star-1-3559_needle-11-961")
  tab.click("Cutting pattern")
  expect summary(tab)[0] == "Keeps 2 of 9 points. The narrowest place is 6.05 mm."
}

test "a card for a child loses a point, and an empty table has none to lose" {
  tab = open_with_flake("star-2-30")
  tab.click("Cutting pattern")
  pick(tab, 6, "Child's scissors")

  // The point's base is 6.93 mm, and its sides lean in at 73.9 degrees.
  expect summary(tab)
    == ["Keeps 1 of 2 points. The narrowest place is 6.66 mm.", "Keep them all at 11 cm"]
  expect previewed(tab, ".whole .cut").size == 24 and across(previewed(tab, ".rim")) == 68.0

  for button in ["Close", "Start over", "Cutting pattern"] { tab.click(button) }
  expect summary(tab) == ["Keeps 0 of 0 points. The narrowest place is 30.00 mm."]
  expect rounded(cut_line(downloaded(tab, "Download outline")))
    == [(30.0, 0.0), (15.0, -26.0), (-15.0, -26.0), (-30.0, 0.0), (-15.0, 26.0), (15.0, 26.0)]
}

test "the keys work the dialog, and never reach the table, even once the offer has gone" {
  tab = open_with_flake("star-4-280_star-4-70")
  tab.press_in("Cutting pattern", "enter")
  for control in ["Size", "Tool", "Holes for thread", "Keep them all at 17 cm"] {
    tab.press("tab")
    expect tab.is_focused(control)
  }

  // The offer goes when it's taken, or when another tab chooses that size.
  if each(true, false) {
    tab.press("enter")
    expect tab.is_focused("Size")
  } else {
    tab.store(:local, "pattern", `{"size":17,"tool":"scissors"}`)
  }

  expect picked(tab) == "17 scissors"
  for key in ["space", "ctrl+z"] {
    tab.press(key)
    expect not is_flying(tab) and edge_count(tab) == 240
  }

  tab.press("escape")
  expect tab.is_focused("Cutting pattern")
}

test "on a phone, the choices, both previews and every button are on one screen" {
  (width, height) = each((375, 740), (320, 640))

  // The words are longest with holes, and with no room for them.
  (recipe, size, tool, wants_holes) = each(
    (Text("star-4-280_star-4-70"), 16, Text("Scissors"), false),
    ("star-4-280_star-4-70", 16, "Scissors", true),
    ("needle-2-150", 6, "Child's scissors", true),
  )
  tab = open_with_flake(recipe)
  tab.resize(width, height)
  tab.click("Cutting pattern")
  pick(tab, size, tool)
  if wants_holes { tab.click("Holes for thread") }
  wait(1s)

  // The whole label of the checkbox can be pressed.
  boxes = tab.bounding_boxes(css(".patterns :is(#size, select, .holes, button, .paper)"))
  expect boxes.size == 10 and not tab.overflows_horizontally(css(".patterns"))
  frame = tab.bounding_boxes(css(".patterns"))[0]
  for i, box in boxes {
    expect box.x >= 0.0 and box.x + box.width <= F64(width)
    expect box.y >= 0.0 and box.y + box.height <= F64(height)
    expect box.y + box.height <= frame.y + frame.height
    expect box.height >= 30.0 and not boxes[..i].any(other => other.overlaps(box))
  }
}

test "a target offers a pattern only once it's matched, and making that changes nothing" {
  tab = open_with_flake("star-2-30")
  tab.click("Targets")
  tab.click("Doily, 0 of 3 stars")
  expect not tab.is_visible("Cutting pattern")
  take_shot(tab, Shot { ..doily, bounces: 3 })
  expect tab.is_visible("Very nearly") and not tab.is_visible("Cutting pattern")
  tab.click("Try again")
  take_shot(tab, doily)

  tab.click("Cutting pattern")
  tab.type("Tool", "Child's scissors")
  expect summary(tab)[0].starts_with("Keeps 3 of 4 points.")
  expect cut_line(downloaded(tab, "Download outline")).size == 96
  tab.click("Keep them all at 29 cm")
  tab.click("Close")
  expect edge_count(tab) == 132 and tab.is_visible("A perfect match")

  tab.click("Free play")
  expect edge_count(tab) == 60 and tab.stored(:local, "flake") == `"star-2-30"`
  expect tab.stored(:local, "stars") == `{"doily":3}`
}

test "a dare that's matched offers its pattern, which prints alone" {
  tab = open_tab("/?dare=9.star-2-30")
  expect not tab.is_visible("Cutting pattern")
  take_shot(tab, first_frost)
  tab.click("Cutting pattern")
  pick(tab, 6, "Child's scissors")
  expect previewed(tab, ".whole .cut").size == 24 and tab.address() == "/?dare=9.star-2-30"

  unprinted = [css(".result"), css(".lost"), css(".summary")]
  expect unprinted.all(part => tab.is_visible(part))
  tab.set_printing(true)
  expect tab.is_visible(css(".folding .cut")) and not unprinted.any(part => tab.is_visible(part))
}

test "the link to a flake is the same after a pattern has left points out" {
  tab = open_with_flake("star-2-30")
  tab.click("Cutting pattern")
  pick(tab, 6, "Child's scissors")
  for button in ["Download sheet", "Close", "Dare a friend"] { tab.click(button) }
  expect (tab.copied() else "").ends_with("/?dare=9.star-2-30")
}

// How far each hole's center is from the flake's, and how many edges the outline after them has.
fn holes_and_edges(tab: BrowserTab) -> (List<F64>, Int) {
  var holes = cut_lines(downloaded(tab, "Download outline"))
  expect tab.count(css(".whole .cut")) == holes.size
  for i, line in holes {
    expect previewed(tab, ".whole .cut:nth-of-type({i + 2})") == line
  }

  outline = holes.pop() else panic("there's no outline")
  for hole in holes {
    expect hole.size == 4
    for i, corner in hole {
      expect (corner - hole[(i + 1) % 4]).length().round_to(2) == 5.0
    }
  }

  (holes.map(hole => ((hole[0] + hole[2]) / 2.0).length().round_to(2)), outline.size)
}

fn six_at(distance: F64) -> List<F64> { List.filled(6, distance) }

test "holes come and go at once, in both previews, both downloads and the dialog's words" {
  tab = open_with_flake("star-2-30")
  tab.click("Cutting pattern")
  expect picked(tab) == "16 scissors" and holes_and_edges(tab) == ([], 60)
  (outline, sheet) = (downloaded(tab, "Download outline"), downloaded(tab, "Download sheet"))
  words = tab.texts(css(".patterns p"))

  tab.click("Holes for thread")
  expect holes_and_edges(tab) == (six_at(60.0), 60)
  expect cut_lines(downloaded(tab, "Download outline"))[6] == cut_line(outline)
  notch = line_in(downloaded(tab, "Download sheet"), "notch")
  expect notch.size == 3 and previewed(tab, ".folding .notch") == notch
  expect tab.texts(css(".sheets p")) == [
    "Fold four times and cut one line and a notch. Thin paper works best.",
    "Seven closed paths: six holes and the 16 cm outline, for a cutting machine or a stencil.",
  ]

  tab.click("Holes for thread")
  expect downloaded(tab, "Download outline") == outline
    and downloaded(tab, "Download sheet") == sheet
  expect tab.count(css(".notch")) == 0 and tab.texts(css(".patterns p")) == words
}

test "holes leave the points and the offer alone, and go by the tips on their own lines" {
  tab = open_with_flake("star-4-280_star-4-70")
  tab.click("Cutting pattern")
  tab.click("Holes for thread")
  expect summary(tab)
    == ["Keeps 5 of 7 points. The narrowest place is 2.09 mm.", "Keep them all at 17 cm"]
  expect holes_and_edges(tab) == (six_at(58.58), 168)

  for button in ["Close", "Start over", "Cutting pattern"] { tab.click(button) }
  expect holes_and_edges(tab) == (six_at(51.96), 6)
  expect summary(tab) == ["Keeps 0 of 0 points. The narrowest place is 5.00 mm."]
}

test "a matched target has holes too, and keeps them when the offer is taken" {
  tab = open_tab("/")
  tab.click("Targets")
  tab.click("Doily, 0 of 3 stars")
  take_shot(tab, doily)
  tab.click("Cutting pattern")
  tab.click("Holes for thread")
  tab.type("Tool", "Child's scissors")
  expect summary(tab)[0].starts_with("Keeps 3 of 4 points.")
  expect holes_and_edges(tab) == (six_at(60.0), 96)

  tab.click("Keep them all at 29 cm")
  expect summary(tab)[0].starts_with("Keeps 4 of 4 points.")
  expect holes_and_edges(tab) == (six_at(108.75), 132)
  expect tab.attribute(css(".folding .paper"), "aria-label") == "A template of one wedge to cut"
  expect previewed(tab, ".folding .notch")[1].y.round_to(2) == -108.75
}

test "the dialog measures the strip beside a hole, and says when there's no room for any" {
  tab = open_with_flake("needle-1-0")
  tab.click("Cutting pattern")
  tab.click("Holes for thread")
  pick(tab, 6, "Scissors")
  expect holes_and_edges(tab) == (six_at(11.5), 24)
  expect summary(tab) == ["Keeps 1 of 1 point. The narrowest place is 2.02 mm."]

  tab.type("Tool", "Child's scissors")
  expect picked(tab) == "6 childs_scissors with holes" and holes_and_edges(tab) == ([], 24)
  expect summary(tab)
    == ["Keeps 1 of 1 point. The narrowest place is 5.67 mm. There's no room for holes."]
  expect tab.texts(css(".sheets p")) == [
    "Fold four times and cut one line. Thin paper works best.",
    "One closed path, 6 cm across, for a cutting machine or a stencil.",
  ]
}

test "Space turns the holes on and off, and doesn't shoot" {
  tab = open_with_flake("star-2-30")
  tab.click("Cutting pattern")
  for paths in [7, 1] {
    tab.press_in("Holes for thread", "space")
    expect tab.count(css(".whole .cut")) == paths and tab.is_focused("Holes for thread")
    expect not is_flying(tab) and edge_count(tab) == 60
  }
}

test "with Every point, the holes go in until they have 1 mm of paper, and no point is lost" {
  set_time_limit(120s)
  (recipe, size, kept, narrowest, distance, edges) = each(
    (Text("star-4-75"), 9, Text("4 of 4 points"), "1.11", 28.75, 132),
    ("needle-1-0", 10, "1 of 1 point", "1.16", 25.5, 24),
    (Level.blizzard.recipe, 8, "17 of 17 points", "0.14", 18.0, 600),
  )
  tab = open_with_flake(recipe)
  tab.click("Cutting pattern")
  tab.click("Holes for thread")
  pick(tab, size, "Every point")
  expect holes_and_edges(tab) == (six_at(distance), edges)
  expect summary(tab) == ["Keeps {kept}. The narrowest place is {narrowest} mm."]
}

test "a sprawling flake's holes follow the points that each tool keeps" {
  set_time_limit(120s)
  (tool, words, distance, edges) = each(
    (Text("Every point"), Text("Keeps 9 of 9 points. The narrowest place is 0.63 mm."), 44.84, 312),
    ("Knife or machine", "Keeps 3 of 9 points. The narrowest place is 2.14 mm.", 63.75, 96),
  )
  tab = open_with_flake("star-1-3559_needle-11-961")
  tab.click("Cutting pattern")
  tab.click("Holes for thread")
  pick(tab, 17, tool)
  expect summary(tab)[0] == words and holes_and_edges(tab) == (six_at(distance), edges)
  expect summary(tab)[1..] == (if tool == "Every point" { [] } else { ["Keep them all at 28 cm"] })

  // The last label is the bar's.
  labels = tab.texts(css(".folding text"))
  expect labels[labels.size - 3..labels.size - 1]
    == ["Drop the shaded part, and snip out the shaded notch.", "Then unfold your snowflake."]
}
