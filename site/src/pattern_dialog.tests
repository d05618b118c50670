import test_tabs { BrowserTab, css, open_tab }
import ./chosen { pick }
import ./helpers { open_with_flake, points_of, rounded }
import ./pattern { across, cut_line, line_in }
import ./rules/levels { Level }
import ./rules/vector { Vector }

with test_tabs

test "both downloads are of the flake on the table, even after it has changed" {
  tab = open_with_flake("needle-1-0_plate-1-200")
  tab.click("Cutting pattern")
  tab.click("Download outline")
  tab.click("Close")
  tab.click("Undo")
  tab.click("Cutting pattern")
  tab.click("Download sheet")
  shown = points_of(tab.attribute(css(".folding .cut"), "d") else "")

  [whole, sheet] = tab.downloads() else panic("there should be two files")
  expect whole.name == "snowflake-outline.svg" and cut_line(whole.text()).size == 60
  expect sheet.name == "snowflake-fold-and-cut.svg"
  expect rounded(cut_line(sheet.text())) == [(23.0, -40.0), (8.0, -40.0), (0.0, -80.0)]
  expect shown == cut_line(sheet.text())
}

test "a printout has only the folding sheet, at its true size" {
  tab = open_tab("/")
  tab.click("Cutting pattern")
  expect tab.bounding_boxes(css(".paper")).size == 2
    and tab.is_visible("Print")
    and tab.is_visible(css("#size"))
  tab.set_printing(true)
  expect tab.bounding_boxes(css(".paper")).map(box => (box.width * 25.4 / 96.0).round()) == [186.0]
  expect not tab.is_visible("Print")
    and not tab.is_visible(css("#table"))
    and not tab.is_visible(css("#size"))
}

fn downloaded(tab: BrowserTab, button: Str) -> Text {
  tab.click(button)
  tab.downloads().last()?.text() else panic("nothing was downloaded")
}

fn previewed(tab: BrowserTab, selector: Str) -> List<Vector> {
  points_of(tab.attribute(css(selector), "d") else panic("that isn't a path"))
}

test "each choice applies at once to both previews and both downloads" {
  set_time_limit(120s)
  tab = open_with_flake(Level.blizzard.recipe)
  tab.click("Cutting pattern")
  for (size, tool, edges) in [
    (16, Text("Every point"), 600),
    (16, "Knife or machine", 420),
    (16, "Child's scissors", 96),
    (16, "Scissors", 168),
    (40, "Scissors", 420),
  ] {
    pick(tab, size, tool)
    outline = cut_line(downloaded(tab, "Download outline"))
    expect outline.size == edges and across(outline) == 10.0 * F64(size)
    expect previewed(tab, ".whole .cut") == outline
    expect tab.is_visible("One closed path, {size} cm across, for a cutting machine or a stencil.")

    sheet = downloaded(tab, "Download sheet")
    expect cut_line(sheet).size == edges / 12 + 1
      and across(line_in(sheet, "rim")) == 10.0 * F64(size) + 8.0
    expect previewed(tab, ".folding .cut") == cut_line(sheet)
  }
}
