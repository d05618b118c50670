import test_tabs { css, open_tab }
import ./helpers { open_with_flake, points_of, rounded }
import ./pattern { cut_line }

with test_tabs

test "both downloads are of the flake on the table, even after it has changed" {
  tab = open_with_flake("needle-1-0_plate-1-200")
  tab.click("Cutting pattern")
  tab.click("Download outline")
  tab.click("Close")
  tab.click("Undo")
  tab.click("Cutting pattern")
  tab.click("Download sheet")
  shown = points_of(tab.attribute(css(".folding .cut"), "d") else "")

  [whole, sheet] = tab.downloads() else panic("there should be two files")
  expect whole.name == "snowflake-outline.svg" and cut_line(whole.text()).size == 60
  expect sheet.name == "snowflake-fold-and-cut.svg"
  expect rounded(cut_line(sheet.text())) == [(23.0, -40.0), (8.0, -40.0), (0.0, -80.0)]
  expect shown == cut_line(sheet.text())
}

test "a printout has only the folding sheet, at its true size" {
  tab = open_tab("/")
  tab.click("Cutting pattern")
  expect tab.bounding_boxes(css(".paper")).size == 2 and tab.is_visible("Print")
  tab.set_printing(true)
  expect tab.bounding_boxes(css(".paper")).map(box => (box.width * 25.4 / 96.0).round()) == [186.0]
  expect not tab.is_visible("Print") and not tab.is_visible(css("#table"))
}
