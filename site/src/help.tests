import test_tabs { open_tab }

with test_tabs

test "the help opens and closes" {
  tab = open_tab("/")
  tab.click("How to play")
  expect tab.is_visible("Aim a hair left")
  tab.press("escape")
  expect not tab.is_visible("Aim a hair left")
}
