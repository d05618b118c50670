import test_tabs { BrowserTab, open_tab }
import ./helpers/page { edge_count, open_with_flake, pick, picked, readings }

with test_tabs

fn open_dialog() -> BrowserTab {
  tab = open_tab("/")
  tab.click("Cutting pattern")
  tab
}

test "both choices are remembered after a reload, and in a new tab" {
  tab = open_dialog()
  expect picked(tab) == "16 scissors"
  pick(tab, 30, "Knife or machine")
  tab.reload()
  tab.click("Cutting pattern")
  expect picked(tab) == "30 knife" and picked(open_dialog()) == "30 knife"
}

test "choices from before there were holes still open, and then all three are remembered" {
  tab = open_tab("/")
  tab.store(:local, "pattern", `{"size":30,"tool":"knife"}`)
  tab.reload()
  tab.click("Cutting pattern")
  expect picked(tab) == "30 knife"
  tab.click("Holes for thread")
  tab.reload()
  tab.click("Cutting pattern")
  expect picked(tab) == "30 knife with holes" and picked(open_dialog()) == "30 knife with holes"
  pick(tab, 9, "Scissors")
  expect picked(tab) == "9 scissors with holes"
}

test "sizes of 5 and 41 can't be chosen, and the slider's keys don't aim" {
  tab = open_dialog()
  aimed = readings(tab)
  tab.type("Size", "7")
  for _ in 0..2 { tab.press_in("Size", "left") }
  expect picked(tab) == "6 scissors"
  tab.type("Size", "39")
  for _ in 0..3 { tab.press_in("Size", "right") }
  expect picked(tab) == "40 scissors" and readings(tab) == aimed
}

test "garbled choices are as at first, and the flake and the stars are as they were" {
  tab = open_with_flake("star-2-30")
  tab.store(:local, "stars", `{"crown":2}`)
  tab.store(
    :local,
    "pattern",
    each(
      Text(`{"size":30,"to`),
      `{"size":5,"tool":"knife"}`,
      `{"size":41,"tool":"knife"}`,
      `{"size":30.5,"tool":"knife"}`,
      `{"size":30,"tool":"axe"}`,
      `{"size":30}`,
      `{"size":30,"tool":"knife","wants_holes":"yes"}`,
      "null",
    ),
  )
  tab.reload()
  tab.click("Cutting pattern")
  expect picked(tab) == "16 scissors"
  pick(tab, 30, "Knife or machine")
  expect tab.stored(:local, "pattern") == `{"size":30,"tool":"knife","wants_holes":false}`
  expect edge_count(tab) == 60 and tab.stored(:local, "flake") == `"star-2-30"`
  expect tab.stored(:local, "stars") == `{"crown":2}`
}

test "two tabs share their choices, and neither undoes one that it hasn't heard of" {
  (first, second) = (open_dialog(), open_dialog())
  first.type("Size", "30")
  second.type("Tool", "Every point")
  expect picked(first) == "30 every_point" and picked(second) == "30 every_point"
  first.store(:local, "pattern", `{"size":30,"tool":"knife"}`, is_heard: false)
  first.type("Size", "9")
  expect picked(first) == "9 knife" and picked(second) == "9 knife"
  first.store(:local, "pattern", `{"size":12,"tool":"knife"}`, is_heard: false)
  first.click("Holes for thread")
  expect picked(first) == "12 knife with holes" and picked(second) == "12 knife with holes"
}

test "choices still apply when the browser has no room to remember them" {
  tab = open_dialog()
  tab.set_storage_full(true)
  pick(tab, 30, "Knife or machine")
  expect picked(tab) == "30 knife"
}
