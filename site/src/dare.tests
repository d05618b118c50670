import test_tabs { BrowserTab, css, open_tab }
import ./helpers/page { drawn, edge_count, open_with_flake, take_shot }
import ./rules/shot { Shot }

with test_tabs

const damaged = "That link is damaged, so here's your own table."

// What follows `dare=` in the link to the flake on the table.
fn copy_dare(tab: BrowserTab) -> Text {
  tab.click("Dare a friend")
  (_, some(text)) = (tab.copied() else "").cut_text("/?dare=") else panic("that isn't a dare")
  text
}

test "a friend gets the flake as a target, without the shots that were wasted" {
  tab = open_with_flake("needle-1-0_needle-1-50_plate-1-200")
  tab.click("Dare a friend")
  expect tab.is_visible("Link copied. Can they match it in 2 shots?")
  (_, some(query)) = (tab.copied() else "").cut('?') else panic("that isn't a dare")

  friend = open_tab("/?{query}", browser: "friend")
  friend.reload()
  expect drawn(friend, ".target") == drawn(tab, ".outline") and edge_count(friend) == 6
  expect friend.is_visible("A friend's flake") and friend.is_visible("2 shots left")
  take_shot(friend, Shot { aim: 900, bounces: 1, frost: :needle })
  take_shot(friend, Shot { aim: 400, bounces: 1, frost: :plate })
  expect friend.is_visible("A perfect match")
}

test "taking a dare leaves the player's own flake alone" {
  tab = open_with_flake("plate-2-200")
  tab.visit("/?dare=needle-1-0_plate-1-200")
  take_shot(tab, Shot { aim: 0, bounces: 1, frost: :star })
  tab.click("Free play")
  expect tab.address() == "/"
  tab.reload()
  expect edge_count(tab) == 60 and tab.count(css(".target")) == 0
}

test "a damaged link says so, and there's no dare to send until something has grown" {
  tab = open_tab("/?dare={each("", "star-4-75_pla")}")
  expect tab.is_visible(damaged)
  expect tab.is_disabled("Dare a friend")
}

test "a link that has lost its last character doesn't open another target" {
  text = copy_dare(open_with_flake("needle-1-0_star-4-75"))
  friend = open_tab("/?dare={text}", browser: "friend")
  expect drawn(friend, ".target").size == 168 and friend.is_visible("2 shots left")
  friend.visit("/?dare={text[..text.size - 1]}")
  expect friend.is_visible(damaged) and friend.count(css(".target")) == 0
}

test "a whole link in the first form, which is just a recipe, still opens" {
  tab = open_tab("/?dare=needle-1-0_star-4-75")
  expect drawn(tab, ".target").size == 168 and tab.is_visible("2 shots left")
}

test "a link that's cut short anywhere opens the player's own table, and says so" {
  set_time_limit(120s)

  // These have aims of one to four digits, and run from under ten characters to over a hundred.
  sender = open_with_flake(
    each(
      Text("star-1-0"),
      "needle-1-0_star-4-75",
      "plate-2-3599_star-12-152_plate-10-777_needle-12-2425_plate-11-1089_plate-12-1970_plate-12-466_plate-12-60",
    )
  )
  text = copy_dare(sender)
  friend = open_tab("/", browser: "friend")
  friend.store(:local, "flake", `"plate-2-200"`)
  for size in 0..text.size {
    friend.visit("/?dare={text[..size]}")
    expect friend.count(css(".target")) == 0 and edge_count(friend) == 60
    expect friend.is_visible(damaged)
  }

  friend.visit("/?dare={text}")
  expect drawn(friend, ".target") == drawn(sender, ".outline") and not friend.is_visible(damaged)
}
