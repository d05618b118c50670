import test_tabs { open_tab }
import ./helpers/games { bank }
import ./rules/flake { Flake }
import ./rules/flight { fly }

test "a smaller edge rings higher, and a refusal thuds" {
  // The second edge is a third as long as the first, which is 1.6 halvings, or four notes.
  flight = fly(Flake.hexagon(), bank)
  expect flight.bounces.map(pitch) == [392.0, 659.3]
  expect pitch(Bounce { ..flight.bounces[0], refusal: :too_small }) == thud
}

test "muting is remembered" with test_tabs {
  tab = open_tab("/")
  tab.click("Mute")
  tab.reload()
  expect tab.is_visible("Unmute") and not tab.is_visible("Mute")
}
