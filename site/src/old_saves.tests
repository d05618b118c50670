// Saves and links hold only shots, so the way that the speck flies is part of their format. The
// figures here were recorded before the page's first release. If one changes, flakes that people
// have saved or shared change too. So undo the change, or keep the old flight for old recipes, and
// don't record new figures.
import fnv
import test_tabs { css, open_tab }
import ./helpers/games { played }
import ./helpers/page { open_with_flake }
import ./paths
import ./rules/levels { Level }
import ./rules/point { Point }

fn digest(points: [Point]) -> u32 {
  fnv.hash_32(points.map(point => "{point.x},{point.y}").join(" "))
}

// The number of edges, a digest of the corners, and one of the spots where the speck bounced. A
// spot that moves by a step may leave these flakes alone, and still change someone else's.
fn figures(recipes: [Text]) -> (Int, u32, u32) {
  var corners = List<Point>(), stops = List<Point>()
  for text in recipes {
    game = played(text)
    corners.extend(game.flake().outline.edges.map(edge => edge.from))
    for flight in game.flights { stops.extend(flight.bounces.map(bounce => bounce.to)) }
  }

  (corners.size, digest(corners), digest(stops))
}

fn figures_of(text: Str) -> (Int, u32, u32) { figures([text]) }

test figures_of {
  // The third leg gets past the corner of a bay by 0.0016, where a side is 100.
  "star-12-152"                => (204, 0xbcae0e93, 0xdeabe049)
  "plate-12-152"               => (276, 0x8a6d972f, 0x8ee6aa7c)
  "needle-12-152"              => (96, 0x2870892b, 0x633b474a)

  // A leg meets an edge's line just before the edge begins, or just after it ends, and bounces.
  "plate-12-60"                => (312, 0x048707c3, 0x85ba0080)
  "star-12-286"                => (204, 0x2df93afb, 0x77b133dd)
  "plate-12-70"                => (240, 0x047c0c03, 0x10d587bb)

  // Two walls are equally near, in a corner of the hexagon or the tip of a point.
  "needle-12-300"              => (96, 0xb75495d3, 0x77b67ee7)
  "plate-12-0"                 => (96, 0x8fdcd493, 0x8cd6908c)

  // A leg skims a wall at under a tenth of a degree.
  "star-9-201_needle-12-207"   => (420, 0xed57065b, 0x1b9d8214)

  // The speck is so deep in a tip that it bounces without moving.
  "star-1-0_star-12-0"         => (276, 0xd1b1428f, 0x34c224a1)

  // A tip would just touch an edge, and is refused though rounding to the grid leaves a gap.
  "star-10-777_needle-12-2425" => (384, 0x03e89fdb, 0x4efa7ea8)

  // A tip leaves a true gap of under a thousandth of the side, and grows.
  "needle-6-67_star-5-1627_needle-12-2151_plate-6-1089" => (384, 0x7c766f9f, 0x820a3f14)
}

test "every first shot grows the flake that it always has" {
  set_time_limit(120s)
  (frost, recorded) = each(
    ("plate", (924_480, 0x62b2d317, 0xf3037b35)),
    ("star", (918_216, 0xc66e46cf, 0x88d0cee8)),
    ("needle", (286_416, 0x19280ef7, 0x3b7eed63)),
  )
  expect figures(List.filled_by(3600, aim => "{frost}-12-{aim}")) == recorded
}

// A game of 99 shots, whose aims go round the dial in steps of `stride`.
fn long_recipe(stride: Int) -> Text {
  frosts = ["star", "plate", "needle"]
  List
    .filled_by(99, i => {
      "{frosts[(stride + i + i / 7) % 3]}-{12 - (stride + i * i) % 12}-{stride * (i + 1) % 3600}"
    })
    .join("_")
}

test "games of 99 shots grow the flakes that they always have" {
  set_time_limit(120s)
  all = List.filled_by(24, i => long_recipe(152 + 37 * i))

  // In these three, a tip is refused because it would touch an edge.
  close = [all[3], all[12], all[16]]
  expect figures(close) == (4320, 0x2f09a4c3, 0x0f5a0e2e)
  expect figures(all.filter(text => not close.has(text))) == (19_836, 0x3ee8bb6f, 0x68ea8901)
}

test "the levels that stars were earned on keep their names and their outlines" {
  expect Level.all.map(level => level.name).join(" ")
    == "first_frost crown doily spearhead pole_star anchor antlers thistle spruce hoarfrost wreath blizzard"
  expect figures(Level.all.map(level => Text(level.recipe))) == (2844, 0x10da7877, 0x4141d163)
}

// The other tests run as native code, and the page runs as JavaScript.
test "the page draws those same flakes from a save and from a link" with test_tabs {
  set_time_limit(120s)
  text = each(
    Text("star-12-152"),
    "plate-12-60",
    "plate-12-70",
    "needle-12-300",
    long_recipe(152),
    long_recipe(744),
    "needle-6-67_star-5-1627_needle-12-2151_plate-6-1089",
  )
  outline = paths.outline(played(text).flake())
  expect open_with_flake(text).attribute(css("#table .outline"), "d") == outline
  friend = open_tab("/?dare={text}", browser: "friend")
  expect friend.attribute(css("#table .target"), "d") == outline
}
