// A pattern's two files, the folding sheet and the outline, checked against each other.
import fnv
import random
import ../helpers/games {
  game_of, in_full, played, random_game, random_shots, striding_shot, with_holes,
}
import ../helpers/measures { crossings, gap_between, least_gap_among, limit_of }
import ../helpers/svg { cut_line, cut_lines, line_in, points_of }
import ../rules/cutout { Cutout }
import ../rules/game { Game }
import ../rules/choices { Centimeters, Choices, Tool }
import ../rules/levels { Level }
import ../rules/shot { Shot }
import ../rules/vector { Vector, position, toward }
import ./folding { folding_sheet }
import ./narrowest { narrowest_place }
import ./whole { whole_outline }

// The line that the cut leaves once the paper is opened, counterclockwise from a bearing of 90
// degrees. Every other layer lay face down, so there the cut runs backward.
fn unfolded(cut: [Vector]) -> List<Vector> {
  var line = List<Vector>()
  for layer in 0..12 {
    is_face_up = layer % 2 == 0
    points = if is_face_up { cut[..cut.size - 1] } else { cut[1..].reversed() }
    for point in points {
      angle = if is_face_up { 30.0 - point.bearing() } else { point.bearing() }
      line.push(toward(90.0 - 30.0 * F64(layer) - angle) * point.length())
    }
  }

  line
}

// The same corners in the same order, to within 0.03 mm.
fn expect_same_line(line: [Vector], wanted: [Vector]) {
  expect line.size == wanted.size
  for i, point in line { expect (point - wanted[i]).length() < 0.03 }
}

// A sheet has a notch, and tells of it, just when there are holes, and it unfolds to those.
fn check_notch(sheet: Str, holes: [List<Vector>]) {
  expect sheet.contains("notch") == not holes.is_empty()
  if holes.is_empty() { return }
  expect sheet.contains("nip out the shaded notch") and holes.size == 6

  // It begins and ends on the first fold, and stops short of the wedge's other side.
  [inner, side, outer] = line_in(sheet, "notch") else panic("a notch has two edges")
  expect inner.x == 0.0 and outer.x == 0.0 and 0.0 < side.bearing() < 30.0
  for i, hole in holes {
    fold = -60.0 * F64(i)
    opened = [(inner, 1.0), (side, 1.0), (outer, 1.0), (side, -1.0)].map(
      ((point, face)) => toward(fold + face * point.bearing()) * point.length()
    )
    expect hole.size == 4
    for j, corner in hole {
      expect (corner - opened[j]).length() < 0.000_001
      expect ((corner - hole[(j + 1) % 4]).length() - 5.0).abs() < 0.001
    }
  }
}

fn check_patterns(cutout: Cutout) {
  radius = 10.0 * F64(cutout.choices.size) / 2.0
  corners = cutout.flake.outline.edges.map(edge => position(edge.from))
  factor = radius / (corners.map(corner => corner.length()).max() else 0.0)
  wanted = corners.map(corner => corner * factor)
  lines = cut_lines(whole_outline(cutout).svg())
  expect lines.size == cutout.holes.size + 1
  expect_same_line(lines[lines.size - 1], wanted)
  check_notch(folding_sheet(cutout).svg(), lines[..lines.size - 1])
  gap = least_gap_among(lines)
  expect gap > limit_of(cutout.choices.tool) and (narrowest_place(cutout) - gap).abs() < 0.000_001

  // Whatever the tool, thread has a millimeter of paper to pull on.
  for i in 0..cutout.holes.size {
    expect lines[i + 1..].all(other => gap_between(lines[i], other) >= 1.0)
  }

  // The cut runs from one fold to the other, or the flake wouldn't come free.
  cut = cut_line(folding_sheet(cutout).svg())
  expect cut.all(point => -0.02 < point.bearing() < 30.02 and point.length() < radius + 0.02)
  expect cut[0].bearing() > 29.98 and cut[cut.size - 1].bearing() < 0.02

  // Only the plain hexagon has folds that cross the middle of an edge.
  var stops = List<Vector>()
  for i, corner in wanted {
    stops.push(corner)
    if wanted.size == 6 { stops.push((corner + wanted[(i + 1) % 6]) / 2.0) }
  }

  expect_same_line(unfolded(cut), stops)
}

type Shots = List<Shot> where 1 <= it.size <= 8

test "the cut stays on its wedge, and unfolds to the whole outline" (
  shots: Shots,
  choices: Choices,
) {
  check_patterns(in_full(game_of(shots)))
  check_patterns(Cutout(game_of(shots), choices))
}

test "the cut unfolds to the outline of every level" {
  for level in Level.all { check_patterns(in_full(played(level.recipe))) }
}

test "the cut unfolds to the outline all through a game of 99 shots" {
  set_time_limit(120s)
  stride = each(152, 337, 1009)
  var game = Game(99)
  for i in 1..=99 {
    expect game.shoot(striding_shot(stride, i))
    check_patterns(in_full(game))
  }

  expect game.flake().outline.edges.size > 500
}

fn crossings_in_outline(cutout: Cutout) -> Int {
  corners = cut_line(whole_outline(cutout).svg())
  crossings(corners + [corners[0]])
}

test "the outline that's downloaded doesn't cross itself where a tip comes close to an edge" {
  text =
    each(Text("star-10-777_needle-12-2425"), "needle-8-1171_star-8-134_needle-8-1734_star-8-374")
  expect crossings_in_outline(in_full(played(text))) == 0
}

test "no line to cut ever meets itself" {
  set_time_limit(120s)
  var dice = random.new(each(1, 2))
  for _ in 0..150 {
    cutout = in_full(game_of(random_shots(edit dice, 8, bounces: 12)))
    expect crossings_in_outline(cutout) == 0
    expect crossings(cut_line(folding_sheet(cutout).svg())) == 0
  }
}

test "at every size, each tool's files keep its limit and unfold to the same outline" {
  set_time_limit(120s)
  (game, wants_holes) = (random_game(4, each(0, 1, 3, 8, 99)), each(false, true))
  for tool in Tool.all {
    for size in 6..=40 {
      check_patterns(Cutout(game, Choices { size, tool, wants_holes }))
    }
  }
}

test "at every size, each line is on its sheet, and the bar is 50 mm long" {
  size: Centimeters = each(6..=40)
  cutout = Cutout(played(Level.blizzard.recipe), Choices {
    size,
    tool: :knife,
    wants_holes: each(false, true),
  })

  for sheet in [folding_sheet(cutout), whole_outline(cutout)] {
    for point in sheet.strokes.flat_map(stroke => points_of(stroke.path)) {
      at = point - sheet.corner
      expect 5.0 < at.x < sheet.width - 5.0 and 5.0 < at.y < sheet.height - 5.0
    }
  }

  file = folding_sheet(cutout).svg()
  bar = line_in(file, "bar")
  expect bar[1] - bar[0] == Vector { x: 50.0 }
  expect line_in(file, "rim").size == (if size <= 16 { 360 } else { 32 })
}

test "holes that have to go further in keep the limit in the files, and still match the notch" {
  for tool in Tool.all {
    for size in 6..=16 { check_patterns(with_holes("needle-1-0", size, tool)) }
  }
}

test "with nowhere for the holes, both files are as they are without them" {
  plain = Cutout(played("needle-1-0"), Choices { size: 6, tool: :childs_scissors })
  holed = with_holes("needle-1-0", 6, :childs_scissors)
  expect folding_sheet(holed) == folding_sheet(plain)
    and whole_outline(holed) == whole_outline(plain)
}

// A digest of the folding sheet and the outline, at every size and with each of these tools.
fn digest_of_files(text: Str, tools: [Tool], wants_holes: Bool) -> u32 {
  game = played(text)
  var files = ""
  for tool in tools {
    for size in 6..=40 {
      cutout = Cutout(game, Choices { size, tool, wants_holes })
      files += folding_sheet(cutout).svg() + whole_outline(cutout).svg()
    }
  }

  fnv.hash_32(files)
}

const tools_with_a_limit = [Tool.knife, :scissors, :childs_scissors]

// If one of these recorded digests changes, then so have people's downloads.
test digest_of_files {
  "", Tool.all, false                          => 0x8bf28810
  "star-2-30", Tool.all, false                 => 0x2e14a0d7
  "star-4-280_star-4-70", Tool.all, false      => 0x4106793a
  "star-1-3559_needle-11-961", Tool.all, false => 0xe3bb0070
  "star-4-75", tools_with_a_limit, true        => 0xd85084aa
  "needle-1-0", tools_with_a_limit, true       => 0xf189a060
}
