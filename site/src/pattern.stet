// The two cutting patterns for a flake.
import ./paths
import ./rules/choices { Choices }
import ./rules/cutout { Cutout }
import ./rules/vector { Vector, position, toward }
import ./sheet { Label, Sheet, Stroke }

// In millimeters. A sheet of this size fits within the margins of both A4 and US Letter.
const sheet_width = 186.0
const sheet_height = 240.0

// The largest size whose disc fits on that sheet, in centimeters.
const largest_disc = 16

// A tip may end under a thousandth of a millimeter from an edge, and rounding mustn't push it
// through.
const cut_decimals = 10

// The first fold halves the disc, the second quarters it, and the last two fold that in thirds.
const fold_bearings = [0.0, 90.0, 60.0, 30.0]

const disc_instructions: List<Text> = [
  "Cut out the circle.",
  "Fold the paper back along lines 1, 2, 3 and 4, keeping the shaded wedge on top.",
  "Cut along the black line through all twelve layers, and drop the shaded part.",
]

fn flake_radius(choices: Choices) -> F64 { F64(choices.radius()) }
fn paper_radius(choices: Choices) -> F64 { flake_radius(choices) + 4.0 }

// The whole outline as one closed path, for a cutting machine or a stencil. Each hole has its own,
// and they come first, so that they're cut while the paper still holds the flake.
pub fn whole_outline(cutout: Cutout) -> Sheet {
  strokes = (scaled_holes(cutout) + [scaled_corners(cutout)]).map(corners => Stroke {
    pen: :cut,
    path: paths.polygon(corners, decimals: cut_decimals),
  })

  square_sheet(flake_radius(cutout.choices), strokes)
}

// That outline with the points that are left out, which may reach beyond it. It's only for the
// screen.
pub fn outline_preview(cutout: Cutout) -> Sheet {
  factor = scale(cutout)
  lost_reach = cutout.left_out.map(bud => position(bud.tip()).length() * factor).max() else 0.0
  lost = Stroke { pen: :lost, path: paths.triangles(cutout.left_out, scale: factor) }
  square_sheet(
    max(flake_radius(cutout.choices), lost_reach),
    [lost] + whole_outline(cutout).strokes,
  )
}

fn square_sheet(reach: F64, take strokes: List<Stroke>) -> Sheet {
  half = reach + 10.0
  Sheet { corner: Vector { x: -half, y: -half }, width: 2.0 * half, height: 2.0 * half, strokes }
}

// The least distance between two edges that aren't neighbors. That's always at a corner of one of
// them, and each corner has an image in the first twelfth of the outline or in the first hole.
pub fn narrowest_place(cutout: Cutout) -> F64 {
  (outline, holes) = (scaled_corners(cutout), scaled_holes(cutout))
  samples = outline[..outline.size / 12 + 1] + (holes.first() else [])
  var least = (outline[1] - outline[0]).length()
  for corners in holes + [outline] {
    for i, from in corners {
      to = corners[(i + 1) % corners.size]
      for at in samples {
        if at != from and at != to { least = min(least, distance_to_edge(at, from, to)) }
      }
    }
  }

  least
}

fn distance_to_edge(point: Vector, from: Vector, to: Vector) -> F64 {
  share = (point - from).dot(to - from) / (to - from).dot(to - from)
  (point - from.partway_to(to, share.clamp(0.0, 1.0))).length()
}

pub fn needs_template(choices: Choices) -> Bool { choices.size > largest_disc }

pub fn folding_sheet(cutout: Cutout) -> Sheet {
  if needs_template(cutout.choices) { template(cutout) } else { disc(cutout) }
}

// A disc to fold into twelve layers, with the one line to cut on the top layer.
fn disc(cutout: Cutout) -> Sheet {
  radius = paper_radius(cutout.choices)
  corners = scaled_corners(cutout)
  cut = top_wedge(corners)
  var sheet = Sheet {
    corner: Vector { x: -sheet_width / 2.0, y: -sheet_width / 2.0 },
    width: sheet_width,
    height: sheet_height,
    strokes: notch(cutout) + [
      Stroke { pen: :faint, path: paths.polygon(corners) },
      Stroke { pen: :waste, path: paths.polygon(cut + rim(30, radius)) },
      Stroke { pen: :rim, path: paths.polygon(rim(359, radius)) },
      Stroke { pen: :fold, path: fold_lines(radius) },
      Stroke { pen: :cut, path: paths.line(cut, decimals: cut_decimals) },
    ],
    labels: fold_numbers(radius),
  }

  add_notes(edit sheet, Vector { y: 98.0 }, cutout.choices, disc_instructions + [last_step(cutout)])
  sheet
}

// The disc's sheet has no room for another line, so the notch shares this one.
fn last_step(cutout: Cutout) -> Text {
  if cutout.holes.is_empty() { return "Unfold your snowflake." }
  "Snip out the shaded notch in fold 1, and then unfold your snowflake."
}

// Just that top layer, to lay on a disc that's too large to print.
fn template(cutout: Cutout) -> Sheet {
  radius = paper_radius(cutout.choices)
  cut = top_wedge(scaled_corners(cutout))

  // The wedge is half as wide as it's long, and hangs from the middle of the sheet's top.
  corner = Vector { x: radius / 4.0 - sheet_width / 2.0, y: -radius - 6.0 }
  var sheet = Sheet {
    corner,
    width: sheet_width,
    height: sheet_height,
    strokes: notch(cutout) + [
      Stroke { pen: :waste, path: paths.polygon(cut + rim(30, radius)) },
      Stroke { pen: :rim, path: paths.polygon([Vector {}] + rim(30, radius)) },
      Stroke { pen: :cut, path: paths.line(cut, decimals: cut_decimals) },
    ],
  }

  // The notes are off center, so that the point of the longest wedge can pass on their left.
  add_notes(
    edit sheet,
    corner + Vector { x: 118.0, y: 164.0 },
    cutout.choices,
    template_instructions(radius, cutout),
  )
  sheet
}

fn template_instructions(radius: F64, cutout: Cutout) -> List<Text> {
  steps: List<Text> = [
    "Cut a circle of thin paper that's {(2.0 * radius / 10.0).to_fixed(1)} cm across.",
    "Fold it in half, in half again and then in thirds,",
    "to make a wedge of twelve layers.",
    "Cut out this template. Clip it on top, with its point at",
    "the paper's center and its straight sides on the folds.",
    "Cut along the line below the shading, through every layer.",
  ]

  if cutout.holes.is_empty() {
    return steps + ["Drop the shaded part, and unfold your snowflake."]
  }

  steps + ["Drop the shaded part, and snip out the shaded notch.", "Then unfold your snowflake."]
}

// The half of the top hole that's on the wedge, whose side is the first fold.
fn notch(cutout: Cutout) -> List<Stroke> {
  hole = cutout.holes.first() else return []
  line = [hole.inner, hole.right, hole.outer].map(corner => position(corner) * scale(cutout))
  [Stroke { pen: :notch, path: paths.line(line, decimals: cut_decimals) }]
}

// This goes by the tips that are kept, so a flake that has lost its furthest ones is enlarged.
fn scale(cutout: Cutout) -> F64 { flake_radius(cutout.choices) / paths.reach(cutout.flake) }

fn scaled_corners(cutout: Cutout) -> List<Vector> {
  factor = scale(cutout)
  paths.corners(cutout.flake).map(corner => corner * factor)
}

fn scaled_holes(cutout: Cutout) -> List<List<Vector>> {
  factor = scale(cutout)
  cutout.holes.map(hole => hole.corners().map(corner => position(corner) * factor))
}

// The twelfth of the outline that runs from a bearing of 30 degrees to straight up. The outline
// begins at 90 degrees, so that's its third twelfth. A plain hexagon has only half an edge there.
fn top_wedge(corners: [Vector]) -> List<Vector> {
  if corners.size == 6 { return [corners[1], corners[1].partway_to(corners[2], 0.5)] }
  twelfth = corners.size / 12
  corners[2 * twelfth..3 * twelfth + 1]
}

// The paper's edge from straight up to a bearing.
fn rim(to: Int, radius: F64) -> List<Vector> {
  List.filled_by(to + 1, degrees => toward(F64(degrees)) * radius)
}

// Only the first fold goes right across the disc.
fn fold_lines(radius: F64) -> Text {
  fold_bearings
    .map(bearing => {
      end = toward(bearing) * radius
      paths.line([if bearing == 0.0 { -end } else { Vector {} }, end])
    })
    .join("")
}

fn fold_numbers(radius: F64) -> List<Label> {
  List.filled_by(fold_bearings.size, i => Label {
    text: "{i + 1}",
    at: toward(fold_bearings[i]) * (radius + 4.0) + Vector { y: 1.5 },
  })
}

// Writes the title at `top`, and under it the choices, the lines and a bar to check the scale by.
fn add_notes(edit sheet: Sheet, top: Vector, choices: Choices, lines: [Text]) {
  sheet.labels.push(Label { text: "Bounce a Snowflake", at: top, size: 7.0 })
  sheet.labels.push(Label {
    text: "Size: {choices.size} cm · Tool: {choices.tool.label}",
    at: top + Vector { y: 7.0 },
  })

  var at = top + Vector { y: 15.0 }
  for text in lines {
    sheet.labels.push(Label { text, at })
    at.y += 6.0
  }

  (half, drop) = (Vector { x: 25.0 }, Vector { y: 6.0 })
  sheet.strokes.push(Stroke { pen: :bar, path: paths.line([at - half, at + half]) })
  sheet.labels.push(Label {
    text: "This bar should be 5 cm long. If it isn't, print at 100%.",
    at: at + drop,
    size: 3.6,
  })
}
