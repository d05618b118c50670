// The sheet to fold and cut. It's a disc, or just one wedge as a template if the disc won't fit.
// Lengths are in millimeters.
import ../paths
import ../rules/choices { Choices }
import ../rules/cutout { Cutout }
import ../rules/vector { Vector, position, toward }
import ./notes { add_notes, disc_steps, template_steps }
import ./scaled
import ./sheet { Label, Sheet, Stroke, cut_decimals }

// A sheet of this size fits within the margins of both A4 and US Letter. pattern_dialog.css repeats
// both numbers, to shape the previews and to print at true size.
const sheet_width = 186.0
const sheet_height = 240.0

// The largest size whose disc fits on that sheet, in centimeters.
const largest_disc = 16

// How far the paper reaches beyond the flake's tips.
const spare_paper = 4.0

// From the disc's center to its notes, which begin below the largest disc.
const disc_notes = Vector { y: 98.0 }

// From the sheet's top left corner to a template's notes. They're low and off center, so that the
// point of the longest wedge can pass on their left.
const template_notes = Vector { x: 118.0, y: 164.0 }

// From the sheet's top to a template's rim.
const template_margin = 6.0

// The first fold halves the disc, the second quarters it, and the last two fold that in thirds.
const fold_bearings = [0.0, 90.0, 60.0, 30.0]

// All that differs between a disc and a template. `corner` is the sheet's top left and `notes_at`
// is where its notes begin, both measured from the flake's center.
data Layout {
  corner: Vector,
  under_shading: List<Stroke> = [],
  over_shading: List<Stroke>,
  labels: List<Label> = [],
  notes_at: Vector,
  steps: List<Text>,
}

pub fn needs_template(choices: Choices) -> Bool { choices.size > largest_disc }

// Either kind has the one line to cut on the top wedge, and the waste beyond it is shaded.
pub fn folding_sheet(cutout: Cutout) -> Sheet {
  (choices, has_holes) = (cutout.choices, not cutout.holes.is_empty())
  (radius, corners) = (F64(choices.radius()) + spare_paper, scaled.corners(cutout))
  layout = if needs_template(choices) {
    template(radius, has_holes)
  } else {
    disc(radius, corners, has_holes)
  }

  line = top_wedge(corners)
  shading = Stroke { pen: :waste, path: paths.polygon(line + rim(30, radius)) }
  cut = Stroke { pen: :cut, path: paths.line(line, decimals: cut_decimals) }
  var sheet = Sheet {
    corner: layout.corner,
    width: sheet_width,
    height: sheet_height,
    strokes: notch(cutout) + layout.under_shading + [shading] + layout.over_shading + [cut],
    labels: layout.labels,
  }

  add_notes(edit sheet, layout.notes_at, choices, layout.steps)
  sheet
}

// A disc to fold into twelve layers, with the whole flake drawn faintly on it.
fn disc(radius: F64, corners: [Vector], has_holes: Bool) -> Layout {
  Layout {
    corner: Vector { x: -sheet_width / 2.0, y: -sheet_width / 2.0 },
    under_shading: [Stroke { pen: :faint, path: paths.polygon(corners) }],
    over_shading: [
      Stroke { pen: :rim, path: paths.polygon(rim(359, radius)) },
      Stroke { pen: :fold, path: fold_lines(radius) },
    ],
    labels: fold_numbers(radius),
    notes_at: disc_notes,
    steps: disc_steps(has_holes),
  }
}

// Just the top layer, to lay on a disc that's too large to print.
fn template(radius: F64, has_holes: Bool) -> Layout {
  // The wedge is half as wide as it's long, and hangs from the middle of the sheet's top.
  corner = Vector { x: radius / 4.0 - sheet_width / 2.0, y: -radius - template_margin }
  Layout {
    corner,
    over_shading: [Stroke { pen: :rim, path: paths.polygon([Vector {}] + rim(30, radius)) }],
    notes_at: corner + template_notes,
    steps: template_steps(radius, has_holes),
  }
}

// The half of the top hole that's on the wedge, whose side is the first fold.
fn notch(cutout: Cutout) -> List<Stroke> {
  hole = cutout.holes.first() else return []
  scale = scaled.factor(cutout)
  line = [hole.inner, hole.right, hole.outer].map(corner => position(corner) * scale)
  [Stroke { pen: :notch, path: paths.line(line, decimals: cut_decimals) }]
}

// The twelfth of the outline that runs from a bearing of 30 degrees to straight up. The outline
// begins at 90 degrees, so that's its third twelfth. A plain hexagon has only half an edge there.
fn top_wedge(corners: [Vector]) -> List<Vector> {
  if corners.size == 6 { return [corners[1], corners[1].partway_to(corners[2], 0.5)] }
  twelfth = corners.size / 12
  corners[2 * twelfth..3 * twelfth + 1]
}

// The paper's edge from straight up to a bearing.
fn rim(to: Int, radius: F64) -> List<Vector> {
  List.filled_by(to + 1, degrees => toward(F64(degrees)) * radius)
}

// Only the first fold goes right across the disc.
fn fold_lines(radius: F64) -> Text {
  fold_bearings
    .map(bearing => {
      end = toward(bearing) * radius
      paths.line([if bearing == 0.0 { -end } else { Vector {} }, end])
    })
    .join("")
}

fn fold_numbers(radius: F64) -> List<Label> {
  List.filled_by(fold_bearings.size, i => Label {
    text: "{i + 1}",
    at: toward(fold_bearings[i]) * (radius + 4.0) + Vector { y: 1.5 },
  })
}
