// The two cutting patterns for a flake.
import ./paths
import ./rules/flake { Flake }
import ./rules/vector { Vector, toward }
import ./sheet { Label, Sheet, Stroke }

// In millimeters. With this much paper, a sheet fits on both A4 and US Letter.
const paper_radius = 84.0
const flake_radius = 80.0

// A tip may end under a thousandth of a millimeter from an edge, and rounding mustn't push it
// through.
const cut_decimals = 10

// The first fold halves the disc, the second quarters it, and the last two fold that in thirds.
const fold_bearings = [0.0, 90.0, 60.0, 30.0]

const instructions = [
  "Cut out the circle.",
  "Fold the paper back along lines 1, 2, 3 and 4, keeping the shaded wedge on top.",
  "Cut along the black line through all twelve layers, and drop the shaded part.",
  "Unfold your snowflake.",
]

// The whole outline as one closed path, for a cutting machine or a stencil.
pub fn whole_outline(flake: Flake) -> Sheet {
  Sheet {
    width: 180.0,
    height: 180.0,
    strokes: [
      Stroke { pen: :cut, path: paths.polygon(scaled_corners(flake), decimals: cut_decimals) },
    ],
  }
}

// A disc to fold into twelve layers, with the one line to cut on the top layer.
pub fn folding_sheet(flake: Flake) -> Sheet {
  corners = scaled_corners(flake)
  cut = top_wedge(corners)
  strokes: List<Stroke> = [
    Stroke { pen: :faint, path: paths.polygon(corners) },
    Stroke { pen: :waste, path: paths.polygon(cut + rim(0, 30)) },
    Stroke { pen: :rim, path: paths.polygon(rim(0, 359)) },
    Stroke { pen: :fold, path: fold_lines() },
    Stroke { pen: :cut, path: paths.line(cut, decimals: cut_decimals) },
  ]

  Sheet { width: 186.0, height: 230.0, strokes, labels: labels() }
}

fn scaled_corners(flake: Flake) -> List<Vector> {
  scale = flake_radius / paths.reach(flake)
  paths.corners(flake).map(corner => corner * scale)
}

// The twelfth of the outline that runs from a bearing of 30 degrees to straight up. The outline
// begins at 90 degrees, so that's its third twelfth. A plain hexagon has only half an edge there.
fn top_wedge(corners: [Vector]) -> List<Vector> {
  if corners.size == 6 { return [corners[1], corners[1].partway_to(corners[2], 0.5)] }
  twelfth = corners.size / 12
  corners[2 * twelfth..3 * twelfth + 1]
}

// The paper's edge between two bearings.
fn rim(from: Int, to: Int) -> List<Vector> {
  List.filled_by(to - from + 1, i => toward(F64(from + i)) * paper_radius)
}

// Only the first fold goes right across the disc.
fn fold_lines() -> Text {
  fold_bearings
    .map(bearing => {
      end = toward(bearing) * paper_radius
      paths.line([if bearing == 0.0 { -end } else { Vector {} }, end])
    })
    .join("")
}

fn labels() -> List<Label> {
  var all: List<Label> = [Label { text: "Bounce a Snowflake", at: Vector { y: 100.0 }, size: 7.0 }]
  for i, bearing in fold_bearings {
    all.push(Label {
      text: "{i + 1}",
      at: toward(bearing) * (paper_radius + 4.0) + Vector { y: 1.5 },
    })
  }

  for i, text in instructions {
    all.push(Label { text, at: Vector { y: 110.0 + 7.0 * F64(i) } })
  }

  all
}
