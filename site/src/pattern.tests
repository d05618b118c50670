import ./helpers { points_of, rounded }
import ./rules/game { Game }
import ./rules/shot { Shot }

pub fn cut_line(file: Str) -> List<Vector> {
  (_, some(rest)) = file.cut_text(`class="cut" d="`) else panic("there's no line to cut")
  points_of(rest.cut('"').0)
}

fn grown(shots: [Shot]) -> Flake { Game.replay(shots.size, shots).flake() }

test "a six-pointed star is cut from the hexagon's corner to the tip of a point" {
  // The tip is 173.2 from the center and is drawn at 80, so the corner at (50, -86.6) is at
  // (23, -40), and the point begins a third of the way in from there.
  star = grown([Shot { aim: 0, bounces: 1, frost: :needle }])
  expect rounded(cut_line(folding_sheet(star).svg())) == [(23.0, -40.0), (8.0, -40.0), (0.0, -80.0)]
}

test "a plain hexagon is one straight cut" {
  expect rounded(cut_line(folding_sheet(Flake.hexagon()).svg())) == [(40.0, -69.0), (0.0, -69.0)]
}

// Where a point of the top layer ends up on each of the twelve, once the paper is opened.
fn unfolded(point: Vector) -> List<Vector> {
  List.filled_by(12, layer => {
    bearing = if layer % 2 == 0 { point.bearing() } else { -point.bearing() }
    toward(bearing + 60.0 * F64(layer / 2)) * point.length()
  })
}

fn is_among(point: Vector, others: [Vector]) -> Bool {
  others.any(other => (other - point).length() < 0.03)
}

type Shots = List<Shot> where 1 <= it.size <= 2

test "the cut stays on its wedge, and unfolds to the whole outline" (shots: Shots) {
  flake = grown(shots)
  cut = cut_line(folding_sheet(flake).svg())
  expect cut.all(point => -0.02 < point.bearing() < 30.02 and point.length() < 80.02)

  (opened, whole) = (cut.flat_map(unfolded), cut_line(whole_outline(flake).svg()))
  expect whole.size == flake.outline.edges.size and whole.size == 12 * (cut.size - 1)
  expect whole.all(corner => is_among(corner, opened))
}

test "the folds halve the disc, quarter it and then narrow it to the top wedge" {
  expect rounded(points_of(fold_lines()).filter(point => point != Vector {}))
    == [(0.0, 84.0), (0.0, -84.0), (84.0, 0.0), (73.0, -42.0), (42.0, -73.0)]
}
