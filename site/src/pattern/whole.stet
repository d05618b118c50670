// The two sheets that show a pattern's whole outline: one to download, and its preview.
import ../paths
import ../rules/cutout { Cutout }
import ../rules/vector { Vector, position }
import ./scaled
import ./sheet { Sheet, Stroke, cut_decimals }

// The blank paper around the furthest tips, in millimeters.
const margin = 10.0

// The whole outline as one closed path, for a cutting machine or a stencil. Each hole has its own,
// and they come first, so that they're cut while the paper still holds the flake.
pub fn whole_outline(cutout: Cutout) -> Sheet {
  strokes = (scaled.holes(cutout) + [scaled.corners(cutout)]).map(corners => Stroke {
    pen: :cut,
    path: paths.polygon(corners, decimals: cut_decimals),
  })

  square_sheet(F64(cutout.choices.radius()), strokes)
}

// That outline with the points that are left out, which may reach beyond it. It's only for the
// screen.
pub fn outline_preview(cutout: Cutout) -> Sheet {
  factor = scaled.factor(cutout)
  lost_reach = cutout.left_out.map(bud => position(bud.tip()).length() * factor).max() else 0.0
  lost = Stroke { pen: :lost, path: paths.triangles(cutout.left_out, scale: factor) }
  square_sheet(
    max(F64(cutout.choices.radius()), lost_reach),
    [lost] + whole_outline(cutout).strokes,
  )
}

fn square_sheet(reach: F64, take strokes: List<Stroke>) -> Sheet {
  half = reach + margin
  Sheet { corner: Vector { x: -half, y: -half }, width: 2.0 * half, height: 2.0 * half, strokes }
}
