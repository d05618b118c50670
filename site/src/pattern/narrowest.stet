// The narrowest place in a pattern, in millimeters, for the dialog to report.
import ../rules/cutout { Cutout }
import ../rules/vector { Vector }
import ./scaled

// The least distance between two edges that aren't neighbors. That's always at a corner of one of
// them, and each corner has an image in the first twelfth of the outline or in the first hole.
pub fn narrowest_place(cutout: Cutout) -> F64 {
  (outline, holes) = (scaled.corners(cutout), scaled.holes(cutout))
  samples = outline[..outline.size / 12 + 1] + (holes.first() else [])
  var least = (outline[1] - outline[0]).length()
  for corners in holes + [outline] {
    for i, from in corners {
      to = corners[(i + 1) % corners.size]
      for at in samples {
        if at != from and at != to { least = min(least, distance_to_edge(at, from, to)) }
      }
    }
  }

  least
}

fn distance_to_edge(point: Vector, from: Vector, to: Vector) -> F64 {
  share = (point - from).dot(to - from) / (to - from).dot(to - from)
  (point - from.partway_to(to, share.clamp(0.0, 1.0))).length()
}
