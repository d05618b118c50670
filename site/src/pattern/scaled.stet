// A cutout in millimeters, measured from the flake's center.
import ../paths
import ../rules/cutout { Cutout }
import ../rules/vector { Vector, position }

// This goes by the tips that are kept, so a flake that has lost its furthest ones is enlarged.
pub fn factor(cutout: Cutout) -> F64 { F64(cutout.choices.radius()) / paths.reach(cutout.flake) }

pub fn corners(cutout: Cutout) -> List<Vector> {
  scale = factor(cutout)
  paths.corners(cutout.flake).map(corner => corner * scale)
}

pub fn holes(cutout: Cutout) -> List<List<Vector>> {
  scale = factor(cutout)
  cutout.holes.map(hole => hole.corners().map(corner => position(corner) * scale))
}
