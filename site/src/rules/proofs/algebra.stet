// Plain facts about numbers, which the proofs of several modules use.

// The squared length of a way across the grid, whose axes are 60 degrees apart.
pub spec fn squared(x: Int, y: Int) -> Int { x * x + x * y + y * y }

pub proof fn squares_keep_order(a: Int, b: Int) {
  require b >= 0
  claim (a * a <= b * b) == (-b <= a <= b)
}
