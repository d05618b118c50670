// How close a flake is to its target. A point counts once, however many sides it's mirrored on.

pub type Stars = Int where 0 <= it <= 3

pub data Score { wanted: Size, found: Size, strays: Size } where found <= wanted and wanted > 0

pub fn Score.is_exact(self) -> Bool { @found == @wanted and @strays == 0 }

// A stray point counts against the match as much as a missing one.
pub fn Score.percent(self) -> Int {
  claim 0 <= result <= 100 and (result == 100) == @is_exact()

  100 * Int(@found) / (Int(@wanted) + @strays)
}

pub fn Score.stars(self) -> Stars {
  claim (result == 3) == (@found == @wanted and @strays == 0)
  claim if 2 * @found < @wanted { result == 0 }

  // As the help says, a match of a half earns one star, and of three quarters two.
  claim (result >= 1) == (2 * @found >= @wanted + @strays)
  claim (result >= 2) == (4 * @found >= 3 * (@wanted + @strays))

  match @percent() {
    100 => 3
    75..=99 => 2
    50..=74 => 1
    else => 0
  }
}

expect Score { wanted: 4, found: 3, strays: 0 }.stars() == 2
expect Score { wanted: 4, found: 4, strays: 2 }.percent() == 66
expect Score { wanted: 4, found: 2, strays: 0 }.stars() == 1
expect Score { wanted: 4, found: 2, strays: 1 }.stars() == 0
