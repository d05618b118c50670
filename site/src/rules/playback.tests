import ./flake { Flake }
import ./flight { fly }
import ./shot { Shot }

fn summary(seconds: F64) -> (Int, F64, F64)? {
  flight = fly(Flake.hexagon(), Shot { aim: 0, bounces: 1, frost: :plate })
  frame_at(flight, seconds)
    .map(frame => (frame.landed, frame.speck.y.round(), frame.popped.round_to(1)))
}

test "the speck flies to the wall, the bud pops, and then the speck melts" {
  // The wall is 86.6 away, which takes 0.289 seconds.
  expect summary(0.25) == (0, -75.0, 1.0)
  expect summary(0.289) == (1, -87.0, 0.0)
  expect summary(0.389) == (1, -87.0, 0.9)
  expect summary(0.68) == (1, -87.0, 1.0)
  expect summary(0.7) is none
}
