// A shot is settled the moment that it's taken. This works out what to show while it's played out.
import ./flight { Bounce, Flight }
import ./vector { Vector, position }

// The speck crosses the hexagon in a little over half a second.
const speed = 300.0

// No leg is quicker than this, so each bud has finished popping before the next begins.
const pop_seconds = 0.2
const melt_seconds = 0.4

// `landed` bounces have happened, and the latest one's bud has popped this share of the way.
pub data Frame { landed: Int, speck: Vector, popped: F64 }

// This is none once the speck has melted.
pub fn frame_at(flight: Flight, seconds: F64) -> Frame? {
  var elapsed = seconds, speck = Vector {}
  for landed, bounce in flight.bounces {
    duration = seconds_to_reach(bounce)
    if elapsed < duration {
      speck = position(bounce.from).partway_to(position(bounce.to), elapsed / duration)
      return Frame { landed, speck, popped: popped_after(elapsed) }
    }

    elapsed -= duration
    speck = position(bounce.to)
  }

  if elapsed >= melt_seconds { return none }
  Frame { landed: flight.bounces.size, speck, popped: popped_after(elapsed) }
}

fn seconds_to_reach(bounce: Bounce) -> F64 {
  max((position(bounce.to) - position(bounce.from)).length() / speed, pop_seconds)
}

// A bud starts fast and settles. It never overshoots, which could cross the outline.
fn popped_after(seconds: F64) -> F64 { 1.0 - max(1.0 - seconds / pop_seconds, 0.0).powi(3) }
