import ../helpers/games { striding_shot }
import ./bud { Frost }
import ./edge { are_apart }
import ./recipe
import ./speck { is_inside }

fn stops(flight: Flight) -> List<(F64, F64)> {
  flight.bounces.map(bounce => (position(bounce.to).x.round(), position(bounce.to).y.round()))
}

test "a shot leaves a wall at the angle that it arrived" {
  // The top wall is 86.6 away, and 86.6 × tan 20° is 31.5. The way back leads into the bay that has
  // just opened at the lower right, whose floor is at 57.7, and 31.5 + 144.3 × tan 20° is 84.
  flight = fly(Flake.hexagon(), Shot { aim: 200, bounces: 2, frost: :plate })
  expect stops(flight) == [(32.0, -87.0), (84.0, 58.0)]
  expect flight.flake.outline.edges.size == 6 + 6 * 3 + 12 * 3
}

test "the speck bounces off an edge that's refused, and goes on" {
  flight = fly(Flake.hexagon(), Shot { aim: 10, bounces: 4, frost: :needle })
  expect flight.bounces[1].refusal == some(:would_cross)
  expect flight.bounces.size == 4 and flight.buds().size < 4
}

// The speck uses all its bounces, and each leg begins where the last ended and stays inside.
fn check(flight: Flight) {
  expect flight.bounces.size == flight.shot.bounces
  edges = flight.flake.outline.edges
  var at = Point { x: 0, y: 0 }
  for bounce in flight.bounces {
    expect bounce.from == at and is_inside(bounce.to, edges)
    expect edges.all(edge => are_apart(Edge { from: at, to: bounce.to }, edge))
    at = bounce.to
  }

  check_banking(flight)
}

// Follows the shot by compass bearings, as a billiard player would, and sees that each leg is on
// that course and ends at the edge that it's said to have struck.
fn check_banking(flight: Flight) {
  var bearing = flight.shot.degrees()
  for bounce in flight.bounces {
    (course, stop) = (toward(bearing), position(bounce.to))
    leg = stop - position(bounce.from)
    expect (leg - course * leg.length()).length() < 0.001

    // The edge's ends are on either side of the course, and the speck has all but reached it.
    (first, second) = (position(bounce.bud.edge.from) - stop, position(bounce.bud.edge.to) - stop)
    right = toward(bearing + 90.0)
    expect first.dot(right) > -0.003 and second.dot(right) < 0.003
    wall_bearing = (second - first).bearing()
    expect 0.0 < first.dot(toward(wall_bearing + 90.0)) < 0.13
    bearing = 2.0 * wall_bearing - bearing
  }
}

test "shots straight into a corner or a tip come back out" {
  (aim, frost) = (each(0..12) * 300, each(Frost.plate, Frost.star, Frost.needle))
  var flake = Flake.hexagon()
  for _ in 0..3 {
    flight = fly(flake, Shot { aim, bounces: 12, frost })
    check(flight)
    flake = flight.flake
  }
}

test "shots that graze a corner bank like any other" {
  shot = Shot {
    aim: each(60, 70, 119, 152, 286),
    bounces: 12,
    frost: each(Frost.plate, Frost.star),
  }

  check(fly(Flake.hexagon(), shot))
}

test "the speck uses all its bounces and banks truly, however dense the flake" {
  set_time_limit(120s)
  stride = each(152, 337, 1009)
  var flake = Flake.hexagon()
  for i in 1..=recipe.most_shots {
    flight = fly(flake, striding_shot(stride, i))
    check(flight)
    flake = flight.flake
  }

  expect flake.outline.edges.size > 500
}

type Shots = List<Shot> where it.size <= 5

test "any run of shots stays inside" (shots: Shots) {
  var flake = Flake.hexagon()
  for shot in shots {
    flight = fly(flake, shot)
    check(flight)
    flake = flight.flake
  }
}
