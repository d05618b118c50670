// The flake itself.
import ./paths
import ./play
import ./rules/edge { Edge }
import ./rules/flake { Flake }
import ./rules/vector { Vector }

// Older shots fade from the ice, or a long game would turn it white.
const traced_shots = 6

// The bud that's on its way out, if there is one.
live popping = if (play.frame?.popped else 1.0) < 1.0 { play.latest_bounce?.grown() } else { none }

live flake = play.shown.flake()

live outline = match (@popping, play.frame) {
  (some(bud), some(frame)) => paths.popping_outline(@flake, bud, frame.popped)
  else => paths.outline(@flake)
}

live settled = play.shown.buds().filter(bud => @popping != bud)

live legs = play.shown.flights[max(play.shown.flights.size - traced_shots, 0)..].flat_map(
  flight => flight.bounces.map(bounce => Edge { from: bounce.from, to: bounce.to })
)

pub view Ice() {
  <defs>
    <radialGradient id="ice" gradientUnits="userSpaceOnUse" cx="0" cy="0" r="190">
      <stop offset="0" stop-color="#1d4f9e"/>
      <stop offset="0.45" stop-color="#3f8fdb"/>
      <stop offset="0.75" stop-color="#8fd3fa"/>
      <stop offset="1" stop-color="#e2f6ff"/>
    </radialGradient>
  </defs>
  <path class="halo" d={@outline}/>
  <path class="outline" fill="url(#ice)" d={@outline}/>
  <Plate/>
  <path class="buds" d={paths.triangles(@settled)}/>
  <path class="facets" d={paths.facets(@settled)}/>
  <path class="tracery" d={paths.tracery(@legs)}/>
}

// The first hexagon stays in the ice, with rings like those of a real crystal.
view Plate() {
  live corners = paths.corners(Flake.hexagon())

  for i in 0..6 by 2 {
    <path class="sector" d={paths.polygon([Vector {}, @corners[i], @corners[i + 1]])}/>
  }
  for percent in [100, 86, 52, 22] {
    <path class="ring" d={paths.polygon(@corners.map(corner => corner * (F64(percent) / 100.0)))}/>
  }
}
