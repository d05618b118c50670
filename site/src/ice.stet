// The flake itself.
import ./paths
import ./play
import ./rules/edge { Edge }
import ./rules/flake { Flake }

live outline = paths.outline(play.flake)
live buds = play.game.buds()

live legs =
  play.game.flights.flat_map(flight => flight.bounces.map(b => Edge { from: b.from, to: b.to }))

pub view Ice() {
  <defs>
    <radialGradient id="ice" gradientUnits="userSpaceOnUse" cx="0" cy="0" r="190">
      <stop offset="0" stop-color="#1d4f9e"/>
      <stop offset="0.45" stop-color="#3f8fdb"/>
      <stop offset="0.75" stop-color="#8fd3fa"/>
      <stop offset="1" stop-color="#e2f6ff"/>
    </radialGradient>
  </defs>
  <path class="halo" d={@outline}/>
  <path class="outline" fill="url(#ice)" d={@outline}/>
  <path class="plate" d={paths.outline(Flake.hexagon())}/>
  <path class="buds" d={paths.triangles(@buds)}/>
  <path class="facets" d={paths.facets(@buds)}/>
  <path class="tracery" d={paths.tracery(@legs)}/>
}
