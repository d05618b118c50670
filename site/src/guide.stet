// What the shot that's lined up would do: its route, and the points that it would sprout.
import ./aim
import ./paths
import ./play
import ./rules/vector { position }

live buds = play.preview.buds()
live strays = play.target?.strays_in(@buds) else []

pub view Guide() {
  <g class="guide" class.resting={not aim.is_aiming or not play.can_shoot}>
    <path
      class="ghosts"
      class.wanted={play.target is not none}
      d={paths.triangles(@buds.filter(bud => not @strays.has(bud)))}
    />
    <path class="stray-ghosts" d={paths.triangles(@strays)}/>
    <path class="route" d={paths.route(play.preview)}/>
    for i, bounce in play.preview.bounces key i {
      spot = position(bounce.to)
      <circle
        class="stop"
        class.refused={bounce.refusal is not none}
        cx={spot.x}
        cy={spot.y}
        r="1.8"
      />
    }
  </g>
  <circle class="speck" r="3"/>
}
