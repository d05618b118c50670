// The round table, on which the player aims and shoots.
import ./ice { Ice }
import ./paths
import ./play
import ./rules/bud { Frost }
import ./rules/flake { Flake }
import ./rules/flight { fly }
import ./rules/shot { Shot }
import ./rules/vector { Vector, position }

const dial_radius = 190.0

fn aim(event: PointerEvent) {
  offset = Vector { x: event.x - event.width / 2.0, y: event.y - event.height / 2.0 }
  play.aim_at(offset.bearing())
}

// The view draws back as the flake grows. The plain hexagon needs room for its first arms.
live framed = if play.game.flights.is_empty() { first_arms(play.shot.frost) } else { play.flake }
live scale = 0.92 * dial_radius / paths.reach(@framed)

fn first_arms(frost: Frost) -> Flake {
  fly(Flake.hexagon(), Shot { aim: 0, bounces: 1, frost }).flake
}

pub view Table() {
  <svg
    id="table"
    viewBox="-200 -200 400 400"
    role="img"
    aria-label="The table"
    on.pointermove={aim(event)}
    on.pointerdown={aim(event)}
    on.pointerup={play.shoot()}
  >
    <Dial/>
    <g class="world" style.scale="{@scale}">
      <Ice/>
      <Guide/>
    </g>
  </svg>
}

view Dial() {
  <circle class="glass" r={dial_radius}/>
  for degrees in 0..360 by 5 {
    <line
      class="tick"
      y1={-dial_radius}
      y2={-dial_radius + (if degrees % 30 == 0 { 5.0 } else { 2.0 })}
      transform="rotate({degrees})"
    />
  }
  <path class="needle" d="M0 -189l-4 -9h8z" transform="rotate({play.shot.degrees()})"/>
}

view Guide() {
  <path class="ghosts" d={paths.triangles(play.preview.buds())}/>
  <path class="route" d={paths.route(play.preview)}/>
  for i, bounce in play.preview.bounces key i {
    spot = position(bounce.to)
    <circle
      class="stop"
      class.refused={bounce.refusal is not none}
      cx={spot.x}
      cy={spot.y}
      r="1.8"
    />
  }
  <circle class="speck" r="3"/>
}
