// The speck in the air, its reflections on the other sides, and the flash where it strikes.
import ./paths
import ./play
import ./rules/flight { Bounce }
import ./rules/playback { Frame }
import ./rules/vector { Vector, position }

pub view Flying(frame: Frame) {
  live last_stop = play.latest_bounce.map(bounce => position(bounce.to)) else Vector {}
  live trail = paths.line([@last_stop, frame.speck])

  if play.latest_bounce is some(bounce) { <Strike key={frame.landed} bounce={bounce}/> }
  for turn in 0..6 {
    for flip in [1, -1] {
      <g class.echo={turn != 0 or flip != 1} transform="rotate({turn * 60}) scale({flip} 1)">
        <path class="trail" d={@trail}/>
        <circle class="speck" cx={frame.speck.x} cy={frame.speck.y} r="2"/>
      </g>
    }
  }
}

// A bud that's refused shows for a moment where it would have been.
view Strike(bounce: Bounce) {
  live spot = position(bounce.to)

  <g class.refused={bounce.refusal is not none}>
    <path class="flash" d={paths.triangles([bounce.bud])}/>
    <circle class="ripple" cx={@spot.x} cy={@spot.y} r="14"/>
  </g>
}
