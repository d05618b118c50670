// The round table, on which the player aims and shoots.
import ./aim
import ./double_click { may_be_second_click }
import ./flying { Flying }
import ./guide { Guide }
import ./ice { Ice }
import ./paths
import ./play
import ./rules/bud { Frost }
import ./rules/flake { Flake }
import ./rules/flight { fly }
import ./rules/shot { Shot }
import ./rules/target { Target }
import ./rules/vector { Vector, toward }

const dial_radius = 190.0

// The pointer that's held down on the table. Letting go of it shoots.
var held_pointer: Int? = none

fn from_center(event: PointerEvent) -> Vector {
  Vector { x: event.x - event.width / 2.0, y: event.y - event.height / 2.0 }
}

fn press(event: PointerEvent) {
  if event.button != 0 or @held_pointer is not none or may_be_second_click(event) { return }
  @held_pointer = event.id
  follow(event)
}

fn follow(event: PointerEvent) {
  is_aiming = if event.touch { @held_pointer == event.id } else { true }
  if is_aiming { aim.point_at(from_center(event).bearing()) }
}

// Letting go off the table calls the shot off.
fn release(event: PointerEvent) {
  if @held_pointer != event.id { return }
  @held_pointer = none
  if from_center(event).length() <= event.width / 2.0 { play.shoot() }
}

// The view draws back as the flake grows. The plain hexagon needs room for its first arms.
live framed = if play.game.flights.is_empty() { first_arms(aim.shot.frost) } else { play.flake }

live reach = match play.target {
  some(target) => max(paths.reach(target.flake()), paths.reach(play.flake))
  none => paths.reach(@framed)
}

live scale = 0.92 * dial_radius / @reach

fn first_arms(frost: Frost) -> Flake {
  fly(Flake.hexagon(), Shot { aim: 0, bounces: 1, frost }).flake
}

pub view Table() {
  <svg
    id="table"
    viewBox="-200 -200 400 400"
    role="img"
    aria-label="A flake of {play.flake.outline.edges.size} edges"
    on.pointerdown={press(event)}
    on.pointermove={follow(event)}
    on.pointerup={release(event)}
    on.pointerleave={if not event.touch and not play.game.flights.is_empty() { aim.rest() }}
    on.pointercancel={if @held_pointer == event.id { @held_pointer = none }}
  >
    <circle class="glass" r={dial_radius}/>
    <g class="world" style.scale="{@scale}">
      <Ice/>
      if play.target is some(target) { <TargetOutline target={target}/> }
      if play.frame is some(frame) { <Flying frame={frame}/> } else { <Guide/> }
    </g>
    <Dial/>
  </svg>
}

view Dial() {
  for degrees in 0..360 by 5 {
    <line
      class="tick"
      y1={-dial_radius}
      y2={-dial_radius + (if degrees % 30 == 0 { 5.0 } else { 2.0 })}
      transform="rotate({degrees})"
    />
  }
  if play.advice is some(:hint(hint)) {
    (from, to) = (toward(F64(hint.from)) * dial_radius, toward(F64(hint.to)) * dial_radius)
    <path class="hint" d={paths.polygon([Vector {}, from, to])}/>
  }
  <path class="pointer" d="M0 -189l-4 -9h8z" transform="rotate({aim.shot.degrees()})"/>
}

view TargetOutline(target: Target) {
  live grown = play.shown.buds()

  <path class="missing" d={paths.triangles(target.missing_from(@grown))}/>
  <path class="target" d={paths.outline(target.flake())}/>
  <path class="strays" d={paths.triangles(target.strays_in(@grown))}/>
}
