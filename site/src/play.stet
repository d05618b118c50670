// The game that's on the table, the shot that's being lined up, and the one that's in the air.
import ./rules/flight { Bounce, fly }
import ./rules/game { Game }
import ./rules/playback { Frame, frame_at }
import ./rules/shot { Shot, full_turn }

pub var game = Game(99)
pub var shot = Shot { aim: 75, bounces: 4, frost: :star }

// How far the last shot has been played out, or none if it's over.
pub var frame: Frame? = none

pub live is_flying = @frame is not none
pub live landed = @frame?.landed
pub live flake = @game.flake()

// The game as far as the player has seen it.
pub live shown = if @landed is some(count) { @game.partway(count) } else { @game }

// What the speck in the air has just done.
pub live latest_bounce: Bounce? = if (@landed else 0) > 0 {
  @shown.flights.last()?.bounces.last()
} else {
  none
}

// What the shot would do if it were taken now.
pub live preview = fly(@flake, @shot)

pub fn aim_at(degrees: F64) {
  @shot.aim = (degrees * 10.0).round().to_int_clamped().floor_mod(full_turn)
}

pub action shoot() {
  skip if running

  if not @game.shoot(@shot) { return }
  flight = @game.flights[@game.flights.size - 1]
  @frame = frame_at(flight, 0.0)
  start = await Window.next_frame()
  while @frame is not none {
    now = await Window.next_frame()
    @frame = frame_at(flight, (now - start) / 1000.0)
  }
}
