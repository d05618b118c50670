// The game that's on the table, and the shot that's being lined up.
import ./rules/flight { fly }
import ./rules/game { Game }
import ./rules/shot { Shot, full_turn }

pub var game = Game(99)
pub var shot = Shot { aim: 75, bounces: 4, frost: :star }

pub live flake = @game.flake()

// What the shot would do if it were taken now.
pub live preview = fly(@flake, @shot)

pub fn aim_at(degrees: F64) {
  @shot.aim = (degrees * 10.0).round().to_int_clamped().floor_mod(full_turn)
}

pub fn shoot() { _ = @game.shoot(@shot) }
