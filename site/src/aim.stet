// The shot that's being lined up.
import ./rules/bud { Frost }
import ./rules/shot { Shot, full_turn, most_bounces }
import ./rules/target { Hint }

pub var shot = Shot { aim: 75, bounces: 4, frost: :star }

// Between shots, the guide keeps out of the way so that the flake can be admired.
pub var is_aiming = true

pub fn take_up(hint: Hint) {
  line_up(Shot { ..@shot, frost: hint.frost, bounces: hint.bounces })
}

pub fn line_up(shot: Shot) {
  @shot = shot
  @is_aiming = true
}

pub fn wake() { @is_aiming = true }
pub fn rest() { @is_aiming = false }
pub fn choose_frost(frost: Frost) { line_up(Shot { ..@shot, frost }) }

pub fn choose_bounces(count: Int) {
  line_up(Shot { ..@shot, bounces: count.clamp(1, most_bounces) })
}

pub fn turn(tenths: Int) { set_aim(@shot.aim + tenths) }
pub fn point_at(degrees: F64) { set_aim((degrees * 10.0).round().to_int_clamped()) }

fn set_aim(tenths: Int) { line_up(Shot { ..@shot, aim: tenths.floor_mod(full_turn) }) }
