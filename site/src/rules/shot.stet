// What the player chooses for one shot.
import ./bud { Frost }

pub const full_turn = 3600
pub const most_bounces = 12

// A compass bearing, in tenths of a degree.
pub type Aim = Int where 0 <= it < full_turn
pub type Bounces = Int where 1 <= it <= most_bounces

pub data Shot { aim: Aim, bounces: Bounces, frost: Frost }

pub fn Shot.degrees(self) -> F64 { F64(@aim) / 10.0 }
