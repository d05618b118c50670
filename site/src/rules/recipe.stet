// A run of shots written as short text, such as "needle-1-0_star-4-75", to be saved or shared.
import ./bud { Frost }
import ./shot { Aim, Bounces, Shot }

// Free play stops here, which keeps a link short and a flake quick to replay.
pub const most_shots = 99

pub fn write(shots: [Shot]) -> Text {
  shots.map(shot => "{shot.frost.name}-{shot.bounces}-{shot.aim}").join("_")
}

// This is none if any shot is garbled or out of range, or if there are too many.
pub fn parse(text: Str) -> List<Shot>? {
  claim if result is some(shots) { shots.size <= most_shots }

  var shots = List<Shot>()
  if text.is_empty() { return shots }
  for word in text.split('_') {
    if shots.size == most_shots { return none }
    shots.push(try parse_shot(word))
  }

  shots
}

fn parse_shot(word: Str) -> Shot? {
  [frost, bounces, aim] = word.split('-').list() else return none
  Shot {
    aim: try Aim.of(try aim.to_int()),
    bounces: try Bounces.of(try bounces.to_int()),
    frost: try Frost.from_name(frost),
  }
}
