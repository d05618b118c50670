// The sentences that describe a game.
import ./rules/flight { Flight }
import ./rules/outline { Refusal }
import ./rules/score { Score }
import ./rules/target { Hint, Target }

pub fn report(flight: Flight) -> Text {
  var sentences: List<Text> = [
    "{flight.buds().size} of {flight.bounces.size.with_noun("bounce", "bounces")} sprouted.",
  ]

  for reason in Refusal.all {
    count = flight.bounces.count(bounce => bounce.refusal == reason)
    if count > 0 { sentences.push("{count} {excuse(reason)}.") }
  }

  sentences.join(" ")
}

table excuse(reason: Refusal) -> Str {
  :too_small   => "would have been too small"
  :would_cross => "would have crossed the outline"
}

pub fn tally(score: Score) -> Text {
  found = "{score.found} of {Int(score.wanted).with_noun("point", "points")}"
  if score.strays == 0 {
    found
  } else {
    "{found}, {Int(score.strays).with_noun("stray", "strays")}"
  }
}

pub fn forecast(target: Target, flight: Flight) -> Text {
  strays = target.strays_in(flight.buds()).size
  wanted = flight.buds().size - strays
  "This shot: {wanted.with_noun("wanted point", "wanted points")}, {strays.with_noun("stray", "strays")}"
}

pub fn hint(hint: Hint) -> Text {
  bounces = Int(hint.bounces).with_noun("bounce", "bounces")
  "Try {hint.frost.label} with {bounces}, between {hint.from}° and {hint.to}°."
}
