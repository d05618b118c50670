// The sentences that describe a game.
import ./rules/flight { Flight }
import ./rules/outline { Refusal }

pub fn report(flight: Flight) -> Text {
  var sentences: List<Text> = [
    "{flight.buds().size} of {flight.bounces.size.with_noun("bounce", "bounces")} sprouted.",
  ]

  for reason in Refusal.all {
    count = flight.bounces.count(bounce => bounce.refusal == reason)
    if count > 0 { sentences.push("{count} {excuse(reason)}.") }
  }

  sentences.join(" ")
}

table excuse(reason: Refusal) -> Str {
  :too_small   => "would have been too small"
  :would_cross => "would have crossed the outline"
}
