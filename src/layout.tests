import ./samples { AnyBirth }

// How many pulses apart the name's marks have slid along the row in each round: 0 if the two plates
// are in register.
fn misregister(night: Drift) -> List<F64> {
  score = night.score
  page = Layout(night)
  var offsets = List.filled(score.rounds(), List<F64>())
  for arrival in night.arrivals {
    in_round = arrival.pulse % score.round_size
    if in_round >= score.name.size { continue }
    at = page.point(arrival.heard_ms)
    unrolled = at.x + (at.y - row_y(0)) / row_height * row_width
    offsets[arrival.pulse / score.round_size].push(unrolled / page.pulse_width - F64(in_round))
  }

  offsets.map(round => (round.max() else 0.0) - (round.min() else 0.0))
}

// A stray slice breaks the fish by itself, so fish.tests would pass even if the dyes never slid.
test "the dyes are in register at the bend, and slide apart along the row away from it" (
  any_birth: AnyBirth,
) {
  apart = misregister(Drift(any_birth.composed() else return))
  for round, pulses in apart {
    of_24 = 24.0 * F64(round) / F64(apart.size)
    if 10.0 <= of_24 <= 14.0 { expect pulses < 0.2 }
    if of_24 <= 6.0 or of_24 >= 18.0 { expect pulses > 0.4 }
  }
}
