import ./samples { AnyBirth }
import ./timbre

test "every stroke that's played is heard once, in order" (any_birth: AnyBirth) {
  night = Drift(any_birth.composed() else return)
  expect night.arrivals.map(arrival => arrival.heard_ms).is_sorted()
  for drummer in Drummer.all {
    heard = night.arrivals.filter(arrival => arrival.drummer == drummer)
    expect heard.map(arrival => arrival.stroke) == birth.strokes_of(night.score.part(drummer))
  }
}

test "a stroke is late by its distance from the boat, and by nothing else" (any_birth: AnyBirth) {
  night = Drift(any_birth.composed() else return)
  water = night.score.water()
  for arrival in night.arrivals {
    played_ms = night.score.played_ms(arrival.drummer, 0) + arrival.pulse * night.score.birth.pulse
    at = water.boat(F64(arrival.heard_ms) / F64(night.length_ms))
    metres = (at.x - water.drum(arrival.drummer).x).hypot(at.y)
    expect (F64(arrival.heard_ms - played_ms) - metres / 340.0 * 1000.0).abs() < 1.0
    expect 0 <= arrival.heard_ms <= night.length_ms - quiet_end_ms
  }
}

test "on any passage, each stroke is heard where its sound meets the boat" (
  any_birth: AnyBirth,
  listener: Listener,
) {
  night = Drift(any_birth.composed() else return, listener)
  water = night.score.water()
  for arrival in night.arrivals {
    gone = F64(arrival.heard_ms) / F64(night.length_ms)
    at = water.boat((F64(listener.from) * (1.0 - gone) + F64(listener.to) * gone) / 100.0)
    metres = (at.x - water.drum(arrival.drummer).x).hypot(at.y)
    late_ms = arrival.heard_ms - night.score.played_ms(arrival.drummer, arrival.pulse)
    expect (F64(late_ms) - metres / 340.0 * 1000.0).abs() < 1.0
  }
}

// The praise fills its round, so both drummers play as late as they ever can.
test "the last stroke rings out before the night ends, wherever the boat is" {
  water = "pulse 100\nriver {each(300, 1500)}"
  score =
    samples.composed("{water}\nname Ni = HL/H\npraise p = {"L".repeat(40)}\nindigo p\nochre p")
  for to in 0..=100 {
    night = Drift(score, Listener { from: 100 - to, to })
    left_ms = night.length_ms - night.arrivals[night.arrivals.size - 1].heard_ms
    expect left_ms * timbre.samples_per_ms >= timbre.stroke_samples
  }
}

test "a stroke rings if it has a rest on each side" {
  part: List<Mark> = [:high, none, :low, :low, none, :rise]
  expect [0, 2, 3, 5].map(pulse => stands_alone(part, pulse)) == [true, false, false, true]
}
