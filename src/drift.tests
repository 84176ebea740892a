import ./samples { AnyBirth }

test "every stroke that's played is heard once, in order" (any_birth: AnyBirth) {
  night = Drift(any_birth.composed() else return)
  expect night.arrivals.map(arrival => arrival.heard_ms).is_sorted()
  for drummer in Drummer.all {
    heard = night.arrivals.filter(arrival => arrival.drummer == drummer)
    expect heard.map(arrival => arrival.stroke) == birth.strokes_of(night.score.part(drummer))
  }
}

test "a stroke is late by its distance from the boat, and by nothing else" (any_birth: AnyBirth) {
  night = Drift(any_birth.composed() else return)
  water = night.score.water()
  for arrival in night.arrivals {
    played_ms = night.score.played_ms(arrival.drummer, 0) + arrival.pulse * night.score.birth.pulse
    boat = water.boat(F64(arrival.heard_ms) / F64(night.length_ms))
    metres = (boat.x - water.drum(arrival.drummer).x).hypot(boat.y)
    expect (F64(arrival.heard_ms - played_ms) - metres / 340.0 * 1000.0).abs() < 1.0
    expect 0 <= arrival.heard_ms <= night.length_ms - quiet_end_ms
  }
}

test "a stroke rings if it has a rest on each side" {
  part: List<Mark> = [:high, none, :low, :low, none, :rise]
  expect [0, 2, 3, 5].map(pulse => stands_alone(part, pulse)) == [true, false, false, true]
}
