import ./birth { Drummer }
import ./notation
import ./samples { AnyBirth }

fn hear(strokes: [(Stroke, Int)]) -> List<Int> {
  written = notation.parse("name Ni = HL./\npraise p = .\nindigo p\nochre p")
  arrivals = strokes.map(((stroke, heard_ms)) => {
    Arrival { drummer: :indigo, pulse: 0, stroke, is_open: true, heard_ms }
  })

  sayings(written, arrivals)
}

test "the ear wants the right strokes, in rhythm, and clear of any others" {
  expect hear([(:low, 0), (:high, 100), (:low, 430), (:rise, 1000), (:low, 1100)]) == [100]
  expect hear([(:high, 100), (:low, 431), (:rise, 1000)]).is_empty()
  expect hear([(:high, 100), (:low, 400), (:fall, 1000)]).is_empty()
  expect hear([(:high, 100), (:low, 400), (:low, 700), (:rise, 1000)]).is_empty()
  expect hear([(:low, 90), (:high, 100), (:low, 400), (:rise, 1000)]).is_empty()
  expect hear([]).is_empty()
}

test "the name is said over and over at the bend, and nowhere else" (any_birth: AnyBirth) {
  night = Drift(any_birth.composed() else return)
  heard = sayings(night.score.birth, night.arrivals)
  expect heard.size >= 5
  for start_ms in heard { expect 0.3 < night.progress(start_ms) < 0.7 }
}

test "one drum alone never says the name" (any_birth: AnyBirth, drummer: Drummer) {
  night = Drift(any_birth.composed() else return)
  alone = night.arrivals.filter(arrival => arrival.drummer == drummer)
  expect sayings(night.score.birth, alone).is_empty()
}

test "if sound took no time, there would be no name" (any_birth: AnyBirth) {
  night = Drift(any_birth.composed() else return)
  at_once = night.arrivals.map(arrival => {
    Arrival { ..arrival, heard_ms: night.score.played_ms(arrival.drummer, arrival.pulse) }
  })

  expect sayings(night.score.birth, at_once.sorted_by(arrival => arrival.heard_ms)).is_empty()
}
