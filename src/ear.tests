import ./birth { Drummer }
import ./notation
import ./samples { AnyBirth, InBend }

fn hear(strokes: [(Stroke, Int)]) -> List<Int> {
  written = notation.parse("name Ni = HL./\npraise p = .\nindigo p\nochre p")
  arrivals = strokes.map(((stroke, heard_ms)) => {
    Arrival { drummer: :indigo, pulse: 0, stroke, is_open: true, heard_ms }
  })

  sayings(written, arrivals)
}

test "the ear wants the right strokes, in rhythm, and clear of any others" {
  expect hear([(:low, 0), (:high, 100), (:low, 430), (:rise, 1000), (:low, 1100)]) == [100]
  expect hear([(:high, 100), (:low, 431), (:rise, 1000)]).is_empty()
  expect hear([(:high, 100), (:low, 400), (:fall, 1000)]).is_empty()
  expect hear([(:high, 100), (:low, 400), (:low, 700), (:rise, 1000)]).is_empty()
  expect hear([(:low, 90), (:high, 100), (:low, 400), (:rise, 1000)]).is_empty()
  expect hear([]).is_empty()
}

test "the same stroke twice within 30 ms is heard as one, at the time of the first" {
  expect hear([(:high, 100), (:high, 130), (:low, 400), (:rise, 1000), (:rise, 1000)]) == [100]
  expect hear([(:high, 100), (:low, 400), (:low, 431), (:rise, 1000)]).is_empty()
  expect hear([(:high, 100), (:low, 400), (:fall, 401), (:rise, 1000)]).is_empty()
}

test "the name is said over and over at the bend, and nowhere else" (any_birth: AnyBirth) {
  night = Drift(any_birth.composed() else return)
  heard = sayings(night.score.birth, night.arrivals)
  expect heard.size >= 5
  for start_ms in heard { expect 0.3 < night.progress(start_ms) < 0.7 }
}

type Lag = Int where 0 <= it <= 30

test "a saying is still heard when the other drum joins in on any of its strokes" (
  any_birth: AnyBirth,
  lags: (Lag, Lag?, Lag?),
) {
  night = Drift(any_birth.composed() else return)
  score = night.score
  var doubled = copy night.arrivals
  for index, arrival in night.arrivals {
    is_name = arrival.pulse % score.round_size < score.name.size
    if not is_name or not (0.375 <= night.progress(arrival.heard_ms) <= 0.625) { continue }
    lag = [some(lags.0), lags.1, lags.2][index % 3] else continue
    drummer = Drummer.all[1 - Int(arrival.drummer)]
    doubled.push(Arrival { ..arrival, drummer, heard_ms: arrival.heard_ms + lag })
  }

  doubled.sort_by_int(arrival => arrival.heard_ms)
  expect sayings(score.birth, doubled) == sayings(score.birth, night.arrivals)
}

// The times at which each round's name begins and ends, as its strokes reach the boat.
fn times_of_name(night: Drift) -> List<(Int, Int)> {
  score = night.score
  var times = List.filled(score.rounds(), (0, 0))
  for arrival in night.arrivals {
    edit round = times[arrival.pulse / score.round_size]
    in_round = arrival.pulse % score.round_size
    if in_round == 0 { round.0 = arrival.heard_ms }
    if in_round == score.name.size - 1 { round.1 = arrival.heard_ms }
  }

  times
}

// The harm is a saying that's lost at the bend, however many others there are.
fn expect_name_in_each_round_of_bend(night: Drift) {
  heard = Set.of(sayings(night.score.birth, night.arrivals))
  in_bend = times_of_name(night).filter(((start_ms, end_ms)) => {
    0.375 <= night.progress(start_ms) and night.progress(end_ms) <= 0.625
  })

  expect in_bend.size >= night.score.rounds() / 4 - 1
  for (start_ms, _) in in_bend { expect heard.has(start_ms) }
}

test "the name is said in every round of the bend" (any_birth: AnyBirth) {
  expect_name_in_each_round_of_bend(Drift(any_birth.composed() else return))
}

// One drummer would play the whole name. In the last three, indigo's praise H H . H H L supplies
// the strokes that are given to ochre.
const telltale_shares: List<Text> = [
  "indigo indigo indigo indigo indigo indigo",
  "ochre ochre ochre ochre ochre ochre",
  "indigo indigo indigo indigo indigo ochre",
  "ochre ochre indigo indigo indigo indigo",
  "ochre ochre indigo indigo indigo ochre",
]

test "however the name is shared, it's said all through the bend, and takes both drums" {
  share = each(samples.every_share(6))
  if telltale_shares.has(share) {
    expect samples.rains_with_share(share) fails :share_cannot_hide
    return
  }

  score = samples.rains_with_share(share)
  night = Drift(score)
  expect_name_in_each_round_of_bend(night)
  for start_ms in sayings(score.birth, night.arrivals) {
    expect 0.3 < night.progress(start_ms) < 0.7
  }

  for at in [38, 62] {
    expect sayings(score.birth, Drift(score, Listener { from: at, to: at }).arrivals).size == 24
  }

  for only in Drummer.all {
    expect sayings(score.birth, Drift(score, Listener { from: 50, to: 50, only }).arrivals)
      .is_empty()
  }
}

test "a long night has the name all through its bend, and nowhere else, at every extreme" {
  water = samples.each_extreme()
  lines = "indigo p\nochre p x{each(25, 1000)}"
  night = Drift(samples.composed("{water}\nname Ni = H.....L/H\npraise p = LL\n{lines}"))
  expect_name_in_each_round_of_bend(night)
  for start_ms in sayings(night.score.birth, night.arrivals) {
    expect 0.3 < night.progress(start_ms) < 0.7
  }
}

// The lock lasts longest on the narrowest river, where the drums slide apart most slowly.
test "the last sayings of a fading lock are still at the bend" {
  water = "river 300\npulse {each(100, 250)}"
  lines = "praise p = .\nindigo p\nochre p x{each(24..48)}"
  written = notation.parse("{water}\nname Ni = {each("HL/", "H.........L/")}\n{lines}")
  expect hears_name_only_at_bend(Drift(samples.dealt(written, each(0, 1))))
}

test "moored from 38 to 62, the name is heard in every round" (
  any_birth: AnyBirth,
  inside: InBend,
) {
  score = any_birth.composed() else return
  for at in [38, inside, 62] {
    night = Drift(score, Listener { from: at, to: at })
    heard = Set.of(sayings(score.birth, night.arrivals))
    for (start_ms, _) in times_of_name(night) { expect heard.has(start_ms) }
    expect hears_name_only_at_bend(night)
  }
}

// Says whether two strokes that are in step, and 300 ms apart, are at the bend.
fn counts_as_bend(night: Drift, start_ms: Int) -> Bool {
  first = Arrival { drummer: :indigo, pulse: 0, stroke: :high, is_open: true, heard_ms: start_ms }
  is_at_bend(night, [first, Arrival { ..first, pulse: 2, heard_ms: start_ms + 300 }])
}

test "a moored boat is at the bend from 34 to 66" {
  score = samples.rains()
  for at in 0..=100 {
    expect counts_as_bend(Drift(score, Listener { from: at, to: at }), 0) == (34 <= at <= 66)
  }
}

test "a saying is at the bend if one end of it is, whichever way the boat goes" {
  night = Drift(samples.rains(), each(Listener {}, Listener { from: 100, to: 0 }))
  (enters_ms, leaves_ms) = (night.length_ms.ceil_div(3), 2 * night.length_ms / 3)
  starts = [enters_ms - 301, enters_ms - 300, leaves_ms, leaves_ms + 1]
  expect starts.map(start_ms => counts_as_bend(night, start_ms)) == [false, true, true, false]
}

test "one drum never says the name, adrift, on any passage or moored at the bend" (
  any_birth: AnyBirth,
  chosen: Listener,
  only: Drummer,
) {
  score = any_birth.composed() else return
  for (from, to) in [(0, 100), (chosen.from, chosen.to), (50, 50)] {
    both = Drift(score, Listener { from, to }).arrivals
    alone = Drift(score, Listener { from, to, only }).arrivals
    expect alone == both.filter(arrival => arrival.drummer == only)
    expect sayings(score.birth, alone).is_empty()
  }
}

test "if sound took no time, there would be no name" (any_birth: AnyBirth) {
  night = Drift(any_birth.composed() else return)
  at_once = night.arrivals.map(arrival => {
    Arrival { ..arrival, heard_ms: night.score.played_ms(arrival.drummer, arrival.pulse) }
  })

  expect sayings(night.score.birth, at_once.sorted_by(arrival => arrival.heard_ms)).is_empty()
}
