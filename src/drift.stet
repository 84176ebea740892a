// What reaches the listener's boat while the drummers play. The sound and the cloth are both made
// from this one list of arrivals, and its times count from the first stroke.
import ./birth { Drummer, Mark, Stroke }
import ./listener { Listener }
import ./score { Score }

// The night goes on after the last stroke, which rings out. That leaves time for it to reach
// indigo's landing too, which can take a second longer.
const quiet_end_ms = 2500

pub data Arrival {
  drummer: Drummer,
  pulse: Int,  // Where it stands in the drummer's part.
  stroke: Stroke,
  is_open: Bool,  // It's left to ring, and not damped.
  heard_ms: Int,
}

pub type Drift {
  pub readonly score: Score,
  pub readonly listener: Listener,
  pub readonly length_ms: Int,
  pub readonly arrivals: List<Arrival>,  // In the order that they're heard.
}
  claim every at in 1..@arrivals.size { @arrivals[at - 1].heard_ms <= @arrivals[at].heard_ms }

  // The night is as long for one listener as for another.
  claim @length_ms == night_ms(@score)

  // Nothing arrives that wasn't played, and no stroke changes on the way.
  claim every arrival in @arrivals { was_played(@score, arrival) }

  // Each stroke that's played arrives exactly once, unless only the other drum is listened to.
  claim @listener.only is some(:ochre) or arrive_once(@score.indigo, :indigo, @arrivals)
  claim @listener.only is some(:indigo) or arrive_once(@score.ochre, :ochre, @arrivals)

  // Nothing arrives from a drum that's left out.
  claim if @listener.only is some(lone) {
    every arrival in @arrivals { arrival.drummer == lone }
  }

pub spec fn was_played(score: Score, arrival: Arrival) -> Bool {
  part = if arrival.drummer is :indigo { score.indigo } else { score.ochre }
  0 <= arrival.pulse < part.size and part[arrival.pulse] == some(arrival.stroke)
}

spec fn arrive_once(part: [Mark], drummer: Drummer, arrivals: [Arrival]) -> Bool {
  every pulse, mark in part {
    times_heard(arrivals, drummer, pulse) == if mark is none { 0 } else { 1 }
  }
}

spec fn times_heard(arrivals: [Arrival], drummer: Drummer, pulse: Int) -> Int {
  arrivals.count(arrival => arrival.drummer == drummer and arrival.pulse == pulse)
}

pub fn Drift.new(take score: Score, listener: Listener = Listener {}) -> Drift {
  claim result.score == old score and result.listener == listener

  length_ms = night_ms(score)
  var arrivals = arrivals_from(score, :indigo, listener, length_ms)
    + arrivals_from(score, :ochre, listener, length_ms)
  arrivals.sort_by_int(arrival => arrival.heard_ms)
  Drift { score, listener, length_ms, arrivals }
}

// How far down the river the boat is, from 0 to 1.
pub fn Drift.progress(self, time_ms: Int) -> F64 { @listener.progress(time_ms, @length_ms) }

fn night_ms(score: Score) -> Int {
  quiet_end_ms + max(end_ms(score, :indigo), end_ms(score, :ochre))
}

// When the end of a part reaches ochre's landing.
fn end_ms(score: Score, drummer: Drummer) -> Int {
  score.played_ms(drummer, score.part(drummer).size) + score.water().travel_ms(drummer, 1.0)
}

fn arrivals_from(
  score: Score,
  drummer: Drummer,
  listener: Listener,
  length_ms: Int,
) -> List<Arrival> {
  claim every arrival in result { arrival.drummer == drummer and was_played(score, arrival) }
  claim if listener.hears(drummer) {
    arrive_once(score.part(drummer), drummer, result)
  } else {
    result.size == 0
  }

  if not listener.hears(drummer) { return [] }
  part = score.part(drummer)
  var arrivals = List<Arrival>()
  for pulse, mark in part {
    invariant every arrival in arrivals {
      arrival.drummer == drummer and arrival.pulse < pulse and was_played(score, arrival)
    }

    invariant arrive_once(part[..pulse], drummer, arrivals)

    stroke = mark else continue
    heard_ms = catch_up(score, drummer, score.played_ms(drummer, pulse), listener, length_ms)
    arrivals.push(Arrival { drummer, pulse, stroke, is_open: stands_alone(part, pulse), heard_ms })
  }

  arrivals
}

// Returns when a stroke reaches the boat, which moves on while the sound is on its way. The boat is
// far slower than sound, so each guess is some ten times closer than the last.
fn catch_up(
  score: Score,
  drummer: Drummer,
  played_ms: Int,
  listener: Listener,
  length_ms: Int,
) -> Int {
  var heard_ms = played_ms
  for _ in 0..5 {
    heard_ms = played_ms + score.water().travel_ms(drummer, listener.progress(heard_ms, length_ms))
  }

  heard_ms
}

// A drummer damps the strokes of a run, and lets one with a rest on each side ring. That goes for
// praise and name alike, so nothing here has to know which is which.
fn stands_alone(part: [Mark], pulse: Int) -> Bool {
  (pulse == 0 or part[pulse - 1] is none) and (pulse == part.size - 1 or part[pulse + 1] is none)
}
