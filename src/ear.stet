// Listens for the name, as someone in the boat would: by the strokes and their times alone.
import ./birth { Birth, Stroke }
import ./drift { Arrival, Drift }

const tolerance_ms = 30  // A rhythm that's out by more than this limps.

data Syllable { stroke: Stroke, due_ms: Int }

// Returns the time at which each clear saying of the name begins.
pub fn sayings(written: Birth, arrivals: [Arrival]) -> List<Int> {
  first_strokes(written, arrivals).map(first => arrivals[first].heard_ms)
}

// Says whether every saying of the name that reaches the boat is at the bend.
pub fn hears_name_only_at_bend(night: Drift) -> Bool {
  written = night.score.birth
  size = birth.strokes_of(written.name.marks).size
  every _, first in first_strokes(written, night.arrivals) {
    is_at_bend(night, night.arrivals[first..first + size])
  }
}

// The bend is the middle quarter of the drift, but the drums slide apart slowly, so their lock can
// last to the ends of the middle third. On a wide river they're whole pulses apart by then, so the
// strokes also have to be in step: as far apart in time as they are in the parts, to half a pulse.
fn is_at_bend(night: Drift, saying: [Arrival]) -> Bool {
  pulse_ms = night.score.birth.pulse
  3 * saying[saying.size - 1].heard_ms >= night.length_ms
    and 3 * saying[0].heard_ms <= 2 * night.length_ms
    and every at in 1..saying.size {
      gap_ms = saying[at].heard_ms - saying[at - 1].heard_ms
      2 * (gap_ms - (saying[at].pulse - saying[at - 1].pulse) * pulse_ms).abs() < pulse_ms
    }
}

// Returns the index of the arrival with which each clear saying of the name begins.
fn first_strokes(written: Birth, arrivals: [Arrival]) -> List<Int> {
  var name = List<Syllable>()
  for at, mark in written.name.marks {
    if mark is some(stroke) {
      name.push(Syllable { stroke, due_ms: 2 * at * written.pulse })
    }
  }

  var firsts = List<Int>()
  for first in 0..=arrivals.size - name.size {
    end = first + name.size
    stands_clear = is_gap(arrivals, first, written.pulse) and is_gap(arrivals, end, written.pulse)
    if stands_clear and says(arrivals[first..end], name) { firsts.push(first) }
  }

  firsts
}

pub fn first_and_last(starts: [Int]) -> (Int, Int) {
  if starts.is_empty() { panic("the parts always lock at the bend") }
  (starts[0], starts[starts.size - 1])
}

fn says(heard: [Arrival], name: [Syllable]) -> Bool {
  (every at, syllable in name { heard[at].stroke == syllable.stroke })
    and every at in 1..name.size {
      gap_ms = heard[at].heard_ms - heard[at - 1].heard_ms
      (gap_ms - (name[at].due_ms - name[at - 1].due_ms)).abs() <= tolerance_ms
    }
}

// Says whether there's at least half a pulse of silence before the arrival at this index.
fn is_gap(arrivals: [Arrival], index: Int, pulse_ms: Int) -> Bool {
  if index == 0 or index == arrivals.size { return true }
  arrivals[index].heard_ms - arrivals[index - 1].heard_ms >= pulse_ms / 2
}
