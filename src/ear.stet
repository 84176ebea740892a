// Listens for the name, as someone in the boat would: by the strokes and their times alone.
import ./birth { Birth, Stroke }
import ./drift { Arrival }

const tolerance_ms = 30  // A rhythm that's out by more than this limps.

data Syllable { stroke: Stroke, due_ms: Int }

// Returns the time at which each clear saying of the name begins.
pub fn sayings(written: Birth, arrivals: [Arrival]) -> List<Int> {
  var name = List<Syllable>()
  for at, mark in written.name.marks {
    if mark is some(stroke) {
      name.push(Syllable { stroke, due_ms: 2 * at * written.pulse })
    }
  }

  var starts = List<Int>()
  for first in 0..=arrivals.size - name.size {
    end = first + name.size
    stands_clear = is_gap(arrivals, first, written.pulse) and is_gap(arrivals, end, written.pulse)
    if stands_clear and says(arrivals[first..end], name) { starts.push(arrivals[first].heard_ms) }
  }

  starts
}

pub fn first_and_last(starts: [Int]) -> (Int, Int) {
  if starts.is_empty() { panic("the parts always lock at the bend") }
  (starts[0], starts[starts.size - 1])
}

fn says(heard: [Arrival], name: [Syllable]) -> Bool {
  (every at, syllable in name { heard[at].stroke == syllable.stroke })
    and every at in 1..name.size {
      gap_ms = heard[at].heard_ms - heard[at - 1].heard_ms
      (gap_ms - (name[at].due_ms - name[at - 1].due_ms)).abs() <= tolerance_ms
    }
}

// Says whether there's at least half a pulse of silence before the arrival at this index.
fn is_gap(arrivals: [Arrival], index: Int, pulse_ms: Int) -> Bool {
  if index == 0 or index == arrivals.size { return true }
  arrivals[index].heard_ms - arrivals[index - 1].heard_ms >= pulse_ms / 2
}
