// Listens for the name, as someone in the boat would: by the strokes and their times alone.
part proofs/ear

import ./birth { Birth, Mark, Stroke }
import ./drift { Arrival, Drift }
import ./listener { Listener, last_place }

pub const tolerance_ms = 30  // A rhythm that's out by more than this limps.
const blend_ms = 30  // The same stroke from both drums is heard as one, if they're this close.

data Syllable { stroke: Stroke, due_ms: Int }

// Returns the time at which each clear saying of the name begins.
pub fn sayings(written: Birth, arrivals: [Arrival]) -> List<Int> {
  heard = without_doubles(arrivals)
  first_strokes(written, heard).map(first => heard[first].heard_ms)
}

// Says whether every saying of the name that reaches the boat is at the bend.
pub fn hears_name_only_at_bend(night: Drift) -> Bool {
  claim if result { is_said_only_at_bend(night) }

  written = night.score.birth
  size = written.name.marks.count(mark => mark is not none)
  heard = without_doubles(night.arrivals)
  every _, first in first_strokes(written, heard) { is_at_bend(night, heard[first..first + size]) }
}

// A doubled stroke is heard when the first of the two arrives.
fn without_doubles(arrivals: [Arrival]) -> List<Arrival> {
  claim result == told_apart(arrivals)

  var heard = List<Arrival>()
  for at, arrival in arrivals {
    is_double = at > 0
      and arrivals[at - 1].stroke == arrival.stroke
      and arrival.heard_ms - arrivals[at - 1].heard_ms <= blend_ms
    if not is_double { heard.push(arrival) }
  }

  heard
}

// The bend is the middle quarter of the river, but the drums slide apart slowly, so their lock can
// last to the ends of the middle third. On a wide river they're whole pulses apart by then, so the
// strokes also have to be in step: as far apart in time as they are in the parts, to half a pulse.
fn is_at_bend(night: Drift, saying: [Arrival]) -> Bool {
  require saying.size > 0
  claim if result {
    is_midway(saying, night.listener, night.length_ms)
      and is_in_step(saying, night.score.birth.pulse)
  }

  pulse_ms = night.score.birth.pulse
  reaches_middle_third(night, saying) and every at in 1..saying.size {
    gap_ms = saying[at].heard_ms - saying[at - 1].heard_ms
    2 * (gap_ms - (saying[at].pulse - saying[at - 1].pulse) * pulse_ms).abs() < pulse_ms
  }
}

// Says whether the boat is in the middle third of the river for some of the saying.
fn reaches_middle_third(night: Drift, saying: [Arrival]) -> Bool {
  require saying.size > 0
  claim if result { is_midway(saying, night.listener, night.length_ms) }

  start = night.listener.scaled_place(saying[0].heard_ms, night.length_ms)
  end = night.listener.scaled_place(saying[saying.size - 1].heard_ms, night.length_ms)
  whole_river = last_place * night.length_ms  // It's scaled as those are.
  is_past_first_third = 3 * max(start, end) >= whole_river
  is_short_of_last_third = 3 * min(start, end) <= 2 * whole_river
  is_past_first_third and is_short_of_last_third
}

// Returns the index of the arrival with which each clear saying of the name begins.
fn first_strokes(written: Birth, arrivals: [Arrival]) -> List<Int> {
  claim every first in result { is_said(written, arrivals, first) }
  claim every first in 0..arrivals.size {
    if is_said(written, arrivals, first) { result.has(first) }
  }

  name = syllables(written)
  var firsts = List<Int>()
  for first in 0..arrivals.size - name.size + 1 {
    invariant every tried in 0..first {
      if is_said(written, arrivals, tried) { firsts.has(tried) }
    }

    end = first + name.size
    stands_clear = is_gap(arrivals, first, written.pulse) and is_gap(arrivals, end, written.pulse)
    if stands_clear and says(arrivals[first..end], name) { firsts.push(first) }
  }

  firsts
}

fn syllables(written: Birth) -> List<Syllable> {
  claim are_syllables(result, written.name.marks, written.pulse)

  var name = List<Syllable>()
  for at, mark in written.name.marks {
    if mark is some(stroke) {
      name.push(Syllable { stroke, due_ms: 2 * at * written.pulse })
    }
  }

  name
}

pub fn first_and_last(starts: [Int]) -> (Int, Int)? { (try starts.first(), try starts.last()) }

fn says(heard: [Arrival], name: [Syllable]) -> Bool {
  require heard.size == name.size
  claim result == (has_strokes(heard, name) and has_rhythm(heard, name))

  (every at, syllable in name { heard[at].stroke == syllable.stroke })
    and every at in 1..name.size {
      gap_ms = heard[at].heard_ms - heard[at - 1].heard_ms
      (gap_ms - (name[at].due_ms - name[at - 1].due_ms)).abs() <= tolerance_ms
    }
}

// Says whether there's at least half a pulse of silence before the arrival at this index.
fn is_gap(arrivals: [Arrival], index: Int, pulse_ms: Int) -> Bool {
  if index == 0 or index == arrivals.size { return true }
  arrivals[index].heard_ms - arrivals[index - 1].heard_ms >= pulse_ms / 2
}

// The claims' own account of hearing follows. It shares nothing with the code above, so that a slip
// there can't change both.

// Where the strokes stand among the marks.
pub spec fn stroke_indexes(marks: [Mark]) -> [Int] {
  claim result.size == marks.count(mark => mark is not none)
  claim every at in result { 0 <= at < marks.size }

  if marks.size == 0 { return [] }
  last = marks.size - 1
  if marks[last] is none {
    stroke_indexes(marks[..last])
  } else {
    stroke_indexes(marks[..last]) + [last]
  }
}

// The strokes that a listener can tell apart. One that follows the same stroke within 30 ms only
// makes it louder.
pub spec fn told_apart(arrivals: [Arrival]) -> [Arrival] {
  if arrivals.size <= 1 { return arrivals }
  (before, last) = (arrivals[arrivals.size - 2], arrivals[arrivals.size - 1])
  earlier = told_apart(arrivals[..arrivals.size - 1])
  if last.stroke != before.stroke or before.heard_ms + 30 < last.heard_ms {
    earlier + [last]
  } else {
    earlier
  }
}

// The arrivals from `first` on have the name's strokes, at half speed, with each gap right to 30 ms
// and half a pulse clear on each side.
pub spec fn is_said(written: Birth, arrivals: [Arrival], first: Int) -> Bool {
  strokes = stroke_indexes(written.name.marks)
  end = first + strokes.size
  0 <= first
    and end <= arrivals.size
    and is_clear(arrivals, first, written.pulse)
    and is_clear(arrivals, end, written.pulse)
    and (every nth, at in strokes { written.name.marks[at] == some(arrivals[first + nth].stroke) })
    and every nth in 1..strokes.size {
      heard_ms = arrivals[first + nth].heard_ms - arrivals[first + nth - 1].heard_ms
      -30 <= heard_ms - 2 * (strokes[nth] - strokes[nth - 1]) * written.pulse <= 30
    }
}

spec fn is_clear(arrivals: [Arrival], at: Int, pulse_ms: Int) -> Bool {
  if 0 < at < arrivals.size {
    arrivals[at - 1].heard_ms + pulse_ms / 2 <= arrivals[at].heard_ms
  }
}

// No saying of the name is heard wholly upstream of place 33⅓, or wholly downstream of 66⅔. And
// none is made of strokes that have slipped against each other by half a pulse.
pub spec fn is_said_only_at_bend(night: Drift) -> Bool {
  written = night.score.birth
  heard = told_apart(night.arrivals)
  every first in 0..heard.size {
    if is_said(written, heard, first) {
      saying = heard[first..first + stroke_indexes(written.name.marks).size]
      is_midway(saying, night.listener, night.length_ms) and is_in_step(saying, written.pulse)
    }
  }
}

spec fn is_midway(saying: [Arrival], listener: Listener, length_ms: Int) -> Bool {
  (any arrival in saying {
    3 * weigh_ends(listener, arrival.heard_ms, length_ms) >= 100 * length_ms
  })
    and any arrival in saying {
      3 * weigh_ends(listener, arrival.heard_ms, length_ms) <= 200 * length_ms
    }
}

// Weighs a passage's start by the time that's left, and its end by the time that's gone. Divided by
// the night's length, that's the boat's place.
spec fn weigh_ends(listener: Listener, time_ms: Int, length_ms: Int) -> Int {
  listener.from * (length_ms - time_ms) + listener.to * time_ms
}

spec fn is_in_step(saying: [Arrival], pulse_ms: Int) -> Bool {
  every nth in 1..saying.size {
    (before, after) = (saying[nth - 1], saying[nth])
    slip_ms =
      (after.heard_ms - after.pulse * pulse_ms) - (before.heard_ms - before.pulse * pulse_ms)
    -pulse_ms < 2 * slip_ms < pulse_ms
  }
}
