// The two ways that a pair of parts could give the name away.
part proofs/secret

import ./birth { Mark, Stroke, strokes_of }

// Says whether some stretch of these marks is the name, once the rests are taken out of both.
pub spec fn plays(marks: [Mark], name: [Mark]) -> Bool {
  any from in 0..=marks.size {
    any to in from..=marks.size { without_rests(marks[from..to]) == without_rests(name) }
  }
}

pub spec fn without_rests(marks: [Mark]) -> [Stroke] {
  if marks.size == 0 { return [] }
  earlier = without_rests(marks[..marks.size - 1])
  if marks[marks.size - 1] is some(stroke) { earlier + [stroke] } else { earlier }
}

// Says whether the name's strokes come one after another in these marks, in any rhythm.
pub fn has_whole_name(marks: [Mark], name: [Mark]) -> Bool {
  claim result == plays(marks, name)

  prove strokes_of(marks) == without_rests(marks) and strokes_of(name) == without_rests(name)
  proof plays_is_run(marks, name)
  has_in_a_row(strokes_of(marks), strokes_of(name))
}

fn has_in_a_row(played: [Stroke], wanted: [Stroke]) -> Bool {
  claim result == has_run(played, wanted)

  any at in 0..=played.size - wanted.size { played[at..at + wanted.size] == wanted }
}

// Says whether the parts sound the name, with nothing else in it, when ochre's falls `slip` pulses
// late.
pub fn sound_name(indigo: [Mark], ochre: [Mark], slip: Int, name: [Mark]) -> Bool {
  any start in min(slip, 0)..indigo.size + max(slip, 0) {
    every at, mark in name {
      blend_into(mark_at(indigo, start + at), mark_at(ochre, start + at - slip), mark)
    }
  }
}

// A drummer is silent before their part begins and after it ends.
fn mark_at(part: [Mark], pulse: Int) -> Mark {
  if 0 <= pulse < part.size { part[pulse] } else { none }
}

fn blend_into(first: Mark, second: Mark, heard: Mark) -> Bool {
  if first is none { return second == heard }
  first == heard and (second is none or second == heard)
}
