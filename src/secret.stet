// The two ways that a pair of parts could give the name away.
import ./birth { Mark, strokes_of }

// Says whether the name's strokes come one after another in these marks, in any rhythm.
pub fn has_whole_name(marks: [Mark], name: [Mark]) -> Bool {
  played = strokes_of(marks)
  wanted = strokes_of(name)
  any at in 0..=played.size - wanted.size { played[at..at + wanted.size] == wanted }
}

// Says whether the parts sound the name, with nothing else in it, when ochre's falls `slip` pulses
// late.
pub fn sound_name(indigo: [Mark], ochre: [Mark], slip: Int, name: [Mark]) -> Bool {
  any start in min(slip, 0)..indigo.size + max(slip, 0) {
    every at, mark in name {
      blend_into(mark_at(indigo, start + at), mark_at(ochre, start + at - slip), mark)
    }
  }
}

// A drummer is silent before their part begins and after it ends.
fn mark_at(part: [Mark], pulse: Int) -> Mark {
  if 0 <= pulse < part.size { part[pulse] } else { none }
}

fn blend_into(first: Mark, second: Mark, heard: Mark) -> Bool {
  (first == heard and (second is none or second == heard)) or (first is none and second == heard)
}
