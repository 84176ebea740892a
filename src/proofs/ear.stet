// Why the ear's list of syllables finds just the sayings that `is_said` describes.
part of ear

spec fn are_syllables(name: [Syllable], marks: [Mark], pulse_ms: Int) -> Bool {
  name.size == places(marks).size and every nth, at in places(marks) {
    marks[at] == some(name[nth].stroke) and name[nth].due_ms == 2 * at * pulse_ms
  }
}

spec fn has_strokes(heard: [Arrival], name: [Syllable]) -> Bool {
  heard.size == name.size and every nth in 0..name.size { heard[nth].stroke == name[nth].stroke }
}

spec fn has_rhythm(heard: [Arrival], name: [Syllable]) -> Bool {
  heard.size == name.size and every nth in 1..name.size {
    -30
      <= heard[nth].heard_ms - heard[nth - 1].heard_ms - (name[nth].due_ms - name[nth - 1].due_ms)
      <= 30
  }
}

proof fn hearing_is_saying(written: Birth, name: [Syllable], arrivals: [Arrival], first: Int) {
  require are_syllables(name, written.name.marks, written.pulse)
  require 0 <= first and first + name.size <= arrivals.size

  spec heard = arrivals[first..first + name.size]
  claim is_said(written, arrivals, first)
    == (has_strokes(heard, name)
      and has_rhythm(heard, name)
      and is_clear(arrivals, first, written.pulse)
      and is_clear(arrivals, first + name.size, written.pulse))

  strokes = places(written.name.marks)
  prove every nth in 0..name.size {
    heard[nth] == arrivals[first + nth]
      and written.name.marks[strokes[nth]] == some(name[nth].stroke)
  }

  prove every nth in 1..name.size {
    name[nth].due_ms - name[nth - 1].due_ms == 2 * (strokes[nth] - strokes[nth - 1]) * written.pulse
  }
}
