// What the ear's helpers work out, which ties its list of syllables to `is_said`.
part of ear

spec fn are_syllables(name: [Syllable], marks: [Mark], pulse_ms: Int) -> Bool {
  name.size == stroke_indexes(marks).size and every nth, at in stroke_indexes(marks) {
    marks[at] == some(name[nth].stroke) and name[nth].due_ms == 2 * at * pulse_ms
  }
}

spec fn has_strokes(heard: [Arrival], name: [Syllable]) -> Bool {
  heard.size == name.size and every nth in 0..name.size { heard[nth].stroke == name[nth].stroke }
}

spec fn has_rhythm(heard: [Arrival], name: [Syllable]) -> Bool {
  heard.size == name.size and every nth in 1..name.size {
    -30
      <= heard[nth].heard_ms - heard[nth - 1].heard_ms - (name[nth].due_ms - name[nth - 1].due_ms)
      <= 30
  }
}
