// Why a search of a part's strokes finds the name just when some stretch of the part plays it.
part of secret

spec fn has_run(strokes: [Stroke], run: [Stroke]) -> Bool {
  any at in 0..=strokes.size - run.size { strokes[at..at + run.size] == run }
}

// How many of the marks it takes to hold this many strokes.
spec fn size_with(marks: [Mark], strokes: Int) -> Int {
  claim 0 <= result <= marks.size
  claim if 0 <= strokes <= without_rests(marks).size {
    without_rests(marks[..result]) == without_rests(marks)[..strokes]
  }

  if marks.size == 0 or without_rests(marks).size <= strokes { return marks.size }
  size_with(marks[..marks.size - 1], strokes)
}

proof fn without_rests_splits(marks: [Mark], at: Int) {
  require 0 <= at <= marks.size
  claim without_rests(marks) == without_rests(marks[..at]) + without_rests(marks[at..])
}

// A run of a part's strokes comes from some stretch of its marks.
proof fn run_is_played(marks: [Mark], name: [Mark], at: Int) {
  require 0 <= at and at + without_rests(name).size <= without_rests(marks).size
  require without_rests(marks)[at..at + without_rests(name).size] == without_rests(name)
  claim plays(marks, name)

  to = size_with(marks, at + without_rests(name).size)
  from = size_with(marks[..to], at)
  without_rests_splits(marks[..to], from)
}

proof fn plays_is_run(marks: [Mark], name: [Mark]) {
  claim plays(marks, name) == has_run(without_rests(marks), without_rests(name))

  played = without_rests(marks)
  wanted = without_rests(name)
  prove every at in 0..=played.size - wanted.size {
    if played[at..at + wanted.size] == wanted { plays(marks, name) }
  } by {
    run_is_played(marks, name, at)
  }

  prove every from in 0..=marks.size {
    every to in from..=marks.size {
      has_run(without_rests(marks), without_rests(marks[from..to]))
    }
  } by {
    stretch_is_run(marks, from)
  }
}

// A stretch of a part's marks gives a run of its strokes.
proof fn stretch_is_run(marks: [Mark], from: Int) {
  require 0 <= from <= marks.size
  claim every to in from..=marks.size {
    has_run(without_rests(marks), without_rests(marks[from..to]))
  } by {
    without_rests_splits(marks[..to], from)
    spec at = without_rests(marks[..from]).size
    spec run = without_rests(marks[from..to])
    prove without_rests(marks)[at..at + run.size] == run
  }
}
