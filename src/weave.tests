import ./birth { Phrase, spell }

fn repeat_of(take marks: List<Mark>, times: birth.Times) -> Repeat {
  Repeat { phrase: Phrase { label: "", marks }, times }
}

test "each drummer plays their strokes of the name, and then their praise" {
  dealt = deal(spoken([:high, none, :low, :rise]), [:indigo, :ochre, :indigo])
  indigo = part(:indigo, dealt, [[:low, :low], [:fall]], 13)
  ochre = part(:ochre, dealt, [[:high], [none, :high]], 13)
  expect spell(indigo) == `H . . . . . / . . L L . . H . . . . . / . . \ . . .`
  expect spell(ochre) == `. . . . L . . . . H . . . . . . . L . . . . . H . .`
}

test "a line of praise keeps its order and its repeats, and starts again" {
  line = [repeat_of([:high], 2), repeat_of([:low, :rise], 1)]
  expect praise_by_round(line, 7).map(marks => spell(marks))
    == ["H", "H", "L /", "H", "H", "L /", "H"]
}
