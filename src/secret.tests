import ./birth { Stroke }

fn marks(text: Str) -> List<Mark> {
  text.char_list().map(c => Stroke.all.first_where(stroke => stroke.symbol == "{c}").map(s => s))
}

test "the whole name is found in any rhythm, even at either end" {
  expect has_whole_name(marks(each("HL/", "H..L/.", "LLH.L./", "HHL/H")), marks("H.L./"))
  expect not has_whole_name(marks(each("", "HL", "HLL/", "H.L.H./", "/LH")), marks("H.L./"))
}

test "two parts sound the name only at the slip that fits them together" {
  slip = each(-8..=8)
  expect sound_name(marks("H.../"), marks("..L.."), slip, marks("H.L./")) == (slip == 0)
  expect sound_name(marks("H.../"), marks("L...."), slip, marks("H.L./")) == (slip == 2)
  expect sound_name(marks("L.."), marks("..H"), slip, marks("H.L")) == (slip == -4)
}

test "a stray stroke spoils the name, but a doubled one doesn't" {
  expect not sound_name(marks("H.../"), marks(each(".HL..", "L.L..")), 0, marks("H.L./"))
  expect sound_name(marks("H.../"), marks("H.L.."), 0, marks("H.L./"))
}
