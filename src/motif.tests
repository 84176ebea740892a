test "the slices of a fish meet edge to edge, across any rests" {
  fish = Fish { name: [:high, none, :low, none, none, none, :rise], pulse_width: 40.0 }
  expect [0, 2, 6].map(pulse => fish.reach(pulse)) == [(-2.0, 1.0), (1.0, 4.0), (4.0, 7.0)]
}

test "each stroke has a sign of its own" {
  expect Set.of(Stroke.all.map(stroke => sign(stroke, 0.0, 0.0, 1.0).into_text())).size == 4
}
