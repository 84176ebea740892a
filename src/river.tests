type Step = Int where 0 <= it < 1000

fn at(step: Int) -> F64 { F64(step) / 1000.0 }

test "sound crosses 340 metres in a second" {
  river = River { span: 1360 }
  expect (river.distance(:indigo, mid_bend), river.distance(:ochre, mid_bend)) == (850.0, 510.0)
  expect (river.travel_ms(:indigo, mid_bend), river.travel_ms(:ochre, mid_bend)) == (2500, 1500)
}

test "the boat goes from one village to the other" (span: Span) {
  river = River { span }
  expect river.distance(:indigo, 0.0) < 0.2 * F64(span)
  expect river.distance(:ochre, 1.0) < 0.2 * F64(span)
}

// Each travel time is rounded to a millisecond, so a slip can be off by one.
test "the drums hold together through the bend, and slide one way outside it" (span: Span) {
  river = River { span }
  for step in 375..=625 { expect river.slip_ms(at(step)).abs() <= 1 }
  for step in 0..370 by 10 {
    expect river.slip_ms(at(step)) > river.slip_ms(at(step + 10))
    expect river.slip_ms(at(1000 - step)) < river.slip_ms(at(990 - step))
  }
}

test "the boat never jumps" (span: Span, step: Step) {
  river = River { span }
  here = river.boat(at(step))
  next = river.boat(at(step + 1))
  expect (next.x - here.x).hypot(next.y - here.y) < 0.003 * F64(span)
}

test "the drums sound from opposite sides, and from one spot at the bend" (span: Span) {
  river = River { span }
  expect river.side(:indigo, 0.2) < -0.5 and river.side(:ochre, 0.2) > 0.5
  for step in 380..=620 {
    expect (river.side(:indigo, at(step)) - river.side(:ochre, at(step))).abs() < 0.001
    expect river.side(:indigo, at(step)).abs() < 0.25
  }
}
