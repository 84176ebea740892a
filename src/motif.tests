test "the slices of a fish meet edge to edge, across any rests" {
  fish = Fish { name: [:high, none, :low, none, none, none, :rise], pulse_width: 40.0 }
  expect [0, 2, 6].map(pulse => fish.reach(pulse)) == [(-2.0, 1.0), (1.0, 4.0), (4.0, 7.0)]
}

test "a stray slice's sign is as large as it is in the whole fish" {
  fish = Fish { name: [:high, none, :low, none, :rise], pulse_width: each(8.0, 40.0, 90.0) }
  pulse = each(0, 2, 4)
  (_, some(in_place)) = fish.slice(pulse, :low, none).drawing.into_text().cut_text(" scale(")
    else panic("expected a sign")
  expect fish.slice(pulse, :low, each(Drummer.all)).drawing
    .into_text()
    .ends_with(" scale({in_place}")
}

test "each stroke has a sign of its own" {
  expect Set.of(Stroke.all.map(stroke => sign(stroke, 0.0, 0.0, 1.0).into_text())).size == 4
}

// As the Web Content Accessibility Guidelines measure it. It's 1 for two colours as light as each
// other.
fn contrast(lighter: Str, darker: Str) -> F64 {
  (luminance(lighter) + 0.05) / (luminance(darker) + 0.05)
}

fn luminance(colour: Str) -> F64 {
  [(1, 0.2126), (3, 0.7152), (5, 0.0722)].sum(((at, weight)) => {
    level = F64(colour[at..at + 2].parse_digits(16) else panic("expected a colour")) / 255.0
    weight * if level <= 0.04045 { level / 12.92 } else { ((level + 0.055) / 1.055).pow(2.4) }
  })
}

test "an overprint is lighter than indigo, and its signs and their edges stand out" {
  expect contrast(both_dyes, dye(:indigo)) > 3.0 and contrast(cotton, both_dyes) > 2.5
  expect contrast(cotton, sign_edge(each(Drummer.all))) > 3.0
}
