import ./samples { composed }

test "a birth that can't keep its secret is refused" {
  expect composed(
    "name Ni = HL/\npraise p = LH.L/\nindigo p\nochre p"
  ) fails Refusal.name_in_praise("p")
  expect composed("name Ni = HH\npraise p = .\nindigo p\nochre p") fails Refusal.cannot_hide
}

test "a birth that wouldn't fit in a WAV file is refused" {
  expect composed(
    "name Ni = HL/H\npraise p = L\nindigo p\nochre p x4294967295"
  ) fails Refusal.too_long
}
