const inside_panel = 1060.0  // Between its dotted lines.

fn font_size(words: Str) -> F64 {
  drawn = line(words, 0.0, 56.0).into_text()
  (_, some(rest)) = drawn.cut_text("font-size='") else panic("expected a size")
  rest.cut('\'').0.to_float() else panic("expected a number")
}

test "a title in Japanese, whose characters are square, stays in its panel" {
  title = "最初の雨の季節に渡し守の家に生まれた長女の誕生をお知らせいたします"
  expect F64(title.char_count()) * font_size(title) <= inside_panel
}
