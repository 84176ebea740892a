import ./printed { between }
import ./samples

const inside_panel = 1060.0  // Between its dotted lines.

fn font_size(words: Str) -> F64 {
  printed.number(between(line(words, 0.0, 56.0).text(), "font-size='", "'"))
}

test "a title in Japanese, whose characters are square, stays in its panel" {
  title = "最初の雨の季節に渡し守の家に生まれた長女の誕生をお知らせいたします"
  expect F64(title.char_count()) * font_size(title) <= inside_panel
}

// Widths in ems, as Chromium draws them in DejaVu Serif, a broad face, and Noto Color Emoji. The
// ideograph's is by definition.
table Glyph | text: Str          | ems: F64 {
  small     | "o"                | 0.602
  digit     | "0"                | 0.636
  broad     | "m"                | 0.948
  capital   | "W"                | 1.028
  dash      | "—"                | 1.0
  ideograph | "雨"               | 1.0
  emoji     | "🎉"               | 1.25
  heart     | "\u{2764}\u{fe0f}" | 1.25
}

type Run = Int where 1 <= it <= 40

test "a line fits its panel, and isn't shrunk to much less" (runs: [(Glyph, Run); 3]) {
  words = runs.map(((glyph, count)) => glyph.text.repeat(count)).join("")
  size = font_size(words)
  drawn_width = size * runs.sum(((glyph, count)) => glyph.ems * F64(count))
  expect drawn_width <= inside_panel
  expect size == 56.0 or drawn_width > 0.65 * inside_panel
}

test "the head names a chosen passage, and a lone drum" {
  (listener, words) = each(
    (Listener { from: 50, to: 50 }, "the boat is moored at 50"),
    (Listener { to: 39 }, "the boat goes downstream from 0 to 39"),
    (Listener { only: :indigo }, "only indigo is heard"),
    (
      Listener { from: 100, to: 0, only: :ochre },
      "the boat goes upstream from 100 to 0, and only ochre is heard",
    ),
  )

  expect head(Drift(samples.rains(), listener), :reed).into_text().ends_with(">{words}</text>")
}

test "the whole drift isn't named" {
  expect head(Drift(samples.rains()), :reed).into_text().ends_with("metres apart</text>")
}
