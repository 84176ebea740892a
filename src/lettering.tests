import ./printed { after, between }
import ./samples

const inside_panel = 1060.0  // Between its dotted lines.

fn font_size(words: Str) -> F64 {
  printed.number(between(line(words, 0.0, 56.0).text(), "font-size='", "'"))
}

test "a title in Japanese, whose characters are square, stays in its panel" {
  title = "最初の雨の季節に渡し守の家に生まれた長女の誕生をお知らせいたします"
  expect F64(title.char_count()) * font_size(title) <= inside_panel
}

// Widths in ems, as Chromium draws them in DejaVu Serif, a broad face, and Noto Color Emoji. The
// ideograph's is by definition.
table Glyph | text: Str          | ems: F64 {
  small     | "o"                | 0.602
  digit     | "0"                | 0.636
  broad     | "m"                | 0.948
  capital   | "W"                | 1.028
  dash      | "—"                | 1.0
  ideograph | "雨"               | 1.0
  emoji     | "🎉"               | 1.25
  heart     | "\u{2764}\u{fe0f}" | 1.25
}

type Run = Int where 1 <= it <= 40

test "a line fits its panel, and isn't shrunk to much less" (runs: [(Glyph, Run); 3]) {
  words = runs.map(((glyph, count)) => glyph.text.repeat(count)).join("")
  size = font_size(words)
  drawn_width = size * runs.sum(((glyph, count)) => glyph.ems * F64(count))
  expect drawn_width <= inside_panel
  expect size == 56.0 or drawn_width > 0.65 * inside_panel
}

test "the head names a chosen passage, and a lone drum" {
  (boat, words) = each(
    (Listener { from: 50, to: 50 }, "the boat is moored at 50"),
    (Listener { to: 39 }, "the boat goes downstream from 0 to 39"),
    (Listener { only: :indigo }, "only indigo is heard"),
    (
      Listener { from: 100, to: 0, only: :ochre },
      "the boat goes upstream from 100 to 0, and only ochre is heard",
    ),
  )

  expect head(Drift(samples.rains(), boat), :reed).into_text().ends_with(">{words}</text>")
}

test "the whole drift isn't named or marked" {
  parts = samples.rains()
  expect head(Drift(parts), :reed).into_text().ends_with("metres apart</text>")
  expect mark_passage(Drift(parts, Listener { only: :ochre }), :reed).into_text() == ""
}

fn read_point(text: Str) -> Point {
  Point { x: printed.number(text.cut(',').0), y: printed.number(after(text, ",")) }
}

// The first line on the map is the river, which has a point for each place.
fn first_line(drawn: Str) -> List<Point> {
  between(drawn, "points='", "'").words().map(word => read_point(word))
}

test "the map has an anchor at the mooring, or an arrow along the stretch travelled" {
  (from, to) = (each(1, 49, 50, 100), each(0, 1, 50, 100))
  drawn = map(Drift(samples.rains(), Listener { from, to }), :reed).into_text()
  places = first_line(drawn)
  expect (drawn.contains("id='mooring'"), drawn.contains("id='passage'"))
    == (from == to, from != to)
  if from == to {
    expect drawn.contains("id='mooring' transform='translate({pair(places[from])})'")
    return
  }

  travelled = first_line(after(drawn, "id='passage'"))
  expect travelled
    == if from < to { copy places[from..to + 1] } else { places[to..from + 1].reversed() }

  heading =
    printed.number(between(drawn, "translate({pair(places[to])}) rotate(", ")")).to_radians()
  before = travelled[travelled.size - 2]
  (across, down) = (places[to].x - before.x, places[to].y - before.y)
  expect across * heading.cos() + down * heading.sin() > 0.95 * across.hypot(down)
}

// The left, top, right and bottom of the map's words, as Chromium draws them in DejaVu Serif.
const word_boxes = [
  (-351.5, -14.0, 39.0, 12.5),
  (-415.0, 31.0, -345.0, 57.5),
  (348.0, 31.0, 412.0, 57.5),
]

test "the map's words leave room for an anchor or an arrow at every place" {
  for at in first_line(map(Drift(samples.rains()), :reed).into_text()) {
    for (left, top, right, bottom) in word_boxes {
      expect (at.x - at.x.clamp(left, right)).hypot(at.y - at.y.clamp(top, bottom)) > 16.0
    }
  }
}
