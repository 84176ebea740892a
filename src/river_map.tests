import ./listener { Listener }
import ./printed { after, between }
import ./samples

fn read_point(text: Str) -> Point {
  Point { x: printed.number(text.cut(',').0), y: printed.number(after(text, ",")) }
}

// The first line on the map is the river, which has a point for each place.
fn first_line(drawn: Str) -> List<Point> {
  between(drawn, "points='", "'").words().map(word => read_point(word))
}

test "the whole drift isn't marked" {
  expect mark_passage(Drift(samples.rains(), Listener { only: :ochre }), :reed).into_text() == ""
}

test "the map has an anchor at the mooring, or an arrow along the stretch travelled" {
  (from, to) = (each(1, 49, 50, 100), each(0, 1, 50, 100))
  drawn = draw(Drift(samples.rains(), Listener { from, to }), :reed).into_text()
  places = first_line(drawn)
  expect (drawn.contains("id='mooring'"), drawn.contains("id='passage'"))
    == (from == to, from != to)
  if from == to {
    expect drawn.contains("id='mooring' transform='translate({pair(places[from])})'")
    return
  }

  travelled = first_line(after(drawn, "id='passage'"))
  expect travelled
    == if from < to { copy places[from..to + 1] } else { places[to..from + 1].reversed() }

  heading =
    printed.number(between(drawn, "translate({pair(places[to])}) rotate(", ")")).to_radians()
  before = travelled[travelled.size - 2]
  (across, down) = (places[to].x - before.x, places[to].y - before.y)
  expect across * heading.cos() + down * heading.sin() > 0.95 * across.hypot(down)
}

// The left, top, right and bottom of the map's words, as Chromium draws them in DejaVu Serif.
const word_boxes = [
  (-351.5, -14.0, 39.0, 12.5),
  (-415.0, 31.0, -345.0, 57.5),
  (348.0, 31.0, 412.0, 57.5),
]

test "the map's words leave room for an anchor or an arrow at every place" {
  for at in first_line(draw(Drift(samples.rains()), :reed).into_text()) {
    for (left, top, right, bottom) in word_boxes {
      expect (at.x - at.x.clamp(left, right)).hypot(at.y - at.y.clamp(top, bottom)) > 16.0
    }
  }
}
