import ./composer
import ./fish { seamless_fish }
import ./listener { Listener }
import ./printed
import ./samples { AnyBirth }

fn expect_mark_for_each_arrival(night: Drift) {
  picture = svg(night)
  page = Layout(night)
  for drummer in Drummer.all {
    marks = printed.plate(picture, drummer)
    heard = night.arrivals.filter(arrival => arrival.drummer == drummer)
    expect marks.size == heard.size
    for index, arrival in heard {
      rounds = (marks[index].y - 378.0) / 156.0 + (marks[index].x - 160.0) / 1080.0
      expect (rounds * F64(page.row_ms) - F64(arrival.heard_ms - page.start_ms)).abs() < 1.0
      expect marks[index].caption.starts_with("{drummer.name} {arrival.stroke.name} at ")
      expect (marks[index].stroke, marks[index].time_ms()) == (arrival.stroke, arrival.heard_ms)
    }
  }
}

test "each plate has a mark for each arrival, with its sign, at its time" (
  any_birth: AnyBirth,
  chosen: Listener,
) {
  score = any_birth.composed() else return
  for listener in [Listener {}, chosen] { expect_mark_for_each_arrival(Drift(score, listener)) }
}

test "on any passage, each slice is in the dye that the share gives it" (
  any_birth: AnyBirth,
  listener: Listener,
) {
  score = any_birth.composed() else return
  share = score.birth.share else return
  picture = svg(Drift(score, listener))
  strokes = birth.strokes_of(score.birth.name.marks)
  for drummer in Drummer.all {
    var in_round = List<(Stroke, Bool, Bool)>()
    for nth, player in share {
      if player == drummer {
        in_round.push((strokes[nth], nth == 0, nth == share.size - 1))
      }
    }

    slices = printed.plate(picture, drummer).filter_map(mark => {
      mark.slice.map(slice => (mark.stroke, slice.has_eye, slice.has_tail))
    })

    rounds = if listener.hears(drummer) { score.rounds() } else { 0 }
    expect slices == List.filled(rounds, in_round).flat_map(round => round)
  }
}

fn expect_marks_in_rows(picture: Str) {
  foot_y = printed.height(picture) - layout.foot_height
  for mark in printed.marks(picture) {
    expect 160.0 <= mark.x <= 1240.0
    expect layout.head_height + 72.0 <= mark.y <= foot_y - 72.0  // A leaf is up to 72 tall.
  }
}

test "no mark is off the cloth, or in its head or its foot" (
  any_birth: AnyBirth,
  chosen: Listener,
) {
  score = any_birth.composed() else return
  for listener in [Listener {}, chosen] { expect_marks_in_rows(svg(Drift(score, listener))) }
}

test "the moon is centred on the rows that have a whole fish" {
  (from, to) = each((0, 100), (50, 50), (80, 45), (0, 39), (60, 100))
  night = Drift(samples.rains(), Listener { from, to })
  picture = svg(night)
  rows = seamless_fish(printed.marks(picture), night.score.round_size).map(fish => fish[0].y)
  expect printed.moon_y(picture) == (rows[0] + rows[rows.size - 1]) / 2.0
}

test "there's no moon if the name isn't heard" {
  (from, to) = each((20, 20), (100, 70))
  expect printed.moon_y(svg(Drift(samples.rains(), Listener { from, to }))) is none
}

test "a mark is placed to the millisecond, even in a very long round" {
  rests = ".".repeat(each(26, 3500))
  praise = "praise a = .\npraise b = .{rests}\nindigo a\nochre b"
  name = "name Ni = \\{".".repeat(29)}HL"
  expect_mark_for_each_arrival(Drift(samples.composed("pulse 232\nriver 300\n{name}\n{praise}")))
}

test "pointing at indigo's ring gives its own time, though an ochre slice is printed over it" {
  picture = svg(Drift(samples.rains(), Listener { from: 27, to: 27 }))
  caption = "indigo low at 2.185 s"
  [ring] = printed.marks(picture).filter(mark => mark.caption == caption) else panic("no ring")
  expect printed.captions_in(printed.pile(picture), ring.sign) == [caption]
}

// No sign can pass this if it overlaps another, since one of the two would be underneath.
fn expect_own_caption_on_each_sign(night: Drift) {
  picture = svg(night)
  rows = printed.pile(picture).group_by(each => row_of(each.bounds))
  for mark in printed.marks(picture) {
    expect printed.captions_in(rows[row_of(mark.bounds)], mark.sign) == [mark.caption]
  }
}

// Nothing reaches from one row into another, so each can be searched by itself.
fn row_of(bounds: printed.Bounds) -> Int {
  row = ((bounds.top - 300.0) / 156.0).floor()
  expect bounds.bottom < 300.0 + 156.0 * (row + 1.0)
  row.to_int() else panic("expected a row")
}

test "pointing anywhere on a sign gives its own stroke, and no other" (
  any_birth: AnyBirth,
  chosen: Listener,
) {
  score = any_birth.composed() else return
  for listener in [Listener {}, chosen] { expect_own_caption_on_each_sign(Drift(score, listener)) }
}

test "each sign gives its own stroke in the shortest round and a very long one, at every extreme" {
  water = samples.each_extreme()
  lines = "praise p = \\{each("", "LL\\\\".repeat(60))}\nindigo p\nochre p"
  expect_own_caption_on_each_sign(Drift(samples.composed("{water}\nname Ni = HL/\n{lines}")))
}

test "a six-minute cloth doesn't open as a sliver" {
  written = samples.rains().birth
  long = birth.Birth { ..written, indigo: [birth.Repeat { ..written.indigo[0], times: 100 }] }
  expect printed.pixels_wide(svg(composer.compose(long))) >= 1000.0
}

test "every cloth opens at its head, and nearly fills the window's width" (
  any_birth: AnyBirth,
  listener: Listener,
) {
  picture = svg(Drift(any_birth.composed() else return, listener))
  expect 1000.0 <= printed.pixels_wide(picture) <= 1380.0  // That leaves room for a scroll bar.
  expect printed.pixels_above_head(picture) < 1.0
}

test "a title can't break the picture" {
  night =
    Drift(samples.composed("title <b> & 'c'\nname <Ni> = HL/H\npraise p = LL\nindigo p\nochre p"))
  expect svg(night).contains("<title>&lt;b&gt; &amp; ")
  expect not svg(night).contains("<b>") and not svg(night).contains("<Ni>")
}

test "the cloth bears its title, the child's name and the time of each row" {
  picture = svg(Drift(samples.rains()))
  for words in ["A daughter, born in the first rains", "Nimowei Yaumoni", "0:01", "0:46", "1:31"] {
    expect picture.contains(">{words}</text>")
  }
}
