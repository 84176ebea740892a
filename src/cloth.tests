import ./composer
import ./listener { Listener }
import ./notation
import ./printed
import ./samples { AnyBirth }

fn expect_mark_for_each_arrival(night: Drift) {
  picture = svg(night)
  page = Layout(night)
  for drummer in Drummer.all {
    marks = printed.plate(picture, drummer)
    heard = night.arrivals.filter(arrival => arrival.drummer == drummer)
    expect marks.size == heard.size
    for index, arrival in heard {
      rounds = (marks[index].y - 378.0) / 156.0 + (marks[index].x - 160.0) / 1080.0
      expect (rounds * F64(page.row_ms) - F64(arrival.heard_ms - page.start_ms)).abs() < 1.0
      expect marks[index].caption.starts_with("{drummer.name} {arrival.stroke.name} at ")
      expect (marks[index].stroke, marks[index].time_ms()) == (arrival.stroke, arrival.heard_ms)
    }
  }
}

test "each plate has a mark for each arrival, with its sign, at its time" (
  any_birth: AnyBirth,
  chosen: Listener,
) {
  parts = any_birth.composed() else return
  for boat in [Listener {}, chosen] { expect_mark_for_each_arrival(Drift(parts, boat)) }
}

fn expect_marks_in_rows(picture: Str) {
  foot_y = printed.height(picture) - layout.foot_height
  for mark in printed.marks(picture) {
    expect 160.0 <= mark.x <= 1240.0
    expect layout.head_height + 72.0 <= mark.y <= foot_y - 72.0  // A leaf is up to 72 tall.
  }
}

test "no mark is off the cloth, or in its head or its foot" (
  any_birth: AnyBirth,
  chosen: Listener,
) {
  parts = any_birth.composed() else return
  for boat in [Listener {}, chosen] { expect_marks_in_rows(svg(Drift(parts, boat))) }
}

test "the moon is centred on the rows that have a whole fish" {
  (from, to) = each((0, 100), (50, 50), (80, 45), (0, 39), (60, 100))
  picture = svg(Drift(samples.rains(), Listener { from, to }))
  rows = printed.whole_fish(printed.marks(picture), 0.2 * 1080.0 / 25.0).map(fish => fish[0].y)
  expect printed.moon_y(picture) == (rows[0] + rows[rows.size - 1]) / 2.0
}

test "there's no moon if the name isn't heard" {
  (from, to) = each((20, 20), (100, 70))
  expect printed.moon_y(svg(Drift(samples.rains(), Listener { from, to }))) is none
}

test "a mark is placed to the millisecond, even in a very long round" {
  rests = ".".repeat(each(26, 3500))
  praise = "praise a = .\npraise b = .{rests}\nindigo a\nochre b"
  name = "name Ni = \\{".".repeat(29)}HL"
  expect_mark_for_each_arrival(Drift(samples.composed("pulse 232\nriver 300\n{name}\n{praise}")))
}

// How far the fish is pulled apart in each round: 0 if the two plates are in register.
fn misregister(night: Drift) -> List<F64> {
  parts = night.score
  page = Layout(night)
  var offsets = List.filled(parts.rounds(), List<F64>())
  for arrival in night.arrivals {
    in_round = arrival.pulse % parts.round_size
    if in_round >= parts.name.size { continue }
    at = page.point(arrival.heard_ms)
    unrolled = at.x + (at.y - layout.row_y(0)) / layout.row_height * layout.row_width
    offsets[arrival.pulse / parts.round_size].push(unrolled / page.pulse_width - F64(in_round))
  }

  offsets.map(round => (round.max() else 0.0) - (round.min() else 0.0))
}

test "the fish is whole at the bend, and broken away from it" (any_birth: AnyBirth) {
  apart = misregister(Drift(any_birth.composed() else return))
  for round, pulses in apart {
    of_24 = 24.0 * F64(round) / F64(apart.size)
    if 10.0 <= of_24 <= 14.0 { expect pulses < 0.2 }
    if of_24 <= 6.0 or of_24 >= 18.0 { expect pulses > 0.4 }
  }
}

fn expect_fish_only_at_bend(night: Drift) {
  parts = night.score
  marks = printed.marks(svg(night))
  whole = printed.whole_fish(marks, 0.2 * 1080.0 / F64(parts.round_size))
  for fish in whole {
    expect fish.map(mark => mark.stroke) == birth.strokes_of(parts.birth.name.marks)
    expect Drummer.all.all(drummer => fish.any(mark => mark.drummer == drummer))
    expect night.progress(fish[fish.size - 1].time_ms()) > 0.3
    expect night.progress(fish[0].time_ms()) < 0.7
  }

  // In the bend, all that's printed while the name is being said is one whole fish.
  name_ms = parts.name.size * parts.birth.pulse
  starts = ear.sayings(parts.birth, night.arrivals).filter(start_ms => {
    0.375 <= night.progress(start_ms) and night.progress(start_ms + name_ms) <= 0.625
  })

  expect starts.size >= parts.rounds() / 4 - 1
  times = marks.map(mark => mark.time_ms())
  for start_ms in starts {
    first = times.partition_point(time_ms => time_ms < start_ms)
    end = times.partition_point(time_ms => time_ms < start_ms + name_ms)
    expect whole.has(copy marks[first..end])
  }
}

test "as printed, the slices join into a fish all through the bend, and nowhere else" (
  any_birth: AnyBirth,
) {
  expect_fish_only_at_bend(Drift(any_birth.composed() else return))
}

test "on any passage, a whole fish takes both dyes and is near the bend" (
  any_birth: AnyBirth,
  boat: Listener,
) {
  night = Drift(any_birth.composed() else return, boat)
  gap = 0.2 * 1080.0 / F64(night.score.round_size)
  for fish in printed.whole_fish(printed.marks(svg(night)), gap) {
    expect Drummer.all.all(drummer => fish.any(mark => mark.drummer == drummer))
    expect fish.any(mark => 0.3 < night.progress(mark.time_ms()) < 0.7)
  }
}

test "on any passage, each slice is in the dye that the share gives it" (
  any_birth: AnyBirth,
  boat: Listener,
) {
  parts = any_birth.composed() else return
  share = parts.birth.share else return
  picture = svg(Drift(parts, boat))
  strokes = birth.strokes_of(parts.birth.name.marks)
  for drummer in Drummer.all {
    var in_round = List<(Stroke, Bool, Bool)>()
    for nth, player in share {
      if player == drummer {
        in_round.push((strokes[nth], nth == 0, nth == share.size - 1))
      }
    }

    slices = printed.plate(picture, drummer).filter_map(mark => {
      mark.slice.map(slice => (mark.stroke, slice.has_eye, slice.has_tail))
    })

    rounds = if boat.hears(drummer) { parts.rounds() } else { 0 }
    expect slices == List.filled(rounds, in_round).flat_map(round => round)
  }
}

test "the fish is whole only at the bend, even if one dye has just one slice of it" {
  expect_fish_only_at_bend(
    Drift(samples.rains_shared(each(0b100000, 0b111110, 0b001000, 0b000111)))
  )
}

test "far from the bend, a fish whose halves have slid together still looks broken" {
  night = Drift(samples.rains_shared(0b000111), Listener { from: 80, to: 80 })
  expect printed.fish_at_a_glance(printed.marks(svg(night))).size == 0
}

// Whatever looks like one fish is the name, with no two strokes half a pulse out of step.
fn expect_fish_only_in_step(night: Drift) {
  written = night.score.birth
  strokes = birth.strokes_of(written.name.marks)
  var due_ms = List<Int>()
  for at, mark in written.name.marks {
    if mark is not none { due_ms.push(2 * at * written.pulse) }
  }

  for fish in printed.fish_at_a_glance(printed.marks(svg(night))) {
    expect fish.map(mark => mark.stroke) == strokes
    starts = List.filled_by(fish.size, nth => fish[nth].time_ms() - due_ms[nth])
    expect starts.all(one => starts.all(other => 2 * (one - other) < written.pulse))
  }
}

test "on any passage, the fish looks broken where the drums are half a pulse out of step" (
  any_birth: AnyBirth,
  chosen: Listener,
) {
  parts = any_birth.composed() else return
  for boat in [Listener {}, chosen] { expect_fish_only_in_step(Drift(parts, boat)) }
}

test "with any share of the first rains, the fish looks broken where the drums are out of step" {
  parts = samples.rains_shared(each(0..64)) catch :share_cannot_hide { return }
  for boat in [Listener {}, Listener { from: 25, to: 75 }] {
    expect_fish_only_in_step(Drift(parts, boat))
  }
}

test "a fish in two halves looks broken where the drums are out of step, at every extreme" {
  water = "pulse {each(100, 250)}\nriver {each(300, 1500)}"
  lines = "praise p = /{".".repeat(each(0, 60))}\nindigo p\nochre p x100"
  written = notation.parse("{water}\nname Ni = HL..\\H\n{lines}")
  shared = samples.with_share(written, each("iiio", "iioo", "oiii"))
  expect_fish_only_in_step(composer.compose(shared))
}

type InBend = Int where 38 <= it <= 62

test "from 38 to 62, every round has a whole fish" (any_birth: AnyBirth, from: InBend, to: InBend) {
  parts = any_birth.composed() else return
  gap = 0.2 * 1080.0 / F64(parts.round_size)
  for boat in [Listener { from: 38, to: 62 }, Listener { from, to }] {
    marks = printed.marks(svg(Drift(parts, boat)))
    expect printed.whole_fish(marks, gap).size == parts.rounds()
    expect printed.fish_at_a_glance(marks).size == parts.rounds()
  }
}

test "a long night has its fish at the bend, at every extreme" {
  water = "pulse {each(100, 250)}\nriver {each(300, 1500)}"
  expect_fish_only_at_bend(
    Drift(samples.composed("{water}\nname Ni = H..L/H\npraise p = LL\nindigo p x400\nochre p"))
  )
}

test "pointing at indigo's ring gives its own time, though an ochre slice is printed over it" {
  picture = svg(Drift(samples.rains(), Listener { from: 27, to: 27 }))
  caption = "indigo low at 2.185 s"
  [ring] = printed.marks(picture).filter(mark => mark.caption == caption) else panic("no ring")
  expect printed.captions_in(printed.pile(picture), ring.sign) == [caption]
}

// No sign can pass this if it overlaps another, since one of the two would be underneath.
fn expect_own_caption_on_each_sign(night: Drift) {
  picture = svg(night)
  rows = printed.pile(picture).group_by(each => row_of(each.bounds))
  for mark in printed.marks(picture) {
    expect printed.captions_in(rows[row_of(mark.bounds)], mark.sign) == [mark.caption]
  }
}

// Nothing reaches from one row into another, so each can be searched by itself.
fn row_of(bounds: printed.Bounds) -> Int {
  row = ((bounds.top - 300.0) / 156.0).floor()
  expect bounds.bottom < 300.0 + 156.0 * (row + 1.0)
  row.to_int() else panic("expected a row")
}

test "pointing anywhere on a sign gives its own stroke, and no other" (
  any_birth: AnyBirth,
  chosen: Listener,
) {
  parts = any_birth.composed() else return
  for boat in [Listener {}, chosen] { expect_own_caption_on_each_sign(Drift(parts, boat)) }
}

test "each sign gives its own stroke in the shortest round and a very long one, at every extreme" {
  water = "pulse {each(100, 250)}\nriver {each(300, 1500)}"
  lines = "praise p = \\{each("", "LL\\\\".repeat(60))}\nindigo p\nochre p"
  expect_own_caption_on_each_sign(Drift(samples.composed("{water}\nname Ni = HL/\n{lines}")))
}

test "a six-minute cloth doesn't open as a sliver" {
  written = samples.rains().birth
  long = birth.Birth { ..written, indigo: [birth.Repeat { ..written.indigo[0], times: 100 }] }
  expect printed.pixels_wide(svg(composer.compose(long))) >= 1000.0
}

test "every cloth opens at its head, and nearly fills the window's width" (
  any_birth: AnyBirth,
  boat: Listener,
) {
  picture = svg(Drift(any_birth.composed() else return, boat))
  expect 1000.0 <= printed.pixels_wide(picture) <= 1380.0  // That leaves room for a scroll bar.
  expect printed.pixels_above_head(picture) < 1.0
}

test "a title can't break the picture" {
  night =
    Drift(samples.composed("title <b> & 'c'\nname <Ni> = HL/H\npraise p = LL\nindigo p\nochre p"))
  expect svg(night).contains("<title>&lt;b&gt; &amp; ")
  expect not svg(night).contains("<b>") and not svg(night).contains("<Ni>")
}

test "the cloth bears its title, the child's name and the time of each row" {
  picture = svg(Drift(samples.rains()))
  for words in ["A daughter, born in the first rains", "Nimowei Yaumoni", "0:01", "0:46", "1:31"] {
    expect picture.contains(">{words}</text>")
  }
}
