// The rule is that the fish is whole from 38 to 62, and has a plain gap or step wherever the drums
// are half a pulse out of step. Each half needs its own judge, which errs against the cloth:
// - `seamless_fish` is strict, so a fish that it finds is surely whole.
// - `fish_at_a_glance` is lenient, so a fish that it doesn't find is plainly broken.
import ./birth { Drummer }
import ./cloth { svg }
import ./composer
import ./drift { Drift }
import ./ear
import ./listener { Listener }
import ./notation
import ./printed { Printed }
import ./samples { AnyBirth, InBend }

// Returns each run of slices that goes from an eye to a tail, with every joint level and right to a
// fifth of a pulse.
pub fn seamless_fish(in_order: [Printed], round_size: Int) -> List<List<Printed>> {
  gap = 0.2 * 1080.0 / F64(round_size)
  var whole = List<List<Printed>>(), fish = List<Printed>()
  for mark in in_order {
    slice = mark.slice else continue
    if slice.has_eye or not (fish.last() is some(last) and meet(last, mark, gap)) { fish.clear() }
    if slice.has_eye or not fish.is_empty() { fish.push(mark) }
    if slice.has_tail and not fish.is_empty() { whole.push(replace(edit fish, [])) }
  }

  whole
}

fn meet(left: Printed, right: Printed, gap: F64) -> Bool {
  (some(before), some(after)) = (left.slice, right.slice) else return false
  (left.x + before.back.x - right.x - after.front.x).abs() < gap
    and left.y + before.back.y == right.y + after.front.y
}

// What the eye catches in a fish's outline, which is up to 116 tall.
const plain_gap = 12.0
const plain_step = 24.0

// Returns each run of slices that goes from an eye to a tail with no plain gap or step. Slices that
// overlap still look like one piece, however far they've slid.
fn fish_at_a_glance(in_order: [Printed]) -> List<List<Printed>> {
  var seen = List<List<Printed>>()
  for row in in_order.filter(mark => mark.slice is not none).chunks_by(mark => mark.y) {
    for head in row.filter(mark => mark.slice?.has_eye == true) {
      var fish: List<Printed> = [head]
      for mark in row {
        if mark.x >= head.x and mark != head and fish.any(piece => run_together(piece, mark)) {
          fish.push(mark)
          if mark.slice?.has_tail == true {
            seen.push(fish)
            break
          }
        }
      }
    }
  }

  seen
}

fn run_together(left: Printed, right: Printed) -> Bool {
  (some(before), some(after)) = (left.slice, right.slice) else return false
  right.x + after.front.x - left.x - before.back.x < plain_gap
    and (after.spine_y - before.spine_y).abs() < plain_step
}

// Where the fish is whole.

test "from 38 to 62, every round has a whole fish" (any_birth: AnyBirth, from: InBend, to: InBend) {
  score = any_birth.composed() else return
  for listener in [Listener { from: 38, to: 62 }, Listener { from, to }] {
    marks = printed.marks(svg(Drift(score, listener)))
    expect seamless_fish(marks, score.round_size).size == score.rounds()
    expect fish_at_a_glance(marks).size == score.rounds()
  }
}

// Besides being whole, a fish has to spell the name in both dyes, and match what the ear hears.
fn expect_fish_only_at_bend(night: Drift) {
  score = night.score
  marks = printed.marks(svg(night))
  whole = seamless_fish(marks, score.round_size)
  for fish in whole {
    expect fish.map(mark => mark.stroke) == birth.strokes_of(score.birth.name.marks)
    expect Drummer.all.all(drummer => fish.any(mark => mark.drummer == drummer))
    expect night.progress(fish[fish.size - 1].time_ms()) > 0.3
    expect night.progress(fish[0].time_ms()) < 0.7
  }

  // In the bend, all that's printed while the name is being said is one whole fish.
  name_ms = score.name.size * score.birth.pulse
  starts = ear.sayings(score.birth, night.arrivals).filter(start_ms => {
    0.375 <= night.progress(start_ms) and night.progress(start_ms + name_ms) <= 0.625
  })

  expect starts.size >= score.rounds() / 4 - 1
  times = marks.map(mark => mark.time_ms())
  for start_ms in starts {
    first = times.partition_point(time_ms => time_ms < start_ms)
    end = times.partition_point(time_ms => time_ms < start_ms + name_ms)
    expect whole.has(copy marks[first..end])
  }
}

test "as printed, the slices join into a fish all through the bend, and nowhere else" (
  any_birth: AnyBirth,
) {
  expect_fish_only_at_bend(Drift(any_birth.composed() else return))
}

test "on any passage, a whole fish takes both dyes and is near the bend" (
  any_birth: AnyBirth,
  listener: Listener,
) {
  night = Drift(any_birth.composed() else return, listener)
  for fish in seamless_fish(printed.marks(svg(night)), night.score.round_size) {
    expect Drummer.all.all(drummer => fish.any(mark => mark.drummer == drummer))
    expect fish.any(mark => 0.3 < night.progress(mark.time_ms()) < 0.7)
  }
}

test "the fish is whole only at the bend, even if one dye has just one slice of it" {
  share = each(
    "ochre indigo indigo indigo indigo indigo",
    "ochre ochre ochre ochre ochre indigo",
    "indigo indigo ochre indigo indigo indigo",
    "indigo indigo indigo ochre ochre ochre",
  )

  expect_fish_only_at_bend(Drift(samples.rains_with_share(share)))
}

test "a long night has its fish at the bend, at every extreme" {
  water = samples.each_extreme()
  expect_fish_only_at_bend(
    Drift(samples.composed("{water}\nname Ni = H..L/H\npraise p = LL\nindigo p x400\nochre p"))
  )
}

// Where it looks broken.

test "far from the bend, a fish whose halves have slid together still looks broken" {
  halved = samples.rains_with_share("indigo indigo indigo ochre ochre ochre")
  night = Drift(halved, Listener { from: 80, to: 80 })
  expect fish_at_a_glance(printed.marks(svg(night))).size == 0
}

// Whatever looks like one fish is the name, with no two strokes half a pulse out of step.
fn expect_fish_only_in_step(night: Drift) {
  written = night.score.birth
  strokes = birth.strokes_of(written.name.marks)
  var due_ms = List<Int>()
  for at, mark in written.name.marks {
    if mark is not none { due_ms.push(2 * at * written.pulse) }
  }

  for fish in fish_at_a_glance(printed.marks(svg(night))) {
    expect fish.map(mark => mark.stroke) == strokes
    starts = List.filled_by(fish.size, nth => fish[nth].time_ms() - due_ms[nth])
    expect starts.all(one => starts.all(other => 2 * (one - other) < written.pulse))
  }
}

test "on any passage, the fish looks broken where the drums are half a pulse out of step" (
  any_birth: AnyBirth,
  chosen: Listener,
) {
  score = any_birth.composed() else return
  for listener in [Listener {}, chosen] { expect_fish_only_in_step(Drift(score, listener)) }
}

test "with any share of the first rains, the fish looks broken where the drums are out of step" {
  score = samples.rains_with_share(each(samples.every_share(6))) catch :share_cannot_hide { return }
  for listener in [Listener {}, Listener { from: 25, to: 75 }] {
    expect_fish_only_in_step(Drift(score, listener))
  }
}

test "a fish in two halves looks broken where the drums are out of step, at every extreme" {
  water = samples.each_extreme()
  lines = "praise p = /{".".repeat(each(0, 60))}\nindigo p\nochre p x100"
  written = notation.parse("{water}\nname Ni = HL..\\H\n{lines}")
  share =
    each("indigo indigo indigo ochre", "indigo indigo ochre ochre", "ochre indigo indigo indigo")
  expect_fish_only_in_step(composer.compose(samples.with_share(written, share)))
}
