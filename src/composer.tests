import ./birth { Drummer, Pulse, Span, spell }
import ./notation
import ./samples { AnyBirth, composed, downstream, far_upstream, just_upstream, with_share }

test "a birth that can't keep its secret is refused" {
  expect composed(
    "name Ni = HL/\npraise p = LH.L/\nindigo p\nochre p"
  ) fails Refusal.name_in_praise("p")
  expect composed("name Ni = HH\npraise p = .\nindigo p\nochre p") fails Refusal.cannot_hide
}

test "a drummer's strokes of the name can't make all of it with the praise on each side" {
  written = notation.parse("name Ni = HL/\npraise a = LL\npraise b = /.H\nindigo a\nochre b")
  expect spell(samples.dealt(written, 0).ochre[..12]) == ". . L . . . . / . H . ."
  expect spell(compose(written).score.ochre[..12]) == "H . . . / . . / . H . ."
}

test "a birth that wouldn't fit in a WAV file is refused" {
  expect composed(
    "name Ni = HL/H\npraise p = L\nindigo p\nochre p x4294967295"
  ) fails Refusal.too_long
}

// When the name would be heard with the first deal, in hundredths of the drift.
fn heard_with_first_deal(text: Str) -> List<Int> {
  night = Drift(samples.dealt(notation.parse(text), 0))
  ear.sayings(night.score.birth, night.arrivals).map(start_ms => 100 * start_ms / night.length_ms)
}

test "a deal is passed over if the moving boat would hear the name in the praise" {
  expect heard_with_first_deal(far_upstream) == [15, 37, 41, 45, 49, 53, 57, 61]

  night = compose(notation.parse(far_upstream))
  seconds = ear.sayings(night.score.birth, night.arrivals).map(start_ms => start_ms / 1000)
  expect seconds == [47, 52, 57, 62, 67, 72, 77]
}

test "a share is refused, and never dealt again, if it gives the name away" {
  (text, share) = each(
    // One drummer has every stroke.
    (
      "name Ni = HL/\\H\npraise p = LL\nindigo p\nochre p",
      each("indigo indigo indigo indigo indigo", "ochre ochre ochre ochre ochre"),
    ),
    // Ochre's praise ends with the one stroke that ochre lacks.
    (
      "name Ni = HL/\\\npraise p = LL\npraise q = /H\nindigo p\nochre q",
      "indigo ochre ochre ochre",
    ),
    // The drums lock again when one has slipped past the other.
    ("name Ni = HHHH\npraise p = //\nindigo p\nochre p", "indigo ochre indigo ochre"),
    // Only the moving boat would hear it.
    (far_upstream[..], "indigo ochre indigo"),
  )

  written = notation.parse(text)
  expect compose(written).score.birth == written
  expect compose(with_share(written, share)) fails Refusal.share_cannot_hide
}

test "a birth is refused if no deal keeps the name from the moving boat" {
  expect heard_with_first_deal(just_upstream) == [35, 37, 41, 45, 49, 53, 57, 61]
  expect heard_with_first_deal(downstream) == [37, 41, 45, 49, 53, 57, 61, 84]

  written = notation.parse(each(just_upstream, downstream))
  expect keeps_secret(samples.dealt(written, 0))
  expect compose(written) fails Refusal.cannot_hide
}

// With the first deal, the boat hears \ at 7.454 s and L at 8.442 s, and then / from both drums,
// at 8.619 s and 8.632 s.
const doubled_upstream = """
  pulse 100
  river 1500
  name Ni = \\....L/
  praise a = .\\........../
  praise b = ......................L./
  indigo a
  ochre b
  """

test "the name is given away off the bend even if both drums play one of its strokes" {
  expect not ear.hears_name_only_at_bend(Drift(samples.dealt(notation.parse(doubled_upstream), 0)))
}

// The tests on generated births pass over one that's refused, so a check that refused too much
// would only make them quieter.
test "a long name is accepted, whatever its praise and its river" (any_birth: AnyBirth) {
  name = notation.parse("name Ni = HL/\\LH.\\/HHL/L\npraise p = .\nindigo p\nochre p").name
  written = Birth { ..any_birth.written(), name, share: none }
  expect compose(written).score.birth == written
}

// The two lines of praise make the name if ochre is `slip` pulses late, and nothing else does. The
// round is so long that no river can bring them together again a whole round from there.
fn locking_again_at(slip: Int, pulse: Pulse, span: Span) -> Birth {
  notation.parse("""
    pulse {pulse}
    river {span}
    name Ni = HL/\\
    praise a = {".".repeat(max(slip, 0))}H.../{".".repeat(70)}
    praise b = {".".repeat(max(-slip, 0))}..L...\\
    indigo a
    ochre b
    share indigo indigo ochre ochre
    """)
}

// Ochre is at its latest at one landing, and at its earliest at the other. So the name gets out if
// the drums pass through the slip on the way there, or if it's heard from a boat that's moored
// there.
fn expect_refusal_only_for_cause(slip: Int, pulse: Pulse, span: Span) {
  written = locking_again_at(slip, pulse, span)
  score = arrange(written, written.share else panic("expected a share"))
  is_passed = score.water().slip_ms(1.0) <= slip * pulse <= score.water().slip_ms(0.0)
  is_heard = [0, 100].any(at => {
    not ear.sayings(written, Drift(score, Listener { from: at, to: at }).arrivals).is_empty()
  })

  is_refused = (compose(written).score != score) catch :share_cannot_hide { true }
  expect is_refused == (is_passed or is_heard)
}

test "a share is refused for a slip only if the river brings the name out with it" (
  pulse: Pulse,
  span: Span,
) {
  // The drums slip by the time that sound takes to cross 0.6 of the span one way, and 1.05 the
  // other.
  (early, late) = (-60 * span / 34 / pulse, 105 * span / 34 / pulse)
  for slip in [early - 2, early - 1, early, late, late + 1, late + 2] {
    expect_refusal_only_for_cause(slip, pulse, span)
  }
}

test "a slip starts to refuse a share at just the millisecond that it brings the name out" {
  (slip, pulse, span) =
    each((-6, each(149..=151), each(489..=497)), (5, each(201..=205), each(316..=321)))
  expect_refusal_only_for_cause(slip, pulse, span)
}

fn expect_same_playing(played: Drift, listener: Listener) {
  night = listen(played, listener) catch _ {
    expect listener.only is none and listener.passage() is not :whole
    return
  }

  expect night.length_ms == played.length_ms
  for drummer in Drummer.all {
    heard = night.arrivals.filter(arrival => arrival.drummer == drummer).map(each => each.stroke)
    if listener.only is some(lone) and lone != drummer {
      expect heard.is_empty()
    } else {
      expect heard == birth.strokes_of(played.score.part(drummer))
    }
  }

  for start_ms in ear.sayings(night.score.birth, night.arrivals) {
    expect 0.29 < night.progress(start_ms) < 0.71  // A saying lasts less than 1/24 of the night.
  }
}

test "every listener hears the same playing, and the name only at the bend" (
  any_birth: AnyBirth,
  listener: Listener,
) {
  expect_same_playing(Drift(any_birth.composed() else return), listener)
}

test "where some passages are refused, the rest hear the same playing and no name off the bend" {
  played = compose(notation.parse(samples.wide))
  only: Drummer? = each(none, :indigo, :ochre)
  for from in 0..=100 by 5 {
    for to in 0..=100 by 5 { expect_same_playing(played, Listener { from, to, only }) }
  }
}
