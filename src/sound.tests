import ./cloth
import ./listener { Listener, Place }
import ./printed
import ./samples

// A short night, which is quick to mix.
fn short_night() -> Drift {
  Drift(samples.composed("pulse 100\nriver 300\nname Ni = HL/\npraise p = \\\nindigo p\nochre p"))
}

// Adds each stroke at its own time, with no blocks.
fn plain_mix(night: Drift) -> List<Frame> {
  var frames = List.filled(night.length_ms * samples_per_ms, silence)
  for arrival in night.arrivals {
    sound = timbre.strike(arrival.drummer, arrival.stroke, arrival.is_open, 100)
    add_stroke(edit frames[arrival.heard_ms * samples_per_ms..], sound, crossing(night, arrival))
  }

  frames
}

test "the mix is every arrival at its time, and nothing else" {
  set_time_limit(120s)
  night = short_night()
  var mixed = List<Frame>()
  mix(night, frames => mixed.extend(frames))
  is_same = mixed == plain_mix(night)
  expect is_same
}

// Reads the strokes off a cloth. One rings if its dye has no other within a pulse of it.
fn read_strokes(picture: Str, pulse_ms: Int) -> List<Arrival> {
  marks = printed.marks(picture)
  marks.map(mark => {
    nearby = marks.count(other => {
      other.drummer == mark.drummer and 2 * (other.time_ms() - mark.time_ms()).abs() < 3 * pulse_ms
    })

    Arrival {
      drummer: mark.drummer,
      pulse: 0,
      stroke: mark.stroke,
      is_open: nearby == 1,
      heard_ms: mark.time_ms(),
    }
  })
}

test "the sound is the cloth played back: each mark's stroke, on its dye's drum" {
  set_time_limit(120s)
  score = samples.composed("""
    pulse 100
    river 300
    name Ni = HL/
    praise a = \\/LH.\\.L
    praise b = H./.\\/LH
    indigo a b
    ochre b b a
    """)

  night = Drift(
    score,
    each(Listener {}, Listener { from: 90, to: 0 }, Listener { from: 0, to: 0, only: :ochre }),
  )
  strokes = read_strokes(cloth.svg(night), 100)
  var frames = List.filled(night.length_ms * samples_per_ms, silence), kinds = 0
  for (drummer, stroke, is_open), alike in strokes.group_by(
    each => (each.drummer, each.stroke, each.is_open)
  ) {
    kinds += 1
    sound = timbre.strike(drummer, stroke, is_open, 100)
    for arrival in alike {
      add_stroke(edit frames[arrival.heard_ms * samples_per_ms..], sound, crossing(night, arrival))
    }
  }

  // Each drum has every stroke, open and damped.
  expect kinds == if night.listener.only is none { 16 } else { 8 }

  var saved = List<u8>(), air = Ambience(night.length_ms)
  record(night, bytes => saved.extend(bytes))
  is_same = saved[44..] == wav.encode(frames.map(frame => air.surround(frame)))
  expect is_same
}

fn crossing_at(night: Drift, drummer: Drummer, percent: Int) -> Crossing {
  heard_ms = night.length_ms * percent / 100
  crossing(night, Arrival { drummer, pulse: 0, stroke: :low, is_open: true, heard_ms })
}

test "indigo fades away on the left while ochre grows on the right" {
  night = Drift(samples.rains())
  early = crossing_at(night, :indigo, 5)
  late = crossing_at(night, :indigo, 95)
  expect early.left > 2.0 * early.right and early.left > 2.0 * late.left
  expect early.brightness > late.brightness
  expect crossing_at(night, :ochre, 95).right > 2.0 * crossing_at(night, :ochre, 5).right
}

test "at the bend both drums are equally loud, and in the middle" {
  heard = crossing_at(Drift(samples.rains()), each(Drummer.all), 50)
  expect (heard.left - 0.2546).abs() < 0.001 and (heard.right - 0.2546).abs() < 0.001
}

test "at each place a drum has one loudness and one side, however the boat came there" (
  at: Place,
  drummer: Drummer,
) {
  score = samples.composed("river 666\nname Ni = HL/H\npraise p = LL\nindigo p\nochre p")
  expect Drift(score).length_ms % 100 == 0  // So a moving boat is at each place on a millisecond.

  adrift = crossing_at(Drift(score), drummer, at)
  moored = crossing_at(Drift(score, Listener { from: at, to: at, only: drummer }), drummer, 7)
  upstream = crossing_at(Drift(score, Listener { from: 100, to: 0 }), drummer, 100 - at)
  expect moored == adrift and upstream == adrift
}
