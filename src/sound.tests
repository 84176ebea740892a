import ./samples

// A short night, which is quick to mix.
fn short_night() -> Drift {
  Drift(samples.composed("pulse 100\nriver 300\nname Ni = HL/\npraise p = \\\nindigo p\nochre p"))
}

// Adds each stroke at its own time, with no blocks.
fn plain_mix(night: Drift) -> List<Frame> {
  var frames = List.filled(night.length_ms * samples_per_ms, silence)
  for arrival in night.arrivals {
    sound = timbre.strike(arrival.drummer, arrival.stroke, arrival.is_open, 100)
    add_stroke(edit frames[arrival.heard_ms * samples_per_ms..], sound, crossing(night, arrival))
  }

  frames
}

test "the mix is every arrival at its time, and nothing else" {
  set_time_limit(120s)
  night = short_night()
  var mixed = List<Frame>()
  mix(night, frames => mixed.extend(frames))
  is_same = mixed == plain_mix(night)
  expect is_same
}

fn crossing_at(night: Drift, drummer: Drummer, percent: Int) -> Crossing {
  heard_ms = night.length_ms * percent / 100
  crossing(night, Arrival { drummer, pulse: 0, stroke: :low, is_open: true, heard_ms })
}

test "indigo fades away on the left while ochre grows on the right" {
  night = Drift(samples.rains())
  early = crossing_at(night, :indigo, 5)
  late = crossing_at(night, :indigo, 95)
  expect early.left > 2.0 * early.right and early.left > 2.0 * late.left
  expect early.brightness > late.brightness
  expect crossing_at(night, :ochre, 95).right > 2.0 * crossing_at(night, :ochre, 5).right
}

test "at the bend both drums are equally loud, and in the middle" {
  heard = crossing_at(Drift(samples.rains()), each(Drummer.all), 50)
  expect (heard.left - 0.2546).abs() < 0.001 and (heard.right - 0.2546).abs() < 0.001
}
