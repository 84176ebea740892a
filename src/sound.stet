// Mixes what the boat hears. A stroke is treated by its drum and by where the boat is, and never by
// whether it's part of the name.
import math { pi, tau }
import ./ambience { Ambience }
import ./birth { Drummer, Stroke }
import ./drift { Arrival, Drift }
import ./river { mid_bend }
import ./timbre { samples_per_ms, stroke_samples }
import ./wav { Frame }

const block_ms = 1000  // The mix is made a block at a time, so that a long night takes no memory.
const level_at_bend = 0.36
const stereo_width = 0.8
const silence = Frame { left: 0.0, right: 0.0 }

// Passes the bytes of the WAV file to `add`, in order.
pub fn record<E>(night: Drift, add: fn([u8]) fails E) {
  add(wav.header(night.length_ms * samples_per_ms))
  var air = Ambience(night.length_ms)
  mix(night, frames => add(wav.encode(frames.map(frame => air.surround(frame)))))
}

// Passes the drums' sound to `add`, a block at a time.
fn mix<E>(night: Drift, add: fn([Frame]) fails E) {
  var sounds = Map<(Drummer, Stroke, Bool), List<F64>>(), next = 0
  var window = List.filled(block_ms * samples_per_ms + stroke_samples, silence)
  for start_ms in 0..night.length_ms by block_ms {
    while night.arrivals.get(next) is some(arrival) and arrival.heard_ms < start_ms + block_ms {
      sound = sounds.get_or_insert_by((arrival.drummer, arrival.stroke, arrival.is_open), () => {
        timbre.strike(arrival.drummer, arrival.stroke, arrival.is_open, night.score.birth.pulse)
      })

      offset = (arrival.heard_ms - start_ms) * samples_per_ms
      add_stroke(edit window[offset..], sound, crossing(night, arrival))
      next += 1
    }

    block_size = min(block_ms, night.length_ms - start_ms) * samples_per_ms
    add(window[..block_size])
    window.remove_range(0, block_size)
    window.grow_by(block_size, silence)
  }
}

// What crossing the water does to a stroke, besides delaying it.
data Crossing { left: F64, right: F64, brightness: F64 }

fn crossing(night: Drift, arrival: Arrival) -> Crossing {
  water = night.score.water()
  progress = night.progress(arrival.heard_ms)
  metres = water.distance(arrival.drummer, progress)

  // Night air holds sound down against the water, so it fades by the root of the distance. The
  // farther drummer plays harder all night, so that the two are equally loud at the bend.
  level = level_at_bend * (water.distance(arrival.drummer, mid_bend) / metres).sqrt()
  angle = (1.0 + stereo_width * water.side(arrival.drummer, progress)) * pi / 4.0
  cutoff_hz = 12_000.0 / (1.0 + metres / 300.0)
  Crossing {
    left: level * angle.cos(),
    right: level * angle.sin(),
    brightness: 1.0 - (-tau * cutoff_hz / timbre.sample_rate).exp(),
  }
}

fn add_stroke(edit frames: [Frame], sound: [F64], across: Crossing) {
  var dulled = 0.0
  for index, sample in sound {
    dulled += across.brightness * (sample - dulled)
    frames[index].left += across.left * dulled
    frames[index].right += across.right * dulled
  }
}
