// The sound of one stroke, as it leaves the drum.
//
// A stroke is a knock and a ring. Each drum has its own knock: indigo's is a deep skin, and ochre's
// a hollow log. But both are tuned to ring on the same two tones, with a vowel for each. So when
// their open strokes fall into step, the rings join up into one voice that is neither drum.
import math { tau }
import random
import ./birth { Drummer, Pulse, Stroke }

pub const samples_per_ms = 48
pub const sample_rate = 48_000.0
pub const stroke_samples = 900 * samples_per_ms

pub const low_hz = 220.0
pub const high_hz = 293.66  // A fourth above.

// One way that a drum's body vibrates. Its ratio is to the tone that's struck.
data Mode { ratio: F64, level: F64, decay: F64 }

const skin: List<Mode> = [
  Mode { ratio: 0.5, level: 0.62, decay: 0.085 },
  Mode { ratio: 0.795, level: 0.26, decay: 0.05 },
  Mode { ratio: 1.07, level: 0.16, decay: 0.035 },
  Mode { ratio: 1.825, level: 0.14, decay: 0.025 },
  Mode { ratio: 2.9, level: 0.1, decay: 0.015 },
]

const log: List<Mode> = [
  Mode { ratio: 2.0, level: 0.5, decay: 0.045 },
  Mode { ratio: 3.12, level: 0.24, decay: 0.024 },
  Mode { ratio: 5.52, level: 0.16, decay: 0.014 },
  Mode { ratio: 8.3, level: 0.08, decay: 0.008 },
]

// How the stick is used. The times are in seconds.
data Touch { knock: F64, ring: F64, hold: F64, release: F64, bend_time: F64 }

// An open stroke holds for two pulses, which is just long enough to hand over to the other drum.
fn touch(is_open: Bool, pulse: Pulse) -> Touch {
  beat = F64(pulse) / 1000.0
  if is_open {
    Touch { knock: 0.4, ring: 1.0, hold: 1.8 * beat, release: 0.07, bend_time: 1.5 * beat }
  } else {
    Touch { knock: 0.85, ring: 0.36, hold: 0.25 * beat, release: 0.03, bend_time: 0.5 * beat }
  }
}

pub fn strike(drummer: Drummer, stroke: Stroke, is_open: Bool, pulse: Pulse) -> List<F64> {
  hand = touch(is_open, pulse)
  modes = if drummer is :indigo { skin[..] } else { log[..] }
  var rng = random.new(Int(drummer)), phase = 0.0
  List.filled_by(stroke_samples, index => {
    time = F64(index) / sample_rate
    height = height_of(stroke, time / hand.bend_time)
    hz = between(low_hz, high_hz, height)
    phase += tau * hz / sample_rate

    stick = 0.4 * (2.0 * rng.float() - 1.0) * (-time / 0.003).exp()
    body = modes.sum(mode => mode.level * (-time / mode.decay).exp() * (mode.ratio * phase).sin())
    stick + hand.knock * body + hand.ring * swell(hand, time) * vowel(phase, hz, height)
  })
}

// The pitch, from 0 for the low tone to 1 for the high one. A bend is over once `elapsed` is 1.
fn height_of(stroke: Stroke, elapsed: F64) -> F64 {
  done = min(elapsed, 1.0)
  slid = done * done * (3.0 - 2.0 * done)
  match stroke {
    :high => 1.0
    :low => 0.0
    :rise => slid
    :fall => 1.0 - slid
  }
}

fn swell(hand: Touch, time: F64) -> F64 {
  onset = 1.0 - (-time / 0.012).exp()
  onset * (-time / 0.55).exp() * (-max(time - hand.hold, 0.0) / hand.release).exp()
}

// The low tone says "o" and the high one "i", so a bend says "wei" or "yau".
fn vowel(phase: F64, hz: F64, height: F64) -> F64 {
  throat = between(480.0, 320.0, height)
  mouth = between(850.0, 2250.0, height)
  var total = 0.36 * phase.sin()
  for number in 1..=12 {
    harmonic = F64(number)
    level =
      0.3 * resonance(harmonic * hz, throat, 110.0) + 0.16 * resonance(harmonic * hz, mouth, 170.0)
    total += level * (harmonic * phase).sin()
  }

  total
}

fn resonance(hz: F64, centre: F64, width: F64) -> F64 {
  1.0 / (1.0 + ((hz - centre) / width).powi(2))
}

fn between(from: F64, to: F64, fraction: F64) -> F64 { from + (to - from) * fraction }
