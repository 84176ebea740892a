// The night around the drums: water, crickets, and a soft reverberation from the banks. None of it
// has an edge that could be taken for a stroke, and none of it knows where the bend is.
import math { tau }
import random
import ./timbre { sample_rate, samples_per_ms }
import ./wav { Frame }

const fade_seconds = 1.5
const cricket_hz = 4400.0
const echo_samples = [1559, 2203, 2861, 3571]  // Primes, so that no echoes line up.

type Water { rng: random.Rng, wash: F64 = 0.0, smooth: F64 = 0.0, rumble: F64 = 0.0 }

pub type Ambience {
  frames: Int,
  done: Int = 0,
  left_water: Water,
  right_water: Water,
  echoes: List<List<F64>>,
  muffled: F64 = 0.0,
}

pub fn Ambience.new(length_ms: Int) -> Ambience {
  Ambience {
    frames: length_ms * samples_per_ms,
    left_water: Water { rng: random.new(1) },
    right_water: Water { rng: random.new(2) },
    echoes: echo_samples.map(size => List.filled(size, 0.0)),
  }
}

// Returns the next frame of the drums, with the night added.
pub fn Ambience.surround(edit self, drums: Frame) -> Frame {
  time = F64(@done) / sample_rate
  fade = min(F64(min(@done, @frames - @done)) / sample_rate / fade_seconds, 1.0)
  left = @left_water.lap(time) + cricket(time, time)
  right = @right_water.lap(1.13 * time + 2.0) + cricket(0.87 * time + 7.0, time)
  banks = @reverberate(drums.left + drums.right)
  @done += 1
  Frame {
    left: drums.left + banks.left + fade * left,
    right: drums.right + banks.right + fade * right,
  }
}

// Low noise, in slow and uneven swells.
fn Water.lap(edit self, time: F64) -> F64 {
  swell = 0.6 + 0.25 * (tau * time / 3.1).sin() + 0.15 * (tau * time / 1.27).sin()
  @wash += 0.1 * swell * (2.0 * @rng.float() - 1.0 - @wash)
  @smooth += 0.12 * (@wash - @smooth)
  @rumble += 0.015 * (@smooth - @rumble)
  0.075 * swell * (@smooth - @rumble)
}

// A trill that comes and goes. Each cricket keeps a time of its own, but they share one pitch.
fn cricket(own_time: F64, time: F64) -> F64 {
  trill = (tau * own_time * 13.0).sin().powi(2)
  chorus = (tau * own_time / 3.7).sin().powi(4) * (0.6 + 0.4 * (tau * own_time / 23.0).sin())
  0.004 * chorus * trill * (tau * cricket_hz * time).sin()
}

// Four delays that feed each other, so that an echo is soon spread too thin to pick out.
fn Ambience.reverberate(edit self, sound: F64) -> Frame {
  @muffled += 0.08 * (sound - @muffled)
  var returning = [0.0; 4]
  for line, size in echo_samples { returning[line] = @echoes[line][@done % size] }

  half_total = returning.sum() / 2.0
  for line, echo in returning {
    @echoes[line][@done % echo_samples[line]] = 0.045 * @muffled + 0.8 * (echo - half_total)
  }

  Frame { left: returning[0] - returning[2], right: returning[1] - returning[3] }
}
