// How much of one frequency there is in 40 ms of a sound.
fn strength(sound: [F64], from_ms: Int, hz: F64) -> F64 {
  var real = 0.0, imaginary = 0.0
  for index, sample in sound[from_ms * samples_per_ms..(from_ms + 40) * samples_per_ms] {
    angle = tau * hz * F64(index) / sample_rate
    real += sample * angle.cos()
    imaginary += sample * angle.sin()
  }

  real.hypot(imaginary) / F64(20 * samples_per_ms)
}

fn tone(sound: [F64], from_ms: Int) -> Str {
  if strength(sound, from_ms, high_hz) > strength(sound, from_ms, low_hz) { "high" } else { "low" }
}

table expected_tones(stroke: Stroke) -> Str {
  :high => "high high"
  :low  => "low low"
  :rise => "low high"
  :fall => "high low"
}

test "on both drums, a stroke begins and ends on its tones" {
  stroke = each(Stroke.all)
  sound = strike(each(Drummer.all), stroke, true, 150)
  expect "{tone(sound, 20)} {tone(sound, 230)}" == expected_tones(stroke)
}

test "the drums knock differently, and ring alike" {
  indigo = strike(:indigo, :low, true, 150)
  ochre = strike(:ochre, :low, true, 150)
  expect strength(indigo, 0, 110.0) > 5.0 * strength(ochre, 0, 110.0)
  expect (strength(indigo, 200, low_hz) / strength(ochre, 200, low_hz) - 1.0).abs() < 0.05
}

test "a damped stroke is gone while an open one still rings" {
  expect strength(strike(:ochre, :high, true, 150), 200, high_hz) > 0.3
  expect strength(strike(:ochre, :high, false, 150), 200, high_hz) < 0.01
}

test "even the slowest stroke dies away before it's cut off" {
  sound = strike(each(Drummer.all), :low, true, 250)
  expect sound.last_items(480).all(sample => sample.abs() < 0.001)
}
