const silence = Frame { left: 0.0, right: 0.0 }

fn peak(frame: Frame) -> F64 { max(frame.left.abs(), frame.right.abs()) }

test "the night is quiet, and fades in and out" {
  var night = Ambience(5000)
  peaks = List.filled_by(5000 * samples_per_ms, _ => peak(night.surround(silence)))
  expect peaks.all(level => level < 0.04) and peaks.any(level => level > 0.01)
  expect (peaks[..480] + peaks.last_items(480)).all(level => level < 0.0003)
}

test "an echo is far fainter than its stroke, and dies away" {
  var night = Ambience(3000), echoes = List<F64>()
  for index in 0..3000 * samples_per_ms {
    sound = if index < 480 { (tau * 220.0 * F64(index) / sample_rate).sin() } else { 0.0 }
    echoes.push(peak(night.reverberate(sound)))
    night.done += 1
  }

  expect echoes.all(level => level < 0.1) and echoes.any(level => level > 0.01)
  expect echoes.last_items(4800).all(level => level < 0.0001)
}
