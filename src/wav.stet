// The WAV format, for 16-bit stereo.
import ./timbre

const bytes_per_frame = 4
const frames_per_second = 1000 * timbre.samples_per_ms

pub data Frame { left: F64, right: F64 }

pub fn header(frames: Size) -> List<u8> {
  require 36 + frames * bytes_per_frame <= u32.max_value()

  var bytes = copy "RIFF".bytes
  bytes.put_le32(u32(36 + frames * bytes_per_frame))
  bytes.extend("WAVEfmt ")
  bytes.put_le32(16)  // The size of the format's fields.
  bytes.put_le16(1)   // Plain samples.
  bytes.put_le16(2)   // Channels.
  bytes.put_le32(u32(frames_per_second))
  bytes.put_le32(u32(frames_per_second * bytes_per_frame))
  bytes.put_le16(u16(bytes_per_frame))
  bytes.put_le16(16)  // Bits in a sample.
  bytes.extend("data")
  bytes.put_le32(u32(frames * bytes_per_frame))
  bytes
}

pub fn encode(frames: [Frame]) -> List<u8> {
  var bytes = List<u8>()
  for frame in frames {
    bytes.put_le16(encode_sample(frame.left))
    bytes.put_le16(encode_sample(frame.right))
  }

  bytes
}

// A peak is rounded off, as tape would do it, so that nothing can clip.
fn encode_sample(sample: F64) -> u16 {
  u16.wrap((sample.tanh() * 32767.0).round().to_int() else panic("a sample is a number"))
}

expect encode([Frame { left: 0.0, right: 99.0 }, Frame { left: -99.0, right: 0.01 }])
  == [0, 0, 0xff, 0x7f, 0x01, 0x80, 0x48, 0x01]
