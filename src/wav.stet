// The WAV format, for 16-bit stereo.
import ./timing { frame_rate }

const bytes_per_frame = 4

// A file gives its own size in 32 bits, which is enough for about 6 hours and 45 minutes.
const max_frames = (0xffff_ffff - 36) / bytes_per_frame
pub type Frames = Int where 0 <= it <= max_frames

pub fn header(frames: Frames) -> List<u8> {
  data_size = u32(frames * bytes_per_frame)
  var bytes = List<u8>()
  bytes.extend("RIFF")
  bytes.put_le32(data_size + 36)
  bytes.extend("WAVEfmt ")
  bytes.put_le32(16)  // the size of the fields up to "data"
  bytes.put_le16(1)   // plain samples
  bytes.put_le16(2)   // channels
  bytes.put_le32(frame_rate)
  bytes.put_le32(frame_rate * bytes_per_frame)
  bytes.put_le16(bytes_per_frame)
  bytes.put_le16(16)  // bits in a sample
  bytes.extend("data")
  bytes.put_le32(data_size)
  bytes
}

// Sounds that pile up are squeezed smoothly into range, where cutting them off would crackle.
fn sample(level: F64) -> u16 {
  claim if level == 0.0 { result == 0 }

  limited = level / (1.0 + level * level).sqrt()
  u16.wrap((limited * 32_767.0).to_int(-32_767, 32_767) else panic("levels are finite"))
}

pub fn encode(left: [F64], right: [F64]) -> List<u8> {
  require left.size == right.size

  // Each frame is its left sample, and then its right one.
  claim result.size == 4 * left.size
  claim every i in 0..left.size {
    result.le16(4 * i) == sample(left[i]) and result.le16(4 * i + 2) == sample(right[i])
  }

  var bytes = List<u8>()
  bytes.reserve(left.size * bytes_per_frame)
  for at, level in left {
    bytes.put_le16(sample(level))
    bytes.put_le16(sample(right[at]))
  }

  bytes
}
