import ./synthesizer { sample_rate }

const bytes_per_sample = 2
const header_size = 44

// Writes a WAV file of 16-bit mono sound.
pub fn encode(samples: [F32]) -> List<u8> {
  // Every sample is there, in order, and the header gives their true size.
  claim result.size == header_size + 2 * samples.size
  claim result.le32(4) == u32.of(result.size - 8) and result.le32(40) == u32.of(2 * samples.size)
  claim every at in 0..samples.size { result.le16(header_size + 2 * at) == level(samples[at]) }

  data_size = u32(samples.size * bytes_per_sample)
  var file = List<u8>()
  file.extend("RIFF")
  file.put_le32(36 + data_size)
  file.extend("WAVEfmt ")
  file.put_le32(16)  // This is the size of the format's six fields.
  file.put_le16(1)   // The samples are plain integers.
  file.put_le16(1)   // There's one channel.
  file.put_le32(sample_rate)
  file.put_le32(sample_rate * bytes_per_sample)
  file.put_le16(bytes_per_sample)
  file.put_le16(8 * bytes_per_sample)
  file.extend("data")
  file.put_le32(data_size)
  for sample in samples { file.put_le16(level(sample)) }

  file
}

fn level(sample: F32) -> u16 {
  u16.wrap((F64(sample) * 32768.0).to_int_clamped(-32768, 32767))
}
