import ./synthesizer { sample_rate }

const bytes_per_sample = 2

// Writes a WAV file of 16-bit mono sound.
pub fn encode(samples: [F32]) -> List<u8> {
  data_size = u32(samples.size * bytes_per_sample)
  var file = List<u8>()
  file.extend("RIFF")
  file.put_le32(36 + data_size)
  file.extend("WAVEfmt ")
  file.put_le32(16)  // This is the size of the format's six fields.
  file.put_le16(1)   // The samples are plain integers.
  file.put_le16(1)   // There's one channel.
  file.put_le32(sample_rate)
  file.put_le32(sample_rate * bytes_per_sample)
  file.put_le16(bytes_per_sample)
  file.put_le16(8 * bytes_per_sample)
  file.extend("data")
  file.put_le32(data_size)
  for sample in samples {
    file.put_le16(u16.wrap((F64(sample) * 32768.0).to_int_clamped(-32768, 32767)))
  }

  file
}
