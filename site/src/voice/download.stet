import browser
import ./lines { Line, recording }
import ./wav

// Gives the player a recording of these lines, as parrot-NAME.wav.
pub fn download(script: [Line], name: Str) {
  Files.download(File([wav.encode(recording(script))], "parrot-{name}.wav"))
}
