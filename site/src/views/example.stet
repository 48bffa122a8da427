import ../rules/sound { Sound }

// A word that has the sound, with the letters that make it underlined.
pub view Example(sound: Sound) {
  <span class="example">
    for at, part in sound.example.split('_').list() key at {
      if at == 1 { <u>{part}</u> } else { {part} }
    }
  </span>
}
