// Tape that has been cut from a strip, and still has that strip's color.
import ../game
import ../rules/scissors { Spot }
import ../rules/splice { Cut }
import ../speech
import ./exhibit { tape_hue }

pub view Offcut(cut: Cut, can_light: Bool = true) {
  for offset, sound in splice.sounds_of(game.case.denials, [cut]) key offset {
    spot = Spot { strip: cut.strip, at: cut.from + offset }
    <span
      class="tile"
      class.vowel={sound.is_vowel}
      class.sounding={can_light and speech.spot == spot}
      style.--hue={tape_hue(cut.strip)}
    >
      {sound.name}
    </span>
  }
}
