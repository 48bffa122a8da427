// The denials, as strips of tape.
import icons { Icon }
import ../bench
import ../hints
import ../rules/phrase { Phrase }
import ../rules/scissors { Spot }
import ../rules/sound { Sound }
import ../speech
import ../voice/lines
import ./exhibit { exhibit_letter, tape_hue }
import ./row_keys { move_focus }

// The newest comes first, so that it's next to the bench.
pub view Strips(strips: [Phrase]) {
  <section class="strips" aria-label="Denials">
    for index, phrase in reverse strips key phrase.text {
      <Strip index={index} phrase={phrase}/>
    }
  </section>
}

view Strip(index: Size, phrase: Phrase) {
  <div
    class="strip"
    role="group"
    aria-label="Exhibit {exhibit_letter(index)}: {phrase.text}"
    style.--hue={tape_hue(index)}
  >
    <button
      class="exhibit"
      aria-label="Play exhibit {exhibit_letter(index)}"
      on.click={speech.perform([lines.denial(phrase, index)])}
    >
      <Icon name={icons.play}/>{exhibit_letter(index)}
    </button>
    <Tape strip={index} phrase={phrase}/>
  </div>
}

// Tab stops at one sound of each strip, and the arrow keys move along it.
view Tape(strip: Size, phrase: Phrase) {
  var tab_stop: Size = 0

  // If a selection reaches the tape, the browser would drag that away, and cancel the cut.
  <div
    class="tape"
    on.keydown={move_focus(event, "sound-{strip}-", @tab_stop, phrase.sounds.size)}
    on.dragstart={event.prevent_default()}
  >
    for word in phrase.words key word.from {
      <div class="word">
        <div class="tiles">
          for at in word.from..word.to {
            <Tile
              spot={Spot { strip, at }}
              sound={phrase.sounds[at]}
              is_tab_stop={at == @tab_stop}
              on.visit={@tab_stop = at}
            />
          }
        </div>
        <span class="spelling">{word.text}</span>
      </div>
    }
  </div>
}

view Tile(spot: Spot, sound: Sound, is_tab_stop: Bool, on.visit) {
  live is_marked = bench.blades.marked() is some(cut) and spot.is_in(cut)

  <button
    id="sound-{spot.strip}-{spot.at}"
    class="plain tile"
    class.vowel={sound.is_vowel}
    class.sounding={speech.spot == spot}
    class.ringed={hints.ringed == sound}
    class.hinted={hints.given.any(cut => spot.is_in(cut))}
    tabindex={if is_tab_stop { 0 } else { -1 }}
    aria-pressed={@is_marked}
    aria-description={if hints.ringed == sound { "The sound that you chose" } else { none }}
    on.pointerdown={if event.button == 0 and not event.touch { bench.press(spot) }}
    on.pointerenter={if not event.touch { bench.move_to(spot) }}
    on.focus={
      on.visit()
      bench.move_to(spot)
    }
    on.click={bench.click(spot)}
  >
    {sound.name}
  </button>
}
