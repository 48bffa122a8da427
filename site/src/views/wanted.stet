// The sounds of the word or statement that's wanted. Choosing one rings the tiles that have it.
import browser
import ../bench
import ../hints
import ../rules/phrase { Phrase }
import ../rules/splice
import ./example { Example }
import ./exhibit { exhibit_letter }
import ./row_keys { move_focus }

// Tab stops at one sound, and the arrow keys move along the row.
pub view Wanted(phrase: Phrase) {
  var tab_stop: Size = 0
  live matched = splice.matching_start(bench.sounds, phrase.sounds)

  // Several words may be wider than the bench, so the row keeps up with the splice.
  task show_next_sound {
    run while phrase.words.size > 1
    restart on @matched

    await next_draw()
    row = document.element("ol#wanted")
    next = row.query_selector("li:not(.matched)")?.as<HTMLLIElement>() else return
    row.scroll_left = F64(next.offset_left - row.client_width / 4)
  }

  <div class="needs" class.several={phrase.words.size > 1}>
    <ol
      id="wanted"
      class="wanted"
      aria-label="The sounds that it needs"
      on.keydown={move_focus(event, "wanted-", @tab_stop, phrase.sounds.size)}
    >
      for at, sound in phrase.sounds key at {
        <li class.matched={at < @matched} class.opening={phrase.words.any(word => word.from == at)}>
          <button
            id="wanted-{at}"
            class="plain"
            tabindex={if at == @tab_stop { 0 } else { -1 }}
            aria-pressed={hints.ringed == sound}
            on.focus={@tab_stop = at}
            on.click={hints.toggle_rings(sound)}
          >
            <b>{sound.name}</b><small><Example sound={sound}/></small>
          </button>
        </li>
      }
    </ol>
    <p class="tally" role="status">{tally_of_rings()}</p>
  </div>
}

// Says where the rings are. It's always one line, so choosing a sound never moves the strips.
fn tally_of_rings() -> Text {
  sound = hints.ringed else return "Choose a sound to find it."
  var count = 0, exhibits = List<Text>()
  for index, strip in bench.strips {
    count += strip.sounds.count(other => other == sound)
    if strip.sounds.has(sound) { exhibits.push(exhibit_letter(index)) }
  }

  "{sound.name} is on {count.with_noun("tile", "tiles")}, in {exhibits.join(", ")}."
}
