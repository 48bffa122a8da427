// The confession so far. The words that are still to come are blacked out.
import icons { Icon }
import ../game
import ../rules/dictionary
import ../speech
import ../voice/download { download }
import ../voice/lines
import ./icon_button { IconButton }
import ./paperwork { Heading, Score }

pub view Record() {
  live is_empty = game.trial.splices.is_empty()

  <section class="record" aria-label="The confession">
    <Heading text={game.charge.accusation}/>
    <ol>
      for round, word in game.case.words key round {
        <li><ConfessionWord round={round} text={word.text}/></li>
      }
    </ol>
    <footer>
      <p class="total">
        if @is_empty {
          "No confession yet."
        } else {
          "{game.trial.total_pieces().with_noun("piece", "pieces")}, par {game.trial.total_par()}"
        }
      </p>
      <IconButton
        class="small"
        label="Download the confession"
        disabled={@is_empty}
        on.click={download(lines.confession(game.trial), "confession-{game.charge.name}")}
      >
        <Icon name={icons.download}/>
      </IconButton>
      <button
        class="small"
        disabled={@is_empty}
        on.click={speech.perform(lines.confession(game.trial))}
      >
        <Icon name={icons.play}/>"Play it back"
      </button>
    </footer>
  </section>
}

view ConfessionWord(round: Size, text: Str) {
  live is_current = round == game.round

  if game.trial.over_par(round) is some(extra) {
    has_star = game.trial.word_has_star(round)
    score = if has_star { "at par" } else { "{extra} over par" }
    <button
      class="plain made"
      aria-current={@is_current}
      aria-label="Splice {dictionary.unpunctuated(text)} again, {score}"
      data-tip="Made {score}. Splice it again?"
      on.click={game.choose_round(round)}
    >
      {text}
      <Score has_star={has_star} extra={extra}/>
    </button>
  } else if game.trial.has_asked(round) {
    <button
      class="plain asked"
      aria-current={@is_current}
      aria-label="Go to word {round + 1}"
      on.click={game.choose_round(round)}
    >
      {text}
    </button>
  } else {
    <span
      class="redacted"
      role="img"
      aria-label="A word to come"
      style.width="{text.size}ch"
    ></span>
  }
}
