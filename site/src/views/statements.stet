// A closed case's transcript, with the newest statement first.
import icons { Icon }
import widgets/dialog
import ../bench
import ../game
import ../progress
import ../requesting
import ../rules/dictionary
import ../rules/statement { Statement }
import ../rules/transcript { Entry }
import ../speech
import ../voice/download { download }
import ../voice/lines
import ./icon_button { IconButton }
import ./paperwork { Heading, Score }

pub view Statements(on.reuse) {
  // The focus comes here when the row that had it is struck out.
  <section class="statements" aria-label="The transcript" tabindex="-1">
    <Heading text="Cross-examination transcript"/>
    if game.transcript.entries.is_empty() {
      <p>"No statements yet."</p>
    } else {
      <ul>
        for entry in reverse game.transcript.entries key entry.statement.phrase.text {
          <Row entry={entry} on.reuse={on.reuse()}/>
        }
      </ul>
    }
    if game.transcript.entries.any(entry => not entry.can_be_cut_in(game.round)) {
      <p>"Statements cut from later exhibits can't be reused for this word."</p>
    }
  </section>
}

view Row(entry: Entry, on.reuse) {
  live wording = entry.statement.phrase.text

  <li>
    <span class="wording">
      {@wording}<Score has_star={entry.over_par() == 0} extra={entry.over_par()}/>
    </span>
    <Action verb="Play" wording={@wording} on.click={speech.perform([lines.testimony(entry)])}>
      <Icon name={icons.play}/>
    </Action>
    <Action
      verb="Download"
      wording={@wording}
      on.click={download([lines.testimony(entry)], file_name(entry.statement))}
    >
      <Icon name={icons.download}/>
    </Action>
    <Action
      verb="Try again"
      wording={@wording}
      on.click={_ = await requesting.ask_for(entry.statement)}
    >
      <Icon name={icons.scissors}/>
    </Action>
    <Action
      verb="Reuse"
      wording={@wording}
      disabled={not entry.can_be_cut_in(game.round)}
      on.click={
        on.reuse()
        bench.reuse(entry)
      }
    >
      <Icon name={icons.copy_plus}/>
    </Action>
    <Action verb="Strike out" wording={@wording} on.click={await confirm_strike(entry.statement)}>
      <Icon name={icons.trash}/>
    </Action>
  </li>
}

view Action(verb: Str, wording: Str, children: view(), ...button) {
  <IconButton class="small" label="{verb}: {wording}" tip={verb} ...>children()</IconButton>
}

fn file_name(statement: Statement) -> Text {
  words = statement.phrase.words.map(word => dictionary.unpunctuated(word.text).lower_ascii())
  "{statement.charge.name}-{words.join("-")}"
}

fn confirm_strike(take statement: Statement) {
  if await dialog.confirm(
    "Strike this from the transcript?",
    detail: "Your splice of “{statement.phrase.text.upper_ascii()}” will be erased.",
    accept: "Strike it out",
    is_destructive: true,
  ) {
    progress.strike(statement)
  }
}
