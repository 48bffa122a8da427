// Where the player asks a closed case for a statement.
import widgets/combobox
import widgets/dialog
import ../bench
import ../game
import ../requesting
import ../rules/completion { Typing }
import ../rules/court
import ../rules/ruling
import ../rules/statement { Statement, vocabulary }

pub view Asking() {
  var typed = ""
  var refusal = ""
  var is_browsing = false
  live words = vocabulary(game.charge)

  fn ask_for_typed() {
    statement = Statement.ask(game.charge, @typed) catch reason {
      @refusal = ruling.refusal(reason)
      return
    }

    if await requesting.ask_for(statement) { @typed = "" }
  }

  fn let_court_choose() {
    choices = court.choices(game.transcript, bench.statement)
    if choices.is_empty() {
      @refusal = "The court has no word left to choose in this case. You can still type one."
    } else {
      _ = await requesting.ask_for(choices[Random.below(choices.size)])
    }
  }

  fn add_word(word: Str) {
    @typed = "{@typed.trim()} {word} ".trim_start()
    @is_browsing = false
    Window.focus("statement")
    Window.place_caret("statement", @typed)
  }

  task withdraw_refusal {
    restart on @typed, bench.statement, game.transcript.entries.size

    @refusal = ""
  }

  <form class="asking" on.submit={await ask_for_typed()}>
    <Field typed={edit @typed} words={@words}/>
    <button>"Ask"</button>
    <div class="others">
      <button type="button" class="ghost" on.click={@is_browsing = true}>"Browse the words"</button>
      <button type="button" class="ghost" on.click={await let_court_choose()}>
        "Let the court choose"
      </button>
    </div>
    <p id="refusal" role="alert">{@refusal}</p>
  </form>
  if @is_browsing {
    <Vocabulary words={@words} on.pick={add_word(value)} on.close={@is_browsing = false}/>
  }
}

view Field(edit typed: Text, words: [Text]) {
  var caret = 0
  live typing = Typing(@typed, @caret)
  live suggested = @typing.suggestions(words)
  live list = combobox.choices(@suggested, on.pick: complete(value))

  fn complete(word: Str) {
    done = @typing.completed(word)
    @typed = done.before + done.after
    @caret = done.before.size
    Window.place_caret("statement", done.before)
  }

  // A pointer's events don't say where it puts the caret, so a press closes the list instead.
  fn follow_caret(selection: (Int, Int)?) { @caret = selection?.1 else 0 }

  <label for="statement">"Cross-examine the parrot"</label>
  <input
    id="statement"
    role="combobox"
    placeholder="One to six words"
    autocomplete="off"
    autocapitalize="none"
    spellcheck="false"
    aria-autocomplete="list"
    aria-expanded={@list.is_showing}
    aria-controls={@list.id}
    aria-activedescendant={@list.active_id}
    aria-describedby="refusal"
    value={edit @typed}
    on.input={
      follow_caret(event.selection)
      @list.start_over()
    }
    on.keydown={
      follow_caret(event.selection)
      if not @list.press(event) and event.key == "Enter" { @list.close() }
    }
    on.keyup={follow_caret(event.selection)}
    on.pointerdown={@list.close()}
    on.blur={@list.close()}
  />
  <combobox.Listbox list={@list}>
    view row(word) { {word} }
  </combobox.Listbox>
}

view Vocabulary(words: [Text], on.pick: Text, on.close) {
  <dialog.Dialog class="vocabulary" aria-label="The words" on.close={on.close()}>
    <header>
      <h2>"{game.charge.title} can make {words.size} words"</h2>
      <button on.click={on.close()}>"Close"</button>
    </header>
    <ul>
      for word in words {
        <li><button class="small ghost" on.click={on.pick(word)}>{word}</button></li>
      }
    </ul>
  </dialog.Dialog>
}
