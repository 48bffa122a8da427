// Where the player asks a closed case for a statement.
import ../game
import ../rules/ruling
import ../rules/statement { Statement }

pub view Asking() {
  var typed = ""
  var refusal = ""

  fn ask_for_typed() {
    statement = Statement.ask(game.charge, @typed) catch reason {
      @refusal = ruling.refusal(reason)
      return
    }

    @typed = ""
    @refusal = ""
    game.ask(statement)

    // That frees the shortcuts, and puts a phone's keyboard away.
    Window.focus("bench")
  }

  <form class="asking" on.submit={ask_for_typed()}>
    <label for="statement">"Cross-examine the parrot"</label>
    <input
      id="statement"
      placeholder="One to six words"
      autocomplete="off"
      autocapitalize="none"
      spellcheck="false"
      aria-describedby="refusal"
      value={edit @typed}
      on.input={@refusal = ""}
    />
    <button>"Ask"</button>
    <p id="refusal" role="alert">{@refusal}</p>
  </form>
}
