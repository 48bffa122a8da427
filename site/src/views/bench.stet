// The splicing bench: the word or statement that's wanted, and the pieces that have been cut for
// it.
import browser
import icons { Icon }
import extra/sortable { Sortable }
import ../bench { Piece }
import ../game
import ../hints
import ../progress
import ../requesting
import ../rules/dictionary
import ../rules/phrase { Phrase }
import ./offcut { Offcut }
import ./status { cutting_prompt, status }
import ./wanted { Wanted }

pub view Bench() {
  <section
    id="bench"
    class="bench"
    class.accepted={bench.verdict == :accepted}
    class.rejected={bench.verdict == :rejected and bench.wanted is not none}
    aria-label="Splicing bench"
    tabindex="-1"
  >
    if bench.wanted is some(wanted) { <WantedHeader phrase={wanted}/> } else { <ClosedHeader/> }
    <Pieces/>
    <footer>
      <Status/>
      <Buttons/>
    </footer>
  </section>
}

// There's always room for both texts, or starting a cut would move the strips under the pointer.
view Status() {
  <div class="remark">
    <p id="status" role="status">
      if bench.blades.anchor is none { {status()} } else { {cutting_prompt} }
    </p>
    <span class="unseen">{status()}</span>
    <span class="unseen">{cutting_prompt}</span>
  </div>
}

view Buttons() {
  live is_accepted = bench.verdict == :accepted

  <div class="buttons">
    if bench.statement is not none {
      <button class="ghost" aria-label="Drop the request" on.click={await requesting.drop()}>
        "Drop"
      </button>
    }
    if bench.wanted is not none {
      <button class="ghost" disabled={hints.next is none} on.click={hints.give_next()}>
        "Hint"
      </button>
    }
    <button class="ghost" disabled={bench.pieces.is_empty()} on.click={bench.clear()}>
      "Clear"
    </button>
    if bench.wanted is none and progress.first_unfinished is some(charge) {
      <button class="onward" on.click={game.open_case(charge)}>"Next case"</button>
    }
    if game.is_word_made {
      <button class.onward={@is_accepted} on.click={game.move_on()}>
        if game.trial.is_closed() { "Close the case" } else { "Next word" }
      </button>
    }
    <button
      class.primary={not @is_accepted}
      disabled={bench.pieces.is_empty()}
      on.click={bench.play_splice()}
    >
      <Icon name={icons.play}/>"Squawk it"
    </button>
  </div>
}

view ClosedHeader() {
  <header>
    <hgroup>
      <p>"Case closed. The parrot has confessed:"</p>
      <h2 class="confession">"“{game.case.words.map(word => word.text).join(" ")}”"</h2>
    </hgroup>
    <strong class="stamp">
      if game.trial.has_star() { "Guilty ★" } else { "Guilty" }
    </strong>
  </header>
}

view WantedHeader(phrase: Phrase) {
  <header class.several={phrase.words.size > 1}>
    <hgroup>
      if bench.statement is none {
        <p>"Word {game.round + 1} of {game.case.words.size}. Make it say"</p>
        <h2>{dictionary.unpunctuated(phrase.text)}</h2>
      } else {
        <p>"A statement. Make it say"</p>
        <h2>{phrase.text}</h2>
      }
    </hgroup>
    <Wanted key={phrase.text} phrase={phrase}/>
    <dl class="score">
      <div><dt>"Pieces"</dt><dd>"{bench.pieces.size}"</dd></div>
      <div><dt>"Par"</dt><dd>"{bench.par}"</dd></div>
    </dl>
  </header>
}

view Pieces() {
  // A click's focus reveals nothing, or its button could move from under the pointer.
  <div id="pieces" class="block" on.focusin={reveal_piece(":focus-visible")}>
    if bench.pieces.is_empty() {
      <p><Icon name={icons.scissors}/>"The pieces that you cut are joined here."</p>
    } else {
      <Sortable
        items={bench.pieces}
        id={piece => piece.id}
        name={piece => piece.name}
        label="Your splice"
        flow={:across}
        on.move={
          bench.move_piece(value)
          await next_draw()
          reveal_piece("#piece-{value.id}")
        }
      >
        view row(piece) { <BenchPiece piece={piece}/> }
      </Sortable>
    }
  </div>
}

view BenchPiece(piece: Piece) {
  <div id="piece-{piece.id}" class="piece">
    <Offcut cut={piece.cut}/>
    <button
      class="plain remove"
      aria-label="Remove {piece.name}"
      on.click={bench.remove_piece(piece.id)}
    >
      <Icon name={icons.x}/>
    </button>
  </div>
}

// Brings the piece that has this part into view. Unlike scroll_into_view, it never moves the page.
fn reveal_piece(selector: Str) {
  row = document.query_selector("#pieces {selector}")?.closest("li") else return

  // A row that's being carried floats free of the list, and Sortable keeps its gap in view.
  list = row.offset_parent?.as<HTMLUListElement>() else return

  // An offset is where the row will come to rest, even if it's still sliding there.
  top = F64(list.offset_top + row.offset_top)
  scroll_pieces_to(top, F64(row.offset_height))

  // If the piece is too tall to show whole, the part that shows has to include the focus.
  button = row.query_selector(":focus")?.get_bounding_client_rect() else return
  scroll_pieces_to(top + button.y - row.get_bounding_client_rect().y, button.height)
}

// Scrolls just far enough to show as much of this stretch as there's room for.
fn scroll_pieces_to(top: F64, height: F64) {
  block = document.element("div#pieces")
  spare = F64(block.client_height) - height
  block.scroll_top = block.scroll_top.clamp(min(top, top - spare), max(top, top - spare))
}
