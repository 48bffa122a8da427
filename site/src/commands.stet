// The keyboard shortcuts. Escape abandons a half-made cut, and each of the others does what one of
// the bench's buttons does.
import widgets/shortcuts { Command }
import ./bench
import ./game
import ./hints

pub type Order = squawk | take_back | cancel | hint | move_on

// The prover can't check a constant's keys. So as a constant, this would stop the proofs of the
// `claim before` rules in app.stet, which say that the page asks before it erases.
pub live all: List<Command<Order>> = [
  Command { id: Order.squawk, label: "Squawk the splice", keys: "s" },
  Command { id: Order.take_back, label: "Remove the last piece", keys: "backspace" },
  Command { id: Order.cancel, label: "Abandon a cut", keys: "escape" },
  Command { id: Order.hint, label: "Get a hint", keys: "h" },
  Command { id: Order.move_on, label: "Go to the next word", keys: "n" },
]

pub fn run(order: Order) {
  match order {
    :squawk => bench.play_splice()
    :take_back => if bench.pieces.last() is some(piece) { bench.remove_piece(piece.id) }
    :cancel => bench.cancel_cut()
    :hint => hints.give_next()
    :move_on => game.move_on()
  }
}
