// Moves stock onto the shelves, between bins and off again.
import error
import json { Json }
import server/http { Request, Response, Staff }
import server/verbs { Verbs }
import ./state { Code, State, Stocked, database }

pub fn add_routes(edit router: http.Router<Text>) { router.write("POST /moves", move_stock) }

// With no `from`, no bin is emptied. With no `to`, the stock has left the shelves.
data Move is Json { sku: Code, from: Code?, to: Code? }

fn apply(edit state: State, move: Move) {
  // The product leaves one bin and reaches the other, and nothing else moves.
  claim if succeeds {
    every bin: Text {
      every sku: Text {
        arrives = sku == move.sku and move.to is some(to) and to == bin
        leaves = sku == move.sku and move.from is some(from) and from == bin
        was_there = (old state).stock.row((bin, sku)) is not none
        (state.stock.row((bin, sku)) is not none) == (arrives or (was_there and not leaves))
      }
    }
  }

  error.check(move.from != move.to, "A move needs a `from` or a `to`, and they have to differ.")
  if not state.products.has(move.sku) { fail error.not_found("There's no such product.") }
  if move.to is some(to) {
    if not state.bins.has(to) { fail error.not_found("There's no such bin to move to.") }
    state.stock.put((to, move.sku), Stocked {})
  }

  if move.from is some(from) {
    if not state.stock.has((from, move.sku)) {
      fail error.conflict("The product isn't in the bin that it would leave.", code: "not_in_bin")
    }

    state.stock.remove((from, move.sku))
  }
}

fn move_stock(caller: Staff<Text>, request: Request, move: Move) -> Response {
  database.write(request, caller, (state, _) => {
    apply(edit state, move)
    http.empty(204)
  })
}
