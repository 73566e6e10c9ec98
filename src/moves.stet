// Moves stock onto the shelves, between bins and off again.
import error
import json { Json }
import server/http { Request, Response, Staff }
import server/verbs { Verbs }
import ./layout { Centimeters }
import ./likeness_and_marks { count_as_look_alikes, subject_of }
import ./names { Code }
import ./picks { Answer, answer }
import ./reach { configured_reach }
import ./reply_limits { fit_in_one_reply, have_room_for_another, mentions_in }
import ./shelves { Placement, is_beside, stock_near }
import ./state { State, Stocked, database }

pub fn add_routes(edit router: http.Router<Text>) { router.write("POST /moves", move_stock) }

// With no `from`, no bin is emptied. With no `to`, the stock has left the shelves.
data Move is Json { sku: Code, from: Code?, to: Code? }

fn apply(edit state: State, move: Move) {
  // The product leaves one bin and reaches the other, and nothing else moves.
  claim if succeeds {
    every bin: Text {
      every sku: Text {
        arrives = sku == move.sku and move.to is some(to) and to == bin
        leaves = sku == move.sku and move.from is some(from) and from == bin
        was_there = (old state).stock.row((bin, sku)) is not none
        (state.stock.row((bin, sku)) is not none) == (arrives or (was_there and not leaves))
      }
    }
  }

  // No product, photo or bin changes.
  claim identical(state, State { ..old state, stock: state.stock })

  // It's refused only if it can't be made.
  claim succeeds
    == (move.from != move.to
      and (old state).products.row(move.sku) is not none
      and (if move.to is some(to) { (old state).bins.row(to) is not none } else { true })
      and (if move.from is some(from) { (old state).holds(from, move.sku) } else { true }))

  error.check(move.from != move.to, "A move needs a `from` or a `to`, and they have to differ.")
  if not state.products.has(move.sku) { fail error.not_found("There's no such product.") }
  if move.to is some(to) {
    if not state.bins.has(to) { fail error.not_found("There's no such bin to move to.") }
    state.stock.put((to, move.sku), Stocked {})
  }

  if move.from is some(from) {
    if not state.stock.has((from, move.sku)) {
      fail error.conflict("The product isn't in the bin that it would leave.", code: "not_in_bin")
    }

    state.stock.remove((from, move.sku))
  }
}

spec fn is_look_alike_around(
  state: State,
  end: Code?,
  sku: Str,
  reach: Int,
  other: Placement,
) -> Bool {
  end is some(bin)
    and is_beside(state, Placement { bin, sku }, reach, other.bin, other.sku)
    and count_as_look_alikes(state, sku, other.sku)
}

// The stock that arrived, and then its look-alikes around both bins. The product or a bin may have
// been deleted since the move, as when its request is repeated later.
fn affected_by(state: State, move: Move, reach: Centimeters) -> List<Placement> {
  claim every other: Placement {
    has_arrived = other.sku == move.sku
      and move.to is some(to)
      and to == other.bin
      and state.holds(to, move.sku)
    result.has(other)
      == (has_arrived
        or is_look_alike_around(state, move.to, move.sku, reach, other)
        or is_look_alike_around(state, move.from, move.sku, reach, other))
  }

  var affected = Set<Placement>()
  if move.to is some(bin) and state.stock.has((bin, move.sku)) {
    affected.add(Placement { bin, sku: move.sku })
  }

  affected.extend(look_alikes_around(state, move.to, move.sku, reach))
  affected.extend(look_alikes_around(state, move.from, move.sku, reach))
  affected.keys()
}

fn look_alikes_around(state: State, end: Code?, sku: Str, reach: Centimeters) -> List<Placement> {
  claim every other: Placement {
    result.has(other) == is_look_alike_around(state, end, sku, reach, other)
  }

  if not state.products.has(sku) { return [] }
  moved = subject_of(state, sku)
  position = state.bins.get(end else return []) else return []
  stock_near(state, position, reach).filter(other => {
    other.sku != sku
      and moved.counts_as_look_alike(other.sku, state.stocked_product(other.sku).features)
  })
}

// `also_affected` has the placements whose answers didn't fit.
data Moved is Json { answers: List<Answer>, also_affected: List<Placement> }

fn choose_again(state: State, move: Move, reach: Centimeters) -> Moved {
  // Every placement that's affected is in one list or the other.
  claim result.answers.map(told => Placement { bin: told.bin, sku: told.sku })
      + result.also_affected
    == affected_by(state, move, reach)

  // It has as many answers as fit.
  claim fit_in_one_reply(result.answers)
  claim result.also_affected.is_empty()
    or result.answers.size == 50
    or mentions_in(result.answers) >= 10_000

  // Its answer is the one that a picker would get from these shelves.
  claim every told in result.answers {
    identical(told, answer(state, Placement { bin: told.bin, sku: told.sku }, reach))
  }

  affected = affected_by(state, move, reach)
  var answers = List<Answer>()
  while answers.size < affected.size and have_room_for_another(answers) {
    answers.push(answer(state, affected[answers.size], reach))
  }

  also_affected = copy affected[answers.size..]
  Moved { answers, also_affected }
}

fn move_stock(caller: Staff<Text>, request: Request, move: Move) -> Response {
  saved = database.write(request, caller, (state, _) => {
    apply(edit state, move)
    http.empty(204)
  })

  if saved.status != 204 { return saved }

  // Choosing comes after the change, so that a crowded shelf can't hold up other writers.
  reach = configured_reach()
  http.json_of(200, database.read(request, state => choose_again(state, move, reach)))
}
