// The routes for marks, which say that nobody would mix two products up.
part mark_rules

import error
import json { Json }
import server/http { Request, Response, SignedIn, Staff }
import server/verbs { Verbs }
import ./features { looking_alike_is_mutual }
import ./layout { Centimeters }
import ./likeness_and_marks { are_unlike, count_as_look_alikes, subject_of }
import ./names { Code }
import ./picks { answer }
import ./shelves { Placement, unmarked_look_alikes }
import ./state { State, database, has_same_marks, same_marks_are_listed_alike }

pub fn add_routes(edit router: http.Router<Text>) {
  router.read("GET /products/:sku/unlike", list)
  router.write("PUT /products/:sku/unlike/:other", save)
  router.write("DELETE /products/:sku/unlike/:other", remove)
}

data Listing is Json { unlike: List<Text> }

fn list(_: SignedIn<Text>, request: Request, sku: Code) -> Listing {
  database.read(request, state => {
    if not state.products.has(sku) { fail error.not_found() }
    Listing { unlike: state.marked_with(sku) }
  })
}

fn save(caller: Staff<Text>, request: Request, sku: Code, other: Code) -> Response {
  database.write(request, caller, (state, _) => {
    if not state.products.has(sku) or not state.products.has(other) { fail error.not_found() }
    error.check(sku != other, "A product can't be unlike itself.")
    state.mark(sku, other)
    http.empty(204)
  })
}

fn remove(caller: Staff<Text>, request: Request, sku: Code, other: Code) -> Response {
  database.write(request, caller, (state, _) => {
    if not state.is_marked(sku, other) { fail error.not_found() }
    state.unmark(sku, other)
    http.empty(204)
  })
}
