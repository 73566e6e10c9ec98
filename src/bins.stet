// The routes for the shelf layout.
import error
import json { Json }
import server/http { Request, Response, SignedIn, Staff }
import server/verbs { Verbs }
import ./layout { Centimeters, Position }
import ./names { Code, name_to_save }
import ./state { State, database }

pub fn add_routes(edit router: http.Router<Text>) {
  router.read("GET /bins/:bin", show)
  router.write("PUT /bins/:bin*", save)
  router.write("DELETE /bins/:bin", remove)
}

data BinView is Json { bin: Text, position: Position, stock: List<Text> }

fn view(state: State, bin: Str) -> BinView {
  BinView { bin, position: error.found(state.bins.get(bin)), stock: state.skus_in(bin) }
}

fn show(_: SignedIn<Text>, request: Request, bin: Code) -> BinView {
  database.read(request, state => view(state, bin))
}

data NewBin is Json {
  aisle: Code,
  along_cm: Centimeters,
  across_cm: Centimeters = 0,
  height_cm: Centimeters,
}

fn save(
  caller: Staff<Text>,
  request: Request,
  bin: http.Later<http.WithSlashes>,
  body: http.Later<NewBin>,
) -> Response {
  code = name_to_save("bin", bin)
  new = body.read()
  position = Position {
    aisle: new.aisle.upper_ascii(),  // Otherwise a bin in "a" would be hidden from those in "A".
    along_cm: new.along_cm,
    across_cm: new.across_cm,
    height_cm: new.height_cm,
  }

  database.write(request, caller, (state, _) => {
    is_new = not state.bins.has(code)
    state.bins.put(code, position)
    http.json_of(if is_new { 201 } else { 200 }, view(state, code))
  })
}

fn remove(caller: Staff<Text>, request: Request, bin: Code) -> Response {
  database.write(request, caller, (state, _) => {
    if not state.bins.has(bin) { fail error.not_found() }
    if state.stock.count_under(bin) > 0 {
      fail error.conflict("Empty the bin first.", code: "in_stock")
    }

    state.bins.remove(bin)
    http.empty(204)
  })
}
