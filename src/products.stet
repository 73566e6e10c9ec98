// The routes for the catalog's products.
import error
import json { Json }
import server/http { Request, Response, SignedIn, Staff }
import server/verbs { Verbs }
import ./features { Features, TypedFeatures, can_be_seen, narrowed_to, normalized }
import ./names { Code, name_to_save }
import ./state { Product, StoredViews, database }

pub fn add_routes(edit router: http.Router<Text>) {
  router.read("GET /products/:sku", show)
  router.write("PUT /products/:sku*", save)

  // All of a product's marks go with it, and the usual 250 ms is only enough for about 20,000.
  router.with(http.Options { cpu: 5s }, group => group.write("DELETE /products/:sku", remove))
}

data ProductView is Json { sku: Text, name: Text, features: Features }

fn view(sku: Str, product: Product) -> ProductView {
  ProductView { sku, name: product.name, features: product.features }
}

fn show(_: SignedIn<Text>, request: Request, sku: Code) -> ProductView {
  database.read(request, state => view(sku, error.found(state.products.get(sku))))
}

type Name = Text
  where 1 <= it.size <= 200, can_be_seen(it), "can't be only spaces or invisible characters"

data NewProduct is Json { name: Name, features: TypedFeatures }

fn save(
  caller: Staff<Text>,
  request: Request,
  sku: http.Later<http.WithSlashes>,
  body: http.Later<NewProduct>,
) -> Response {
  code = name_to_save("sku", sku)
  new = body.read()
  features = normalized(new.features)
  database.write(request, caller, (state, tx) => {
    is_new = not state.products.has(code)
    product = Product {
      name: new.name,
      features,
      id: state.products.get(code)?.id else tx.new_id(),
    }

    state.products.put(code, product)
    if state.views.get(code) is some(stored) {
      state.views.put(code, StoredViews { by_name: narrowed_to(stored.by_name, product.features) })
    }

    http.json_of(if is_new { 201 } else { 200 }, view(code, product))
  })
}

fn remove(caller: Staff<Text>, request: Request, sku: Code) -> Response {
  database.write(request, caller, (state, _) => {
    if not state.products.has(sku) { fail error.not_found() }
    if state.stock.count_by(it => it.sku, sku) > 0 {
      fail error.conflict("Take the product off the shelves first.", code: "in_stock")
    }

    state.products.remove(sku)
    state.views.remove(sku)
    state.remove_marks_of(sku)
    _ = state.photos.remove_range(:under(sku))
    http.empty(204)
  })
}
