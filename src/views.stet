// The routes for a product's views, which are the angles that it can be photographed from.
import error
import json { Json }
import server/http { Request, Response, SignedIn, Staff }
import server/verbs { Verbs }
import ./features { FeatureName, Views, are_views_of }
import ./names { Code }
import ./state { StoredViews, database }

pub fn add_routes(edit router: http.Router<Text>) {
  router.read("GET /products/:sku/views", show)
  router.write("PUT /products/:sku/views", save)
}

data Listing is Json { views: Views }

fn show(_: SignedIn<Text>, request: Request, sku: Code) -> Listing {
  database.read(request, state => {
    if not state.products.has(sku) { fail error.not_found() }
    Listing { views: state.views_of(sku) }
  })
}

const max_views = 8

type Revealed = List<FeatureName> where not it.is_empty(), "must have a feature"
type TypedViews = Map<FeatureName, Revealed> where it.size <= max_views
data NewViews is Json { views: TypedViews }

fn save(caller: Staff<Text>, request: Request, sku: Code, new: NewViews) -> Response {
  views = in_order(new.views)
  database.write(request, caller, (state, _) => {
    product = error.found(state.products.get(sku))
    error.check(
      are_views_of(views, product.features),
      "A view can only have features that its product has.",
      code: "unknown_feature",
    )

    state.views.put(sku, StoredViews { by_name: views })
    http.json_of(200, Listing { views })
  })
}

fn in_order(typed: TypedViews) -> Views {
  var views = Views()
  for name in typed.keys().sorted() {
    views[name] = Set.of(typed[name].map(feature => copy feature)).keys().sorted()
  }

  views
}
