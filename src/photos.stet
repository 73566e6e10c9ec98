// The routes for the photos that a product has. uploads.stet has the one that adds a photo.
import error
import json { Json }
import server/attachments
import server/http { Request, Response, SignedIn, Staff }
import server/verbs { Verbs }
import ./choice { Photo }
import ./features { FeatureName, Features, is_true_of }
import ./names { Code }
import ./state { database }

pub fn add_routes(edit router: http.Router<Text>) {
  router.read("GET /products/:sku/photos", list)
  router.stream("GET /products/:sku/photos/:id", download)
  router.write("PATCH /products/:sku/photos/:id", note_again)
  router.write("DELETE /products/:sku/photos/:id", remove)
}

pub data PhotoView { id: Text, url: Text, bytes: Size, shows: Features, is_outdated: Bool }
pub PhotoView is Json

pub spec fn PhotoView.photo(self) -> Photo { Photo { id: @id, bytes: @bytes, shows: @shows } }

pub fn view(sku: Str, product: Features, photo: Photo) -> PhotoView {
  claim identical(result.photo(), photo)
  claim result.url == "/products/{sku}/photos/{photo.id}"
  claim result.is_outdated == not is_true_of(photo.shows, product)

  PhotoView {
    id: photo.id,
    url: "/products/{sku}/photos/{photo.id}",
    bytes: photo.bytes,
    shows: photo.shows,
    is_outdated: not photo.is_current(product),
  }
}

data Gallery is Json { photos: List<PhotoView> }

fn list(_: SignedIn<Text>, request: Request, sku: Code) -> Gallery {
  database.read(request, state => {
    product = error.found(state.products.get(sku))
    Gallery { photos: state.photos_of(sku).map(photo => view(sku, product.features, photo)) }
  })
}

fn download(_: SignedIn<Text>, edit out: http.Stream, request: Request, sku: Code, id: Str) {
  photo = error.found(database.read(request, state => state.photos.get((sku, id))))
  attachments.show(request, database.upload_folder(), photo.file, photo.media_type, edit out)
}

// A photo keeps the values as well as the names, so that a later change to the product is noticed.
pub fn shown_features(product: Features, names: [Text]) -> Features {
  // It's noted as showing just the features that staff named, as they are now.
  claim succeeds == every name in names { product.has(name) }
  claim if succeeds { is_true_of(result, product) }
  claim if succeeds {
    every name: Text {
      result.has(name) == any shown in names { shown == name }
    }
  }

  check_has_features(product, names)
  product.filter((name, _) => names.any(shown => shown == name))
}

pub fn check_has_features(product: Features, names: [Text]) {
  error.check(
    names.all(name => product.has(name)),
    "A photo can only show features that its product has.",
    code: "unknown_feature",
  )
}

data Note is Json { shows: List<FeatureName> }

fn note_again(caller: Staff<Text>, request: Request, sku: Code, id: Str, noted: Note) -> Response {
  database.write(request, caller, (state, _) => {
    product = error.found(state.products.get(sku))
    var stored = error.found(state.photos.get((sku, id)))
    stored.shows = shown_features(product.features, noted.shows)
    state.photos.put((sku, id), stored)
    http.json_of(200, view(sku, product.features, stored.photo(id)))
  })
}

fn remove(caller: Staff<Text>, request: Request, sku: Code, id: Str) -> Response {
  database.write(request, caller, (state, _) => {
    if not state.photos.has((sku, id)) { fail error.not_found() }
    state.photos.remove((sku, id))
    http.empty(204)
  })
}
