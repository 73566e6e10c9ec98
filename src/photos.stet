// The routes for a product's photos.
import error
import json { Json }
import server/attachments
import server/http { Created, Reply, Request, Response, SignedIn, Staff }
import server/verbs { Verbs }
import ./choice { Photo, is_current, is_true_of }
import ./features { FeatureName, Features, Views }
import ./queries { refuse_unknown_names }
import ./state { Code, Product, State, StoredPhoto, database, max_photos_per_product }
import ./uploads { max_picture_bytes }

pub fn add_routes(edit router: http.Router<Text>) {
  router.read("GET /products/:sku/photos", list)
  router.stream("GET /products/:sku/photos/:id", download)
  router.write("PATCH /products/:sku/photos/:id", note_again)
  router.write("DELETE /products/:sku/photos/:id", remove)
  router.with(http.Options { max_body: max_picture_bytes, stream_body: true }, group => {
    group.write_stream("POST /products/:sku/photos", upload)
  })
}

pub data PhotoView { id: Text, url: Text, bytes: Size, shows: Features, is_outdated: Bool }
pub PhotoView is Json

pub spec fn PhotoView.photo(self) -> Photo { Photo { id: @id, bytes: @bytes, shows: @shows } }

pub fn view(sku: Str, product: Features, photo: Photo) -> PhotoView {
  claim identical(result.photo(), photo)
  claim result.url == "/products/{sku}/photos/{photo.id}"
  claim result.is_outdated == not is_true_of(photo.shows, product)

  PhotoView {
    id: photo.id,
    url: "/products/{sku}/photos/{photo.id}",
    bytes: photo.bytes,
    shows: photo.shows,
    is_outdated: not is_current(photo.shows, product),
  }
}

data Gallery is Json { photos: List<PhotoView> }

fn list(_: SignedIn<Text>, request: Request, sku: Code) -> Gallery {
  database.read(request, state => {
    product = error.found(state.products.get(sku))
    Gallery { photos: state.photos_of(sku).map(photo => view(sku, product.features, photo)) }
  })
}

fn download(_: SignedIn<Text>, edit out: http.Stream, request: Request, sku: Code, id: Str) {
  photo = error.found(database.read(request, state => state.photos.get((sku, id))))
  attachments.show(request, database.upload_folder(), photo.file, photo.media_type, edit out)
}

// A photo keeps the values as well as the names, so that a later change to the product is noticed.
fn shown_features(product: Features, names: [Text]) -> Features {
  // It's noted as showing just the features that staff named, as they are now.
  claim succeeds == every name in names { product.has(name) }
  claim if succeeds { is_true_of(result, product) }
  claim if succeeds {
    every name: Text {
      result.has(name) == any shown in names { shown == name }
    }
  }

  error.check(
    names.all(name => product.has(name)),
    "A photo can only show features that its product has.",
    code: "unknown_feature",
  )

  product.filter((name, _) => names.any(shown => shown == name))
}

data Upload is http.Query { shows: List<FeatureName> = [], view: List<FeatureName> = [] }

// The features that it names, along with those of the views that it names.
fn Upload.feature_names(self, views: Views) -> List<Text> {
  var names: List<Text> = @shows.map(name => copy name)
  for name in @view {
    names.extend(
      views.get(name)
        else fail error.bad_request("The product has no such view.", code: "unknown_view")
    )
  }

  names
}

fn upload(
  caller: Staff<Text>,
  edit out: http.Stream,
  request: Request,
  sku: Code,
  query: http.Later<Upload>,
) {
  refuse_unknown_names(request, ["shows", "view"])
  noted = query.read()

  // The product may change while the picture is on its way, and the picture doesn't change with it.
  // Its views are only looked into later, since a repeated upload may name one that's gone.
  (when_noted, views) =
    database.read(request, state => (state.products.get(sku), state.views_of(sku)))
  uploads.receive(
    caller,
    request,
    edit out,
    state => check_upload(state, sku, error.found(when_noted), noted, views),
    (state, tx, picture) => {
      product = error.found(state.products.get(sku))
      shows = shown_features(error.found(when_noted).features, noted.feature_names(views))
      stored = StoredPhoto { file: picture.file, media_type: picture.media_type, shows }
      id = tx.new_id()
      state.photos.insert((sku, id), stored)
      Created(view(sku, product.features, stored.photo(id))).respond()
    },
  )
}

// This runs before the body is read, and again in the change that saves it.
fn check_upload(state: State, sku: Str, began_for: Product, noted: Upload, views: Views) {
  product = error.found(state.products.get(sku))
  if product.id != began_for.id { fail error.not_found() }  // It was deleted, and this is another.
  _ = shown_features(product.features, noted.feature_names(views))
  if state.photos.count_under(sku) >= max_photos_per_product {
    fail error.conflict(
      "A product can have {max_photos_per_product} photos.",
      code: "too_many_photos",
    )
  }
}

data Note is Json { shows: List<FeatureName> }

fn note_again(caller: Staff<Text>, request: Request, sku: Code, id: Str, noted: Note) -> Response {
  database.write(request, caller, (state, _) => {
    product = error.found(state.products.get(sku))
    var stored = error.found(state.photos.get((sku, id)))
    stored.shows = shown_features(product.features, noted.shows)
    state.photos.put((sku, id), stored)
    http.json_of(200, view(sku, product.features, stored.photo(id)))
  })
}

fn remove(caller: Staff<Text>, request: Request, sku: Code, id: Str) -> Response {
  database.write(request, caller, (state, _) => {
    if not state.photos.has((sku, id)) { fail error.not_found() }
    state.photos.remove((sku, id))
    http.empty(204)
  })
}
