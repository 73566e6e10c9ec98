// Compares the server with a slow, plain model of SPEC.md, README.md and NOTES.md, which calls none
// of its code.
import json { Json }
import server/scenarios { Reply, kill, start }
import ./scenes {
  mark, marks_of, pick, picture, placements_at, post_move, put_bin, put_product, put_views, skus_at,
  staff, unmark, upload_photo, with_server,
}

// There are few of each, so that steps often meet and photos often tie.
type Sku = Int where 0 <= it < 4
type Bin = Int where 0 <= it < 4
type Aisle = north | south
type Value = dark | light | unrecorded

// Bins are on a grid. The usual reach is three cells, so both (3, 0, 0) and (2, 2, 1) just meet it.
const cell_cm = 50
type Slot = Int where 0 <= it <= 6
type Cells = Int where 0 <= it <= 4
data Place { aisle: Aisle, along: Slot, across: Cells, up: Cells }

// The values of the features f0 to f5. That leaves room for products with little in common.
type Looks = [Value; 6]
const all_features = [0, 1, 2, 3, 4, 5]

// The one or two features that a view reveals. A view that's none is left out.
type Feature = Int where 0 <= it < 6
type Angle = (Feature, Feature)?

type Step =
  | describe(Sku, Looks)
  | place(Bin, Place)
  | upload(Sku, [Bool; 6], Bool)
  | note_oldest_photo_again(Sku, [Bool; 6])
  | delete_oldest_photo
  | delete_product(Sku, clears_first: Bool)
  | delete_bin(Bin, clears_first: Bool)
  | move(Sku, Bin?, Bin?)
  | photograph_as_asked(Bin, Sku)
  | record_views(Sku, [Angle; 3])
  | take_listed_shots(is_large: Bool)
  | mark(Sku, Sku)
  | unmark(Sku, Sku)
  | restart_with_reach(Cells)

data ModelPhoto { url: Text, sku: Sku, bytes: Int, shows: Looks }

type Model {
  products: Map<Int, Looks> = Map(),
  bins: Map<Int, Place> = Map(),
  reach: Cells = 3,
  stock: Set<(Int, Int)> = Set(),            // by bin and SKU
  photos: List<ModelPhoto> = [],             // in the order of upload
  views: Map<Int, List<List<Int>>> = Map(),  // Each product has v0 to v2, unless they're empty.
  marks: Set<(Int, Int)> = Set(),            // Each is there in both orders.
}

// A photo, a look-alike and a wanted photo, as a client reads them from an answer.
data Listed is Json { url: Text, bytes: Int, shows: Map<Text, Text>, is_outdated: Bool }
data Named is Json { sku: Text, name: Text, bins: List<Text>, differs_on: List<Text> }
data Wanted is Json { shows: Map<Text, Text>, settles: List<Text> }

// The lists of shots and stuck products, likewise.
data Shot {
  sku: Text,
  name: Text,
  views: List<Text>,
  shows: Map<Text, Text>,
  settled: Int,
  left: Int,
  by_bin: Map<Text, Int>,
}

data Stuck { sku: Text, name: Text, left: Int, reason: Text }
data Lists is Json { shots: List<Shot>, stuck: List<Stuck>, total_shots: Int, total_stuck: Int }

fn features_in(looks: Looks) -> Map<Text, Text> {
  Map.of(all_features.filter(at => looks[at] != :unrecorded), at => ("f{at}", copy looks[at].name))
}

fn differing(ours: Looks, theirs: Looks) -> List<Int> {
  all_features.filter(
    at => ours[at] != :unrecorded and theirs[at] != :unrecorded and ours[at] != theirs[at]
  )
}

fn count_differences(ours: Looks, theirs: Looks) -> Int { differing(ours, theirs).size }

fn count_recorded(looks: Looks) -> Int { looks.count(value => value != :unrecorded) }

fn are_alike(ours: Looks, theirs: Looks) -> Bool {
  same = all_features.count(at => ours[at] != :unrecorded and ours[at] == theirs[at])
  different = count_differences(ours, theirs)
  fewer = min(count_recorded(ours), count_recorded(theirs))
  2 * (same + different) > fewer and (different == 1 or same >= different)
}

fn are_all_among(ours: Looks, theirs: Looks) -> Bool {
  all_features.all(at => ours[at] == :unrecorded or ours[at] == theirs[at])
}

fn Model.count_as_alike(self, sku: Int, other: Int) -> Bool {
  (ours, theirs) = (@products[sku], @products[other])
  if are_all_among(ours, theirs) or are_all_among(theirs, ours) { return true }
  are_alike(ours, theirs) and not @marks.has((sku, other))
}

fn Model.is_near(self, here: Place, there: Place) -> Bool {
  gaps: List<Int> = [here.along - there.along, here.across - there.across, here.up - there.up]
  here.aisle == there.aisle and gaps.sum(gap => gap * gap) <= @reach * @reach
}

// The bins near this one that hold the product.
fn Model.bins_around(self, bin: Int, sku: Int) -> List<Int> {
  [0, 1, 2, 3].filter(there => @stock.has((there, sku)) and @is_near(@bins[bin], @bins[there]))
}

fn Model.look_alikes(self, bin: Int, sku: Int) -> List<Int> {
  [0, 1, 2, 3].filter(other => {
    other != sku and not @bins_around(bin, other).is_empty() and @count_as_alike(sku, other)
  })
}

fn Model.named(self, bin: Int, sku: Int, others: [Int]) -> List<Named> {
  others.map(other => Named {
    sku: "{other}",
    name: "Product {other}",
    bins: @bins_around(bin, other).map(there => "{there}"),
    differs_on: differing(@products[sku], @products[other]).map(at => "f{at}"),
  })
}

// What a photo of these features would show, if it were taken now.
fn Model.shown(self, sku: Int, is_shown: [Bool]) -> Looks {
  var shows = copy @products[sku]
  for at in all_features {
    if not is_shown[at] { shows[at] = :unrecorded }
  }

  shows
}

fn Model.is_current(self, photo: ModelPhoto) -> Bool {
  all_features.all(
    at => photo.shows[at] == :unrecorded or photo.shows[at] == @products[photo.sku][at]
  )
}

fn Model.listed(self, photo: ModelPhoto) -> Listed {
  Listed {
    url: photo.url,
    bytes: photo.bytes,
    shows: features_in(photo.shows),
    is_outdated: not @is_current(photo),
  }
}

// Returns the photo, and the look-alikes that it leaves.
fn Model.answer(self, bin: Int, sku: Int) -> (ModelPhoto?, List<Int>) {
  alike = @look_alikes(bin, sku)
  var best: ModelPhoto? = none, unresolved = copy alike
  for photo in @photos {
    if photo.sku != sku or not @is_current(photo) { continue }
    left = alike.filter(other => count_differences(photo.shows, @products[other]) == 0)
    if best is some(leader) and (left.size, photo.bytes) >= (unresolved.size, leader.bytes) {
      continue
    }

    best = photo
    unresolved = left
  }

  (best, unresolved)
}

fn Model.describe(edit self, sku: Sku, looks: Looks) {
  body = json.object().put("name", "Product {sku}").put("features", features_in(looks))
  is_refused = staff().put("/products/{sku}", body.finish()).status() == 400
  expect is_refused == (count_recorded(looks) == 0)
  if is_refused { return }
  @products[sku] = looks
  for edit view in @views.get_or_insert(sku, []) { view.retain(at => looks[at] != :unrecorded) }
}

fn Model.place(edit self, bin: Bin, place: Place) {
  body = json.object()
    .put("aisle", place.aisle.name)
    .put("along_cm", place.along * cell_cm)
    .put("across_cm", place.across * cell_cm)
    .put("height_cm", place.up * cell_cm)

  _ = staff().put("/bins/{bin}", body.finish())
  @bins[bin] = place
}

fn Model.is_full(self, sku: Sku) -> Bool { @photos.count(photo => photo.sku == sku) == 100 }

fn Model.upload(edit self, sku: Sku, is_shown: [Bool], is_large: Bool) {
  if not @products.has(sku) {
    expect upload_photo("{sku}", "", 100).status() == 404
    return
  }

  shows = @shown(sku, is_shown)
  bytes = if is_large { 200 } else { 100 }
  reply = upload_photo("{sku}", features_in(shows).keys().join(" "), bytes)
  expect reply.status() == if @is_full(sku) { 409 } else { 201 }
  if @is_full(sku) { return }
  @photos.push(ModelPhoto { url: reply.text_at("url"), sku, bytes, shows })
}

// The photo keeps its place in the order of upload.
fn Model.note_oldest_photo_again(edit self, sku: Sku, is_shown: [Bool]) {
  at = @photos.find_where(photo => photo.sku == sku) else return
  @photos[at].shows = @shown(sku, is_shown)
  body = json.object().put("shows", features_in(@photos[at].shows).keys())
  expect staff().patch(@photos[at].url, body.finish()).status() == 200
}

fn Model.delete_product(edit self, sku: Sku, clears_first: Bool) {
  for bin in 0..4 {
    if clears_first and @stock.has((bin, sku)) { @move(sku, bin, none) }
  }

  status = deletion_status(@products.has(sku), @stock.any(((_, held)) => held == sku))
  expect staff().delete("/products/{sku}").status() == status
  if status == 204 {
    _ = @products.swap_remove(sku)
    _ = @views.swap_remove(sku)
    @photos.retain(photo => photo.sku != sku)
    @marks.retain(((first, second)) => first != sku and second != sku)
  }
}

fn Model.delete_bin(edit self, bin: Bin, clears_first: Bool) {
  for sku in 0..4 {
    if clears_first and @stock.has((bin, sku)) { @move(sku, bin, none) }
  }

  status = deletion_status(@bins.has(bin), @stock.any(((there, _)) => there == bin))
  expect staff().delete("/bins/{bin}").status() == status
  if status == 204 { _ = @bins.swap_remove(bin) }
}

table deletion_status(exists: Bool, has_stock: Bool) -> Int {
  false | _     => 404
  true  | true  => 409
  true  | false => 204
}

fn Model.move(edit self, sku: Sku, from: Bin?, to: Bin?) {
  (from_name, to_name) = (from.map(bin => "{bin}"), to.map(bin => "{bin}"))
  told_before = Map.of(@stock.keys(), ((bin, held)) => ((bin, held), pick("{bin}", "{held}")))
  reply = post_move("{sku}", from_name, to_name)
  is_refused = from == to
    or not @products.has(sku)
    or (from is some(source) and not @stock.has((source, sku)))
    or (to is some(target) and not @bins.has(target))

  expect (reply.status() != 200) == is_refused
  if is_refused { return }

  before = copy self
  if from is some(bin) { _ = @stock.swap_remove((bin, sku)) }
  if to is some(bin) { @stock.add((bin, sku)) }

  // The reply has every placement that's new, or whose look-alikes have changed, and none of a
  // product that's unlike the one that moved. Every other answer stays the same, to the byte, apart
  // from the wanted photos of that product and of those that were answered for in another bin.
  answered = placements_at(reply, "answers")
  expect_pickers_answers(reply)
  for (bin, held) in @stock {
    if not before.stock.has((bin, held))
        or before.named(bin, held, before.look_alikes(bin, held))
          != @named(bin, held, @look_alikes(bin, held)) {
      expect answered.has("{bin}/{held}")
    }

    if answered.has("{bin}/{held}") {
      expect @count_as_alike(held, sku)
    } else if held == sku or answered.any(placement => placement.ends_with("/{held}")) {
      expect without_wanted(pick("{bin}", "{held}")) == without_wanted(told_before[(bin, held)])
    } else {
      expect pick("{bin}", "{held}").body == told_before[(bin, held)].body
    }
  }
}

fn without_wanted(answer: Reply) -> Text {
  answer.body.replace(`"wanted_photos":` + answer.json_at("wanted_photos"), "")
}

// The first wanted photo leaves only the look-alikes that no photo could rule out.
fn Model.photograph_as_asked(edit self, bin: Bin, sku: Sku) {
  if not @stock.has((bin, sku)) or @is_full(sku) { return }
  reply = pick("{bin}", "{sku}")
  if reply.int_at("wanted_photos.size") > 0 {
    shows = reply.json_at("wanted_photos.0.shows")
    @upload(sku, all_features.map(at => shows.contains("f{at}")), true)
  }

  expect @answer(bin, sku).1.all(other => count_differences(@products[sku], @products[other]) == 0)
}

fn named_views(views: [List<Int>]) -> Map<Text, List<Text>> {
  var named = Map<Text, List<Text>>()
  for number, view in views {
    if not view.is_empty() { named["v{number}"] = view.map(at => "f{at}") }
  }

  named
}

fn Model.record_views(edit self, sku: Sku, angles: [Angle]) {
  views = angles.map(angle => all_features.filter(at => angle?.0 == at or angle?.1 == at))
  told_before = @stock.map(((bin, held)) => pick("{bin}", "{held}").body)
  status = put_views("{sku}", json.encode(named_views(views))).status()
  expect @stock.map(((bin, held)) => pick("{bin}", "{held}").body) == told_before
  if not @products.has(sku) {
    expect status == 404
  } else if views.any(view => view.any(at => @products[sku][at] == :unrecorded)) {
    expect status == 400
  } else {
    expect status == 200
    @views[sku] = views
  }
}

fn Model.answers_apart_from(self, sku: Sku, other: Sku) -> List<Text> {
  @stock.keys()
    .filter(((_, held)) => held != sku and held != other)
    .map(((bin, held)) => pick("{bin}", "{held}").body)
}

fn Model.mark(edit self, sku: Sku, other: Sku) {
  told_before = @answers_apart_from(sku, other)
  status = mark("{sku}", "{other}").status()
  expect @answers_apart_from(sku, other) == told_before
  if not @products.has(sku) or not @products.has(other) {
    expect status == 404
  } else if sku == other {
    expect status == 400
  } else {
    expect status == 204
    @marks.extend([(sku, other), (other, sku)])
  }
}

fn Model.unmark(edit self, sku: Sku, other: Sku) {
  expect unmark("{sku}", "{other}").status() == if @marks.has((sku, other)) { 204 } else { 404 }
  @marks.retain(pair => pair != (sku, other) and pair != (other, sku))
}

// Each is a bin, and a look-alike that's unresolved there.
fn Model.confusions(self, sku: Int) -> List<(Int, Int)> {
  [0, 1, 2, 3]
    .filter(bin => @stock.has((bin, sku)))
    .flat_map(bin => @answer(bin, sku).1.map(other => (bin, other)))
}

// It finds what each shot settles by adding its photo. They're tried in the order that breaks ties.
fn Model.best_shot(self, sku: Sku) -> Shot? {
  views = named_views(@views[sku])
  confusions = @confusions(sku)
  var best: Shot? = none
  for shot in ["v0", "v1", "v2", "v0 v1", "v0 v2", "v1 v2"] {
    names = shot.words().map(name => copy name)
    if not names.all(name => views.has(name)) { continue }
    shows = @shown(sku, all_features.map(at => names.any(name => views[name].has("f{at}"))))
    var later = copy self, by_bin = Map<Text, Int>()
    later.photos.push(ModelPhoto { url: "", sku, bytes: 150, shows })
    left = later.confusions(sku)
    for (bin, _) in confusions.filter(confusion => not left.has(confusion)) {
      by_bin.increment("{bin}")
    }

    settled = by_bin.values().sum()
    if @is_safe(sku, shows) and settled > (best?.settled else 0) {
      best = Shot {
        sku: "{sku}",
        name: "Product {sku}",
        views: names,
        shows: features_in(shows),
        settled,
        left: left.size,
        by_bin,
      }
    }
  }

  best
}

fn Model.lists(self, aisle: Aisle?, limit: Int) -> Lists {
  var shots = List<Shot>(), stuck = List<Stuck>()
  for sku in 0..4 {
    confusions = @confusions(sku)
    is_kept =
      aisle is none or @stock.any(((bin, held)) => held == sku and @bins[bin].aisle == aisle)
    if confusions.is_empty() or not is_kept { continue }
    if @best_shot(sku) is some(shot) {
      shots.push(shot)
      continue
    }

    differs =
      confusions.any(((_, other)) => count_differences(@products[sku], @products[other]) > 0)
    reason = if not differs {
      "no_difference"
    } else if named_views(@views[sku]).is_empty() {
      "no_views"
    } else {
      "no_shot"
    }

    stuck.push(Stuck { sku: "{sku}", name: "Product {sku}", left: confusions.size, reason })
  }

  Lists {
    shots: copy shots.sorted_by(shot => -shot.settled).first_items(limit),
    stuck: copy stuck.sorted_by(product => -product.left).first_items(limit),
    total_shots: shots.size,
    total_stuck: stuck.size,
  }
}

fn Model.expect_same_lists(self) {
  expect json.decode<Lists>(staff().get("/shots").body) == @lists(none, 50)
  expect json.decode<Lists>(staff().get("/shots?aisle=north&limit=2").body) == @lists(:north, 2)
}

// They're all taken from one list, and the last first.
fn Model.take_listed_shots(edit self, is_large: Bool) {
  bytes = if is_large { 300 } else { 50 }
  for shot in reverse json.decode<Lists>(staff().get("/shots").body).shots {
    sku = shot.sku.to_int() else panic("every SKU is a number")
    if @is_full(sku) { continue }
    before = @confusions(sku)
    query = shot.views.map(name => "view={name}").join("&")
    reply = staff().call_with_bytes("POST", "/products/{sku}/photos?{query}", picture(bytes))
    shows = @shown(sku, all_features.map(at => shot.shows.has("f{at}")))
    @photos.push(ModelPhoto { url: reply.text_at("url"), sku, bytes, shows })
    after = @confusions(sku)
    expect after.all(confusion => before.has(confusion))
    expect before.size - after.size == shot.settled and after.size == shot.left
  }
}

fn Model.run(edit self, step: Step) {
  match step {
    :describe(sku, looks) => @describe(sku, looks)
    :place(bin, place) => @place(bin, place)
    :upload(sku, is_shown, is_large) => @upload(sku, is_shown, is_large)
    :note_oldest_photo_again(sku, is_shown) => @note_oldest_photo_again(sku, is_shown)
    :delete_oldest_photo => if not @photos.is_empty() {
      oldest = @photos.remove(0)
      expect staff().delete(oldest.url).status() == 204
    }
    :delete_product(sku, clears_first) => @delete_product(sku, clears_first)
    :delete_bin(bin, clears_first) => @delete_bin(bin, clears_first)
    :move(sku, from, to) => @move(sku, from, to)
    :photograph_as_asked(bin, sku) => @photograph_as_asked(bin, sku)
    :record_views(sku, angles) => @record_views(sku, angles)
    :take_listed_shots(is_large) => @take_listed_shots(is_large)
    :mark(sku, other) => @mark(sku, other)
    :unmark(sku, other) => @unmark(sku, other)
    :restart_with_reach(cells) => {
      kill()
      start(["NEARBY_CM={cells * cell_cm}"])
      @reach = cells
    }
  }
}

// No rule gives the order of the look-alikes, or of their bins.
fn named_at(reply: Reply, list: Str) -> List<Named> {
  json.decode<List<Named>>(reply.json_at(list))
    .map(named => Named { ..named, bins: named.bins.sorted() })
    .sorted_by(named => named.sku[..])
}

// Each of the reply's `answers` is just what a picker would get now.
fn expect_pickers_answers(reply: Reply) {
  for at in 0..reply.int_at("answers.size") {
    picked = pick(reply.text_at("answers.{at}.bin"), reply.text_at("answers.{at}.sku"))
    expect reply.json_at("answers.{at}") == picked.body
  }
}

// In each of the product's bins, it rules out all that the present photo does, or else fewer.
fn Model.is_safe(self, sku: Int, shows: Looks) -> Bool {
  @stock.all(((bin, held)) => {
    if held != sku { return true }
    unresolved = @answer(bin, sku).1
    left = @look_alikes(bin, sku).filter(other => count_differences(shows, @products[other]) == 0)
    left.all(other => unresolved.has(other)) or left.size > unresolved.size
  })
}

// Each wanted photo would rule out just what's ruled out now, and what it's listed for, and is
// safe. It needs every one of its features for that.
fn Model.expect_useful_photos(self, bin: Int, sku: Int, reply: Reply) {
  for wanted in json.decode<List<Wanted>>(reply.json_at("wanted_photos")) {
    shows = @shown(sku, all_features.map(at => wanted.shows.has("f{at}")))
    expect wanted.shows == features_in(shows)
    ruled_out =
      @look_alikes(bin, sku).filter(other => count_differences(shows, @products[other]) > 0)
    expect (skus_at(reply, "ruled_out") + wanted.settles).sorted()
      == ruled_out.map(other => "{other}")
    expect @is_safe(sku, shows)
    for at in all_features.filter(at => shows[at] != :unrecorded) {
      var rest = copy shows
      rest[at] = :unrecorded
      expect ruled_out.any(other => differing(shows, @products[other]) == [at])
        or not @is_safe(sku, rest)
    }
  }
}

fn Model.expect_same_answers(self) {
  var confused = List<Text>()
  for (bin, sku) in @stock {
    (photo, unresolved) = @answer(bin, sku)
    ruled_out = @look_alikes(bin, sku).filter(other => not unresolved.has(other))
    reply = pick("{bin}", "{sku}")
    if photo is some(chosen) {
      expect json.decode<Listed>(reply.json_at("photo")) == @listed(chosen)
    } else {
      expect reply.json_at("photo") == "null"
    }

    expect named_at(reply, "unresolved") == @named(bin, sku, unresolved)
    expect named_at(reply, "ruled_out") == @named(bin, sku, ruled_out)
    @expect_useful_photos(bin, sku, reply)
    if not unresolved.is_empty() { confused.push("{bin}/{sku}") }
  }

  confusions = staff().get("/confusions")
  expect placements_at(confusions, "answers") == confused.sorted()
  expect_pickers_answers(confusions)
}

fn Model.expect_same_catalog(self) {
  for sku, _ in @products {
    listed = json.decode<List<Listed>>(staff().get("/products/{sku}/photos").json_at("photos"))
    expect listed == @photos.filter(photo => photo.sku == sku).map(photo => @listed(photo))
    expect staff().get("/products/{sku}/views").json_at("views")
      == json.encode(named_views(@views[sku]))
    expect marks_of("{sku}")
      == [0, 1, 2, 3].filter(other => @marks.has((sku, other))).map(other => "{other}")
  }
}

const corner = Place { aisle: :north, along: 0, across: 0, up: 0 }

// Each product starts in a bin of its own, and only the first and the last are out of reach.
fn compare_with_model(catalog: [Looks], steps: [Step]) {
  with_server(() => {
    var model = Model {}
    for at, along in [0, 1, 3, 4] {
      model.describe(at, [Value.dark; 6])
      model.record_views(at, [(0, 1), (2, 2), (3, 4)])
      model.describe(at, catalog[at])
      model.place(at, Place { ..corner, along })
      model.move(at, none, at)
    }

    for step in steps {
      model.run(step)
      model.expect_same_answers()
      model.expect_same_lists()
    }

    model.expect_same_catalog()
  })
}

test "the server agrees with the model" (catalog: [Looks; 4], steps: List<Step>) with scenarios {
  set_time_limit(480s)
  compare_with_model(catalog, steps)
}

// Random products are often unlike, so here each has one light feature and they all look alike.
fn one_family() -> List<Looks> {
  List.filled_by(4, sku => {
    var looks = [Value.dark; 6]
    looks[sku] = :light
    looks
  })
}

test "the server agrees with the model on a shelf of look-alikes" (steps: List<Step>)
    with scenarios {
  set_time_limit(480s)
  compare_with_model(one_family(), steps)
}

test "the server agrees with the model at the edge of reach, in each direction" with scenarios {
  var steps: List<Step> = [
    :move(1, none, 2),
    :upload(0, [false, true, false, false, false, false], false),
  ]
  for (along, across, up) in [(0, 0, 3), (0, 0, 4), (0, 3, 0), (0, 4, 0), (2, 2, 1), (2, 2, 2)] {
    steps.push(:place(1, Place { aisle: :north, along, across, up }))
  }

  steps.extend([
    :restart_with_reach(4),
    :move(0, 0, none),
    :restart_with_reach(0),
    :move(0, none, 2),
  ])
  compare_with_model(one_family(), steps)
}

test "the server agrees with the model when a photo is noted again" with scenarios {
  shows_f1 = [false, true, false, false, false, false]
  shows_f2 = [false, false, true, false, false, false]
  compare_with_model(one_family(), [
    :upload(0, shows_f1, false),
    :upload(0, shows_f2, false),
    :note_oldest_photo_again(0, shows_f1),                       // It still wins the tie.
    :describe(0, [:light, :light, :dark, :dark, :dark, :dark]),  // Now it's outdated.
    :note_oldest_photo_again(0, shows_f1),
  ])
}

test "the server agrees with the model when a deleted name is used again" with scenarios {
  compare_with_model(one_family(), [
    :upload(1, [true; 6], false),
    :delete_product(1, clears_first: false),
    :delete_product(1, clears_first: true),
    :move(1, none, 1),
    :describe(1, [:dark; 6]),
    :move(1, none, 1),  // Its old photo doesn't come back.
    :delete_bin(1, clears_first: false),
    :delete_bin(1, clears_first: true),
    :move(1, none, 1),
    :place(1, Place { ..corner, along: 6 }),
    :move(1, none, 1),  // Nor do the bin's old neighbors.
  ])
}

test "the server agrees with the model as shots are taken and views change" with scenarios {
  is_large = each(true, false)
  compare_with_model(one_family(), [
    :move(0, none, 3),
    :record_views(1, [none, (5, 5), none]),
    :record_views(2, [none; 3]),
    :take_listed_shots(is_large),
    :describe(0, [:light, :dark, :unrecorded, :dark, :dark, :dark]),
    :place(3, Place { ..corner, aisle: :south }),
    :take_listed_shots(is_large),
  ])
}

test "the server agrees with the model as marked products change" with scenarios {
  compare_with_model(one_family(), [
    :upload(1, [true, false, false, false, false, false], false),
    :mark(1, 0),
    :mark(1, 2),
    :move(1, none, 3),
    :describe(0, [:unrecorded, :light, :dark, :dark, :dark, :dark]),  // These are all among 1's.
    :describe(0, [:light, :light, :dark, :dark, :dark, :dark]),
    :take_listed_shots(true),
    :restart_with_reach(4),
    :unmark(2, 1),
    :delete_product(0, clears_first: false),
    :delete_product(0, clears_first: true),
    :describe(0, [:dark; 6]),
    :move(0, none, 0),  // Its old mark doesn't come back.
    :mark(3, 2),
  ])
}
