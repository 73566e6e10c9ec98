// Compares the server with a slow, plain model of SPEC.md and NOTES.md, which calls none of its
// code.
import json
import server/scenarios { Reply, kill, start }
import ./scenes {
  pick, placements_at, post_move, put_bin, put_product, skus_at, staff, upload_photo, with_server,
}

// There are few of each, so that steps often meet and photos often tie.
type Sku = Int where 0 <= it < 4
type Bin = Int where 0 <= it < 4
type Slot = Int where 0 <= it < 5  // Slots are 75 cm apart, so two is just within reach.
type Aisle = north | south
type Value = dark | light | unrecorded

// The values of the features f0 to f5. That leaves room for products with little in common.
type Looks = [Value; 6]
const all_features = [0, 1, 2, 3, 4, 5]

type Step =
  | describe(Sku, Looks)
  | place(Bin, Aisle, Slot)
  | upload(Sku, [Bool; 6], Bool)
  | delete_oldest_photo
  | move(Sku, Bin?, Bin?)
  | photograph_as_asked(Bin, Sku)
  | restart

data ModelPhoto { url: Text, sku: Sku, bytes: Int, shows: Looks }

type Model {
  products: List<Looks>,
  bins: List<(Aisle, Int)>,
  stock: Set<(Int, Int)> = Set(),  // by bin and SKU
  photos: List<ModelPhoto> = [],   // in the order of upload
}

fn count_differences(ours: Looks, theirs: Looks) -> Int {
  all_features.count(
    at => ours[at] != :unrecorded and theirs[at] != :unrecorded and ours[at] != theirs[at]
  )
}

fn count_recorded(looks: Looks) -> Int { looks.count(value => value != :unrecorded) }

fn are_alike(ours: Looks, theirs: Looks) -> Bool {
  same = all_features.count(at => ours[at] != :unrecorded and ours[at] == theirs[at])
  different = count_differences(ours, theirs)
  fewer = min(count_recorded(ours), count_recorded(theirs))
  2 * (same + different) > fewer and (different == 1 or same >= different)
}

fn Model.look_alikes(self, bin: Int, sku: Int) -> List<Int> {
  [0, 1, 2, 3].filter(other => {
    is_near = @stock.any(((there, held)) => {
      held == other
        and @bins[there].0 == @bins[bin].0
        and (@bins[there].1 - @bins[bin].1).abs() <= 2
    })

    other != sku and is_near and are_alike(@products[sku], @products[other])
  })
}

// Returns the photo's URL, and the look-alikes that it leaves.
fn Model.answer(self, bin: Int, sku: Int) -> (Text?, List<Int>) {
  alike = @look_alikes(bin, sku)
  var best: ModelPhoto? = none, unresolved = copy alike
  for photo in @photos {
    is_current = all_features.all(
      at => photo.shows[at] == :unrecorded or photo.shows[at] == @products[sku][at]
    )
    if photo.sku != sku or not is_current { continue }
    left = alike.filter(other => count_differences(photo.shows, @products[other]) == 0)
    if best is some(leader) and (left.size, photo.bytes) >= (unresolved.size, leader.bytes) {
      continue
    }

    best = photo
    unresolved = left
  }

  (best?.url, unresolved)
}

fn Model.describe(edit self, sku: Sku, looks: Looks) {
  var features = Map<Text, Text>()
  for at, value in looks {
    if value != :unrecorded { features["f{at}"] = value.name }
  }

  is_refused = put_product("{sku}", json.encode(features)).status() == 400
  expect is_refused == features.is_empty()
  if not is_refused { @products[sku] = looks }
}

fn Model.place(edit self, bin: Bin, aisle: Aisle, slot: Slot) {
  _ = put_bin("{bin}", aisle.name, slot * 75)
  @bins[bin] = (aisle, slot)
}

fn Model.upload(edit self, sku: Sku, is_shown: [Bool], is_large: Bool) {
  var shows = copy @products[sku], names = ""
  for at in all_features {
    if not is_shown[at] { shows[at] = :unrecorded }
    if shows[at] != :unrecorded { names.add("f{at} ") }
  }

  bytes = if is_large { 200 } else { 100 }
  @photos.push(ModelPhoto {
    url: upload_photo("{sku}", names, bytes).text_at("url"),
    sku,
    bytes,
    shows,
  })
}

fn Model.move(edit self, sku: Sku, from: Bin?, to: Bin?) {
  (from_name, to_name) = (from.map(bin => "{bin}"), to.map(bin => "{bin}"))
  reply = post_move("{sku}", from_name, to_name)
  is_refused = from == to or (from is some(source) and not @stock.has((source, sku)))
  expect (reply.status() != 200) == is_refused
  if is_refused { return }

  before = copy self
  if from is some(bin) { _ = @stock.swap_remove((bin, sku)) }
  if to is some(bin) { @stock.add((bin, sku)) }

  // The reply has every placement that's new, or whose look-alikes have changed, and none of a
  // product that's unlike the one that moved.
  answered = placements_at(reply, "answers")
  for (bin, held) in @stock {
    if not before.stock.has((bin, held))
        or before.look_alikes(bin, held) != @look_alikes(bin, held) {
      expect answered.has("{bin}/{held}")
    }

    if answered.has("{bin}/{held}") { expect are_alike(@products[held], @products[sku]) }
  }
}

// The first wanted photo leaves only the look-alikes that no photo could rule out.
fn Model.photograph_as_asked(edit self, bin: Bin, sku: Sku) {
  if not @stock.has((bin, sku)) { return }
  reply = pick("{bin}", "{sku}")
  if reply.int_at("wanted_photos.size") > 0 {
    shows = reply.json_at("wanted_photos.0.shows")
    @upload(sku, all_features.map(at => shows.contains("f{at}")), true)
  }

  expect @answer(bin, sku).1.all(other => count_differences(@products[sku], @products[other]) == 0)
}

fn Model.run(edit self, step: Step) {
  match step {
    :describe(sku, looks) => @describe(sku, looks)
    :place(bin, aisle, slot) => @place(bin, aisle, slot)
    :upload(sku, is_shown, is_large) => @upload(sku, is_shown, is_large)
    :delete_oldest_photo => if not @photos.is_empty() {
      oldest = @photos.remove(0)
      expect staff().delete(oldest.url).status() == 204
    }
    :move(sku, from, to) => @move(sku, from, to)
    :photograph_as_asked(bin, sku) => @photograph_as_asked(bin, sku)
    :restart => {
      kill()
      start([])
    }
  }
}

fn Model.expect_same_answers(self) {
  var confused = List<Text>()
  for (bin, sku) in @stock {
    (url, unresolved) = @answer(bin, sku)
    ruled_out = @look_alikes(bin, sku).filter(other => not unresolved.has(other))
    reply = pick("{bin}", "{sku}")
    if url is some(chosen) {
      expect reply.text_at("photo.url") == chosen
    } else {
      expect reply.json_at("photo") == "null"
    }

    expect skus_at(reply, "unresolved").sorted() == unresolved.map(other => "{other}")
    expect skus_at(reply, "ruled_out").sorted() == ruled_out.map(other => "{other}")
    if not unresolved.is_empty() { confused.push("{bin}/{sku}") }
  }

  expect placements_at(staff().get("/confusions"), "answers") == confused.sorted()
}

test "the server agrees with the model" (catalog: [Looks; 4], steps: List<Step>) with scenarios {
  set_time_limit(120s)
  with_server(() => {
    var model = Model {
      products: List.filled(4, [Value.dark; 6]),
      bins: List.filled(4, (Aisle.north, 0)),
    }

    for at in 0..4 {
      model.describe(at, [Value.dark; 6])
      model.describe(at, catalog[at])
      model.place(at, :north, at)
      model.move(at, none, at)
    }

    for step in steps {
      model.run(step)
      model.expect_same_answers()
    }
  })
}
