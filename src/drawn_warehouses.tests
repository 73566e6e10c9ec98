// Draws warehouses in which "red" is in several bins, and tries every photo that's wanted for it.
import random
import server/attachments { fake_file }
import ./features { Features }
import ./layout { Centimeters, Position }
import ./picks { Answer, LookAlike, answer }
import ./shelves { Placement }
import ./state { Product, State, Stocked, StoredPhoto }

pub data Warehouse { state: State = State {}, reach: Centimeters, red_bins: List<Text> = [] }

const red: Features = Map.of(["a", "b", "c", "d", "e", "f"], name => (copy name, copy "red"))

// Most differ from red on one feature or two. Some are unlike it, or have a feature unrecorded.
fn drawn_features(edit rng: random.Rng) -> Features {
  var features = copy red
  for name in rng.sample(red.keys(), [0, 1, 1, 1, 1, 2, 2, 4][rng.below(8)]) {
    features[name] = "other"
  }

  features.filter((_, _) => rng.chance(0.9))
}

// The bins are close enough that some share a few of their neighbors, and some share them all.
fn drawn_warehouse(edit rng: random.Rng) -> Warehouse {
  var drawn = Warehouse { reach: rng.below(5) }
  drawn.state.products.put("red", Product { name: "Red", features: red })
  for sku in 0..10 {
    drawn.state.products.put("{sku}", Product { name: "Other", features: drawn_features(edit rng) })
  }

  for bin in 0..8 {
    drawn.state.bins.put("{bin}", Position {
      aisle: "{rng.below(2)}",
      along_cm: rng.below(14),
      across_cm: rng.below(3) / 2,
      height_cm: rng.below(3) / 2,
    })

    for _ in 0..3 {
      drawn.state.stock.put(("{bin}", "{rng.below(10)}"), Stocked {})
    }

    if rng.chance(0.5) {
      drawn.state.stock.put(("{bin}", "red"), Stocked {})
      drawn.red_bins.push("{bin}")
    }
  }

  for id in 0..rng.below(6) {
    names = rng.sample(red.keys(), 1 + rng.below(3) / 2)
    value: Text = if rng.chance(0.1) { "outdated" } else { "red" }
    drawn.add_photo("{id}", Map.of(names, name => (copy name, copy value)), 2 + rng.below(2))
  }

  for sku in 0..10 {
    if rng.chance(0.15) { drawn.state.mark("red", "{sku}") }
  }

  drawn
}

pub fn Warehouse.add_photo(edit self, id: Str, shows: Features, bytes: Size) {
  photo = StoredPhoto { file: fake_file("x".repeat(bytes)), media_type: "image/png", shows }
  @state.photos.put(("red", id), photo)
}

pub fn Warehouse.answers(self) -> List<Answer> {
  @red_bins.map(bin => answer(@state, Placement { bin, sku: "red" }, @reach))
}

pub fn in_drawn_warehouses(seed: u64, inspect: fn(Warehouse)) {
  var rng = random.new(seed)
  for _ in 0..10 { inspect(drawn_warehouse(edit rng)) }
}

fn skus_ruled_out(shows: Features, look_alikes: [LookAlike]) -> List<Text> {
  look_alikes
    .filter(named => named.differs_on.any(name => shows.has(name)))
    .map(named => copy named.sku)
}

test "a wanted photo of any size settles what it lists, and brings nothing back" (seed: u64) {
  in_drawn_warehouses(seed, warehouse => {
    before = warehouse.answers()
    for asking, told in before {
      for wanted in told.wanted_photos {
        for bytes in [1, 4] {
          var later = copy warehouse
          later.add_photo("new", wanted.shows, bytes)
          after = later.answers()
          expect after[asking].unresolved
            == told.unresolved.filter(named => not wanted.settles.has(named.sku))
          for at, was in before {
            expect was.ruled_out.all(named => after[at].ruled_out.has(named))
          }
        }
      }
    }
  })
}

pub fn is_safe(shows: Features, answers: [Answer]) -> Bool {
  answers.all(told => {
    kept = skus_ruled_out(shows, told.ruled_out).size
    gained = skus_ruled_out(shows, told.unresolved).size
    kept == told.ruled_out.size or kept + gained < told.ruled_out.size
  })
}

test "wanted photos are safe, distinct and in order, and have no needless feature" (seed: u64) {
  in_drawn_warehouses(seed, warehouse => {
    answers = warehouse.answers()
    for told in answers {
      expect (told.wanted_photos.first()?.settles else []) == skus_ruled_out(red, told.unresolved)
      expect told.wanted_photos.map(wanted => (-wanted.settles.size, wanted.shows.size)).is_sorted()
      look_alikes = told.ruled_out + told.unresolved
      for wanted in told.wanted_photos {
        expect is_safe(wanted.shows, answers)
        expect wanted.settles == skus_ruled_out(wanted.shows, told.unresolved)
        expect told.wanted_photos.count(other => other.shows == wanted.shows) == 1
        for dropped, _ in wanted.shows {
          rest = wanted.shows.filter((name, _) => name != dropped)
          expect skus_ruled_out(rest, look_alikes) != skus_ruled_out(wanted.shows, look_alikes)
            or not is_safe(rest, answers)
        }
      }
    }
  })
}

test "other bins only replace a wanted photo if it's unsafe, by one that settles as much" (
  seed: u64,
) {
  in_drawn_warehouses(seed, warehouse => {
    answers = warehouse.answers()
    for told in answers {
      var alone = copy warehouse
      alone.red_bins = [told.bin]
      for bin in warehouse.red_bins {
        if bin != told.bin { alone.state.stock.remove((bin, "red")) }
      }

      originals = alone.answers()[0].wanted_photos
      expect told.wanted_photos.size <= originals.size
      for original in originals {
        expect told.wanted_photos.has(original) == is_safe(original.shows, answers)
        expect told.wanted_photos.any(
          wanted => original.settles.all(sku => wanted.settles.has(sku))
        )
      }
    }
  })
}

fn Warehouse.all_answers(self) -> List<Answer> {
  @state.stock.all().keys().map(((bin, sku)) => answer(@state, Placement { bin, sku }, @reach))
}

test "a mark changes no third product's answer, and none at all once it's off" (seed: u64) {
  var rng = random.new(seed ^ 1)
  in_drawn_warehouses(seed, warehouse => {
    pair = rng.sample(warehouse.state.products.all().keys(), 2)
    var later = copy warehouse
    later.state.unmark(pair[0], pair[1])
    before = later.all_answers()
    later.state.mark(pair[0], pair[1])
    for at, now in later.all_answers() { expect pair.has(now.sku) or now == before[at] }
    later.state.unmark(pair[1], pair[0])
    expect later.all_answers() == before
  })
}

test "to its marked product, one that differs might as well be off the shelves" (seed: u64) {
  in_drawn_warehouses(seed, warehouse => {
    var cleared = copy warehouse
    for sku in warehouse.state.marked_with("red") {
      cleared.state.unmark("red", sku)
      if warehouse.state.stocked_product(sku).features.values().has("other") {
        for bin in warehouse.state.bins_holding(sku) { cleared.state.stock.remove((bin, sku)) }
      }
    }

    expect warehouse.answers() == cleared.answers()
  })
}
