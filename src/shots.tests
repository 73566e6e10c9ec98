// Tries every shot of "red" in drawn warehouses, by adding the photo and asking for the answers.
import random
import ./drawn_warehouses { Warehouse, in_drawn_warehouses }
import ./picks { Answer }
import ./state { StoredViews }

// The names are in no order, and some begin with others.
fn with_drawn_views(seed: u64, inspect: fn(Warehouse)) {
  var rng = random.new(seed ^ 1)
  in_drawn_warehouses(seed, drawn => {
    features = drawn.state.stocked_product("red").features.keys()
    var warehouse = copy drawn, by_name = Views()
    for view in rng.sample(["a", "a_", "a0", "aa", "b", "_", "10", "9"], rng.below(9)) {
      by_name[view] = rng.sample(features, 1 + rng.below(3) / 2)
    }

    warehouse.state.views.put("red", StoredViews { by_name })
    inspect(warehouse)
  })
}

fn answers_with_photo(warehouse: Warehouse, shows: Features, bytes: Size) -> List<Answer> {
  var later = copy warehouse
  later.add_photo("new", shows, bytes)
  later.answers()
}

// What a photo of these views does when it's really added, or none if it isn't safe.
fn try_shot(warehouse: Warehouse, before: [Answer], views: [Text]) -> Shot? {
  names = views.flat_map(view => copy warehouse.state.views_of("red")[view])
  shows = warehouse.state.stocked_product("red").features.filter((name, _) => names.has(name))
  if not drawn_warehouses.is_safe(shows, before) { return none }
  var by_bin = Map<Text, Int>()
  for at, now in answers_with_photo(warehouse, shows, 1) {
    settled = before[at].unresolved.size - now.unresolved.size
    if settled != 0 { by_bin[now.bin] = settled }
  }

  Shot { views: copy views, shows, settled: by_bin.values().sum(), by_bin }
}

fn advice_by_trial(warehouse: Warehouse) -> Advice {
  before = warehouse.answers()
  confusions = before.flat_map(told => copy told.unresolved)
  if confusions.is_empty() { return :not_confused }

  // They're tried in the order that breaks ties.
  names = warehouse.state.views_of("red").keys().sorted()
  var to_try: List<List<Text>> = names.map(name => [name]), best: Shot? = none
  for at, first in names {
    for second in names[at + 1..] { to_try.push([first, second]) }
  }

  for views in to_try {
    if try_shot(warehouse, before, views) is some(shot) and shot.settled > (best?.settled else 0) {
      best = shot
    }
  }

  left = confusions.size - (best?.settled else 0)
  if best is some(shot) { return :shoot(shot, left) }
  if confusions.all(named => named.differs_on.is_empty()) { return :stuck(:no_difference, left) }
  :stuck(if names.is_empty() { :no_views } else { :no_shot }, left)
}

test "the advice is what trying every shot finds" (seed: u64) {
  set_time_limit(120s)
  with_drawn_views(seed, warehouse => {
    expect advice_for(warehouse.state, "red", warehouse.reach) == advice_by_trial(warehouse)
  })
}

test "a shot of any size settles just what it says in each bin, and brings nothing back" (
  seed: u64,
) {
  with_drawn_views(seed, warehouse => {
    :shoot(shot, left) = advice_for(warehouse.state, "red", warehouse.reach) else return
    before = warehouse.answers()
    for bytes in [1, 4] {
      after = answers_with_photo(warehouse, shot.shows, bytes)
      expect after.sum(now => now.unresolved.size) == left
      for at, was in before {
        expect was.unresolved.size - after[at].unresolved.size == (shot.by_bin.get(was.bin) else 0)
        expect after[at].unresolved.all(named => was.unresolved.has(named))
      }
    }
  })
}
