import ./drawn_warehouses { in_drawn_warehouses }
import ./picks { Answer, LookAlike }

fn crowd_of(listed: [LookAlike], product: Features) -> Crowd {
  listed.map(named => shown_set(product.filter((name, _) => named.differs_on.has(name)), product))
}

fn BinChoice.matches(self, told: Answer) -> Bool {
  (told.photo?.shows else Features()) == @present
    and crowd_of(told.ruled_out, told.features).sorted() == @ruled_out.sorted()
    and crowd_of(told.unresolved, told.features).sorted() == @unresolved.sorted()
}

test "the other bins are just as their own pickers are told" (seed: u64) {
  in_drawn_warehouses(seed, warehouse => {
    answers = warehouse.answers()
    for asking in answers {
      placement = Placement { bin: asking.bin, sku: asking.sku }
      others = other_bins_of(warehouse.state, placement, warehouse.reach)
      expected = answers.filter(told => told.bin != asking.bin and told.photo is not none)
      expect expected.all(told => others.any(other => other.matches(told)))
      expect others.all(other => expected.any(told => other.matches(told)))
    }
  })
}

test "the choice in each of a product's bins is just as its picker is told" (seed: u64) {
  in_drawn_warehouses(seed, warehouse => {
    choices = choices_by_bin(warehouse.state, "red", warehouse.reach)
    expect choices.keys() == warehouse.red_bins
    expect warehouse.answers().all(told => choices[told.bin].matches(told))
  })
}

test "each of a product's 32 features has a bit of its own" {
  product = Map.of_pairs(List.filled_by(32, at => ("f{at}", copy "red")))
  sets = product.keys().map(only => shown_set(product.filter((name, _) => name == only), product))
  expect sets == List.filled_by(32, at => u32(1) << at)
}

test "a photo is safe if it keeps all that's ruled out, or would lose" {
  other = BinChoice { present: Features(), ruled_out: [1, 2], unresolved: [4, 8] }
  expect [0, 1, 4, 1 | 2, 1 | 2 | 4].all(shown => other.is_safe_from(u32(shown)))
  expect [1 | 4, 4 | 8, 1 | 4 | 8].all(shown => not other.is_safe_from(u32(shown)))
}
