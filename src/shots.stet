// Finds the best photo of a product that can really be taken: one view, or two side by side.
import json { Json }
import ./feature_sets { FeatureSet, named_set }
import ./features { Features, Views }
import ./layout { Centimeters }
import ./other_bins { BinChoice, choices_by_bin }
import ./state { State }

// `by_bin` has how many confusions it settles in each bin, apart from those where that's none.
pub data Shot { views: List<Text>, shows: Features, settled: Int, by_bin: Map<Text, Int> }

pub type Reason = no_difference | no_views | no_shot
pub Reason is Json

// `left` counts the confusions that would remain.
pub type Advice = not_confused | shoot(Shot, left: Int) | stuck(Reason, left: Int)

pub fn advice_for(state: State, sku: Str, reach: Centimeters) -> Advice {
  choices = choices_by_bin(state, sku, reach)
  confusions = choices.values().sum(choice => choice.unresolved.size)
  if confusions == 0 { return :not_confused }
  views = state.views_of(sku)
  if best_shot(state.stocked_product(sku).features, views, choices) is some(shot) {
    return :shoot(shot, left: confusions - shot.settled)
  }

  has_difference = choices.any((_, choice) => choice.unresolved.any(differing => differing != 0))
  :stuck(reason_for(has_difference, not views.is_empty()), left: confusions)
}

table reason_for(has_difference: Bool, has_views: Bool) -> Reason {
  false | _     => :no_difference
  true  | false => :no_views
  true  | true  => :no_shot
}

fn best_shot(product: Features, views: Views, choices: Map<Text, BinChoice>) -> Shot? {
  safe = pairs_of(views, product)
    .filter(pair => choices.all((_, choice) => choice.is_safe_from(pair.shown)))
  best = try safe.min_by(pair => {
    (
      -count_settled(pair.shown, choices),
      pair.first != pair.second,
      pair.first[..],
      pair.second[..],
    )
  })

  settled = count_settled(best.shown, choices)
  if settled == 0 { return none }
  Shot {
    views: if best.first == best.second { [best.first] } else { [best.first, best.second] },
    shows: product.filter((name, _) => views[best.first].has(name) or views[best.second].has(name)),
    settled,
    by_bin: settled_by_bin(best.shown, choices),
  }
}

// Two views in order of name. A view by itself is paired with itself.
data Pair { first: Text, second: Text, shown: FeatureSet }

fn pairs_of(views: Views, product: Features) -> List<Pair> {
  sets = views.map((view, names) => (copy view, named_set(names, product)))
  sets.flat_map(((first, in_first)) => {
    sets.filter_map(((second, in_second)) => {
      if first <= second { Pair { first, second, shown: in_first | in_second } } else { none }
    })
  })
}

fn count_settled(shown: FeatureSet, choices: Map<Text, BinChoice>) -> Int {
  var settled = 0
  for _, choice in choices { settled += choice.settled_by(shown) }
  settled
}

fn settled_by_bin(shown: FeatureSet, choices: Map<Text, BinChoice>) -> Map<Text, Int> {
  var by_bin = Map<Text, Int>()
  for bin, choice in choices {
    settled = choice.settled_by(shown)
    if settled > 0 { by_bin[bin] = settled }
  }

  by_bin
}
