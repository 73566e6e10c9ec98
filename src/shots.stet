// Finds the best photo of a product that can really be taken: one view, or two side by side.
part shot_rules, lemmas/shots

import json { Json }
import ./bin_choices { BinChoice, choice_by_bin_is_the_pickers, choices_by_bin, judges_alike }
import ./choice { Choice, Photo, choose, confusions_settled, is_safe }
import ./feature_sets { FeatureSet, is_named_set, is_shown_set, named_set }
import ./features { Features, Views, is_true_of }
import ./layout { Centimeters }
import ./picks { answer, brings_nothing_back, safe_photo_is_added }
import ./shelves { Placement, unmarked_look_alikes }
import ./state { State }

// `by_bin` has how many confusions it settles in each bin, apart from those where that's none.
pub data Shot { views: List<Text>, shows: Features, settled: Int, by_bin: Map<Text, Int> }

pub type Reason = no_difference | no_views | no_shot
pub Reason is Json

// `left` counts the confusions that would remain.
pub type Advice = not_confused | shoot(Shot, left: Int) | stuck(Reason, left: Int)

pub fn advice_for(state: State, sku: Str, reach: Centimeters) -> Advice {
  claim choices_by_bin(state, sku, reach) returns _
    and state.products.row(sku) is some(stored)
    and is_advice(result, stored.features, state.views_of(sku), choices_by_bin(state, sku, reach))

  choices = choices_by_bin(state, sku, reach)
  confusions = choices.values().sum(choice => choice.unresolved.size)
  if confusions == 0 { return :not_confused }
  views = state.views_of(sku)
  if best_shot(state.stocked_product(sku).features, views, choices) is some(shot) {
    return :shoot(shot, left: confusions - shot.settled)
  }

  has_difference = choices.any((_, choice) => choice.unresolved.any(differing => differing != 0))
  :stuck(reason_for(has_difference, not views.is_empty()), left: confusions)
}

table reason_for(has_difference: Bool, has_views: Bool) -> Reason {
  false | _     => :no_difference
  true  | false => :no_views
  true  | true  => :no_shot
}

fn best_shot(product: Features, views: Views, choices: Map<Text, BinChoice>) -> Shot? {
  claim if result is some(shot) { is_as_listed(shot, product, views, choices) }
  claim is_unbeaten(result?.settled else 0, product, views, choices)

  safe = pairs_of(views, product)
    .filter(pair => choices.all((_, choice) => choice.is_safe_from(pair.shown)))
  best = try safe.min_by(pair => {
    (
      -count_settled(pair.shown, choices),
      pair.first != pair.second,
      pair.first[..],
      pair.second[..],
    )
  })

  settled = count_settled(best.shown, choices)
  if settled == 0 { return none }
  Shot {
    views: if best.first == best.second { [best.first] } else { [best.first, best.second] },
    shows: product.filter((name, _) => views[best.first].has(name) or views[best.second].has(name)),
    settled,
    by_bin: settled_by_bin(best.shown, choices),
  }
}

// Two views in order of name. A view by itself is paired with itself.
data Pair { first: Text, second: Text, shown: FeatureSet }

fn pairs_of(views: Views, product: Features) -> List<Pair> {
  claim every pair in result { is_pair_of(pair, views, product) }
  claim every first, _ in views {
    every second, _ in views { has_pair(result, first, second) }
  }

  var sets = Map<Text, FeatureSet>()
  for view, names in views { sets[view] = named_set(names, product) }
  var pairs = List<Pair>()
  for first, in_first in sets {
    invariant every each in pairs { is_pair_of(each, views, product) }
    invariant every done, _ in sets {
      _rest.has(done) or every second, _ in sets { has_pair(pairs, done, second) }
    }

    spec earlier = pairs
    for second, in_second in sets {
      invariant every each in pairs { is_pair_of(each, views, product) }
      invariant every each in earlier { pairs.has(each) }
      invariant every done, _ in sets { _rest.has(done) or has_pair(pairs, first, done) }

      pair = Pair { first, second, shown: in_first | in_second }
      proof sets_make_a_pair(pair, in_first, in_second, views, product)
      if first <= second { pairs.push(pair) }
    }
  }

  pairs
}

fn count_settled(shown: FeatureSet, choices: Map<Text, BinChoice>) -> Int {
  claim result == total_settled(shown, choices)

  var settled = 0
  for _, choice in choices { settled += choice.settled_by(shown) }
  settled
}

fn settled_by_bin(shown: FeatureSet, choices: Map<Text, BinChoice>) -> Map<Text, Int> {
  claim every bin, told in choices { (result.get(bin) else 0) == told.settled_by(shown) }
  claim every bin, settled in result { choices.has(bin) and settled > 0 }
  claim result.values().sum() == total_settled(shown, choices)

  var by_bin = Map<Text, Int>()
  for bin, choice in choices {
    settled = choice.settled_by(shown)
    if settled > 0 { by_bin[bin] = settled }
  }

  by_bin
}
