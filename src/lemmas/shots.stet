// Terms and lemmas for the proofs in shot_rules.stet.
part of shots

spec fn is_pair_of(pair: Pair, views: Views, product: Features) -> Bool {
  views.has(pair.first) and views.has(pair.second) and every shows: Features {
    if is_shot_of(shows, pair.first, pair.second, views, product) {
      is_shown_set(pair.shown, shows, product)
    }
  }
}

spec fn has_pair(pairs: [Pair], first: Text, second: Text) -> Bool {
  first > second or any pair in pairs { pair.first == first and pair.second == second }
}

proof fn sets_make_a_pair(
  pair: Pair,
  first: FeatureSet,
  second: FeatureSet,
  views: Views,
  product: Features,
) {
  require views.get(pair.first) is some(these) and is_named_set(first, these, product)
  require views.get(pair.second) is some(those) and is_named_set(second, those, product)
  require pair.shown == (first | second)
  claim is_pair_of(pair, views, product)
}

spec fn total_settled(shown: FeatureSet, choices: Map<Text, BinChoice>) -> Int {
  choices.values().sum(told => told.settled_by(shown))
}

// It's of the views that it names, is safe in every bin, and settles what it says in each.
spec fn is_as_listed(
  shot: Shot,
  product: Features,
  views: Views,
  choices: Map<Text, BinChoice>,
) -> Bool {
  1 <= shot.views.size <= 2
    and is_shot_of(shot.shows, shot.views[0], shot.views[shot.views.size - 1], views, product)
    and is_true_of(shot.shows, product)
    and shot.settled > 0
    and shot.settled == shot.by_bin.values().sum()
    and (every bin, settled in shot.by_bin { choices.has(bin) and settled > 0 })
    and any shown: FeatureSet {
      is_shown_set(shown, shot.shows, product) and every bin, told in choices {
        told.is_safe_from(shown) and (shot.by_bin.get(bin) else 0) == told.settled_by(shown)
      }
    }
}

// No safe shot settles more than this.
spec fn is_unbeaten(
  settled: Int,
  product: Features,
  views: Views,
  choices: Map<Text, BinChoice>,
) -> Bool {
  opaque
  every first, _ in views {
    every second, _ in views {
      if first <= second {
        any pair: Pair {
          pair.first == first
            and pair.second == second
            and is_pair_of(pair, views, product)
            and (total_settled(pair.shown, choices) <= settled
              or any _, told in choices { not told.is_safe_from(pair.shown) })
        }
      }
    }
  }
}

spec fn is_advice(
  advice: Advice,
  product: Features,
  views: Views,
  choices: Map<Text, BinChoice>,
) -> Bool {
  advice.accounts_for(choices.values().sum(told => told.unresolved.size))
    and (advice is :not_confused or is_unbeaten(advice.settled(), product, views, choices))
    and if advice is :shoot(shot, _) { is_as_listed(shot, product, views, choices) } else { true }
}

// Staff may note the shot's features in any order.
proof fn listing_holds_in_bin(
  shot: Shot,
  product: Features,
  views: Views,
  choices: Map<Text, BinChoice>,
  bin: Text,
  made: Choice,
  noted: Features,
) {
  require is_as_listed(shot, product, views, choices), noted == shot.shows
  require choices.get(bin) is some(told) and judges_alike(told, made, product)

  claim is_true_of(noted, product) and is_safe(noted, product, made)
  claim confusions_settled(noted, product, made) == (shot.by_bin.get(bin) else 0)

  prove every shown: FeatureSet {
    is_shown_set(shown, shot.shows, product) == is_shown_set(shown, noted, product)
  }
}

spec fn all_judge_alike(told: [BinChoice], made: [Choice], product: Features) -> Bool {
  told.size == made.size and every at in 0..made.size { judges_alike(told[at], made[at], product) }
}

proof fn confusions_add_up(told: [BinChoice], made: [Choice], product: Features) {
  require all_judge_alike(told, made, product)
  claim told.sum(each => each.unresolved.size) == made.sum(choice => choice.unresolved.size)

  if made.size > 0 {
    last = made.size - 1
    confusions_add_up(told[..last], made[..last], product)
  }
}

proof fn settled_adds_up(
  told: [BinChoice],
  made: [Choice],
  product: Features,
  shown: FeatureSet,
  shows: Features,
) {
  require all_judge_alike(told, made, product), is_shown_set(shown, shows, product)
  claim told.sum(each => each.settled_by(shown))
    == made.sum(choice => confusions_settled(shows, product, choice))
  claim every at in 0..made.size {
    told[at].is_safe_from(shown) == is_safe(shows, product, made[at])
  }

  if made.size > 0 {
    last = made.size - 1
    unfold judges_alike(told[last], made[last], product)
    settled_adds_up(told[..last], made[..last], product, shown, shows)
  }
}

proof fn rival_settles_no_more(
  advice: Advice,
  product: Features,
  views: Views,
  choices: Map<Text, BinChoice>,
  made: [Choice],
  first: Text,
  second: Text,
  shows: Features,
) {
  require is_advice(advice, product, views, choices),
    all_judge_alike(choices.values(), made, product)
  require is_shot_of(shows, first, second, views, product)
  require every choice in made { is_safe(shows, product, choice) }

  claim made.sum(choice => confusions_settled(shows, product, choice)) <= advice.settled()

  // With no confusions, there are none to settle.
  if advice is :not_confused { return }

  unfold is_unbeaten(advice.settled(), product, views, choices)
  prove is_shot_of(shows, second, first, views, product)
  prove every shown: FeatureSet {
    if is_shown_set(shown, shows, product) {
      total_settled(shown, choices)
          == made.sum(choice => confusions_settled(shows, product, choice))
        and every _, told in choices { told.is_safe_from(shown) }
    }
  } by {
    settled_adds_up(choices.values(), made, product, shown, shows)
  }
}
