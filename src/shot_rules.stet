// NOTES.md's rules about shots, proved from the stored rows to the advice for one product.
part of shots

// It shows just the features of these two views, which may be the same one.
spec fn is_shot_of(
  shows: Features,
  first: Text,
  second: Text,
  views: Views,
  product: Features,
) -> Bool {
  views.get(first) is some(these)
    and views.get(second) is some(those)
    and every name, _ in product { shows.has(name) == (these.has(name) or those.has(name)) }
}

// Rule 15: a photo is added that shows just what the shot does. Whatever its size and its id, and
// whatever photos other products get, it settles what it said in each bin and brings nothing back.
pub proof fn shot_settles_what_it_says(
  before: State,
  after: State,
  placement: Placement,
  reach: Centimeters,
  shot: Shot,
  taken: Photo,
) {
  require advice_for(before, placement.sku, reach) returns _
  require advice_for(before, placement.sku, reach) is :shoot(listed, _) and identical(listed, shot)
  require taken.shows == shot.shows
  require identical(after, State { ..before, photos: after.photos })
  require every photo: Photo {
    after.has_photo(placement.sku, photo)
      == (before.has_photo(placement.sku, photo) or identical(photo, taken))
  }

  require before.holds(placement.bin, placement.sku)
  require answer(before, placement, reach) returns _, answer(after, placement, reach) returns _

  spec was = answer(before, placement, reach)
  spec now = answer(after, placement, reach)
  claim brings_nothing_back(was, now)
  claim was.unresolved.size - now.unresolved.size == (shot.by_bin.get(placement.bin) else 0)

  // Those counts make up its total, and are only for its product's bins.
  claim shot.settled == shot.by_bin.values().sum()
  claim every bin, settled in shot.by_bin { before.holds(bin, placement.sku) and settled > 0 }

  choices = choices_by_bin(before, placement.sku, reach)
  made = choose(
    was.features,
    before.photos_of(placement.sku),
    unmarked_look_alikes(before, placement, reach),
  )
  choice_by_bin_is_the_pickers(before, placement, reach, was.features)
  listing_holds_in_bin(
    shot,
    was.features,
    before.views_of(placement.sku),
    choices,
    placement.bin,
    made,
    taken.shows,
  )
  safe_photo_is_added(before, after, placement, reach, taken)
}

spec fn Advice.settled(self) -> Int {
  if self is :shoot(shot, _) { shot.settled } else { 0 }
}

// A product is listed once if it has any confusions, and each of them is either settled or left.
spec fn Advice.accounts_for(self, confusions: Int) -> Bool {
  match self {
    :not_confused => confusions == 0
    :shoot(shot, left) => confusions > 0 and shot.settled + left == confusions
    :stuck(_, left) => confusions > 0 and left == confusions
  }
}

// Rule 16: the advice accounts for all of a product's confusions, and no safe shot settles more.
// `made` has the choice behind the picker's answer in each of its bins.
pub proof fn no_safe_shot_settles_more(
  state: State,
  sku: Text,
  reach: Centimeters,
  product: Features,
  made: [Choice],
) {
  require advice_for(state, sku, reach) returns _, state.photos_of(sku) returns _
  require state.products.row(sku) is some(stored) and identical(stored.features, product)
  require state.bins_holding(sku) returns _, made.size == state.bins_holding(sku).size
  require every at, bin in state.bins_holding(sku) {
    unmarked_look_alikes(state, Placement { bin, sku }, reach) returns _
      and choose(
        product,
        state.photos_of(sku),
        unmarked_look_alikes(state, Placement { bin, sku }, reach),
      ) returns _
      and identical(
        made[at],
        choose(
          product,
          state.photos_of(sku),
          unmarked_look_alikes(state, Placement { bin, sku }, reach),
        ),
      )
  }

  spec advice = advice_for(state, sku, reach)
  spec views = state.views_of(sku)
  claim advice.accounts_for(made.sum(choice => choice.unresolved.size))
  claim every first, _ in views {
    every second, _ in views {
      every shows: Features {
        if is_shot_of(shows, first, second, views, product)
            and (every choice in made { is_safe(shows, product, choice) }) {
          made.sum(choice => confusions_settled(shows, product, choice)) <= advice.settled()
        }
      }
    }
  } by {
    rival_settles_no_more(
      advice,
      product,
      views,
      choices_by_bin(state, sku, reach),
      made,
      first,
      second,
      shows,
    )
  }

  bins = state.bins_holding(sku)
  choices = choices_by_bin(state, sku, reach)
  prove every at in 0..made.size { judges_alike(choices.values()[at], made[at], product) } by {
    choice_by_bin_is_the_pickers(state, Placement { bin: bins[at], sku }, reach, product)
  }

  confusions_add_up(choices.values(), made, product)
}
