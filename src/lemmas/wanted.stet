// Lemmas which show that a wanted photo rules out more than the present one, and that the first
// settles all that any could.
part of wanted

pub proof fn beats_present_photo(
  product: Features,
  look_alikes: [Neighbor],
  choice: Choice,
  wanted: WantedPhoto,
  shown: Features,
) {
  require identical(
    choice.ruled_out,
    look_alikes.filter(neighbor => is_ruled_out(choice.photo, product, neighbor)),
  )
  require identical(
    choice.unresolved,
    look_alikes.filter(neighbor => not is_ruled_out(choice.photo, product, neighbor)),
  )
  require is_worth_taking(wanted, product, choice), is_true_of(wanted.shows, shown)

  spec ruled_out = look_alikes.filter(neighbor => shows_difference(shown, product, neighbor))
  claim look_alikes.count(neighbor => shows_difference(shown, product, neighbor))
    > choice.ruled_out.size
  claim every sku in wanted.settles {
    any neighbor in ruled_out { neighbor.sku == sku }
  }

  claim every neighbor in choice.ruled_out { ruled_out.has(neighbor) }

  prove every neighbor in look_alikes {
    if shows_difference(wanted.shows, product, neighbor) {
      shows_difference(shown, product, neighbor)
    }
  }

  prove any neighbor in choice.unresolved {
    neighbor.sku == wanted.settles[0] and shows_difference(shown, product, neighbor)
  }

  counts_more(
    look_alikes,
    neighbor => is_ruled_out(choice.photo, product, neighbor),
    neighbor => shows_difference(shown, product, neighbor),
  )
}

pub proof fn first_settles_all(product: Features, choice: Choice, others: [BinChoice]) {
  require every neighbor in choice.ruled_out {
    choice.photo is some(photo) and shows_difference(photo.shows, product, neighbor)
  }

  require wanted_photos(product, choice, others) returns _, has_each_once(choice.unresolved)
  require choice.unresolved.any(neighbor => some_photo_could_settle(product, neighbor))

  spec photos = wanted_photos(product, choice, others)
  claim photos.size > 0 and settles_all_it_could(photos[0].settles, product, choice)

  if photos.first_where(photo => settles_all_it_could(photo.settles, product, choice))
      is some(complete) {
    longest_list_is_complete(photos[0], complete.settles, product, choice)
  }
}

proof fn longest_list_is_complete(
  first: WantedPhoto,
  complete: [Text],
  product: Features,
  choice: Choice,
) {
  require has_each_once(choice.unresolved), settles_all_it_could(complete, product, choice)
  require lists_what_it_settles(first, product, choice), first.settles.size >= complete.size
  claim settles_all_it_could(first.settles, product, choice)

  unfold lists_what_it_settles(first, product, choice)
  differing = choice.unresolved.filter(neighbor => some_photo_could_settle(product, neighbor))
  pigeonhole(differing, neighbor => neighbor.sku, complete)
}

proof fn counts_more<T: Exact>(items: [T], strict: fn(T) -> Bool, loose: fn(T) -> Bool) {
  require every item in items { loose(item) or not strict(item) }
  require any item in items { loose(item) and not strict(item) }
  claim items.count(loose) > items.count(strict)
}
