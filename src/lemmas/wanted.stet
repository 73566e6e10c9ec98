// Lemmas which show that a wanted photo rules out more than the present one.
part of wanted

proof fn beats_present_photo(
  product: Features,
  look_alikes: [Neighbor],
  choice: Choice,
  wanted: WantedPhoto,
  shown: Features,
) {
  require identical(
    choice.ruled_out,
    look_alikes.filter(neighbor => is_ruled_out(choice.photo, product, neighbor)),
  )
  require identical(
    choice.unresolved,
    look_alikes.filter(neighbor => not is_ruled_out(choice.photo, product, neighbor)),
  )
  require is_worth_taking(wanted, product, choice), is_true_of(wanted.shows, shown)

  spec ruled_out = look_alikes.filter(neighbor => shows_difference(shown, product, neighbor))
  claim look_alikes.count(neighbor => shows_difference(shown, product, neighbor))
    > choice.ruled_out.size
  claim every sku in wanted.settles {
    any neighbor in ruled_out { neighbor.sku == sku }
  }

  claim every neighbor in choice.ruled_out { ruled_out.has(neighbor) }

  prove every neighbor in look_alikes {
    if shows_difference(wanted.shows, product, neighbor) {
      shows_difference(shown, product, neighbor)
    }
  }

  prove any neighbor in choice.unresolved {
    neighbor.sku == wanted.settles[0] and shows_difference(shown, product, neighbor)
  }

  counts_more(
    look_alikes,
    neighbor => is_ruled_out(choice.photo, product, neighbor),
    neighbor => shows_difference(shown, product, neighbor),
  )
}

proof fn counts_more<T: Exact>(items: [T], strict: fn(T) -> Bool, loose: fn(T) -> Bool) {
  require every item in items { loose(item) or not strict(item) }
  require any item in items { loose(item) and not strict(item) }
  claim items.count(loose) > items.count(strict)
}
