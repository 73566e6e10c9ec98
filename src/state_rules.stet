// The rules that every change to the stored data follows. Each is checked at every write, and no
// route can break one.
part of state

pub State is saved_state.Stored {
  keeps_files = true

  fn rules(before: State, after: State, edit tx: Tx) {
    kept_ids = tx.keeps_rule("a product keeps its id until it's deleted", keeps_ids(before, after))
    proved require kept_ids

    kept_photos = tx.keeps_rule("every photo has its product", keeps_photos_owned(before, after))
    proved require kept_photos

    kept_pictures =
      tx.keeps_rule("a photo's picture is never replaced", keeps_pictures(before, after))
    proved require kept_pictures

    kept_stock =
      tx.keeps_rule("all stock has its product and its bin", keeps_stock_known(before, after))
    proved require kept_stock

    kept_views = tx.keeps_rule(
      "every view has some of its product's features, and no others",
      keeps_views_fitting(before, after),
    )
    proved require kept_views

    kept_marks =
      tx.keeps_rule("every mark has its two products, in order", keeps_marks_paired(before, after))
    proved require kept_marks
  }
}

fn keeps_ids(before: State, after: State) -> Bool {
  after.products.all_changes(before.products, (_, old_product, new_product) => {
    match (old_product, new_product) {
      (some(was), some(now)) => now.id == was.id
      else => true
    }
  })
}

fn keeps_photos_owned(before: State, after: State) -> Bool {
  State { products, photos, .. } = after
  photos_are_known = photos.all_changes(before.photos, ((sku, _), _, photo) => {
    photo is none or products.has(sku)
  })

  keeps_pictured_products = products.all_changes(before.products, (sku, _, product) => {
    product is not none or photos.count_under(sku) == 0
  })

  photos_are_known and keeps_pictured_products
}

fn keeps_pictures(before: State, after: State) -> Bool {
  after.photos.all_changes(before.photos, (_, old_photo, new_photo) => {
    match (old_photo, new_photo) {
      (some(was), some(now)) => now.file == was.file and now.media_type == was.media_type
      else => true
    }
  })
}

fn keeps_stock_known(before: State, after: State) -> Bool {
  State { products, bins, stock, .. } = after
  stock_is_known = stock.all_changes(before.stock, ((bin, sku), _, stocked) => {
    stocked is none or (bins.has(bin) and products.has(sku))
  })

  keeps_stocked_bins = bins.all_changes(before.bins, (bin, _, position) => {
    position is not none or stock.count_under(bin) == 0
  })

  keeps_stocked_products = products.all_changes(before.products, (sku, _, product) => {
    product is not none or stock.count_by(it => it.sku, sku) == 0
  })

  stock_is_known and keeps_stocked_bins and keeps_stocked_products
}

fn keeps_views_fitting(before: State, after: State) -> Bool {
  after.views.all_changes(before.views, (sku, _, _) => after.has_fitting_views(sku))
    and after.products.all_changes(before.products, (sku, _, _) => after.has_fitting_views(sku))
}

fn State.has_fitting_views(self, sku: Str) -> Bool {
  stored = @views.get(sku) else return true
  @products.get(sku) is some(product) and are_views_of(stored.by_name, product.features)
}

fn keeps_marks_paired(before: State, after: State) -> Bool {
  State { products, marks, .. } = after
  marks_are_known = marks.all_changes(before.marks, ((first, second), _, mark) => {
    mark is none or (first < second and products.has(first) and products.has(second))
  })

  keeps_marked_products = products.all_changes(before.products, (sku, _, product) => {
    product is not none or after.count_marks(sku) == 0
  })

  marks_are_known and keeps_marked_products
}
