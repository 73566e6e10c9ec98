// The stored data, and the rules that every change to it follows.
part upgrades

import server/attachments
import server/saved_state { Tx }
import server/store
import ./choice { Photo }
import ./features { Features, Views, are_views_of, one_spelling }
import ./layout { Position }

// What a label says: a product's SKU, or the name of a bin or an aisle. It's safe in a URL's path.
pub type Code = Text
  where is_code(it),
    "must be 1 to 64 letters, digits, dots, hyphens or underscores, with no dot first"

fn is_code(text: Str) -> Bool {
  1 <= text.size <= 64
    and not text.starts_with(".")
    and text.bytes.all(byte => byte.is_letter() or byte.is_digit() or byte is '.' | '-' | '_')
}

// `id` tells it from any other that has had its SKU. It's empty if an earlier release added it.
pub data Product { name: Text, features: Features, id: Text = "" }

pub const max_photos_per_product = 100

pub data StoredPhoto { file: attachments.File, media_type: Text, shows: Features }

pub fn StoredPhoto.photo(self, id: Str) -> Photo {
  Photo { id, bytes: @file.blob.size, shows: @shows }
}

// These are kept apart from the product, which is read for every neighbor in an answer.
pub data StoredViews { by_name: Views }

pub data BinIndexes { along: store.Index<(Text, Int)> }

BinIndexes is store.Indexes<Text, Position> {
  fn add_keys(edit self, _bin: Text, position: Position) {
    @along.add((position.aisle, position.along_cm))
  }
}

// Says that a bin holds some of a product. How much makes no difference to a photo.
pub data Stocked {}

pub data StockIndexes { sku: store.Index<Text> }

StockIndexes is store.Indexes<(Text, Text), Stocked> {
  fn add_keys(edit self, key: (Text, Text), _stocked: Stocked) { @sku.add(key.1) }
}

// Says that staff have marked two products as unlike.
pub data Mark {}

pub data MarkIndexes { second: store.Index<Text> }

MarkIndexes is store.Indexes<(Text, Text), Mark> {
  fn add_keys(edit self, key: (Text, Text), _mark: Mark) { @second.add(key.1) }
}

pub type State {
  pub products: store.Table<Text, Product> = store.Table(),  // by SKU
  pub photos: store.Table<(Text, Text), StoredPhoto> = store.Table(),  // by SKU and id
  pub bins: store.Table<Text, Position, store.InMemory, BinIndexes> = store.Table(),  // by name
  // by bin and SKU
  pub stock: store.Table<(Text, Text), Stocked, store.InMemory, StockIndexes> = store.Table(),
  // Pictures that have just arrived and aren't photos yet, by their requests' audit ids.
  pub unclaimed_files: store.Table<Text, attachments.File> = store.Table(),
  pub views: store.Table<Text, StoredViews> = store.Table(),  // by SKU
  // by both SKUs, with the lesser first
  pub marks: store.Table<(Text, Text), Mark, store.InMemory, MarkIndexes> = store.Table(),
}

pub State is store.Tables

pub const database = saved_state.Database<State>.new()

pub fn State.stocked_product(self, sku: Str) -> Product {
  @products.get(sku) else panic("a product in stock is never deleted")
}

pub fn State.position_of(self, bin: Str) -> Position {
  @bins.get(bin) else panic("a bin that the tables refer to is never deleted")
}

pub fn State.views_of(self, sku: Str) -> Views { @views.get(sku)?.by_name else Views() }

pub spec fn State.has_photo(self, sku: Str, photo: Photo) -> Bool {
  @photos.row((sku, photo.id)) is some(stored)
    and photo.bytes == stored.file.blob.size
    and identical(photo.shows, stored.shows)
}

pub fn State.photos_of(self, sku: Str) -> List<Photo> {
  // It has all of the product's photos, and no other's.
  claim every photo in result { @has_photo(sku, photo) }
  claim every photo: Photo {
    if @has_photo(sku, photo) {
      any listed in result { identical(listed, photo) }
    }
  }

  @photos.all().under(sku).to_list().map((((_, id), stored)) => stored.photo(id))
}

pub spec fn State.holds(self, bin: Str, sku: Str) -> Bool { @stock.row((bin, sku)) is not none }

pub fn State.skus_in(self, bin: Str) -> List<Text> {
  claim every sku: Text { result.has(sku) == @holds(bin, sku) }

  @stock.all().under(bin).keys().map(((_, sku)) => copy sku)
}

pub fn State.bins_holding(self, sku: Str) -> List<Text> {
  claim every bin: Text { result.has(bin) == @holds(bin, sku) }
  claim result.all_distinct(bin => bin)

  @stock.all_with_key(it => it.sku, sku).keys().map(((bin, _)) => copy bin)
}

pub spec fn State.has_mark(self, sku: Str, other: Str) -> Bool {
  @marks.row((sku, other)) is not none or @marks.row((other, sku)) is not none
}

fn mark_key(sku: Str, other: Str) -> (Text, Text) {
  if sku < other { (sku, other) } else { (other, sku) }
}

pub fn State.is_marked(self, sku: Str, other: Str) -> Bool { @marks.has(mark_key(sku, other)) }

pub fn State.mark(edit self, sku: Str, other: Str) { @marks.put(mark_key(sku, other), Mark {}) }

pub fn State.unmark(edit self, sku: Str, other: Str) { @marks.remove(mark_key(sku, other)) }

// In order of their bytes.
pub fn State.marked_with(self, sku: Str) -> List<Text> {
  @marked_with_lesser(sku) + @marked_with_greater(sku)
}

fn State.marked_with_lesser(self, sku: Str) -> List<Text> {
  claim every other: Text { result.has(other) == (@marks.row((other, sku)) is not none) }
  claim result.strictly_sorted((a, b) => a < b)

  @marks.all_with_key(it => it.second, sku).keys().map(((other, _)) => copy other)
}

fn State.marked_with_greater(self, sku: Str) -> List<Text> {
  claim every other: Text { result.has(other) == (@marks.row((sku, other)) is not none) }
  claim result.strictly_sorted((a, b) => a < b)

  @marks.all().under(sku).keys().map(((_, other)) => copy other)
}

pub spec fn has_same_marks(before: State, after: State, sku: Str) -> Bool {
  every key: (Text, Text) {
    if key.0 == sku or key.1 == sku { before.marks.row(key) == after.marks.row(key) }
  }
}

pub proof fn same_marks_are_listed_alike(before: State, after: State, sku: Text) {
  require has_same_marks(before, after, sku)
  require before.marked_with(sku) returns _, after.marked_with(sku) returns _

  claim identical(before.marked_with(sku), after.marked_with(sku))

  same_members_sorted(
    before.marked_with_lesser(sku),
    after.marked_with_lesser(sku),
    (a, b) => a < b,
  )
  same_members_sorted(
    before.marked_with_greater(sku),
    after.marked_with_greater(sku),
    (a, b) => a < b,
  )
}

pub fn State.count_marks(self, sku: Str) -> Int {
  @marks.count_under(sku) + @marks.count_by(it => it.second, sku)
}

pub fn State.remove_marks_of(edit self, sku: Str) {
  // It removes all of this product's marks, and no other.
  claim every key: (Text, Text) {
    @marks.row(key) == if key.0 == sku or key.1 == sku { none } else { (old @marks).row(key) }
  }

  claim @count_marks(sku) == 0

  keys = @marks.all_with_key(it => it.second, sku).keys()
  for at, key in keys {
    invariant every each: (Text, Text) {
      @marks.row(each) == if keys[..at].has(each) { none } else { (old @marks).row(each) }
    }

    @marks.remove(key)
  }

  _ = @marks.remove_range(:under(sku))
  prove every key: (Text, Text) { @marks.rows_with(it => it.second, sku).get(key) is none }
}

fn State.has_fitting_views(self, sku: Str) -> Bool {
  stored = @views.get(sku) else return true
  @products.get(sku) is some(product) and are_views_of(stored.by_name, product.features)
}

pub State is saved_state.Stored {
  keeps_files = true

  fn rules(before: State, after: State, edit tx: Tx) {
    State { products, photos, bins, stock, views, marks, .. } = after

    ids_are_fixed = products.all_changes(before.products, (_, old_product, new_product) => {
      match (old_product, new_product) {
        (some(was), some(now)) => now.id == was.id
        else => true
      }
    })

    kept_ids = tx.keeps_rule("a product keeps its id until it's deleted", ids_are_fixed)
    proved require kept_ids

    photos_are_known = photos.all_changes(before.photos, ((sku, _), _, photo) => {
      photo is none or products.has(sku)
    })

    keeps_pictured_products = products.all_changes(before.products, (sku, _, product) => {
      product is not none or photos.count_under(sku) == 0
    })

    kept_photos =
      tx.keeps_rule("every photo has its product", photos_are_known and keeps_pictured_products)
    proved require kept_photos

    pictures_are_fixed = photos.all_changes(before.photos, (_, old_photo, new_photo) => {
      match (old_photo, new_photo) {
        (some(was), some(now)) => now.file == was.file and now.media_type == was.media_type
        else => true
      }
    })

    kept_pictures = tx.keeps_rule("a photo's picture is never replaced", pictures_are_fixed)
    proved require kept_pictures

    stock_is_known = stock.all_changes(before.stock, ((bin, sku), _, stocked) => {
      stocked is none or (bins.has(bin) and products.has(sku))
    })

    keeps_stocked_bins = bins.all_changes(before.bins, (bin, _, position) => {
      position is not none or stock.count_under(bin) == 0
    })

    keeps_stocked_products = products.all_changes(before.products, (sku, _, product) => {
      product is not none or stock.count_by(it => it.sku, sku) == 0
    })

    kept_stock = tx.keeps_rule(
      "all stock has its product and its bin",
      stock_is_known and keeps_stocked_bins and keeps_stocked_products,
    )
    proved require kept_stock

    views_are_known = views.all_changes(before.views, (sku, _, _) => after.has_fitting_views(sku))
    keeps_viewed_features =
      products.all_changes(before.products, (sku, _, _) => after.has_fitting_views(sku))
    kept_views = tx.keeps_rule(
      "every view has some of its product's features, and no others",
      views_are_known and keeps_viewed_features,
    )
    proved require kept_views

    marks_are_known = marks.all_changes(before.marks, ((first, second), _, mark) => {
      mark is none or (first < second and products.has(first) and products.has(second))
    })

    keeps_marked_products = products.all_changes(before.products, (sku, _, product) => {
      product is not none or after.count_marks(sku) == 0
    })

    kept_marks = tx.keeps_rule(
      "every mark has its two products, in order",
      marks_are_known and keeps_marked_products,
    )
    proved require kept_marks
  }
}
