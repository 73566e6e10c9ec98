// The stored data. state_rules.stet has the rules that every change to it follows.
part state_rules, stored_marks, upgrades

import server/attachments
import server/saved_state { Tx }
import server/store
import ./choice { Photo }
import ./features { Features, Views, are_views_of, one_spelling }
import ./layout { Position }

// `id` tells it from any other that has had its SKU. It's empty if an earlier release added it.
pub data Product { name: Text, features: Features, id: Text = "" }

pub const max_photos_per_product = 100

pub data StoredPhoto { file: attachments.File, media_type: Text, shows: Features }

pub fn StoredPhoto.photo(self, id: Str) -> Photo {
  Photo { id, bytes: @file.blob.size, shows: @shows }
}

// These are kept apart from the product, which is read for every neighbor in an answer.
pub data StoredViews { by_name: Views }

pub data BinIndexes { along: store.Index<(Text, Int)> }

BinIndexes is store.Indexes<Text, Position> {
  fn add_keys(edit self, _bin: Text, position: Position) {
    @along.add((position.aisle, position.along_cm))
  }
}

// Says that a bin holds some of a product. How much makes no difference to a photo.
pub data Stocked {}

pub data StockIndexes { sku: store.Index<Text> }

StockIndexes is store.Indexes<(Text, Text), Stocked> {
  fn add_keys(edit self, key: (Text, Text), _stocked: Stocked) { @sku.add(key.1) }
}

pub type State {
  pub products: store.Table<Text, Product> = store.Table(),  // by SKU
  pub photos: store.Table<(Text, Text), StoredPhoto> = store.Table(),  // by SKU and id
  pub bins: store.Table<Text, Position, store.InMemory, BinIndexes> = store.Table(),  // by name
  // by bin and SKU
  pub stock: store.Table<(Text, Text), Stocked, store.InMemory, StockIndexes> = store.Table(),
  // Pictures that have just arrived and aren't photos yet, by their requests' audit ids.
  pub unclaimed_files: store.Table<Text, attachments.File> = store.Table(),
  pub views: store.Table<Text, StoredViews> = store.Table(),  // by SKU
  // by both SKUs, with the lesser first
  pub marks: store.Table<(Text, Text), Mark, store.InMemory, MarkIndexes> = store.Table(),
}

pub State is store.Tables

pub const database = saved_state.Database<State>.new()

pub fn State.stocked_product(self, sku: Str) -> Product {
  @products.get(sku) else panic("a product in stock is never deleted")
}

pub fn State.position_of(self, bin: Str) -> Position {
  @bins.get(bin) else panic("a bin that the tables refer to is never deleted")
}

pub fn State.views_of(self, sku: Str) -> Views { @views.get(sku)?.by_name else Views() }

pub spec fn State.has_photo(self, sku: Str, photo: Photo) -> Bool {
  @photos.row((sku, photo.id)) is some(stored)
    and photo.bytes == stored.file.blob.size
    and identical(photo.shows, stored.shows)
}

pub fn State.photos_of(self, sku: Str) -> List<Photo> {
  // It has all of the product's photos, and no other's.
  claim every photo in result { @has_photo(sku, photo) }
  claim every photo: Photo {
    if @has_photo(sku, photo) {
      any listed in result { identical(listed, photo) }
    }
  }

  @photos.all().under(sku).to_list().map((((_, id), stored)) => stored.photo(id))
}

pub spec fn State.holds(self, bin: Str, sku: Str) -> Bool { @stock.row((bin, sku)) is not none }

pub fn State.skus_in(self, bin: Str) -> List<Text> {
  claim every sku: Text { result.has(sku) == @holds(bin, sku) }

  @stock.all().under(bin).keys().map(((_, sku)) => copy sku)
}

pub fn State.bins_holding(self, sku: Str) -> List<Text> {
  claim every bin: Text { result.has(bin) == @holds(bin, sku) }
  claim result.all_distinct(bin => bin)

  @stock.all_with_key(it => it.sku, sku).keys().map(((bin, _)) => copy bin)
}
