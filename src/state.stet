// The stored data, and the rules that every change to it follows.
import server/attachments
import server/saved_state { Tx }
import server/store
import ./choice { Photo }
import ./features { Features }
import ./layout { Position }

// What a label says: a product's SKU, or the name of a bin or an aisle. It's safe in a URL's path.
pub type Code = Text
  where is_code(it),
    "must be 1 to 64 letters, digits, dots, hyphens or underscores, with no dot first"

fn is_code(text: Str) -> Bool {
  1 <= text.size <= 64
    and not text.starts_with(".")
    and text.bytes.all(byte => byte.is_letter() or byte.is_digit() or byte is '.' | '-' | '_')
}

pub data Product { name: Text, features: Features }

pub const max_photos_per_product = 100

pub data StoredPhoto { file: attachments.File, media_type: Text, shows: Features }

pub fn StoredPhoto.photo(self, id: Str) -> Photo {
  Photo { id, bytes: @file.blob.size, shows: @shows }
}

pub type State {
  pub products: store.Table<Text, Product> = store.Table(),            // by SKU
  pub photos: store.Table<(Text, Text), StoredPhoto> = store.Table(),  // by SKU and id
  pub bins: store.Table<Text, Position> = store.Table(),               // by name
}

pub State is store.Tables

pub const database = saved_state.Database<State>.new()

pub fn State.photos_of(self, sku: Str) -> List<Photo> {
  @photos.all().under(sku).to_list().map((((_, id), stored)) => stored.photo(id))
}

pub State is saved_state.Stored {
  keeps_files = true

  fn rules(before: State, after: State, edit tx: Tx) {
    State { products, photos, bins: _ } = after

    photos_have_products = photos.all_changes(
      before.photos,
      ((sku, _), _, photo) => photo is none or products.has(sku),
    )
      and products.all_changes(
        before.products,
        (sku, _, product) => product is not none or photos.count_under(sku) == 0,
      )

    kept_photos = tx.keeps_rule("every photo has its product", photos_have_products)
    proved require kept_photos
  }
}
