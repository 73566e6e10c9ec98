// Reads the rows that earlier releases saved. A value in version 1 may have invisible characters.
part of state

data ProductV1 { name: Text, features: Features }
pub ProductV1 is store.Row

pub Product is store.Row {
  version = 2
  fn upgrade(take old: ProductV1) -> Product {
    Product { name: old.name, features: respelled(old.features) }
  }
}

data StoredPhotoV1 { file: attachments.File, media_type: Text, shows: Features }
pub StoredPhotoV1 is store.Row

// A photo's values change along with its product's, so that it doesn't become outdated.
pub StoredPhoto is store.Row {
  version = 2
  fn upgrade(take old: StoredPhotoV1) -> StoredPhoto {
    StoredPhoto { file: old.file, media_type: old.media_type, shows: respelled(old.shows) }
  }
}

// A value with nothing visible in it says nothing, so that feature is no longer recorded.
fn respelled(saved: Features) -> Features {
  var features = Features()
  for name, value in saved { features[name] = one_spelling(value) }
  features.filter((_, value) => not value.is_empty())
}
