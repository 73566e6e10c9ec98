// Short ways for a test to write its values.
import unicode
import ./choice { Choice, Neighbor, Photo, choose }
import ./features { Features }
import ./likeness_and_marks { Subject }

// Reads a text such as "cap=red body=tall".
pub fn features_of(text: Str) -> Features {
  var features = Features()
  for word in text.words() {
    (name, value) = word.cut('=')
    features[name] = value else panic("a feature needs a value")
  }

  features
}

pub fn photo(id: Str, bytes: Size, shows: Str) -> Photo {
  Photo { id, bytes, shows: features_of(shows) }
}

pub fn neighbor(sku: Str, features: Str) -> Neighbor {
  Neighbor { sku, name: sku, features: features_of(features), bins: ["A1"] }
}

// The choice for a product that has no marks, among neighbors that needn't all be look-alikes.
pub fn choose_beside(product: Features, photos: [Photo], neighbors: [Neighbor]) -> Choice {
  subject = Subject { sku: "ours", features: product, marked_with: Set() }
  choose(
    product,
    photos,
    neighbors.filter(each => subject.counts_as_look_alike(each.sku, each.features)),
  )
}

pub fn ink() -> Features { features_of("cap=red tip=fine body=tall") }

// Each of the first two differs from `ink` on one feature, and the cable is nothing like it.
pub fn shelf() -> List<Neighbor> {
  [
    neighbor("blue", "cap=blue tip=fine body=tall"),
    neighbor("broad", "cap=red tip=broad body=tall"),
    neighbor("cable", "cap=none body=coiled plug=usb"),
  ]
}

pub fn chars_with(property: Str) -> List<Char> {
  ranges = unicode.property_ranges(property) else panic("Unicode has this property")
  var chars = List<Char>()
  for range in ranges.chunks(2) {
    for code in range[0]..=range[1] { chars.push(Char.of(u32(code)) else continue) }
  }

  chars
}

// Every character that leaves no mark.
pub fn unseen_chars() -> List<Char> {
  ["Default_Ignorable_Code_Point", "Cc", "White_Space"].flat_map(it => chars_with(it))
}
