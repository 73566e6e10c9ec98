// Short ways for a test to write its values.
import ./features { Features }

// Reads a text such as "cap=red body=tall".
pub fn features_of(text: Str) -> Features {
  var features = Features()
  for word in text.words() {
    (name, value) = word.cut('=')
    features[name] = value else panic("a feature needs a value")
  }

  features
}
