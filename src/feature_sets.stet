// Some of one product's features, as a bit for each. Judging a photo in a thousand crowded bins
// takes millions of comparisons, which would be too slow by name.
import ./features { Features, contradicts, max_features }

pub type FeatureSet = u32

pub fn shown_set(shown: Features, product: Features) -> FeatureSet {
  set_of(product, (name, _) => shown.has(name))
}

pub fn differing_set(theirs: Features, product: Features) -> FeatureSet {
  set_of(product, (name, value) => contradicts(theirs, name, value))
}

pub fn overlap(these: FeatureSet, those: FeatureSet) -> Bool { (these & those) != 0 }

fn set_of(product: Features, is_in: fn(Str, Str) -> Bool) -> FeatureSet {
  require product.size <= max_features

  var bits: FeatureSet = 0, at = 0
  for name, value in product {
    if is_in(name, value) { bits |= u32(1) << at }
    at += 1
  }

  bits
}
