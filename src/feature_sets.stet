// Some of one product's features, as a bit for each. Judging a photo in a thousand crowded bins
// takes millions of comparisons, which would be too slow by name.
import ./features { Features, contradicts, differ_on, max_features }

pub type FeatureSet = u32

pub spec fn is_shown_set(set: FeatureSet, shown: Features, product: Features) -> Bool {
  opaque
  product.size <= 32 and every at in 0..32 {
    has_bit32(set, at) == (at < product.size and shown.has(product.keys()[at]))
  }
}

pub spec fn is_named_set(set: FeatureSet, names: [Text], product: Features) -> Bool {
  opaque
  product.size <= 32 and every at in 0..32 {
    has_bit32(set, at) == (at < product.size and names.has(product.keys()[at]))
  }
}

pub spec fn is_differing_set(set: FeatureSet, theirs: Features, product: Features) -> Bool {
  opaque
  every at, name in product.keys() { has_bit32(set, at) == differ_on(name, product, theirs) }
}

pub fn shown_set(shown: Features, product: Features) -> FeatureSet {
  claim is_shown_set(result, shown, product)

  set_of(product, (name, _) => shown.has(name))
}

pub fn named_set(names: [Text], product: Features) -> FeatureSet {
  claim is_named_set(result, names, product)

  set_of(product, (name, _) => names.has(name))
}

pub fn differing_set(theirs: Features, product: Features) -> FeatureSet {
  claim is_differing_set(result, theirs, product)

  set_of(product, (name, value) => contradicts(theirs, name, value))
}

pub fn overlap(these: FeatureSet, those: FeatureSet) -> Bool { (these & those) != 0 }

fn set_of(product: Features, is_in: fn(Str, Str) -> Bool) -> FeatureSet {
  require product.size <= max_features

  claim every bit in 0..32 {
    has_bit32(result, bit)
      == (bit < product.size and is_in(product.keys()[bit], product.values()[bit]))
  }

  var bits: FeatureSet = 0, at = 0
  for name, value in product {
    // `at` counts the features so far, so it's always one of the 32 bits.
    invariant at + _rest.size() == product.size

    if is_in(name, value) { bits |= u32(1) << at }
    at += 1
  }

  bits
}

pub proof fn sets_overlap_on_a_difference(
  shown: FeatureSet,
  differing: FeatureSet,
  shows: Features,
  theirs: Features,
  product: Features,
) {
  require is_shown_set(shown, shows, product), is_differing_set(differing, theirs, product)
  claim overlap(shown, differing) == any name, _ in shows { differ_on(name, product, theirs) }
}
