// What a product looks like.
import unicode

// A value for each feature's name, such as "red" for "cap_color".
pub type Features = Map<Text, Text>

pub const max_features = 32

pub type FeatureName = Text
  where 1 <= it.size <= 64 and it.bytes.all(byte => byte is 'a'..='z' | '0'..='9' | '_'),
    "must be 1 to 64 lower-case letters, digits or underscores"

// A value can grow as it's kept, as "İ" does in lower case, and staff may send that back.
pub type FeatureValue = Text
  where it.size <= 100 and 1 <= one_spelling(it).size <= 100,
    "must be 1 to 100 bytes, both as it's sent and in lower case, and not blank"

// Features as staff typed them.
pub type TypedFeatures = Map<FeatureName, FeatureValue> where 1 <= it.size <= max_features

pub fn normalized(typed: TypedFeatures) -> Features {
  claim every _, kept in result { 1 <= kept.size <= 100 }

  var features = Features()
  for name, value in typed { features[name] = one_spelling(value) }
  features
}

// Spells a value so that "Dark  Red" and "dark red" don't pass for a difference.
pub fn one_spelling(value: Str) -> Text {
  key = unicode.name_key(unicode.split_where(value, is_invisible).join(""))
  unicode.split_where(key, char => char.is_space()).filter(word => not word.is_empty()).join(" ")
}

pub fn can_be_seen(text: Str) -> Bool {
  text.chars.any(char => not char.is_space() and not is_invisible(char))
}

// Pasted text can have these, such as a byte-order mark or a soft hyphen.
fn is_invisible(char: Char) -> Bool {
  unicode.is_default_ignorable(char) or (unicode.category(char) == :control and not char.is_space())
}

// The names of the features that each of a product's angles reveals, by the angle's name.
pub type Views = Map<Text, List<Text>>

pub fn are_views_of(views: Views, product: Features) -> Bool {
  views.all((_, names) => not names.is_empty() and names.all(name => product.has(name)))
}

// What's left of the views once their product has just these features.
pub fn narrowed_to(views: Views, product: Features) -> Views {
  claim are_views_of(result, product)

  var narrowed = Views()
  for view, names in views {
    kept = names.filter(name => product.has(name))
    if not kept.is_empty() { narrowed[view] = kept }
  }

  narrowed
}

// Whether the feature is known to have some other value. One that isn't recorded could be anything.
pub fn contradicts(features: Features, name: Str, value: Str) -> Bool {
  features.get(name) is some(recorded) and recorded != value
}

// The claims' own terms, which share no code with what they judge.
pub spec fn differ_on(name: Str, ours: Features, theirs: Features) -> Bool {
  ours.get(name) is some(our_value)
    and theirs.get(name) is some(their_value)
    and our_value != their_value
}

pub spec fn is_true_of(these: Features, product: Features) -> Bool {
  every name, value in these { product.get(name) == some(value) }
}

// README.md's two conditions for looking alike.
pub spec fn are_alike(ours: Features, theirs: Features) -> Bool {
  shared = ours.count((name, _) => theirs.has(name))
  agreed = ours.count((name, value) => theirs.get(name) == some(value))
  (is_mostly_shared(ours, theirs) or is_mostly_shared(theirs, ours))
    and (shared - agreed == 1 or 2 * agreed >= shared)
}

// Whether over half of our features are recorded for them too.
spec fn is_mostly_shared(ours: Features, theirs: Features) -> Bool {
  2 * ours.count((name, _) => theirs.has(name)) > ours.size
}

// Whether the product has all of these features, with the same values.
pub fn is_subset(these: Features, product: Features) -> Bool {
  claim result == is_true_of(these, product)

  these.all((name, value) => product.get(name) == some(value))
}

// The names of the features on which two products are known to differ.
pub fn differences(ours: Features, theirs: Features) -> List<Text> {
  claim every name: Text { result.has(name) == differ_on(name, ours, theirs) }

  ours.filter_map((name, value) => if contradicts(theirs, name, value) { copy name } else { none })
}

// Products of different kinds share few features, such as just a brand or a color. Between those
// that share most, a single difference isn't enough to be unlike, since it may be all that staff
// have recorded.
pub fn features_look_alike(ours: Features, theirs: Features) -> Bool {
  claim result == are_alike(ours, theirs)

  // Nobody is warned of a product that has little in common with theirs.
  claim if result {
    is_mostly_shared(ours, theirs) or is_mostly_shared(theirs, ours)
  }

  // Products that share most of their features, and differ on none, are never overlooked.
  claim if (is_mostly_shared(ours, theirs) or is_mostly_shared(theirs, ours))
      and (every name, value in ours { not theirs.has(name) or theirs.get(name) == some(value) }) {
    result
  }

  // Nor is one whose features are all among ours, however many more we have.
  claim if not theirs.is_empty()
      and (every name, value in theirs { ours.get(name) == some(value) }) {
    result
  }

  proof counts_carry_over(ours, theirs)
  proof counts_carry_over(theirs, ours)
  proof shared_features_agree_or_differ(ours, theirs)
  compared = ours.count((name, _) => theirs.has(name))
  differing = ours.count((name, value) => contradicts(theirs, name, value))
  2 * compared > min(ours.size, theirs.size) and differing <= max(1, compared / 2)
}

pub proof fn looking_alike_is_mutual(ours: Features, theirs: Features) {
  claim features_look_alike(ours, theirs) == features_look_alike(theirs, ours)

  counts_carry_over(ours, theirs)
  counts_carry_over(theirs, ours)
}

// A red cap is never overlooked beside a blue one, on products that are otherwise the same.
pub proof fn one_difference_is_never_overlooked(ours: Features, theirs: Features, odd: Text) {
  require differ_on(odd, ours, theirs)
  require every name, value in ours { name == odd or theirs.get(name) == some(value) }
  claim features_look_alike(ours, theirs)
}

proof fn shared_features_agree_or_differ(ours: Features, theirs: Features) {
  claim ours.count((name, _) => theirs.has(name))
    == ours.count((name, value) => theirs.get(name) == some(value))
      + ours.count((name, value) => contradicts(theirs, name, value))
}

// What's counted from our side is counted from theirs too. Used both ways, it makes them equal.
proof fn counts_carry_over(ours: Features, theirs: Features) {
  claim ours.count((name, _) => theirs.has(name)) <= theirs.count((name, _) => ours.has(name))
  claim ours.count((name, value) => contradicts(theirs, name, value))
    <= theirs.count((name, value) => contradicts(ours, name, value))

  pigeonhole(
    ours.entry_list().filter(entry => theirs.has(entry.key)),
    entry => entry.key,
    theirs.entry_list().filter(entry => ours.has(entry.key)).map(entry => entry.key),
  )

  pigeonhole(
    ours.entry_list().filter(entry => contradicts(theirs, entry.key, entry.value)),
    entry => entry.key,
    theirs.entry_list()
      .filter(entry => contradicts(ours, entry.key, entry.value))
      .map(entry => entry.key),
  )
}
