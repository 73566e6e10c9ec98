import unicode
import ./samples { chars_with, features_of, unseen_chars }

fn alike(ours: Str, theirs: Str) -> Bool {
  features_look_alike(features_of(ours), features_of(theirs))
}

test "products look alike if they differ on one feature, or agree on half" {
  expect alike("a=1", "a=1")
  expect alike("a=1", "a=2")
  expect not alike("a=1 b=1", "a=2 b=2")
  expect not alike("a=1 b=1 c=1", "a=2 b=2 c=1")
  expect alike("a=1 b=1 c=1 d=1", "a=2 b=2 c=1 d=1")
  expect not alike("a=1 b=1 c=1 d=1 e=1", "a=2 b=2 c=2 d=1 e=1")
}

test "they have to share over half of the features of whichever has fewer" {
  expect not alike("a=1 b=1 c=1", "a=2 d=1 e=1")
  expect not alike("a=1 b=1", "a=1 c=1")
  expect alike("a=1 b=1 c=1", "a=1 b=1 d=1 e=1 f=1 g=1")
  expect alike("a=1", "a=2 b=1 c=1")
}

test "a feature that only one product has isn't compared" {
  expect not alike("a=1", "b=1")
  expect alike("a=1 b=1 c=1", "a=2 b=1 d=1 e=1")
  expect differences(features_of("a=1 b=1 c=1"), features_of("a=2 b=1 d=2")) == ["a"]
}

type Value = x | y

fn drawn(values: [Value?]) -> Features {
  var features = Features()
  for at, value in values {
    if value is some(known) { features["f{at}"] = known.name }
  }

  features
}

test "looking alike is mutual" (ours: List<Value?>, theirs: List<Value?>) {
  expect features_look_alike(drawn(ours), drawn(theirs))
    == features_look_alike(drawn(theirs), drawn(ours))
}

// Returns none if the value is refused.
fn kept_as(typed: Str) -> Text? {
  var features = Map<FeatureName, FeatureValue>()
  features["cap"] = try FeatureValue.of(copy typed)
  normalized(features)["cap"]
}

test "no character that leaves no mark changes a value, or makes one by itself" {
  for unseen in unseen_chars() {
    expect kept_as("{unseen}dark{unseen} {unseen} red{unseen}") == "dark red"
    expect kept_as("{unseen} {unseen}") is none
    if not unseen.is_space() { expect kept_as("ro{unseen}se{unseen}\u{301}") == "rosé" }
  }
}

test "every letter, number, sign and accent that can be seen is kept" (char: Char) {
  if unicode.is_printable(char) and char != ' ' and not unicode.is_default_ignorable(char) {
    expect kept_as("red{char}") is some(kept) and kept != "red" and kept_as(kept) == kept
  }
}

test "a value is kept only if it can be sent again and stay the same, whatever its characters" {
  var changed = List<Char>()
  for char in ["L", "M", "N", "P", "S"].flat_map(it => chars_with(it)) {
    if one_spelling("{char}") != "{char}" { changed.push(char) }
  }

  expect changed.has('İ')
  for char in changed {
    for typed in ["{char}", "{char}\u{345}\u{301}", "{char}".repeat(100 / char.utf8_size())] {
      kept = one_spelling(typed)
      if kept_as(typed) is none {
        expect kept.is_empty() or kept.size > 100
      } else {
        expect kept_as(kept) == kept
      }
    }
  }
}
