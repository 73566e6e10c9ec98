// Which neighbors count as look-alikes, in a picker's answer, a move's reply and the staff's list.
import json
import server/scenarios
import ./samples { features_of }
import ./scenes {
  pick, placements_at, post_move, put_bin, put_product, shelve, skus_at, staff, upload_photo,
  with_server,
}

with scenarios

// Each product is an SKU and its features. They're all in A1, and nothing else is nearby.
fn with_one_bin(products: [(Str, Str)], scene: fn()) {
  with_server(() => {
    expect put_bin("A1", "A", 0).status() == 201
    for (sku, features) in products { shelve(sku, json.encode(features_of(features)), "A1") }
    scene()
  })
}

fn with_bottles_and_cables(scene: fn()) {
  products = [
    ("rose", "color=white cap=pink volume=250"),
    ("mint", "color=white cap=green volume=250"),
    ("usb", "color=black plug=usb-c length=1m"),
    ("hdmi", "color=gray plug=hdmi length=2m"),
    ("lan", "color=white plug=rj45 length=5m"),
  ]

  with_one_bin(products, () => {
    expect upload_photo("rose", "cap", 200).status() == 201
    expect upload_photo("rose", "color", 100).status() == 201
    scene()
  })
}

fn expect_nobody_named(sku: Str) {
  answer = pick("A1", sku)
  for list in ["ruled_out", "unresolved", "wanted_photos"] { expect answer.json_at(list) == "[]" }
}

fn expect_confused(one: Str, other: Str, differs_on: Str) {
  for (ours, theirs) in [(one, other), (other, one)] {
    answer = pick("A1", ours)
    expect skus_at(answer, "unresolved") == [theirs]
    expect answer.json_at("unresolved.0.differs_on") == differs_on
  }
}

test "cables don't cost a bottle the photo that tells it from another bottle" {
  with_bottles_and_cables(() => {
    rose = pick("A1", "rose")
    expect rose.json_at("photo.shows") == `{"cap":"pink"}`
    expect skus_at(rose, "ruled_out") == ["mint"]
    expect rose.json_at("unresolved") == "[]" and rose.json_at("wanted_photos") == "[]"
    expect_nobody_named("lan")
  })
}

test "staff aren't asked for photos that tell a bottle from a cable" {
  with_bottles_and_cables(() => {
    list = staff().get("/confusions")
    expect placements_at(list, "answers") == ["A1/mint"]
    expect list.json_at("answers.0.photo") == "null"
    expect skus_at(list, "answers.0.unresolved") == ["rose"]
    expect list.json_at("answers.0.wanted_photos")
      == `[{"shows":{"cap":"green"},"settles":["rose"]}]`
  })
}

test "moving a cable affects no bottle" {
  with_bottles_and_cables(() => {
    away = post_move("usb", from: "A1")
    expect placements_at(away, "answers") == [] and away.json_at("also_affected") == "[]"
    back = post_move("usb", to: "A1")
    expect placements_at(back, "answers") == ["A1/usb"] and back.json_at("also_affected") == "[]"
    expect back.json_at("answers.0") == pick("A1", "usb").body
    expect_nobody_named("usb")
  })
}

test "products that differ on their only feature are confused" {
  with_one_bin([("red", "cap=red"), ("blue", "cap=blue")], () => {
    expect_confused("red", "blue", differs_on: `["cap"]`)
  })
}

test "a product is confused with one that only has more recorded" {
  with_one_bin([("vague", "tip=fine"), ("ink", "cap=red tip=fine body=tall")], () => {
    expect_confused("vague", "ink", differs_on: "[]")
  })
}

test "sharing exactly half of the features isn't enough, even with no difference" {
  products = [
    ("bottle", "brand=acme color=white cap=pink volume=250"),
    ("cable", "brand=acme color=white plug=rj45 length=5m"),
  ]

  with_one_bin(products, () => {
    for sku in ["bottle", "cable"] { expect_nobody_named(sku) }
  })
}

test "products that share three of five features may differ on one of those, but not on two" {
  with_one_bin([("five", "a=1 b=1 c=1 d=1 e=1"), ("seven", "a=1 b=1 c=2 f=1 g=1 h=1 i=1")], () => {
    expect_confused("five", "seven", differs_on: `["c"]`)
    changed = features_of("a=1 b=2 c=2 f=1 g=1 h=1 i=1")
    expect put_product("seven", json.encode(changed)).status() == 200
    for sku in ["five", "seven"] { expect_nobody_named(sku) }
  })
}
