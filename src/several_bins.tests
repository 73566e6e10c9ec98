// The photos that are wanted for a product that's in several bins.
import server/scenarios
import ./inks { wants, with_red_beside }
import ./scenes { pick, placements_at, post_move, skus_at, staff, upload_photo }

with scenarios

test "a wanted photo that would win in another bin keeps what's ruled out there" {
  with_red_beside(["bold", "blue bold medium"], () => {
    expect wants() == ["cap tip: bold"]
    expect staff().get("/confusions").json_at("answers.1") == pick("A1", "red").body
    _ = upload_photo("red", "cap tip", each(80, 900))
    for bin in ["A1", "B1"] { expect pick(bin, "red").json_at("unresolved") == "[]" }
  })
}

test "a wanted photo that would tie in another bin keeps what's ruled out there" {
  with_red_beside(["bold", "blue bold"], () => { expect wants() == ["cap tip: bold"] })
}

test "a wanted photo that would lose in another bin needs nothing more" {
  with_red_beside(["bold", "blue green bold"], () => {
    expect wants() == ["tip: bold"]
    id = upload_photo("red", "tip", 80).text_at("id")
    expect pick("A1", "red").text_at("photo.id") == id
    expect pick("B1", "red").json_at("photo.shows") == `{"cap":"red"}`
    expect skus_at(pick("B1", "red"), "ruled_out") == ["blue", "green"]
  })
}

test "wanted photos follow the moves at another bin, whose replies don't list this one" {
  with_red_beside(["bold", "blue bold medium"], () => {
    _ = post_move("red", from: "B1")
    expect wants() == ["tip: bold"]
    _ = post_move("red", to: "B1")
    expect wants() == ["cap tip: bold"]
    expect placements_at(post_move("blue", from: "B1"), "answers")
      == ["B1/bold", "B1/medium", "B1/red"]
    expect wants() == ["tip: bold"]
  })
}

test "a move's reply asks for a safe photo too" {
  with_red_beside(["", "blue bold medium"], () => {
    expect post_move("bold", to: "A1").json_at("answers.1.wanted_photos")
      == `[{"shows":{"cap":"red","tip":"fine"},"settles":["bold"]}]`
  })
}

test "a wanted photo is judged against the photo that the other bin gets" {
  with_red_beside(["blue bold", "gold bold"], () => {
    _ = upload_photo("red", "clip", 80)
    expect pick("B1", "red").json_at("photo.shows") == `{"clip":"steel"}`
    expect wants() == ["cap clip tip: bold"]
  })
}

test "making a wanted photo safe in a second bin doesn't make it unsafe in a third" {
  with_red_beside(["bold", "blue bold", "blue gold"], () => {
    _ = upload_photo("red", "clip", 80)
    expect wants() == ["cap clip tip: bold"]
  })
}

test "each wanted photo is made safe by itself, and then they're put in order" {
  with_red_beside(["bold gold", "blue bold"], () => {
    expect wants() == ["cap clip tip: bold gold", "clip: gold", "cap tip: bold"]
  })
}
