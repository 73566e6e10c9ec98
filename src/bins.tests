import server/scenarios
import ./scenes { picker, put_bin, with_server }

with scenarios

test "a bin can be placed, and placed again" {
  with_server(() => {
    expect picker().get("/bins/A1").status() == 404
    expect put_bin("A1", "A", 0).status() == 201
    expect put_bin("A1", "b", 40).status() == 200
    expect picker().get("/bins/A1").json_at("position")
      == `{"aisle":"B","along_cm":40,"across_cm":0,"height_cm":100}`
  })
}

test "a position has to be in range" {
  with_server(() => {
    for along_cm in [-1, 1_000_001] { expect put_bin("A1", "A", along_cm).status() == 400 }
  })
}
