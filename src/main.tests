import server/scenarios { anonymous }
import ./scenes { picker, with_server }

with scenarios

test "strangers can't read, and pickers can't write" {
  with_server(() => {
    expect anonymous().get("/products/ink").status() == 401
    expect picker().put("/products/ink", `{"name":"Ink","features":{"cap":"red"}}`).status() == 403
  })
}
