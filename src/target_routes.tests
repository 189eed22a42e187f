import server/scenarios { anonymous }
import ./scenes { sign_up, with_server }

with scenarios

test "an engineer registers a target, which waits for approval" {
  with_server(() => {
    ann = sign_up("ann")
    body = `{"name":"shop","origin":"https://staging.example"}`
    expect anonymous().post("/targets", body).status() == 401
    expect ann.post("/targets", body).text_at("approval") == "pending"
    expect ann.post("/targets", body.replace("https", "ftp")).text_at("field") == "origin"
  })
}
