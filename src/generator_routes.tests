import tasks
import server/scenarios
import ./scenes { add_generator, new_test, plateau, sign_up, with_server }

with scenarios

const enrollment: Str = `{"name":"west","capacity":100}`

test "a generator enrolls with its capacity, until the test is over" {
  with_server(() => {
    ann = sign_up("ann")
    sale = new_test(ann, plateau(100, 60))
    expect sale.enroller.post("/generators", enrollment).int_at("number") == 0
    expect sale.enroller.post("/generators", enrollment.replace("100", "0")).status() == 400
    expect ann.get("{sale.path}/generators").json_at("generators")
      == `[{"number":0,"name":"west","capacity":100,"condition":"silent"}]`

    expect ann.post("{sale.path}/stop", "").status() == 200
    expect sale.enroller.post("/generators", enrollment).text_at("error") == "test_over"
  })
}

test "each kind of key works only on its own routes" {
  with_server(() => {
    ann = sign_up("ann")
    sale = new_test(ann, plateau(100, 60))
    west = add_generator(sale, 100)
    for client in [ann, west] {
      expect client.post("/generators", enrollment).status() == 401
    }

    for client in [ann, sale.enroller] { expect client.post("/poll", "").status() == 401 }
    for client in [sale.enroller, west] {
      expect client.get(sale.path).status() == 401
      expect client.post("/targets", `{"name":"a","origin":"http://a"}`).status() == 401
    }
  })
}

test "generators that enroll at once get their own numbers, up to the limit" {
  with_server(() => {
    sale = new_test(sign_up("ann"), plateau(100, 60))
    replies = tasks.map_index(251, _ => sale.enroller.post("/generators", enrollment))
    numbers = replies.filter(reply => reply.status() == 201).map(reply => reply.int_at("number"))
    expect numbers.sorted() == List.filled_by(250, i => i)
    expect replies.count(reply => reply.contains("crew_full")) == 1
  })
}
