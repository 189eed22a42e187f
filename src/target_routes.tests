import server/scenarios { anonymous }
import ./scenes { approved_target, log_in, register_target, sign_up, with_server }

with scenarios

test "an engineer registers a target, which waits for approval" {
  with_server(() => {
    ann = sign_up("ann")
    body = `{"name":"shop","origin":"https://staging.example"}`
    expect anonymous().post("/targets", body).status() == 401
    expect ann.post("/targets", body).text_at("approval") == "pending"
    expect ann.post("/targets", body.replace("https", "ftp")).text_at("field") == "origin"
  })
}

test "a host that can't be one is refused like any other bad origin" {
  with_server(() => {
    ann = sign_up("ann")
    body = `{"name":"shop","origin":"ORIGIN"}`
    usual_refusal = ann.post("/targets", body.replace("ORIGIN", "ftp://staging.example"))
    for origin in [
      "https://*.example",
      "https://$(reboot).example",
      "https://a;b.example",
      "https://a&b",
      "https://a'b",
    ] {
      refusal = ann.post("/targets", body.replace("ORIGIN", origin))
      expect refusal.status() == 400 and refusal.text_at("field") == "origin"
      expect refusal.body == usual_refusal.body
    }

    for origin in [
      "http://my_service:8080",
      "https://xn--bcher-kva.example",
      "http://10.0.0.5:8080",
      "http://[::1]:8080",
    ] {
      expect ann.post("/targets", body.replace("ORIGIN", origin)).status() == 201
    }
  })
}

test "only an administrator approves or revokes a target" {
  with_server(() => {
    (ann, root) = (sign_up("ann"), log_in("root"))
    path = "/targets/{register_target(ann)}"
    for (verb, outcome) in [("approve", "approved"), ("revoke", "revoked")] {
      expect ann.post("{path}/{verb}", "").status() == 403
      expect root.post("{path}/{verb}", "").text_at("owner") == "ann"
      expect ann.get(path).text_at("approval") == outcome
    }
  })
}

test "an engineer sees their own targets, and an administrator sees everyone's" {
  with_server(() => {
    (ann, bo, root) = (sign_up("ann"), sign_up("bo"), log_in("root"))
    (anns, bos) = (register_target(ann), register_target(bo))
    listed = ann.get("/targets")
    expect listed.int_at("items.size") == 1 and listed.text_at("items.0.id") == anns
    expect ann.get("/targets/{bos}").status() == 404
    expect root.get("/targets").int_at("items.size") == 2

    next = root.get("/targets?limit=1").text_at("next")
    expect root.get("/targets?from={next}").int_at("items.size") == 1
  })
}

test "a page has 50 rows, unless it's asked for 1 to 200" {
  with_server(() => {
    ann = sign_up("ann")
    _ = approved_target(ann)
    for _ in 0..200 { _ = register_target(ann) }
    for (path, size) in [("/targets", 50), ("/targets?limit=200", 200)] {
      page = ann.get(path)
      expect page.int_at("items.size") == size and not page.text_at("next").is_empty()
    }

    for path in ["/targets", "/tests"] {
      for limit in [0, 201] { expect ann.get("{path}?limit={limit}").status() == 400 }
    }
  })
}
