import json { Json }
import server/scenarios { Reply, TestClient, anonymous, wait }
import server/two_worlds
import ./paging { Page }
import ./sample_plans { PlanDraft, plateau }
import ./sample_results { send_result }
import ./scenes {
  add_generator, define_test, log_in, new_test, register_target, sign_up, usual_origin, with_server,
}

with scenarios

test "Bo can't tell that Ann is running a test elsewhere, or has run one against his origin" {
  set_time_limit(120s)
  origin = each("https://ann.example", usual_origin)
  two_worlds.run(with_server, worlds => {
    (ann, bo) = (sign_up("ann"), sign_up("bo"))
    own = new_test(bo, plateau(100, 60))
    east = add_generator(own, 100)
    outsiders = [bo, own.enroller, east, anonymous()]
    secret = worlds.secretly(owner: ann, outsiders: outsiders, () => {
      sale = new_test(ann, plateau(100, 60), origin)
      west = add_generator(sale, 100)
      started = sale.try_to_start()
      _ = west.post("/poll", "")
      wait(16s)
      expect send_result(west, 0, rate: 100, sent: 500).status() == 204
      if origin == usual_origin { sale.stop() }
      wait(4s)  // West's instructions expire.
      started
    })

    _ = own.try_to_start()
    _ = east.post("/poll", "")
    wait(16s)
    expect send_result(east, 0, rate: 100, sent: 500).status() == 204
    for outsider in outsiders {
      _ = outsider.post("/targets/{secret.text_at("target")}/revoke", "")
      _ = outsider.post("/tests/{secret.text_at("id")}/generators/0/dismiss", "")
      _ = outsider.delete("/tests/{secret.text_at("id")}")
    }

    worlds.also_get(["/tests?limit=1", "/targets?limit=1"])
  })
}

test "Bo can't tell that an origin is busy unless it's approved for him" {
  set_time_limit(120s)
  two_worlds.run(with_server, worlds => {
    (ann, bo) = (sign_up("ann"), sign_up("bo"))
    own = new_test(bo, plateau(100, 60))
    expect log_in("root").post("/targets/{own.target}/revoke", "").status() == 200
    secret =
      worlds.secretly(owner: ann, outsiders: [bo], () => start_new_test(ann, plateau(100, 600)))

    _ = own.try_to_start()
    _ = bo.post("/tests/{secret.text_at("id")}/generators/0/dismiss", "")
    _ = define_test(bo, register_target(bo), plateau(100, 60))
  })
}

test "Bo can't tell which test keeps his origin busy, or whose it is" {
  set_time_limit(120s)
  two_worlds.run(with_server, worlds => {
    (ann, bo, cy) = (sign_up("ann"), sign_up("bo"), sign_up("cy"))
    own = new_test(bo, plateau(100, 60))
    east = add_generator(own, 100)
    secret = worlds.secretly_either(
      owner: ann,
      outsiders: [bo, east],
      () => start_new_test(ann, plateau(100, 600)),
      () => start_new_test(cy, plateau(5_000, 3_600), "https://STAGING.example:443"),
    )

    expect own.try_to_start().text_at("error") == "origin_busy"
    _ = east.post("/poll", "")
    for outsider in [bo, east] {
      _ = send_result(outsider, 0, rate: 100, sent: 500)
      _ = outsider.post("/tests/{secret.text_at("id")}/generators/0/dismiss", "")
      _ = outsider.post("/targets/{secret.text_at("target")}/revoke", "")
    }
  })
}

test "Bo can't tell whether the test that keeps his origin busy has been stopped" {
  set_time_limit(120s)
  two_worlds.run(with_server, worlds => {
    (ann, bo) = (sign_up("ann"), sign_up("bo"))
    (own, sale) =
      (new_test(bo, plateau(100, 60)), new_test(ann, plateau(100, 600, interval_seconds: 60)))
    expect add_generator(sale, 100).post("/poll", "").status() == 200
    sale.start()
    _ = worlds.secretly(owner: ann, outsiders: [bo], () => sale.try_to_stop())
    _ = bo.post("{sale.path}/generators/0/dismiss", "")
    _ = bo.post("/targets/{sale.target}/revoke", "")
    expect own.try_to_start().text_at("error") == "origin_busy"
  })
}

fn start_new_test(engineer: TestClient, plan: PlanDraft, origin: Str = usual_origin) -> Reply {
  started = new_test(engineer, plan, origin).try_to_start()
  expect started.status() == 200
  started
}

// Reads a list one row at a time, and returns each row's id and the cursor that led to it.
fn walk(client: TestClient, path: Str, take cursor: Text) -> List<(Text, Text)> {
  var rows = List<(Text, Text)>()
  loop {
    page = json.decode<Page<Listed>>(client.get("{path}?limit=1&from={cursor}").body)
    for item in page.items { rows.push((item.id, cursor)) }
    cursor = page.next else return rows
  }
}

data Listed is Json { id: Text }

test "an engineer's pages have all of their rows, and no cursor leads to anyone else's" {
  with_server(() => {
    engineers = ["ann", "bo", "cy"].map(name => sign_up(name))
    owned = engineers.map(engineer => List.filled_by(2, _ => new_test(engineer, plateau(100, 60))))
    root = log_in("root")
    cursors = (walk(root, "/tests", "") + walk(root, "/targets", "")).map(row => row.1)
    expect cursors.size == 12

    for i, engineer in engineers {
      tests = owned[i].map(handle => Text(handle.path.trim_prefix("/tests/")))
      targets = owned[i].map(handle => handle.target)
      for (path, ids) in [("/tests", tests), ("/targets", targets)] {
        expect walk(engineer, path, "").map(row => row.0) == ids
        for cursor in cursors {
          for sent in [cursor[..], cursor[..cursor.size / 2]] {
            expect walk(engineer, path, sent).all(row => ids.has(row.0))
          }
        }
      }
    }
  })
}
