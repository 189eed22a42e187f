// Opens the data folders that older versions wrote, which are kept byte for byte in test/old_data/.
import json
import time
import server/scenarios { TestClient, move_clock, start, wait }
import ./dismissal { run_without_west }
import ./main
import ./playing { standing_by }
import ./sample_plans { plateau }
import ./sample_results { send_result }
import ./scenes { Handle, add_generator, new_test_on, server_time, with_key }

with scenarios

// `secrets` has the session of each person in the data, and the key of each generator or enroller.
data Snapshot { files: [(Str, [u8])], saved_at: Str, secrets: [(Str, Str)] }

// Runs the scene on that data, from the moment when it was saved.
fn Snapshot.open(self, scene: fn()) {
  saved_at = time.parse(@saved_at) else panic("it isn't a time")
  scenarios.run(main.main, autostart: false, () => {
    for (name, bytes) in @files { scenarios.write_file("data/{name}", bytes) }
    move_clock(saved_at - server_time())
    start([])
    scene()
  })
}

fn Snapshot.client(self, name: Str) -> TestClient {
  (_, secret) = @secrets.first_where(it => it.0 == name) else panic("the data has no such caller")
  with_key(name, secret)
}

const shared_origin_files = embed "../test/old_data/shared_origin/"

// From a version that took any host, and let tests share an origin. Ann has approved targets at
// https://*.example and https://staging.example. On the second, she has just started two tests of
// 10 actions a second for a minute. West is in one, and East in the other.
const shared_origin = Snapshot {
  files: shared_origin_files,
  saved_at: "2027-01-08T01:07:15Z",
  secrets: [
    ("root", "s_b3847bb072d323b8a41f16aca804bb16"),
    ("ann", "s_6f5cbebf95629a253a97d20891848552"),
    ("west", "dec6d46f679686ae8671c843c8e0e582"),
    ("east", "30ab27de1b9fc6c74bf3d04605665638"),
  ],
}

test "a stored target whose host isn't plain works as before" {
  shared_origin.open(() => {
    (ann, root) = (shared_origin.client("ann"), shared_origin.client("root"))
    listed = ann.get("/targets")
    expect listed.int_at("items.size") == 2
    expect listed.text_at("items.0.origin") == "https://*.example"
    expect listed.text_at("items.1.origin") == "https://staging.example"

    target = listed.text_at("items.0.id")
    for verb in ["revoke", "approve"] {
      expect root.post("/targets/{target}/{verb}", "").status() == 200
    }

    sale = new_test_on(ann, target, plateau(10, 60))
    sale.start()
    expect add_generator(sale, 10).post("/poll", "").text_at("origin") == "https://*.example"
  })
}

test "stored tests that run side by side go on, and their origin is busy until both have stopped" {
  order = each([0, 1], [1, 0])
  shared_origin.open(() => {
    for name in ["west", "east"] {
      generator = shared_origin.client(name)
      polled = generator.post("/poll", "")
      expect polled.int_at("shares.0.rate") == 10
      wait(5s)
      interval = polled.int_at("shares.0.interval")
      expect send_result(generator, interval, rate: 10, sent: 10).status() == 204
    }

    ann = shared_origin.client("ann")
    running = ann.get("/tests")
    next = new_test_on(ann, running.text_at("items.0.target"), plateau(10, 60))
    for i in order {
      expect next.try_to_start().text_at("error") == "origin_busy"
      id = running.text_at("items.{i}.id")
      expect ann.post("/tests/{id}/stop", "").text_at("phase") == "stopped"
    }

    next.start()
  })
}

const finished_run_files = embed "../test/old_data/finished_run/"
const finished_run_report: [u8] = embed "../test/old_data/finished_run_report.json"

// From a version whose reports had no stages. Ann has finished the usual run, and
// `finished_run_report` is what that version reported.
const finished_run = Snapshot {
  files: finished_run_files,
  saved_at: "2027-01-08T01:33:47Z",
  secrets: [("ann", "s_41d44c282f26cf9b37b5c8cc57e66093")],
}

test "a stored run's report gains its stages, and is otherwise as it was" {
  finished_run.open(() => {
    ann = finished_run.client("ann")
    reply = ann.get("/tests/{ann.get("/tests").text_at("items.0.id")}/report")
    expect reply.int_at("stages.size") == 2
    expect reply.int_at("stages.0.trusted.total.sent") == 1_000
    expect reply.int_at("stages.1.trusted.total.sent") == 2_000
    expect not reply.contains("outcome") and reply.json_at("aborted") == "false"

    earlier = json.parse(finished_run_report)
    for name in ["phase", "periods", "trusted", "overall", "intervals"] {
      expect reply.json_at(name) == earlier.at(name).json()
    }
  })
}

const waiting_crew_files = embed "../test/old_data/waiting_crew/"

// From a version that couldn't dismiss. Ann has a test of 120 actions a second waiting, and West,
// East and North have just polled.
const waiting_crew = Snapshot {
  files: waiting_crew_files,
  saved_at: "2027-01-08T02:26:51Z",
  secrets: [
    ("ann", "s_0e30fe48cbdb61e13955963b33af768a"),
    ("enroller", "fd087d992b03377b0094057d097acb66"),
    ("west", "3132bc96f8a8c543dadbffcb59006d7f"),
    ("east", "3743c3731136333b32508cb75b11a713"),
    ("north", "4333033f2f1637bd884465bfdf5c2873"),
  ],
}

test "a stored crew opens with nobody dismissed, and can then do without one" {
  waiting_crew.open(() => {
    ann = waiting_crew.client("ann")
    listed = ann.get("/tests")
    sale = Handle {
      engineer: ann,
      path: "/tests/{listed.text_at("items.0.id")}",
      target: listed.text_at("items.0.target"),
      enroller: waiting_crew.client("enroller"),
    }

    expect sale.conditions() == ["ready", "ready", "ready"]
    crew = ["west", "east", "north"].map(name => waiting_crew.client(name))
    run_without_west(standing_by(sale, crew))
  })
}

const shortfall_stop_and_stranger_files = embed "../test/old_data/shortfall_stop_and_stranger/"

// From a version that didn't record when a generator fell short. In Ann's first test, of 100
// actions a second, West managed 10 in interval 3, and East hasn't reported. She has just stopped
// her second, whose generator has instructions for 4 more minutes. Eve has 50 pending targets.
const shortfall_stop_and_stranger = Snapshot {
  files: shortfall_stop_and_stranger_files,
  saved_at: "2027-01-08T06:59:58Z",
  secrets: [
    ("ann", "s_6395ca5ef6c0b02f215e62bbce024c3e"),
    ("eve", "s_e0343f5f447138439ffacfcca3fbe583"),
    ("west", "2bd925f5cc34f2735152350ecc7f586d"),
    ("east", "f6d4f76b056eed3eb724a3ceb3c77000"),
  ],
}

test "a stored shortfall counts as earlier than any other" {
  shortfall_stop_and_stranger.open(() => {
    west = shortfall_stop_and_stranger.client("west")
    east = shortfall_stop_and_stranger.client("east")
    expect send_result(east, 0, rate: 50, sent: 10).status() == 204
    wait(1s)
    replies = [west, east].map(client => client.post("/poll", ""))
    expect replies.map(reply => reply.int_at("shares.2.rate")) == [90, 10]
  })
}

test "a test that an older version stopped keeps its origin until its instructions expire" {
  shortfall_stop_and_stranger.open(() => {
    ann = shortfall_stop_and_stranger.client("ann")
    next = new_test_on(ann, ann.get("/tests").text_at("items.1.target"), plateau(10, 60))
    wait(230s)
    expect next.try_to_start().status() == 409
    wait(10s)
    next.start()
  })
}

test "an engineer keeps 50 stored targets that aren't approved, but gets no more" {
  shortfall_stop_and_stranger.open(() => {
    eve = shortfall_stop_and_stranger.client("eve")
    expect eve.post("/targets", `{"name":"shop","origin":"https://eve.example"}`).status() == 409
    expect eve.get("/targets?limit=200").int_at("items.size") == 50
    expect eve.post("/logout", "").status() == 204
  })
}
