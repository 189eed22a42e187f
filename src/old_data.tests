// old_data/ is the data folder of a version that took any host, and let tests share an origin. Ann
// has approved targets at https://*.example and https://staging.example. On the second, she has
// just started two tests of 10 actions a second for a minute, each with one generator.
import json
import time
import server/scenarios { move_clock, start, wait }
import ./dismissal { run_without_west }
import ./main
import ./playing { standing_by }
import ./sample_plans { plateau }
import ./sample_results { send_result }
import ./scenes { Handle, add_generator, new_test_on, server_time, with_key }

with scenarios

const old_files = embed "old_data/"

// The sessions and keys in that data.
const root_token: Str = "s_b3847bb072d323b8a41f16aca804bb16"
const anns_token: Str = "s_6f5cbebf95629a253a97d20891848552"

const generator_keys: [Str] = [
  "dec6d46f679686ae8671c843c8e0e582", "30ab27de1b9fc6c74bf3d04605665638",
]

fn with_old_data(scene: fn()) { with_saved_files(old_files, "2027-01-08T01:07:15Z", scene) }

fn with_saved_files(files: [(Str, [u8])], when: Str, scene: fn()) {
  saved_at = time.parse(when) else panic("it isn't a time")
  scenarios.run(main.main, autostart: false, () => {
    for (name, bytes) in files { scenarios.write_file("data/{name}", bytes) }
    move_clock(saved_at - server_time())
    start([])
    scene()
  })
}

test "a stored target whose host isn't plain works as before" {
  with_old_data(() => {
    (ann, root) = (with_key("ann", anns_token), with_key("root", root_token))
    listed = ann.get("/targets")
    expect listed.int_at("items.size") == 2
    expect listed.text_at("items.0.origin") == "https://*.example"
    expect listed.text_at("items.1.origin") == "https://staging.example"

    target = listed.text_at("items.0.id")
    for verb in ["revoke", "approve"] {
      expect root.post("/targets/{target}/{verb}", "").status() == 200
    }

    sale = new_test_on(ann, target, plateau(10, 60))
    sale.start()
    expect add_generator(sale, 10).post("/poll", "").text_at("origin") == "https://*.example"
  })
}

test "stored tests that run side by side go on, and their origin is busy until both have stopped" {
  order = each([0, 1], [1, 0])
  with_old_data(() => {
    for key in generator_keys {
      west = with_key("west", key)
      polled = west.post("/poll", "")
      expect polled.int_at("shares.0.rate") == 10
      wait(5s)
      interval = polled.int_at("shares.0.interval")
      expect send_result(west, interval, rate: 10, sent: 10).status() == 204
    }

    ann = with_key("ann", anns_token)
    running = ann.get("/tests")
    next = new_test_on(ann, running.text_at("items.0.target"), plateau(10, 60))
    for i in order {
      expect next.try_to_start().text_at("error") == "origin_busy"
      id = running.text_at("items.{i}.id")
      expect ann.post("/tests/{id}/stop", "").text_at("phase") == "stopped"
    }

    next.start()
  })
}

// old_run/ is the data folder of a version whose reports had no stages. Ann has finished the usual
// run, and old_report.json is what that version reported.
const old_run_files = embed "old_run/"
const old_report: [u8] = embed "old_report.json"
const old_run_token: Str = "s_41d44c282f26cf9b37b5c8cc57e66093"

test "a stored run's report gains its stages, and is otherwise as it was" {
  with_saved_files(old_run_files, "2027-01-08T01:33:47Z", () => {
    ann = with_key("ann", old_run_token)
    reply = ann.get("/tests/{ann.get("/tests").text_at("items.0.id")}/report")
    expect reply.int_at("stages.size") == 2
    expect reply.int_at("stages.0.trusted.total.sent") == 1_000
    expect reply.int_at("stages.1.trusted.total.sent") == 2_000
    expect not reply.contains("outcome") and reply.json_at("aborted") == "false"

    earlier = json.parse(old_report)
    for name in ["phase", "periods", "trusted", "overall", "intervals"] {
      expect reply.json_at(name) == earlier.at(name).json()
    }
  })
}

// old_crew/ is the data folder of a version that couldn't dismiss. Ann has a test of 120 actions a
// second waiting, and West, East and North have just polled.
const old_crew_files = embed "old_crew/"
const old_crew_token: Str = "s_0e30fe48cbdb61e13955963b33af768a"
const old_enrollment_key: Str = "fd087d992b03377b0094057d097acb66"

const old_crew_keys: [Str] = [
  "3132bc96f8a8c543dadbffcb59006d7f", "3743c3731136333b32508cb75b11a713",
  "4333033f2f1637bd884465bfdf5c2873",
]

test "a stored crew opens with nobody dismissed, and can then do without one" {
  with_saved_files(old_crew_files, "2027-01-08T02:26:51Z", () => {
    ann = with_key("ann", old_crew_token)
    listed = ann.get("/tests")
    sale = Handle {
      engineer: ann,
      path: "/tests/{listed.text_at("items.0.id")}",
      target: listed.text_at("items.0.target"),
      enroller: with_key("enroller", old_enrollment_key),
    }

    expect sale.conditions() == ["ready", "ready", "ready"]
    run_without_west(standing_by(sale, old_crew_keys.map(key => with_key("generator", key))))
  })
}

// old_faults/ is the data folder of a version that didn't record when a generator fell short. In
// Ann's first test, of 100 actions a second, West managed 10 in interval 3, and East hasn't
// reported. She has just stopped her second, whose generator has instructions for 4 more minutes.
// Eve has 50 pending targets.
const old_faults_files = embed "old_faults/"
const old_faults_token: Str = "s_6395ca5ef6c0b02f215e62bbce024c3e"
const old_eves_token: Str = "s_e0343f5f447138439ffacfcca3fbe583"
const old_wests_key: Str = "2bd925f5cc34f2735152350ecc7f586d"
const old_easts_key: Str = "f6d4f76b056eed3eb724a3ceb3c77000"

fn with_old_faults(scene: fn()) {
  with_saved_files(old_faults_files, "2027-01-08T06:59:58Z", scene)
}

test "a stored shortfall counts as earlier than any other" {
  with_old_faults(() => {
    (west, east) = (with_key("west", old_wests_key), with_key("east", old_easts_key))
    expect send_result(east, 0, rate: 50, sent: 10).status() == 204
    wait(1s)
    replies = [west, east].map(client => client.post("/poll", ""))
    expect replies.map(reply => reply.int_at("shares.2.rate")) == [90, 10]
  })
}

test "a test that an older version stopped keeps its origin until its instructions expire" {
  with_old_faults(() => {
    ann = with_key("ann", old_faults_token)
    next = new_test_on(ann, ann.get("/tests").text_at("items.1.target"), plateau(10, 60))
    wait(230s)
    expect next.try_to_start().status() == 409
    wait(10s)
    next.start()
  })
}

test "an engineer keeps 50 stored targets that aren't approved, but gets no more" {
  with_old_faults(() => {
    eve = with_key("eve", old_eves_token)
    expect eve.post("/targets", `{"name":"shop","origin":"https://eve.example"}`).status() == 409
    expect eve.get("/targets?limit=200").int_at("items.size") == 50
    expect eve.post("/logout", "").status() == 204
  })
}
