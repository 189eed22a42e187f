// The largest test is deleted at the first try in README.md's 512 MiB, and its disk comes back,
// even if the server is killed straight afterwards.
import exec
import io
import json { Json }
import random
import settings
import tasks
import web
import server/rules
import server/saved_state
import server/saved_state_disk
import /src/division
import /src/histogram { Milliseconds, is_round }
import /src/plan { max_intervals }
import /src/results { Results, Tally }
import /src/state { database }
import ./built { Defined, Enrolled, Target, client, log_in_as_root, start }

const crew_size = 250
const share = 40_000
const action_names: List<Text> = List.filled_by(20, i => "action-{i}")

data Action is Json { name: Text, path: Text }
data Stage { kind: Text, rate: Int, seconds: Int, mix: Map<Text, Int> }
Stage is Json { kind as "type" }
data Statistics { sent: Int }
data Summary { total: Statistics }
data Report is Json { overall: Summary }

fn define_largest_test(root: web.Client) -> Defined {
  target = root.post_json<Target>("/targets", `{"name":"shop","origin":"https://staging.example"}`)
  _ = root.post("/targets/{target.id}/approve", :json(`{}`))
  mix = Map.of(action_names, name => (name, 1))
  plan = json.object()
    .put("actions", action_names.map(name => Action { name, path: "/" }))
    .put("stages", [
      Stage { kind: "plateau", rate: share * crew_size, seconds: max_intervals, mix },
    ])
    .put("interval_seconds", 1)
  body = json.object().put("name", "largest").put("target", target.id).object("plan", plan)
  root.post_json<Defined>("/tests", body.finish())
}

// One generator's counts. It has a count for each of these times, and the rest take 0 ms.
fn tallies(edit rng: random.Rng, times: [Milliseconds]) -> List<Tally> {
  var found = List<Tally>()
  for _ in action_names {
    var tally = Tally { asked: share / action_names.size }
    for ms in times { tally.times.add(ms, 1 + rng.below(4)) }
    tally.times.add(0, tally.asked - tally.sent())
    found.push(tally)
  }

  found
}

// Stores a row of shares, unless the interval has begun, and a result from every generator.
fn store_interval(id: Str, interval: Size, first: [Tally], others: [Tally]) {
  database.change(rules.no_caller(), (state, tx) => {
    run = state.tests.get(id) else panic("the test has been defined")
    if run.plan.abort is not none { panic("these results are never judged") }
    if run.is_armed() and run.timetable() is some(times) and tx.now < times.start_of(interval) {
      division.divide_again(edit state, id, run.plan, [interval], tx.now)
    }

    var combined = Results(action_names.size)
    for number in 0..crew_size {
      invariant combined.adds_up()

      _ = combined.add(number, share, if number == 0 { first } else { others })
    }

    state.results.insert((id, interval), combined)
  })
}

// Running the test would take an hour, so this stores its rows with the server down. The first
// generator has every time that a histogram can tell apart.
fn store_whole_run(id: Str) {
  var every_time = List<Milliseconds>(), rng = random.new(1)
  for ms in 0..=3_600_000 {
    if is_round(ms) { every_time.push(ms) }
  }

  usual = tallies(edit rng, [])
  with saved_state.Store = saved_state_disk.open(database) {
    database.upkeep().run(() => {
      for interval in 0..max_intervals {
        store_interval(id, interval, tallies(edit rng, every_time), usual)
      }
    })
  }
}

// The size of the store's files, apart from those that only reserve room.
fn disk_used() -> Int {
  entries = io.walk(settings.path("DATA") else "data", enter: _ => true)
  entries.sum(entry => if entry.name.ends_with("room") { 0 } else { entry.stat.size })
}

fn main() {
  var server = start(memory: "512M")
  root = log_in_as_root()
  Defined { id, enrollment_key } = define_largest_test(root)
  crew = tasks.map_index(crew_size, _ => {
    client(enrollment_key).post_json<Enrolled>("/generators", `{"name":"west","capacity":40000}`)
  })

  _ = root.post("/tests/{id}/start", :json(`{}`))
  _ = exec.stop(server, :term, 10s)
  store_whole_run(id)
  server = start(memory: "512M")
  _ = root.post("/tests/{id}/stop", :json(`{}`))
  report = root.get_json<Report>("/tests/{id}/report")
  if report.overall.total.sent != share * crew_size * max_intervals {
    panic("the run wasn't stored")
  }

  whole = disk_used()
  _ = root.request("/tests/{id}", web.Request { method: "DELETE" })
  _ = exec.stop(server, :kill, 0s)
  server = start(memory: "512M")
  if root.send("/tests/{id}/report", web.Request {}).status() != 404 {
    panic("the test isn't gone")
  }

  for key in [enrollment_key, crew[0].key] {
    if client(key).send("/poll", web.Request { method: "POST" }).status() != 401 {
      panic("a key still works")
    }
  }

  deadline = Clock.monotonic() + 60s
  while disk_used() > whole / 10 {
    if Clock.monotonic() > deadline { panic("the disk didn't come back") }
    _ = tasks.sleep(500ms)
  }

  _ = exec.stop(server, :kill, 0s)
}
