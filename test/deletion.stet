// The largest test is deleted at the first try in README.md's 512 MiB, and its disk comes back,
// even if the server is killed straight afterwards.
import exec
import io
import random
import settings
import tasks
import web
import server/rules
import server/saved_state
import server/saved_state_disk
import /src/division
import /src/histogram { Milliseconds, is_round }
import /src/plan { max_intervals }
import /src/results { Results, Tally }
import /src/state { database }
import ./api { Defined, Plan, Stage, action_names, command }
import ./built { client, start }

const crew_size = 250
const share = 40_000
const longest_plan = Plan { stages: [Stage { rate: share * crew_size, seconds: max_intervals }] }

// One generator's counts. It has a count for each of these times, and the rest take 0 ms.
fn tallies(edit rng: random.Rng, times: [Milliseconds]) -> List<Tally> {
  var found = List<Tally>()
  for _ in action_names {
    var tally = Tally { asked: share / action_names.size }
    for ms in times { tally.times.add(ms, 1 + rng.below(4)) }
    tally.times.add(0, tally.asked - tally.sent())
    found.push(tally)
  }

  found
}

// Stores a row of shares, unless the interval has begun, and a result from every generator. The
// shares are all 0, since nobody has polled. They're only there for the deletion to remove.
fn store_interval(id: Str, interval: Size, first: [Tally], others: [Tally]) {
  database.change(rules.no_caller(), (state, tx) => {
    run = state.tests.get(id) else panic("the test has been defined")

    // This change is proved to keep `State.rules`, like any other. It never aborts the test, so the
    // proof has to know that there's no abort rule for its results to meet.
    if run.plan.abort is not none { panic("the plan has no abort rule") }

    if run.is_started_and_not_stopped()
        and run.timetable() is some(times)
        and tx.now < times.start_of(interval) {
      division.divide_again(edit state, id, run.plan, [interval], tx.now)
    }

    var combined = Results(action_names.size)
    for number in 0..crew_size {
      invariant combined.adds_up()

      _ = combined.add(number, share, if number == 0 { first } else { others })
    }

    state.results.insert((id, interval), combined)
  })
}

// Running the test would take an hour, so this stores its rows with the server down. The first
// generator has every time that a histogram can tell apart.
fn store_whole_run(id: Str) {
  var every_time = List<Milliseconds>(), rng = random.new(1)
  for ms in 0..=3_600_000 {
    if is_round(ms) { every_time.push(ms) }
  }

  usual = tallies(edit rng, [])
  with saved_state.Store = saved_state_disk.open(database) {
    database.upkeep().run(() => {
      for interval in 0..max_intervals {
        store_interval(id, interval, tallies(edit rng, every_time), usual)
      }
    })
  }
}

// The size of the store's files, apart from those that only reserve room.
fn disk_used() -> Int {
  entries = io.walk(settings.path("DATA") else "data", enter: _ => true)
  entries.sum(entry => if entry.name.ends_with("room") { 0 } else { entry.stat.size })
}

fn main() {
  var server = start(memory: "512M")
  root = api.log_in_as_root()
  Defined { id, enrollment_key } =
    api.define_test(root, api.approved_target(root, admin: root), longest_plan)
  crew = tasks.map_index(crew_size, _ => api.enroll(enrollment_key, capacity: share))
  command(root, "/tests/{id}/start")
  _ = exec.stop(server, :term, 10s)
  store_whole_run(id)
  server = start(memory: "512M")
  command(root, "/tests/{id}/stop")
  report = api.read_report(root, id)
  if report.overall.total.sent != share * crew_size * max_intervals {
    panic("the run wasn't stored")
  }

  whole = disk_used()
  _ = root.request("/tests/{id}", web.Request { method: "DELETE" })
  _ = exec.stop(server, :kill, 0s)
  server = start(memory: "512M")
  if root.send("/tests/{id}/report", web.Request {}).status() != 404 {
    panic("the test isn't gone")
  }

  for key in [enrollment_key, crew[0].key] {
    if client(key).send("/poll", web.Request { method: "POST" }).status() != 401 {
      panic("a key still works")
    }
  }

  deadline = Clock.monotonic() + 60s
  while disk_used() > whole / 10 {
    if Clock.monotonic() > deadline { panic("the disk didn't come back") }
    _ = tasks.sleep(500ms)
  }

  _ = exec.stop(server, :kill, 0s)
}
