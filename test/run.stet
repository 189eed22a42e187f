// Runs the largest plan and crew through the built server, on real sockets, files and time.
import exec
import json { Json }
import tasks
import unix
import web
import ./built { Defined, Enrolled, Target, client, log_in_as_root, start }

const crew_size = 250
const planned_rate = 10_000_000
const interval_seconds = 4
const action_names: List<Text> = List.filled_by(20, i => "action-{i}")

data Share { interval: Int, ends_at: Moment, rate: Int, counts: Map<Text, Int> }
data Polled is Json { phase: Text, shares: List<Share> }
data Statistics { sent: Int }
data Summary { total: Statistics }
data Judged { measured: Int? }
data StageReport { trusted: Summary, objectives: List<Judged> }
data Report is Json { trusted: Summary, stages: List<StageReport>, aborted: Bool, outcome: Text }

data Action is Json { name: Text, path: Text }
data Objective { metric: Text, at_most: Int }

data Stage {
  kind: Text,
  rate: Int,
  seconds: Int,
  mix: Map<Text, Int>,
  objectives: List<Objective> = [],
}

Stage is Json { kind as "type" }
data ActionResult is Json { sent: Int, errors: Int, response_times: List<(Int, Int)> }

fn define_largest_test(root: web.Client) -> Defined {
  target = root.post_json<Target>("/targets", `{"name":"shop","origin":"https://staging.example"}`)
  _ = root.post_json<Target>("/targets/{target.id}/approve", `{}`)

  mix = Map.of(action_names, name => (name, 1))
  stage = Stage { kind: "plateau", rate: planned_rate, seconds: 36 * interval_seconds, mix }
  var stages = List.filled(100, stage)

  // Fifty objectives in every stage wouldn't fit in 64 KiB.
  for edit judged in stages[..20] {
    judged.objectives = List.filled(50, Objective { metric: "max", at_most: 9 })
  }

  plan = json.object()
    .put("actions", action_names.map(name => Action { name, path: "/{name}" }))
    .put("stages", stages)
    .object("abort", json.object().put("error_percent", 99).put("intervals", 1))
    .put("interval_seconds", interval_seconds)
    .put("lease_intervals", 30)
  body = json.object().put("name", "largest").put("target", target.id).object("plan", plan)
  root.post_json<Defined>("/tests", body.finish())
}

// Sends a result of nothing but errors, whose response times run from 0 to an hour.
fn report(generator: web.Client, share: Share) {
  var actions = Map<Text, ActionResult>()
  for name, sent in share.counts {
    var response_times = List.filled_by(486, i => (i * i * 15, 1))
    response_times.push((3_600_000, sent - 486))
    actions[name] = ActionResult { sent, errors: sent, response_times }
  }

  body =
    json.object().put("interval", share.interval).put("rate", share.rate).put("actions", actions)
  _ = generator.post("/results", :json(body.finish()))
}

// On a slow machine, an interval may begin before the whole crew has polled.
fn first_common_shares(polls: [Polled]) -> List<Share> {
  interval = polls.map(polled => polled.shares[0].interval).max()
  polls.filter_map(polled => polled.shares.first_where(share => share.interval == interval))
}

fn main() {
  var server = start()
  root = log_in_as_root()
  defined = define_largest_test(root)
  enrollments = tasks.map_index(crew_size, _ => {
    enrolled = client(defined.enrollment_key).post_json<Enrolled>(
      "/generators",
      `{"name":"west","capacity":10000000}`,
    )
    _ = client(enrolled.key).post_json<Polled>("/poll", `{}`)
    enrolled
  })

  crew = enrollments.sorted_by(enrolled => enrolled.number).map(enrolled => client(enrolled.key))

  _ = root.post("/tests/{defined.id}/start", :json(`{}`))
  polls = tasks.map_index(crew_size, i => crew[i].post_json<Polled>("/poll", `{}`))
  shares = first_common_shares(polls)
  if shares.sum(share => share.rate) != planned_rate { panic("the shares don't add up") }

  // Every other generator is dismissed, and its result still counts.
  _ = tasks.map_index(crew_size / 2, i => {
    root.post("/tests/{defined.id}/generators/{i * 2}/dismiss", :json(`{}`))
  })

  for number, generator in crew {
    phase = generator.post_json<Polled>("/poll", `{}`).phase
    if (phase == "stopped") != (number % 2 == 0) { panic("the wrong generators were dismissed") }
  }

  _ = tasks.sleep(shares[0].ends_at - Clock.now() + 100ms)
  _ = tasks.map_index(crew_size, i => report(crew[i], shares[i]))

  // The results are really on the disk.
  _ = exec.stop(server, :kill, 0s)
  server = start()
  Report { trusted, stages, aborted, outcome } = root.get_json<Report>("/tests/{defined.id}/report")
  if trusted.total.sent != planned_rate * interval_seconds { panic("the interval isn't trusted") }
  if stages.sum(stage => stage.trusted.total.sent) != trusted.total.sent {
    panic("the stages don't add up")
  }

  if stages[0].objectives[49].measured != 3_600_000 { panic("the objective wasn't measured") }
  if not aborted or outcome != "failed" { panic("the test wasn't aborted") }

  // On Windows, :term is a kill.
  stopped = exec.stop(server, :term, 10s)
  if stopped is not :exited(0) and Process.system() is not :windows {
    panic("the server didn't stop cleanly")
  }
}
