// Runs the largest plan and crew through the built server, on real sockets, files and time.
import exec
import json { Json }
import tasks
import unix
import web
import ./api { AbortRule, ActionResult, Objective, Plan, Report, Result, Stage, command }
import ./built { client, start }

const crew_size = 250
const planned_rate = 10_000_000
const interval_seconds = 4

data Share { interval: Int, ends_at: Moment, rate: Int, counts: Map<Text, Int> }
data Polled is Json { phase: Text, shares: List<Share> }

fn largest_plan() -> Plan {
  var stages = List.filled(100, Stage { rate: planned_rate, seconds: 36 * interval_seconds })

  // Fifty objectives in every stage wouldn't fit in 64 KiB.
  for edit judged in stages[..20] {
    judged.objectives = List.filled(50, Objective { metric: "max", at_most: 9 })
  }

  abort = AbortRule { error_percent: 99, intervals: 1 }
  Plan { stages, interval_seconds, lease_intervals: 30, abort }
}

fn poll(generator: web.Client) -> Polled { generator.post_json<Polled>("/poll", `{}`) }

// Sends a result of nothing but errors, whose response times run from 0 to an hour.
fn report(generator: web.Client, share: Share) {
  var actions = Map<Text, ActionResult>()
  for name, sent in share.counts {
    var response_times = List.filled_by(486, i => (i * i * 15, 1))
    response_times.push((3_600_000, sent - 486))
    actions[name] = ActionResult { sent, errors: sent, response_times }
  }

  api.post_result(generator, Result { interval: share.interval, rate: share.rate, actions })
}

// On a slow machine, an interval may begin before the whole crew has polled.
fn first_common_shares(polls: [Polled]) -> List<Share> {
  interval = polls.map(polled => polled.shares[0].interval).max()
  polls.filter_map(polled => polled.shares.first_where(share => share.interval == interval))
}

fn main() {
  var server = start()
  root = api.log_in_as_root()
  defined = api.define_test(root, api.approved_target(root, admin: root), largest_plan())
  enrollments = tasks.map_index(crew_size, _ => {
    enrolled = api.enroll(defined.enrollment_key, capacity: planned_rate)
    _ = poll(client(enrolled.key))
    enrolled
  })

  crew = enrollments.sorted_by(enrolled => enrolled.number).map(enrolled => client(enrolled.key))

  command(root, "/tests/{defined.id}/start")
  polls = tasks.map_index(crew_size, i => poll(crew[i]))
  shares = first_common_shares(polls)
  if shares.sum(share => share.rate) != planned_rate { panic("the shares don't add up") }

  // Every other generator is dismissed, and its result still counts.
  _ = tasks.map_index(crew_size / 2, i => {
    command(root, "/tests/{defined.id}/generators/{i * 2}/dismiss")
  })

  for number, generator in crew {
    phase = poll(generator).phase
    if (phase == "stopped") != (number % 2 == 0) { panic("the wrong generators were dismissed") }
  }

  _ = tasks.sleep(shares[0].ends_at - Clock.now() + 100ms)
  _ = tasks.map_index(crew_size, i => report(crew[i], shares[i]))

  // The results are really on the disk.
  _ = exec.stop(server, :kill, 0s)
  server = start()
  Report { trusted, stages, aborted, outcome, .. } = api.read_report(root, defined.id)
  if trusted.total.sent != planned_rate * interval_seconds { panic("the interval isn't trusted") }
  if stages.sum(stage => stage.trusted.total.sent) != trusted.total.sent {
    panic("the stages don't add up")
  }

  if stages[0].objectives[49].measured != 3_600_000 { panic("the objective wasn't measured") }
  if not aborted or outcome != "failed" { panic("the test wasn't aborted") }

  // On Windows, :term is a kill.
  stopped = exec.stop(server, :term, 10s)
  if stopped is not :exited(0) and Process.system() is not :windows {
    panic("the server didn't stop cleanly")
  }
}
