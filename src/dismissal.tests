// What becomes of a test's load and its report when a generator is dismissed. West, East and North
// have capacities of 100, 100 and 200, and intervals last a second.
import tasks
import server/scenarios { kill, start }
import ./playing { Machine, Run, keeping_up, standing_by }
import ./sample_plans { PlanDraft, StageDraft, plateau }
import ./sample_results { send_result }
import ./scenes { add_generator, new_test, sign_up, with_server }

with scenarios

const west = 0
const east = 1
const north = 2

fn three_standing_by(plan: PlanDraft = plateau(120, 20, interval_seconds: 1)) -> Run {
  sale = new_test(sign_up("ann"), plan)
  standing_by(sale, [100, 100, 200].map(capacity => add_generator(sale, capacity)))
}

// Whether those are the machines' rates in each interval from `first` to `last`.
fn Run.was_told(self, first: Int, last: Int, rates: [Int]) -> Bool {
  every interval in first..=last { @crew.map(machine => machine.rate_in(interval)) == rates }
}

// old_data.tests also runs this, on a crew that an older version stored.
pub fn run_without_west(take run: Run) {
  dismissed = run.sale.dismiss(west)
  run.sale.start()
  expect dismissed.status() == 200
  expect dismissed.int_at("number") == 0 and dismissed.text_at("condition") == "dismissed"

  run.play(until: 10, keeping_up)
  expect run.crew.map(machine => machine.phase) == ["stopped", "running", "running"]
  expect run.sale.phase() == "running"
  expect run.sale.conditions() == ["dismissed", "ready", "ready"]
  again = run.sale.dismiss(west)
  expect again.status() == 200 and again.body == dismissed.body

  run.play(until: 20, keeping_up)
  expect run.crew[west].told.is_empty() and run.was_told(0, 19, [0, 40, 80])
  expect run.sale.periods() == [(0, 19, [])] and run.sale.report().trusted.total.sent == 2_400

  kill()
  start([])
  expect run.sale.conditions()[west] == "dismissed"
}

test "a generator that's dismissed before the start is given nothing, and the rest carry the load" {
  with_server(() => run_without_west(three_standing_by()))
}

const with_a_lull = PlanDraft {
  stages: [
    StageDraft { rate: 120, seconds: 5 },
    StageDraft { rate: 0, seconds: 10 },
    StageDraft { rate: 120, seconds: 5 },
  ],
  interval_seconds: 1,
}

test "a dismissed generator's results are missed until they come, and are then counted" {
  with_server(() => {
    var run = three_standing_by(with_a_lull)
    run.crew[west].is_reporting = false
    run.sale.start()
    run.play(until: 6, keeping_up)
    expect run.sale.dismiss(west).status() == 200
    run.play(until: 20, keeping_up)
    expect run.was_told(0, 4, [30, 30, 60]) and run.was_told(15, 19, [0, 40, 80])
    expect run.sale.periods() == [(0, 4, [:missing_result, :too_little_load]), (5, 19, [])]
    expect run.sale.report().intervals[..5].all(row => row.missing_generators == [0])

    client = run.crew[west].client
    for interval in 0..5 {
      expect send_result(client, interval, rate: 30, sent: 30).status() == 204
    }

    expect run.sale.periods() == [(0, 19, [])] and run.sale.report().trusted.total.sent == 1_200
    unasked = send_result(client, 15, rate: 30, sent: 30)
    expect unasked.status() == 409 and unasked.text_at("error") == "not_assigned"
  })
}

test "a silent generator that's been dismissed doesn't rejoin by polling" {
  with_server(() => {
    var run = three_standing_by()
    run.sale.start()
    run.play(until: 2, keeping_up)
    run.crew[west].is_polling = false
    run.play(until: 10, keeping_up)
    expect run.sale.conditions()[west] == "silent"
    expect run.sale.dismiss(west).status() == 200

    run.crew[west].is_polling = true
    run.play(until: 11, keeping_up)
    expect run.crew[west].phase == "stopped" and run.sale.conditions()[west] == "dismissed"
    run.play(until: 20, keeping_up)
    expect run.was_told(12, 19, [0, 40, 80])
    expect run.sale.report().intervals[12..].all(row => row.trusted)
  })
}

test "a test goes on with nobody left, and a dismissed machine may enroll again" {
  with_server(() => {
    var run = three_standing_by()
    for number in [west, east, north] { expect run.sale.dismiss(number).status() == 200 }
    run.sale.start()
    run.play(until: 5, keeping_up)
    var returned = Machine { client: add_generator(run.sale, 200) }
    returned.poll()
    run.crew.push(returned)
    expect run.sale.conditions() == ["dismissed", "dismissed", "dismissed", "ready"]

    run.play(until: 20, keeping_up)
    expect run.was_told(6, 19, [0, 0, 0, 120])
    expect run.sale.periods() == [(0, 5, [:unassigned_load, :too_little_load]), (6, 19, [])]
    combined = run.sale.report()
    expect combined.intervals[..6].all(row => row.assigned_rate == 0)
    expect combined.phase is :finished and not combined.aborted
  })
}

// West's last poll is in interval 5, so its instructions expire in interval 9.
test "a dismissed generator's shares move only once they expire, even if it polls or we restart" {
  (hears, restarts) = (each(false, true), each(false, true))
  with_server(() => {
    var run = three_standing_by()
    run.sale.start()
    run.play(until: 5, keeping_up)
    before = run.sale.report()
    expect run.sale.dismiss(west).status() == 200
    expect run.sale.report() == before
    if restarts {
      kill()
      start([])
    }

    run.crew[west].is_polling = hears
    run.crew[west].is_reporting = not hears
    run.play(until: 20, keeping_up)
    expect run.was_told(0, 8, [30, 30, 60]) and run.was_told(9, 19, [0, 40, 80])
    expect run.sale.periods()
      == if hears {
        [(0, 4, []), (5, 8, [:missing_result, :too_little_load]), (9, 19, [])]
      } else {
        [(0, 19, [])]
      }
  })
}

test "whatever fails as a generator polls and is dismissed at once, the plan is met and not passed" {
  with_server(() => {
    var run = three_standing_by(plateau(120, 600, interval_seconds: 60))
    run.sale.start()
    replies = simulate(() => tasks.map_index(3, i => {
      if i == 2 { run.sale.dismiss(west) } else { run.crew[i].client.post("/poll", "") }
    }))

    if replies[2].end is :status(200) { expect run.sale.conditions()[west] == "dismissed" }
    for edit machine in run.crew { machine.poll() }
    rest = run.crew[east].told[0] + run.crew[north].told[0]
    expect run.sale.report().intervals[0].assigned_rate == 120
    if replies[west].end is :status(200) and replies[west].int_at("shares.size") > 0 {
      expect replies[west].int_at("shares.0.rate") + rest == 120
    }
  })
}
