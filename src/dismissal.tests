// What becomes of a test's load and its report when a generator is dismissed. West, East and North
// have capacities of 100, 100 and 200, and intervals last a second.
import tasks
import server/scenarios { TestClient, kill, start }
import ./sample_plans { PlanDraft, StageDraft, plateau }
import ./sample_results { send_result }
import ./scenes { Handle, add_generator, new_test, sign_up, wait_until, with_server }

with scenarios

const west = 0
const east = 1
const north = 2

// `told` has the latest rate that it was given for each interval, and `phase` is from its last
// poll.
pub data Machine {
  client: TestClient,
  told: Map<Int, Int> = Map(),
  phase: Text = "",
  is_polling: Bool = true,
  is_reporting: Bool = true,
}

fn Machine.poll(edit self) {
  reply = @client.post("/poll", "")
  expect reply.status() == 200
  @phase = reply.text_at("phase")
  if @phase == "stopped" { expect reply.int_at("shares.size") == 0 }
  for i in 0..reply.int_at("shares.size") {
    @told[reply.int_at("shares.{i}.interval")] = reply.int_at("shares.{i}.rate")
  }
}

// `interval` is the one that the clock is in, once the test has been started.
pub data Crew { sale: Handle, machines: List<Machine>, interval: Int = -3 }

pub fn standing_by(sale: Handle, clients: [TestClient]) -> Crew {
  var crew = Crew { sale, machines: clients.map(client => Machine { client }) }
  for edit machine in crew.machines { machine.poll() }
  crew
}

fn usual_crew(plan: PlanDraft = plateau(120, 20, interval_seconds: 1)) -> Crew {
  sale = new_test(sign_up("ann"), plan)
  standing_by(sale, [100, 100, 200].map(capacity => add_generator(sale, capacity)))
}

// Goes on into that interval. In each one, the machines poll and report the one before.
fn Crew.play(edit self, until: Int) {
  starts_at = @sale.starts_at()
  while @interval < until {
    @interval += 1
    wait_until(starts_at + 1s * @interval + 100ms)
    for edit machine in @machines {
      if machine.is_polling { machine.poll() }
      if machine.is_reporting and machine.told.get(@interval - 1) is some(rate) and rate > 0 {
        expect send_result(machine.client, @interval - 1, rate, sent: rate).status() == 204
      }
    }
  }
}

// Whether those are the machines' rates in each interval from `first` to `last`.
fn Crew.was_told(self, first: Int, last: Int, rates: [Int]) -> Bool {
  every interval in first..=last {
    @machines.map(machine => machine.told.get(interval) else 0) == rates
  }
}

pub fn run_without_west(take crew: Crew) {
  dismissed = crew.sale.dismiss(west)
  crew.sale.start()
  expect dismissed.status() == 200
  expect dismissed.int_at("number") == 0 and dismissed.text_at("condition") == "dismissed"

  crew.play(10)
  expect crew.machines.map(machine => machine.phase) == ["stopped", "running", "running"]
  expect crew.sale.phase() == "running"
  expect crew.sale.conditions() == ["dismissed", "ready", "ready"]
  again = crew.sale.dismiss(west)
  expect again.status() == 200 and again.body == dismissed.body

  crew.play(20)
  expect crew.machines[west].told.is_empty() and crew.was_told(0, 19, [0, 40, 80])
  expect crew.sale.periods() == [(0, 19, [])] and crew.sale.report().trusted.total.sent == 2_400

  kill()
  start([])
  expect crew.sale.conditions()[west] == "dismissed"
}

test "a generator that's dismissed before the start is given nothing, and the rest carry the load" {
  with_server(() => run_without_west(usual_crew()))
}

const with_a_lull = PlanDraft {
  stages: [
    StageDraft { rate: 120, seconds: 5 },
    StageDraft { rate: 0, seconds: 10 },
    StageDraft { rate: 120, seconds: 5 },
  ],
  interval_seconds: 1,
}

test "a dismissed generator's results are missed until they come, and are then counted" {
  with_server(() => {
    var crew = usual_crew(with_a_lull)
    crew.machines[west].is_reporting = false
    crew.sale.start()
    crew.play(6)
    expect crew.sale.dismiss(west).status() == 200
    crew.play(20)
    expect crew.was_told(0, 4, [30, 30, 60]) and crew.was_told(15, 19, [0, 40, 80])
    expect crew.sale.periods() == [(0, 4, [:missing_result, :too_little_load]), (5, 19, [])]
    expect crew.sale.report().intervals[..5].all(row => row.missing_generators == [0])

    client = crew.machines[west].client
    for interval in 0..5 {
      expect send_result(client, interval, rate: 30, sent: 30).status() == 204
    }

    expect crew.sale.periods() == [(0, 19, [])] and crew.sale.report().trusted.total.sent == 1_200
    unasked = send_result(client, 15, rate: 30, sent: 30)
    expect unasked.status() == 409 and unasked.text_at("error") == "not_assigned"
  })
}

test "a silent generator that's been dismissed doesn't rejoin by polling" {
  with_server(() => {
    var crew = usual_crew()
    crew.sale.start()
    crew.play(2)
    crew.machines[west].is_polling = false
    crew.play(10)
    expect crew.sale.conditions()[west] == "silent"
    expect crew.sale.dismiss(west).status() == 200

    crew.machines[west].is_polling = true
    crew.play(11)
    expect crew.machines[west].phase == "stopped" and crew.sale.conditions()[west] == "dismissed"
    crew.play(20)
    expect crew.was_told(12, 19, [0, 40, 80])
    expect crew.sale.report().intervals[12..].all(row => row.trusted)
  })
}

test "a test goes on with nobody left, and a dismissed machine may enroll again" {
  with_server(() => {
    var crew = usual_crew()
    for number in [west, east, north] { expect crew.sale.dismiss(number).status() == 200 }
    crew.sale.start()
    crew.play(5)
    var returned = Machine { client: add_generator(crew.sale, 200) }
    returned.poll()
    crew.machines.push(returned)
    expect crew.sale.conditions() == ["dismissed", "dismissed", "dismissed", "ready"]

    crew.play(20)
    expect crew.was_told(6, 19, [0, 0, 0, 120])
    expect crew.sale.periods() == [(0, 5, [:unassigned_load, :too_little_load]), (6, 19, [])]
    combined = crew.sale.report()
    expect combined.intervals[..6].all(row => row.assigned_rate == 0)
    expect combined.phase is :finished and not combined.aborted
  })
}

// West's last poll is in interval 5, so its instructions expire in interval 9.
test "a dismissed generator's shares move only once they expire, even if it polls or we restart" {
  (hears, restarts) = (each(false, true), each(false, true))
  with_server(() => {
    var crew = usual_crew()
    crew.sale.start()
    crew.play(5)
    before = crew.sale.report()
    expect crew.sale.dismiss(west).status() == 200
    expect crew.sale.report() == before
    if restarts {
      kill()
      start([])
    }

    crew.machines[west].is_polling = hears
    crew.machines[west].is_reporting = not hears
    crew.play(20)
    expect crew.was_told(0, 8, [30, 30, 60]) and crew.was_told(9, 19, [0, 40, 80])
    expect crew.sale.periods()
      == if hears {
        [(0, 4, []), (5, 8, [:missing_result, :too_little_load]), (9, 19, [])]
      } else {
        [(0, 19, [])]
      }
  })
}

test "whatever fails as a generator polls and is dismissed at once, the plan is met and not passed" {
  with_server(() => {
    var crew = usual_crew(plateau(120, 600, interval_seconds: 60))
    crew.sale.start()
    replies = simulate(() => tasks.map_index(3, i => {
      if i == 2 { crew.sale.dismiss(west) } else { crew.machines[i].client.post("/poll", "") }
    }))

    if replies[2].end is :status(200) { expect crew.sale.conditions()[west] == "dismissed" }
    for edit machine in crew.machines { machine.poll() }
    rest = crew.machines[east].told[0] + crew.machines[north].told[0]
    expect crew.sale.report().intervals[0].assigned_rate == 120
    if replies[west].end is :status(200) and replies[west].int_at("shares.size") > 0 {
      expect replies[west].int_at("shares.0.rate") + rest == 120
    }
  })
}
