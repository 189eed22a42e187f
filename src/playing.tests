// Plays a test's crew through intervals of a second, polling and reporting as generators do.
// crew.tests doesn't use this, since its machines are part of its own model of the service.
import server/scenarios { TestClient }
import ./sample_plans { PlanDraft }
import ./sample_results { Result, browsing, post_result }
import ./scenes { Handle, start_test, wait_until }

// `told` has the latest rate that it was given for each interval, and `phase` is from its last
// poll.
pub data Machine {
  client: TestClient,
  told: Map<Int, Int> = Map(),
  phase: Text = "",
  is_polling: Bool = true,
  is_reporting: Bool = true,
}

pub fn Machine.poll(edit self) {
  reply = @client.post("/poll", "")
  expect reply.status() == 200
  @phase = reply.text_at("phase")
  if @phase == "stopped" { expect reply.int_at("shares.size") == 0 }
  for i in 0..reply.int_at("shares.size") {
    @told[reply.int_at("shares.{i}.interval")] = reply.int_at("shares.{i}.rate")
  }
}

pub fn Machine.rate_in(self, interval: Int) -> Int { @told.get(interval) else 0 }

// A report is about the interval before the one that the clock is in.
pub type Step = poll | report

// That far into each interval, one machine after another takes all of these steps.
pub data Round { offset: Duration, steps: List<Step> }

pub data Run {
  sale: Handle,
  crew: List<Machine>,  // in the order of their numbers
  rounds: List<Round> = [Round { offset: 100ms, steps: [:poll, :report] }],
  takes_turns_backward: Bool = false,

  // The latest interval that has been played. A test is started in interval -3.
  interval: Int = -3,
}

// The crew of a test that's waiting. Each machine has just polled.
pub fn standing_by(sale: Handle, clients: [TestClient]) -> Run {
  var crew = clients.map(client => Machine { client })
  for edit machine in crew { machine.poll() }
  Run { sale, crew }
}

// Starts a test of Ann's, with a machine of each capacity.
pub fn start_run(plan: PlanDraft, capacities: [Int] = [1_000]) -> Run {
  (sale, clients) = start_test(plan, capacities)
  Run { sale, crew: clients.map(client => Machine { client }) }
}

// The rate that one machine was asked for, in an interval that has ended.
pub data Work { number: Int, interval: Int, rate: Int }

// Sends all that was asked for, and doesn't report an idle interval.
pub fn keeping_up(work: Work) -> Result? {
  if work.rate == 0 { none } else { browsing(work.interval, work.rate, sent: work.rate) }
}

// Goes on into interval `until`. `result_for` gives what a machine reports, if anything.
pub fn Run.play(edit self, until: Int, result_for: fn(Work) -> Result?) {
  starts_at = @sale.starts_at()
  var turns = List.filled_by(@crew.size, number => number)
  if @takes_turns_backward { turns.reverse() }
  while @interval < until {
    @interval += 1
    for round in @rounds {
      wait_until(starts_at + 1s * @interval + round.offset)
      for number in turns {
        edit machine = @crew[number]
        work = Work { number, interval: @interval - 1, rate: machine.rate_in(@interval - 1) }
        due = if machine.is_reporting and work.interval >= 0 { result_for(work) } else { none }
        machine.take_turn(round.steps, due)
      }
    }
  }
}

fn Machine.take_turn(edit self, steps: [Step], due: Result?) {
  for step in steps {
    match step {
      :poll => if @is_polling { @poll() }
      :report => if due is some(body) { expect post_result(@client, body).status() == 204 }
    }
  }
}

pub fn Run.play_without_results(edit self, until: Int) { @play(until, _ => none) }
