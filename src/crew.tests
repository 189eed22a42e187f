// Runs a crew through generated histories, and checks the spec's promises from the outside, using
// only what the generators were told and what they did.
import json { Json }
import server/scenarios { TestClient, kill, start, wait }
import ./report { Interval, ObjectiveReport, Report, StageReport, Statistics, Summary }
import ./sample_plans { PlanDraft, StageDraft, at_most, browse_and_buy, only_browsing }
import ./scenes {
  Handle, add_generator, moment_in, new_test, server_time, sign_up, wait_until, with_server,
}

with scenarios

const ramp_and_plateau = PlanDraft {
  actions: browse_and_buy,
  stages: [
    StageDraft {
      kind: "ramp",
      from: 0,
      to: 120,
      seconds: 6,
      objectives: [
        at_most("p50", 1_500),
        at_most("max", 2_500),
        at_most("errors_per_million", 125_000),
      ],
    },
    StageDraft {
      rate: 61,
      seconds: 6,
      mix: Map.of_pairs([("buy", 1), ("browse", 3)]),  // not in the actions' order
      objectives: [at_most("p50", 4_000, "buy"), at_most("errors_per_million", 110_000, "browse")],
    },
  ],
  interval_seconds: 1,
  lease_intervals: 3,
  min_trusted_percent: 50,
}

const planned_rates = [10, 30, 50, 70, 90, 110, 61, 61, 61, 61, 61, 61]
const ramp_intervals = 6
const action_names: List<Text> = ["browse", "buy"]
const capacities = [20, 45, 70, 8]
const response_ms = [5, 50, 500, 5_000]

data Told { interval: Int, starts_at: Moment, ends_at: Moment, rate: Int, counts: Map<Text, Int> }
data Polled is Json { phase: Text, now: Moment, expires_at: Moment, shares: List<Told> }
data ActionResult is Json { sent: Int, errors: Int, response_times: List<(Int, Int)> }

type Habit = exact | lagging | slow | only_browsing

// How many of this action a machine really sends.
fn Habit.sent(self, share: Told, action: Str) -> Int {
  asked = share.counts[action]
  match self {
    :exact => asked
    :lagging => asked - asked / 10
    :slow => asked / 2
    :only_browsing => if action == "browse" { share.rate } else { 0 }
  }
}

// For each interval, `offered` is the rate in the service's latest reply, `heard` is the latest
// share that reached the machine, and `reported` is the result that it sent.
data Machine {
  client: TestClient,
  capacity: Int,
  ms: Int,
  expires_at: Moment = Moment.epoch(),
  offered: List<Int> = List.filled(planned_rates.size, 0),
  heard: Map<Int, Told> = Map(),
  reported: Map<Int, Map<Text, ActionResult>> = Map(),
  habit: Habit = :exact,
  is_silent: Bool = false,
  loses_replies: Bool = false,
  holds_results: Bool = false,
  is_dismissed: Bool = false,
}

fn Machine.poll(edit self) -> Polled {
  polled = json.decode<Polled>(@client.post("/poll", "").body)
  if @is_dismissed {
    expect polled.phase == "stopped" and polled.shares.is_empty()
    return polled
  }

  @expires_at = polled.expires_at
  for share in polled.shares {
    expect polled.now < share.starts_at and share.ends_at <= polled.expires_at
    expect @offered[share.interval] <= share.rate <= @capacity
    expect share.counts.values().sum() == share.rate
    bought = share.counts["buy"]
    expect if share.interval < ramp_intervals {
      bought == 0
    } else {
      (bought * 4 - share.rate).abs() < 4
    }

    @offered[share.interval] = share.rate
    if share.rate > 0 and not @loses_replies { @heard[share.interval] = share }
  }

  polled
}

fn Machine.takes_work(self) -> Bool { not @is_silent and not @is_dismissed }

// Reports each interval that has ended since the last time, and then repeats itself.
fn Machine.report(edit self, ended: Int, is_newest_first: Bool) {
  var due =
    @heard.keys().filter(interval => interval < ended and not @reported.has(interval)).sorted()
  if is_newest_first { due.reverse() }
  for interval in due {
    share = @heard[interval]
    var actions = Map<Text, ActionResult>()
    for i, name in action_names {
      sent = @habit.sent(share, name)
      actions[name] = ActionResult {
        sent,
        errors: sent / 7,
        response_times: [(@ms * (interval + i + 1), sent)],
      }
    }

    body = json.object()
      .put("interval", interval)
      .put("rate", share.rate)
      .put("actions", actions)
      .finish()
    for status in [204, 409] { expect @client.post("/results", body).status() == status }
    @reported[interval] = actions
  }
}

fn Machine.sent(self, interval: Int) -> Int {
  @reported.get(interval).map(actions => actions.values().sum(action => action.sent)) else 0
}

fn Machine.fell_short(self, interval: Int, tolerance: Int) -> Bool {
  @reported.has(interval) and not is_close(@sent(interval), @heard[interval].rate, tolerance)
}

fn is_close(sent: Int, wanted: Int, tolerance: Int) -> Bool {
  (sent - wanted).abs() * 100 <= wanted * tolerance
}

fn poll_all(edit crew: List<Machine>, is_stopped: Bool) {
  // After a second pass, each has been offered any raise that another's poll caused.
  var replies = List<Polled>()
  for _ in 0..2 {
    replies.clear()
    for edit machine in crew {
      if machine.is_silent { continue }
      reply = machine.poll()
      if machine.takes_work() { replies.push(reply) }
    }
  }

  if is_stopped {
    expect replies.all(reply => reply.phase != "running" and reply.shares.is_empty())
  }

  for interval, planned in planned_rates {
    expect crew.sum(machine => machine.offered[interval]) <= planned
  }

  first = replies.first() else return
  if crew.any(machine => not machine.takes_work() and first.now < machine.expires_at) { return }
  capacity = crew.sum(machine => if machine.takes_work() { machine.capacity } else { 0 })
  for share in first.shares {
    // A pass takes time, so an interval may begin before everyone has been asked about it.
    if replies.any(reply => reply.now >= share.starts_at) { continue }
    expect crew.sum(machine => machine.offered[share.interval])
      == min(planned_rates[share.interval], capacity)
  }
}

fn results_in(crew: [Machine], intervals: [Int], names: [Text]) -> List<ActionResult> {
  var found = List<ActionResult>()
  for machine in crew {
    for interval, actions in machine.reported {
      if intervals.has(interval) { found.append(names.map(name => actions[name])) }
    }
  }

  found
}

fn sorted_responses(reported: [ActionResult]) -> List<Int> {
  var responses = List<Int>()
  for action in reported {
    for (ms, count) in action.response_times { responses.grow_by(count, ms) }
  }

  responses.sorted()
}

// Compares the figures with a sorted list of every response.
fn check_figures(figures: Statistics, reported: [ActionResult]) {
  responses = sorted_responses(reported)
  expect figures.sent == responses.size
  expect figures.errors == reported.sum(action => action.errors)
  expect (figures.response_ms is none) == responses.is_empty()
  shown = figures.response_ms else return
  expect [shown.p50, shown.p90, shown.p95, shown.p99, shown.p999, shown.max]
    == [500, 900, 950, 990, 999, 1_000].map(
      rank => responses[(responses.size * rank).ceil_div(1_000) - 1]
    )
}

fn check_summary(summary: Summary, crew: [Machine], intervals: [Int]) {
  check_figures(summary.total, results_in(crew, intervals, action_names))
  for name in action_names {
    check_figures(summary.actions[name], results_in(crew, intervals, [name]))
  }
}

fn check_interval(row: Interval, crew: [Machine], tolerance: Int, is_cut_off: Bool) {
  interval = row.interval
  planned = planned_rates[interval]
  offered = crew.sum(machine => machine.offered[interval])
  expect offered <= row.assigned_rate <= planned and row.planned_rate == planned
  check_figures(row.total, results_in(crew, [interval], action_names))
  if is_cut_off {
    expect row.marks == [:stopped] and not row.trusted
    expect row.missing_generators == [] and row.overloaded_generators == []
    return
  }

  for number, machine in crew {
    expect row.overloaded_generators.has(number) == machine.fell_short(interval, tolerance)

    // Load that was assigned but never offered belongs to some silent or dismissed machine, and we
    // can't tell which.
    if machine.offered[interval] > 0 or offered == row.assigned_rate {
      expect row.missing_generators.has(number)
        == (machine.offered[interval] > 0 and not machine.reported.has(interval))
    }
  }

  reporters = crew.filter(machine => machine.reported.has(interval))
  unfollowed = planned - reporters.sum(machine => machine.heard[interval].rate)
  buy_quarters = if interval < ramp_intervals { 0 } else { 1 }
  is_mix_right = action_names.all(name => {
    asked = crew.sum(machine => if machine.reported.has(interval) {
      machine.heard[interval].counts[name]
    } else {
      0
    })

    // The plan also has this action's part of the load that nobody followed.
    quarters = unfollowed * if name == "buy" { buy_quarters } else { 4 - buy_quarters }
    sent = results_in(crew, [interval], [name]).sum(action => action.sent)
    [quarters / 4, quarters.ceil_div(4)].any(rest => is_close(sent, asked + rest, tolerance))
  })

  is_anyone_at_fault = not (row.missing_generators + row.overloaded_generators).is_empty()
  expect row.trusted
    == (is_close(row.total.sent, planned, tolerance) and is_mix_right and not is_anyone_at_fault)

  // Whatever else happened, an interval that had exactly its planned load is trusted.
  if row.total.sent == planned and is_mix_right { expect row.trusted }
}

fn check_report(combined: Report, crew: [Machine], tolerance: Int, ended_at_stop: Int?) {
  expect combined.intervals.map(row => row.interval) == List.filled_by(planned_rates.size, i => i)
  for row in combined.intervals {
    check_interval(
      row,
      crew,
      tolerance,
      is_cut_off: ended_at_stop is some(ended) and row.interval >= ended,
    )
  }

  check_summary(combined.overall, crew, combined.intervals.map(row => row.interval))
  check_summary(
    combined.trusted,
    crew,
    combined.intervals.filter(row => row.trusted).map(row => row.interval),
  )

  expect combined.stages.size == 2
  check_stage(combined.stages[0], combined.intervals[..ramp_intervals], crew)
  check_stage(combined.stages[1], combined.intervals[ramp_intervals..], crew)
}

fn check_stage(shown: StageReport, rows: [Interval], crew: [Machine]) {
  all = rows.map(row => row.interval)
  trusted = rows.filter(row => row.trusted).map(row => row.interval)
  expect rows.all(row => row.stage == shown.stage)
  expect shown.first_interval == all.first() and shown.last_interval == all.last()
  expect shown.trusted_intervals == trusted.size
  check_summary(shown.overall, crew, all)
  check_summary(shown.trusted, crew, trusted)

  for wanted in shown.objectives {
    measured = measure(wanted, crew, trusted)
    expect wanted.measured == measured
    expect wanted.outcome == match (measured, measure(wanted, crew, all)) {
      _ if trusted.size * 2 < all.size => :inconclusive
      (some(in_trusted), _) if in_trusted > wanted.at_most => :failed
      (some(_), some(in_all)) if in_all <= wanted.at_most => :passed
      else => :inconclusive
    }
  }
}

fn measure(wanted: ObjectiveReport, crew: [Machine], intervals: [Int]) -> Int? {
  names = action_names.filter(name => wanted.action is none or wanted.action == name)
  reported = results_in(crew, intervals, names)
  responses = sorted_responses(reported)
  if responses.is_empty() { return none }
  match wanted.metric {
    :p50 => responses[(responses.size - 1) / 2]
    :max => responses[responses.size - 1]
    :errors_per_million =>
      (reported.sum(action => action.errors) * 1_000_000).ceil_div(responses.size)
    else => panic("the plan has no such objective")
  }
}

data Listed { sustained_rate: Int?, condition: Text }
data Roster is Json { generators: List<Listed> }

// The intervals that ran to their end, and whose results weren't overtaken by a later one's.
fn Machine.judged_intervals(self, ended_at_stop: Int?) -> List<Int> {
  var found = List<Int>()
  for interval, _ in @reported {
    if ended_at_stop is some(ended) and interval >= ended { continue }
    if found.all(earlier => earlier < interval) { found.push(interval) }
  }

  found
}

// A machine is overloaded exactly when it fell short at a rate that it hasn't been asked for since.
fn check_overloads(roster: Roster, crew: [Machine], tolerance: Int, ended_at_stop: Int?) {
  for number, machine in crew {
    judged = machine.judged_intervals(ended_at_stop)
    shortfalls = judged.filter(interval => machine.fell_short(interval, tolerance))
    sustained = roster.generators[number].sustained_rate
    expect (sustained is not none) == shortfalls.any(short => judged.all(later => {
      later <= short or machine.heard[later].rate < machine.heard[short].rate
    }))

    if judged.last() is some(latest) and shortfalls.has(latest) {
      expect sustained == machine.sent(latest)
    }
  }
}

fn is_over(sale: Handle) -> Bool { sale.phase() is "stopped" | "finished" }

fn dismiss(sale: Handle, edit crew: List<Machine>, number: Int) {
  if is_over(sale) { return }
  expect sale.dismiss(number).status() == 200
  crew[number].is_dismissed = true
}

fn enroll_next(sale: Handle, edit crew: List<Machine>) {
  capacity = capacities.get(crew.size) else return
  if is_over(sale) { return }
  crew.push(Machine { client: add_generator(sale, capacity), capacity, ms: response_ms[crew.size] })
}

type Number = Int where 0 <= it <= 3
type Change = toggle_silence | toggle_lost_replies | toggle_held_results | take_up(Habit)
type Event = nothing | enrollment | crash

fn Machine.apply(edit self, change: Change) {
  match change {
    :toggle_silence => @is_silent = not @is_silent
    :toggle_lost_replies => @loses_replies = not @loses_replies
    :toggle_held_results => @holds_results = not @holds_results
    :take_up(habit) => @habit = habit
  }
}

// What happens at the start of one second.
data Second { number: Number, change: Change?, event: Event }
type SecondsLeft = Int where 1 <= it <= 14
data Dismissal { number: Number, seconds_left: SecondsLeft }

data History {
  seconds: [Second; 14],
  latecomers: Number,
  stop_with: SecondsLeft?,
  dismissals: [Dismissal?; 2],
  is_tolerant: Bool,
  is_newest_first: Bool,
}

test "the promises hold whichever generators falter, and whenever" (history: History) {
  set_time_limit(120s)
  tolerance = if history.is_tolerant { 10 } else { 0 }
  with_server(() => {
    sale = new_test(sign_up("ann"), PlanDraft { ..ramp_and_plateau, tolerance_percent: tolerance })
    var crew = List<Machine>()
    for _ in history.latecomers..capacities.size { enroll_next(sale, edit crew) }
    starts_at = moment_in(sale.try_to_start(), "starts_at")
    var ended_at_stop: Int? = none
    for at, Second { number, change, event } in history.seconds {
      if change is some(made) { crew[number % crew.size].apply(made) }
      match event {
        :nothing => {}
        :enrollment => enroll_next(sale, edit crew)
        :crash => {
          kill()
          start([])
        }
      }

      for planned in history.dismissals {
        if planned is some(dismissal) and dismissal.seconds_left == history.seconds.size - at {
          dismiss(sale, edit crew, dismissal.number % crew.size)
        }
      }

      if history.stop_with == history.seconds.size - at {
        // This keeps the stop clear of an interval's end, so we know which one it fell in.
        wait_until(server_time().round_up(1s) + 100ms)
        sale.stop()
        ended_at_stop = (server_time() - starts_at) / 1s
      }

      poll_all(edit crew, is_stopped: ended_at_stop is not none)
      wait(1s)
      ended = (server_time() - starts_at) / 1s
      for edit machine in crew {
        if not machine.is_silent and not machine.holds_results {
          machine.report(ended, history.is_newest_first)
        }
      }
    }

    wait(5s)
    combined = sale.report()
    check_report(combined, crew, tolerance, ended_at_stop)
    roster = json.decode<Roster>(sale.engineer.get("{sale.path}/generators").body)
    check_overloads(roster, crew, tolerance, ended_at_stop)
    expect roster.generators.map(row => row.condition == "dismissed")
      == crew.map(machine => machine.is_dismissed)
  })
}
