// What becomes of a test after its best generator has a short dip. Intervals last a second.
import server/scenarios
import ./playing { Round, Run, Work, start_run }
import ./sample_plans { PlanDraft, plateau }
import ./sample_results { Result, browsing }
import ./scenes { with_server }

with scenarios

// The most that a machine sends in intervals 10 to 14, and in any other.
data Ability { in_dip: Int, otherwise: Int }

fn dipping_to(rate: Int) -> Ability { Ability { in_dip: rate, otherwise: Int.max_value() } }
fn managing(rate: Int) -> Ability { Ability { in_dip: rate, otherwise: rate } }

fn Ability.result_for(self, work: Work) -> Result {
  most = if 10 <= work.interval <= 14 { @in_dip } else { @otherwise }
  browsing(work.interval, work.rate, sent: min(work.rate, most))
}

// `numbers` has the number of each ability's machine.
data Played { run: Run, numbers: List<Int>, marked: List<Int> }

// Runs the plan to its end, with the machines numbered and taking turns in either order. Each one's
// result comes before the next one's poll, or else after all of theirs.
fn play_in_each_order(plan: PlanDraft, capacity: Int, abilities: [Ability]) -> Played {
  var run = start_run(plan, abilities.map(_ => capacity))
  in_order = List.filled_by(abilities.size, i => i)
  numbers = each(in_order, in_order.reversed())
  by_number = Map.of(in_order, i => (numbers[i], abilities[i]))

  run.takes_turns_backward = each(false, true)
  run.rounds = [100ms, 600ms].map(offset => Round { offset, steps: [:poll] })
  run.rounds[each(0, 1)].steps = [:report, :poll]
  run.play(until: plan.stages[0].seconds, work => by_number[work.number].result_for(work))

  marked = run.sale.report().intervals.filter(row => not row.trusted).map(row => row.interval)
  Played { run, numbers, marked }
}

test "a generator that can carry the plan again gets it back from one that sends nothing" {
  set_time_limit(120s)
  with_server(() => {
    plan = plateau(70, 120, interval_seconds: 1)
    Played { run, numbers, marked } = play_in_each_order(plan, 100, [dipping_to(69), managing(0)])
    expect marked.all(interval => interval < 25)
    expect every interval in 25..120 {
      numbers.map(number => run.crew[number].told[interval]) == [70, 0]
    }

    expect run.sale.conditions()[numbers[0]] == "ready"
  })
}

test "a dip does no lasting harm beside a weak generator" {
  set_time_limit(120s)
  with_server(() => {
    played =
      play_in_each_order(plateau(70, 120, interval_seconds: 1), 100, [dipping_to(30), managing(10)])
    expect played.marked.all(interval => interval < 25)
  })
}

test "nor does it at a high rate, with a tolerance, or beside two weak generators" {
  set_time_limit(120s)
  (tolerance, weak): (Int, List<Int>) = each((0, [1_000]), (5, [0]), (0, [1_000, 500]))
  abilities = [dipping_to(3_000)] + weak.map(managing)
  plan = PlanDraft { ..plateau(7_000, 120, interval_seconds: 1), tolerance_percent: tolerance }
  with_server(() => {
    expect play_in_each_order(plan, 10_000, abilities).marked.all(interval => interval < 30)
  })
}

test "if the whole crew dips, just those intervals are marked" {
  set_time_limit(120s)
  with_server(() => {
    played =
      play_in_each_order(plateau(200, 40, interval_seconds: 1), 100, List.filled(4, dipping_to(20)))
    expect played.marked == [10, 11, 12, 13, 14]
  })
}
