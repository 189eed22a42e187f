// What becomes of a test after its best generator has a short dip. Intervals last a second.
import json
import server/scenarios { TestClient }
import ./sample_plans { PlanDraft, plateau }
import ./sample_results { send_result }
import ./scenes { Handle, start_test, wait_until, with_server }

with scenarios

// The most that a machine sends in intervals 10 to 14, and in any other.
data Ability { in_dip: Int, otherwise: Int }

fn dipping_to(rate: Int) -> Ability { Ability { in_dip: rate, otherwise: Int.max_value() } }
fn managing(rate: Int) -> Ability { Ability { in_dip: rate, otherwise: rate } }

data Machine { number: Int, client: TestClient, ability: Ability, told: Map<Int, Int> = Map() }

fn Machine.poll(edit self) {
  reply = @client.post("/poll", "")
  for i in 0..reply.int_at("shares.size") {
    @told[reply.int_at("shares.{i}.interval")] = reply.int_at("shares.{i}.rate")
  }
}

fn Machine.report(self, interval: Int) {
  rate = @told.get(interval) else return
  most = if 10 <= interval <= 14 { @ability.in_dip } else { @ability.otherwise }
  expect send_result(@client, interval, rate, sent: min(rate, most)).status() == 204
}

data Played { sale: Handle, crew: List<Machine>, marked: List<Int> }

// Runs the plan to its end, with the machines numbered and taking turns in either order. Each one's
// result comes before the next one's poll, or else after all of theirs.
fn play(plan: PlanDraft, capacity: Int, abilities: [Ability]) -> Played {
  (sale, clients) = start_test(plan, abilities.map(_ => capacity))
  numbers = List.filled_by(clients.size, i => i)
  var crew = List<Machine>()
  for i, number in each(numbers, numbers.reversed()) {
    crew.push(Machine { number, client: clients[number], ability: abilities[i] })
  }

  (turns, reports_first) = (each(numbers, numbers.reversed()), each(false, true))
  shown = sale.engineer.get(sale.path)
  starts_at = json.decode<Moment>(shown.json_at("starts_at"))
  for interval in -2..=shown.int_at("plan.stages.0.seconds") {
    for is_first_poll in [true, false] {
      into = if is_first_poll { 100ms } else { 600ms }
      wait_until(starts_at + 1s * interval + into)
      for i in turns {
        if is_first_poll == reports_first { crew[i].report(interval - 1) }
        crew[i].poll()
      }
    }
  }

  rows = sale.report().intervals
  Played { sale, crew, marked: rows.filter(row => not row.trusted).map(row => row.interval) }
}

test "a generator that can carry the plan again gets it back from one that sends nothing" {
  set_time_limit(120s)
  with_server(() => {
    plan = plateau(70, 120, interval_seconds: 1)
    Played { sale, crew, marked } = play(plan, 100, [dipping_to(69), managing(0)])
    expect marked.all(interval => interval < 25)
    expect every interval in 25..120 { crew.map(machine => machine.told[interval]) == [70, 0] }
    expect sale.conditions()[crew[0].number] == "ready"
  })
}

test "a dip does no lasting harm beside a weak generator" {
  set_time_limit(120s)
  with_server(() => {
    played = play(plateau(70, 120, interval_seconds: 1), 100, [dipping_to(30), managing(10)])
    expect played.marked.all(interval => interval < 25)
  })
}

test "nor does it at a high rate, with a tolerance, or beside two weak generators" {
  set_time_limit(120s)
  (tolerance, weak): (Int, List<Int>) = each((0, [1_000]), (5, [0]), (0, [1_000, 500]))
  abilities = [dipping_to(3_000)] + weak.map(managing)
  plan = PlanDraft { ..plateau(7_000, 120, interval_seconds: 1), tolerance_percent: tolerance }
  with_server(() => {
    expect play(plan, 10_000, abilities).marked.all(interval => interval < 30)
  })
}

test "if the whole crew dips, just those intervals are marked" {
  set_time_limit(120s)
  with_server(() => {
    played = play(plateau(200, 40, interval_seconds: 1), 100, List.filled(4, dipping_to(20)))
    expect played.marked == [10, 11, 12, 13, 14]
  })
}
