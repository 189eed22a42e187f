// Runs a crew through generated histories, and checks the spec's promises from the outside, using
// only what the generators were told and what they did.
import json { Json }
import server/scenarios { TestClient, checkpoint, kill, start, wait }
import ./report { Report }
import ./scenes { add_generator, new_test, send_result, sign_up, with_server }

with scenarios

const plan_text: Str = `
  {
    "actions": [{"name": "browse", "path": "/"}],
    "stages": [
      {"type": "ramp", "from": 0, "to": 120, "seconds": 6, "mix": {"browse": 1}},
      {"type": "plateau", "rate": 61, "seconds": 6, "mix": {"browse": 1}}
    ],
    "interval_seconds": 1,
    "lease_intervals": 3
  }
  `

const planned_rates = [10, 30, 50, 70, 90, 110, 61, 61, 61, 61, 61, 61]
const capacities = [20, 45, 70]
const response_ms = [5, 50, 500]

data Told { interval: Int, starts_at: Moment, ends_at: Moment, rate: Int }
data Polled is Json { phase: Text, now: Moment, expires_at: Moment, shares: List<Told> }

// `told` is its latest instruction for each interval, and `sent` is what it has reported.
data Machine {
  client: TestClient,
  capacity: Int,
  expires_at: Moment = Moment.epoch(),
  told: List<Int> = List.filled(planned_rates.size, 0),
  sent: Map<Int, Int> = Map(),
  is_silent: Bool = false,
  is_slow: Bool = false,
}

fn Machine.poll(edit self) -> Polled {
  polled = json.decode<Polled>(@client.post("/poll", "").body)
  @expires_at = polled.expires_at
  for share in polled.shares {
    expect polled.now < share.starts_at and share.ends_at <= polled.expires_at
    expect @told[share.interval] <= share.rate <= @capacity
    @told[share.interval] = share.rate
  }

  polled
}

// Reports each interval that has ended since the last time, and then repeats itself.
fn Machine.report(edit self, ended: Int, ms: Int) {
  for interval in 0..min(ended, planned_rates.size) {
    rate = @told[interval]
    if rate == 0 or @sent.has(interval) { continue }
    sent = if @is_slow { rate / 2 } else { rate }
    @sent[interval] = sent
    for status in [204, 409] {
      expect send_result(@client, interval, rate, sent, ms).status() == status
    }
  }
}

fn poll_all(edit crew: List<Machine>) {
  // After a second pass, each has heard of any raise that another's poll caused.
  var replies = List<Polled>()
  for _ in 0..2 {
    replies.clear()
    for edit machine in crew {
      if not machine.is_silent { replies.push(machine.poll()) }
    }
  }

  for interval, planned in planned_rates {
    expect crew.sum(machine => machine.told[interval]) <= planned
  }

  first = replies.first() else return
  if crew.any(machine => machine.is_silent and first.now < machine.expires_at) { return }
  capacity = crew.sum(machine => if machine.is_silent { 0 } else { machine.capacity })
  for share in first.shares {
    // A pass takes time, so an interval may begin before everyone has been asked about it.
    if replies.any(reply => reply.now >= share.starts_at) { continue }
    expect crew.sum(machine => machine.told[share.interval])
      == min(planned_rates[share.interval], capacity)
  }
}

fn check_report(combined: Report, crew: [Machine]) {
  var responses = List<Int>()
  for interval, planned in planned_rates {
    sent = crew.map(machine => machine.sent.get(interval) else 0)
    expect combined.intervals[interval].total.sent == sent.sum()
    expect combined.intervals[interval].trusted == (sent.sum() == planned)
    if sent.sum() == planned {
      for number, count in sent { responses.grow_by(count, response_ms[number]) }
    }
  }

  responses.sort()
  figures = combined.trusted.total
  expect figures.sent == responses.size
  expect figures.response_ms?.p50 == responses.get(responses.size.ceil_div(2) - 1)
  expect figures.response_ms?.p90 == responses.get((responses.size * 9).ceil_div(10) - 1)
}

type Number = Int where 0 <= it <= 2
type Event = nothing | toggle_silence(Number) | toggle_slowness(Number) | crash

// There's an event in each second.
test "the promises hold whichever generators falter, and whenever" (events: [Event; 14]) {
  set_time_limit(120s)
  with_server(() => {
    sale = new_test(sign_up("ann"), plan_text)
    var crew =
      capacities.map(capacity => Machine { client: add_generator(sale, capacity), capacity })
    started = sale.engineer.post("{sale.path}/start", "")
    starts_at = json.decode<Moment>(started.json_at("starts_at"))
    for event in events {
      match event {
        :nothing => {}
        :toggle_silence(number) => crew[number].is_silent = not crew[number].is_silent
        :toggle_slowness(number) => crew[number].is_slow = not crew[number].is_slow
        :crash => {
          kill()
          start([])
        }
      }

      poll_all(edit crew)
      wait(1s)
      ended = (Moment.from_ms(checkpoint().at) - starts_at) / 1s
      for number in 0..crew.size {
        if not crew[number].is_silent { crew[number].report(ended, response_ms[number]) }
      }
    }

    wait(5s)
    check_report(json.decode<Report>(sale.engineer.get("{sale.path}/report").body), crew)
  })
}
