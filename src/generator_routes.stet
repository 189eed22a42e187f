// The routes that generators call, and those by which engineers list and dismiss them.
import codec
import error
import json { Json }
import server/auth
import server/http { Request, Response, SignedIn }
import server/rules
import server/verbs { Verbs }
import ./access { Person }
import ./conductor { Seat, Share }
import ./generator { Capacity, Generator, max_generators }
import ./load_test { LoadTest, Phase }
import ./name { Name }
import ./plan { Action }
import ./state { State, database }

pub fn add_routes(edit router: http.Router<Text>) {
  router.read("GET /tests/:id/generators", list)
  router.write("POST /tests/:id/generators/:number/dismiss", dismiss)
  router.with(http.Options { caller_kinds: ["enrollment"] }, group => {
    group.write("POST /generators", enroll)
  })

  router.with(http.Options { caller_kinds: ["generator"] }, group => {
    group.write("POST /poll", poll)
  })
}

type Condition = ready | overloaded | silent | dismissed

data GeneratorView is Json {
  number: Int,
  name: Text,
  capacity: Int,
  sustained_rate: Int?,
  condition: Condition,
  expires_at: Moment?,
}

fn view(number: Int, generator: Generator, now: Moment) -> GeneratorView {
  Generator { name, capacity, expires_at, overload, .. } = generator
  condition: Condition = if generator.is_dismissed {
    :dismissed
  } else if not generator.is_live(now) {
    :silent
  } else if overload is none {
    :ready
  } else {
    :overloaded
  }

  GeneratorView {
    number,
    name,
    capacity,
    sustained_rate: overload?.sustained,
    condition,
    expires_at,
  }
}

data Crew is Json { generators: List<GeneratorView> }

fn list(caller: SignedIn<Text>, request: Request, id: Str) -> Crew {
  now = Clock.now()
  database.read(request, state => {
    _ = access.visible_test(state, access.reader(caller), id)
    rows = state.generators.all().under(id)
    Crew { generators: rows.map(row => view(row.key().1, row.value(), now)) }
  })
}

fn check_not_over(run: LoadTest, now: Moment) {
  if run.phase(now) is :finished | :stopped {
    fail error.conflict("the test is over", code: "test_over")
  }
}

// `number` is a Str, so that `not_owner` comes before the 404 even if it isn't a number.
fn dismiss(caller: SignedIn<Text>, request: Request, id: Str, number: Str) -> Response {
  database.write(request, caller, (state, tx) => {
    shown = dismiss_from_crew(edit state, access.writer(tx), id, number.to_int(), tx.now)
    http.json_of(200, shown)
  })
}

fn dismiss_from_crew(
  edit state: State,
  person: Person,
  id: Str,
  wanted: Int?,
  now: Moment,
) -> GeneratorView {
  claim succeeds
    == ((old state).tests.row(id) is some(run)
      and run.owner == person.id
      and run.phase(now) is :waiting | :running
      and wanted is some(number)
      and (old state).generators.row((id, number)) is not none)
  claim if succeeds {
    wanted == result.number
      and result.condition is :dismissed
      and state.generators.differs_only_at((old state).generators, (id, result.number))
      and (old state).generators.row((id, result.number)) is some(earlier)
      and state.generators.row((id, result.number)) == Generator { ..earlier, is_dismissed: true }
  }

  // The test goes on, and nothing that its report is made from changes.
  claim identical(state.tests, (old state).tests)
    and identical(state.shares, (old state).shares)
    and identical(state.results, (old state).results)

  run = access.visible_test(state, person, id)
  access.check_owner(person, run.owner)
  number = error.found(wanted)
  dismissed = Generator { ..error.found(state.generators.get((id, number))), is_dismissed: true }
  check_not_over(run, now)
  state.generators.put((id, number), dismissed)
  view(number, dismissed, now)
}

data Enrollment is Json { name: Name, capacity: Capacity }

fn enroll(caller: SignedIn<Text>, request: Request, new: Enrollment) -> Response {
  database.write(request, caller, (state, tx) => {
    (id, run) = access.test_to_enroll_in(state, caller)
    check_not_over(run, tx.now)

    number = state.generators.count_under(id)
    if number >= max_generators {
      fail error.conflict("a test has at most {max_generators} generators", code: "crew_full")
    }

    key = auth.new_token()
    generator = Generator { name: new.name, capacity: new.capacity, key_hash: codec.hex(key.hash) }
    state.generators.insert((id, number), generator)
    http.json_of(201, view(number, generator, tx.now)).with_token("key", key)
  })
}

data ShareView {
  interval: Int,
  starts_at: Moment,
  ends_at: Moment,
  rate: Int,
  counts: Map<Text, Int>,
}

fn share_view(seat: Seat, share: Share) -> ShareView {
  Share { interval, starts_at, ends_at, rate } = share
  var counts = Map<Text, Int>()
  for i, count in seat.run.plan.action_counts(interval, seat.number, rate) {
    counts[seat.run.plan.actions[i].name] = count
  }

  ShareView { interval, starts_at, ends_at, rate, counts }
}

data PollReply is Json {
  phase: Phase,
  now: Moment,  // so that a generator can correct for its own clock
  poll_after_ms: Int,
  expires_at: Moment,
  origin: Text,
  actions: List<Action>,
  shares: List<ShareView>,
}

// A repeated idempotency key would get stale instructions, and renew nothing.
fn poll(caller: SignedIn<Text>, request: Request) -> Response {
  database.write(request, rules.caller(caller).ignore_idempotency_key(), (state, tx) => {
    seat = access.own_seat(state, tx.user_id)
    target = state.targets.get(seat.run.target) else panic("targets are never removed")
    instructions = conductor.poll(edit state, seat, tx.now)
    reply = PollReply {
      phase: seat.phase(tx.now),
      now: tx.now,
      poll_after_ms: (seat.run.step() / 2).ms(),
      expires_at: instructions.expires_at,
      origin: target.origin,
      actions: seat.run.plan.actions,
      shares: instructions.shares.map(share => share_view(seat, share)),
    }

    http.json_of(200, reply)
  })
}
