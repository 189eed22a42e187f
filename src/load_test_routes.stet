// Engineers define, start, stop and delete their tests.
import codec
import error
import json { Json }
import server/auth
import server/http { Request, Response, SignedIn }
import server/jobs
import server/rules
import server/saved_state { Tx }
import server/verbs { Verbs }
import ./access { Person }
import ./load_test { LoadTest, Phase }
import ./name { Name }
import ./paging { Page, Wanted }
import ./plan { Plan }
import ./state { database, State }

pub fn add_routes(edit router: http.Router<Text>) {
  router.write("POST /tests", define)
  router.read("GET /tests", list)
  router.read("GET /tests/:id", show)
  router.write("POST /tests/:id/start", start)
  router.write("POST /tests/:id/stop", stop)
  router.write("DELETE /tests/:id", delete)
  router.background(
    () => jobs.when_due(database, state => state.leftovers.times(it => it.due), clear_up)
  )
}

data TestView is Json {
  id: Text,
  name: Text,
  target: Text,
  phase: Phase,
  aborted: Bool,
  starts_at: Moment?,
  ends_at: Moment?,
  plan: Plan,
}

fn view(id: Str, run: LoadTest, now: Moment) -> TestView {
  LoadTest { name, target, starts_at, plan, .. } = run
  ends_at = run.timetable().map(times => times.ends_at())
  TestView {
    id,
    name,
    target,
    phase: run.phase(now),
    aborted: run.is_aborted,
    starts_at,
    ends_at,
    plan,
  }
}

fn check_approved(state: State, target: Str) {
  if not state.is_approved(target) {
    fail error.conflict("an administrator has to approve the target", code: "target_not_approved")
  }
}

data NewTest is Json { name: Name, target: Text, plan: Plan }

fn define(caller: SignedIn<Text>, request: Request, new: NewTest) -> Response {
  if new.plan.flaw() is some(flaw) { fail error.bad_request("{flaw.message}", code: "bad_plan") }
  database.write(request, caller, (state, tx) => {
    person = access.writer(tx)
    access.check_owner(person, access.visible_target(state, person, new.target).owner)
    check_approved(state, new.target)
    id = tx.new_id()
    key = auth.new_token()
    run = LoadTest {
      owner: tx.user_id,
      name: new.name,
      target: new.target,
      plan: new.plan,
      enrollment_key_hash: codec.hex(key.hash),
    }

    state.tests.insert(id, run)
    http.json_of(201, view(id, run, tx.now)).with_token("enrollment_key", key)
  })
}

fn list(caller: SignedIn<Text>, request: Request, wanted: Wanted) -> Page<TestView> {
  now = Clock.now()
  page = database.read(request, state => access.visible_tests(state, access.reader(caller), wanted))
  Page { items: page.items.map(((id, run)) => view(id, run, now)), next: page.next }
}

fn show(caller: SignedIn<Text>, id: Str) -> TestView {
  view(id, access.visible_test(database.state(), access.reader(caller), id), Clock.now())
}

fn start(caller: SignedIn<Text>, request: Request, id: Str) -> Response {
  database.write(request, caller, (state, tx) => {
    var run = test_to_start(state, access.writer(tx), id, tx.now)
    run.start(tx.now)
    state.tests.put(id, run)
    http.json_of(200, view(id, run, tx.now))
  })
}

pub fn test_to_start(state: State, person: Person, id: Str, now: Moment) -> LoadTest {
  claim succeeds
    == (state.tests.row(id) is some(row)
      and row.owner == person.id
      and row.starts_at is none
      and row.stopped_at is none
      and state.targets.row(row.target)?.approval == :approved
      and every other: Text { not state.keeps_origin_busy(other, row.target, now) })
  claim if succeeds { identical(state.tests.row(id), some(result)) }

  run = access.visible_test(state, person, id)
  access.check_owner(person, run.owner)
  if run.phase(now) is not :waiting {
    fail error.conflict("a test runs only once", code: "not_waiting")
  }

  check_approved(state, run.target)

  // This comes last, so that only someone with an approved target there learns that it's busy.
  if state.is_origin_busy(run.target, but_for: id, now: now) {
    fail error.conflict("another test is running against this origin", code: "origin_busy")
  }

  run
}

// A stop is safe to repeat as it is, and each idempotency key would store another copy of the plan.
fn stop(caller: SignedIn<Text>, request: Request, id: Str) -> Response {
  database.write(request, rules.caller(caller).ignore_idempotency_key(), (state, tx) => {
    tx.allow_when_full()
    var run = access.visible_test(state, access.writer(tx), id)
    run.stop(tx.now)
    state.tests.put(id, run)
    http.json_of(200, view(id, run, tx.now))
  })
}

fn delete(caller: SignedIn<Text>, request: Request, id: Str) -> Response {
  database.write(request, caller, (state, tx) => {
    person = access.writer(tx)
    run = access.visible_test(state, person, id)
    access.check_owner(person, run.owner)
    if state.may_be_sending(id, run, tx.now) {
      fail error.conflict(
        "stop the test first, and let its generators' instructions expire",
        code: "still_running",
      )
    }

    tx.allow_when_full()
    state.remove_test(id)
    http.empty(204)
  })
}

fn clear_up(edit state: State, edit tx: Tx, id: Str) {
  tx.allow_when_full()
  state.remove_leftovers(id)
}
