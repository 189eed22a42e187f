// Engineers register targets, and administrators approve them.
import error
import json { Json }
import server/http { Created, Reply, Request, Response, SignedIn, Staff }
import server/members { Members }
import server/verbs { Verbs }
import ./access
import ./load_test { LoadTest }
import ./name { Name }
import ./paging { Page, Wanted }
import ./state { database, State }
import ./target { Approval, PlainOrigin, Target }

pub fn add_routes(edit router: http.Router<Text>) {
  router.write("POST /targets", register)
  router.read("GET /targets", list)
  router.read("GET /targets/:id", show)
  router.write("POST /targets/:id/approve", approve)
  router.write("POST /targets/:id/revoke", revoke)
}

data TargetView is Json { id: Text, owner: Text, name: Text, origin: Text, approval: Approval }

// It names the owner, since an administrator has to know who is asking.
fn view(id: Str, target: Target, people: Members) -> TargetView {
  owner = people.get(target.owner) else panic("accounts are never removed")
  Target { name, origin, approval, .. } = target
  TargetView { id, owner: owner.name, name, origin, approval }
}

data NewTarget is Json { name: Name, origin: PlainOrigin }

fn register(caller: SignedIn<Text>, request: Request, new: NewTarget) -> Response {
  database.write(request, caller, (state, tx) => {
    id = tx.new_id()
    target = Target { owner: tx.user_id, name: new.name, origin: new.origin }
    state.targets.insert(id, target)
    if state.has_too_many_unapproved(target.owner) {
      fail error.conflict(
        "an administrator has to approve one of your targets first",
        code: "too_many_unapproved",
      )
    }

    Created(view(id, target, tx.members)).respond()
  })
}

fn list(caller: SignedIn<Text>, request: Request, wanted: Wanted) -> Page<TargetView> {
  page =
    database.read(request, state => access.visible_targets(state, access.reader(caller), wanted))
  people = database.members()
  Page { items: page.items.map(((id, target)) => view(id, target, people)), next: page.next }
}

fn show(caller: SignedIn<Text>, id: Str) -> TargetView {
  target = access.visible_target(database.state(), access.reader(caller), id)
  view(id, target, database.members())
}

fn approve(admin: Staff<Text>, request: Request, id: Str) -> Response {
  decide(admin, request, id, :approved)
}

fn revoke(admin: Staff<Text>, request: Request, id: Str) -> Response {
  decide(admin, request, id, :revoked)
}

fn decide(admin: Staff<Text>, request: Request, id: Str, approval: Approval) -> Response {
  database.write(request, admin, (state, tx) => {
    target = Target { ..error.found(state.targets.get(id)), approval }
    state.targets.put(id, target)
    if approval is not :approved {
      tx.allow_when_full()
      stop_tests(edit state, id, tx.now)
    }

    http.json_of(200, view(id, target, tx.members))
  })
}

fn stop_tests(edit state: State, target: Str, now: Moment) {
  claim only_stops_tests(old state, state, now)
  claim every id: Text {
    if state.tests.row(id) is some(run) and run.target == target {
      not run.is_started_and_not_stopped()
    }
  }

  ids = state.tests.all_with_key(it => it.target, target).keys()

  for done, id in ids {
    invariant only_stops_tests(old state, state, now)
    invariant every i in 0..done {
      state.tests.row(ids[i]) is some(run) and not run.is_started_and_not_stopped()
    }

    _ = state.tests.update(id, run => if run.is_started_and_not_stopped() { run.stop(now) })
  }
}

spec fn only_stops_tests(before: State, after: State, now: Moment) -> Bool {
  every id: Text {
    identical(after.tests.row(id), before.tests.row(id))
      or (before.tests.row(id) is some(run)
        and run.is_started_and_not_stopped()
        and identical(after.tests.row(id), some(LoadTest { ..run, stopped_at: now })))
  }
}
