// Who is calling, and what they may see. Handlers find rows through these functions, and don't test
// the caller themselves. A row that isn't the caller's gets 404, as if it didn't exist.
import codec
import error
import server/auth
import server/http { SignedIn }
import server/members
import server/saved_state { Tx }
import server/store
import ./conductor { Seat }
import ./load_test { LoadTest }
import ./paging { Wanted }
import ./state { InTest, State, admin_role, database }
import ./target { Target }

// People sign in with a session. A test's enrollment key and a generator's own key each work only
// on the routes for their kind.
pub fn sign_in(request: http.SignInRequest) -> auth.SignIn<Text> {
  generator = auth.by_hash(request.bearer(), hash => {
    ((id, number), _) =
      database.state().generators.find(it => it.key_hash, codec.hex(hash)) else return :unknown
    :found("generator:{id}:{number}", 0)
  })

  if generator is :known(_) {
    return auth.restrict_to_routes_of_kind("generator", generator)
  }

  enroller = auth.by_hash(request.bearer(), hash => {
    (id, _) = database.state().tests.find(it => it.key_hash, codec.hex(hash)) else return :unknown
    :found("enrollment:{id}", 0)
  })

  if enroller is :known(_) {
    return auth.restrict_to_routes_of_kind("enrollment", enroller)
  }

  members.identify_caller(request, database.members())
}

pub fn test_to_enroll_in(state: State, caller: SignedIn<Text>) -> (Text, LoadTest) {
  id = caller.id.strip_prefix("enrollment:") else panic("the route takes only enrollment keys")
  (id, error.found(state.tests.get(id)))
}

// The test and the number of the generator that has signed in as this user, if it is one.
pub fn generator_key(user: Str) -> InTest? {
  ["generator", test_id, digits] = user.split(':').list() else return none
  (test_id, try digits.to_int())
}

pub fn own_seat(state: State, user: Str) -> Seat {
  claim if succeeds {
    result.is_stored_in(state) and generator_key(user) == (result.test_id, result.number)
  }

  (test_id, number) = generator_key(user) else panic("the route takes only generators' keys")
  run = error.found(state.tests.get(test_id))
  Seat { test_id, run, number, generator: error.found(state.generators.get((test_id, number))) }
}

// The engineer or administrator who is asking.
pub type Person { pub readonly id: Text, pub readonly role: Int }

pub fn reader(caller: SignedIn<Text>) -> Person { Person { id: caller.id, role: caller.role } }

// `State.rules` goes by the change's user, and a proof doesn't know that that's the caller.
pub fn writer(tx: Tx) -> Person { Person { id: tx.user_id, role: tx.role } }

fn Person.is_admin(self) -> Bool { @role >= admin_role }

fn Person.may_see(self, owner: Str) -> Bool { @id == owner or @is_admin() }

pub fn visible_target(state: State, person: Person, id: Str) -> Target {
  claim succeeds
    == (state.targets.row(id) is some(row)
      and (row.owner == person.id or person.role >= admin_role))
  claim if succeeds { identical(state.targets.row(id), some(result)) }

  found = error.found(state.targets.get(id))
  if not person.may_see(found.owner) { fail error.not_found() }
  found
}

// Whoever can see a test may also stop it.
pub fn visible_test(state: State, person: Person, id: Str) -> LoadTest {
  claim succeeds
    == (state.tests.row(id) is some(row) and (row.owner == person.id or person.role >= admin_role))
  claim if succeeds { identical(state.tests.row(id), some(result)) }

  found = error.found(state.tests.get(id))
  if not person.may_see(found.owner) { fail error.not_found() }
  found
}

pub fn visible_targets(state: State, person: Person, wanted: Wanted) -> store.Page<(Text, Target)> {
  claim every (_, row) in result.items { row.owner == person.id or person.role >= admin_role }

  Wanted { from, limit } = wanted
  if person.is_admin() {
    state.targets.all_by(it => it.owner).page(from, limit, (id, row) => (id, row))
  } else {
    state.targets.all_with_key(it => it.owner, person.id).page(from, limit, (id, row) => (id, row))
  }
}

pub fn visible_tests(state: State, person: Person, wanted: Wanted) -> store.Page<(Text, LoadTest)> {
  claim every (_, row) in result.items { row.owner == person.id or person.role >= admin_role }

  Wanted { from, limit } = wanted
  if person.is_admin() {
    state.tests.all_by(it => it.owner).page(from, limit, (id, row) => (id, row))
  } else {
    state.tests.all_with_key(it => it.owner, person.id).page(from, limit, (id, row) => (id, row))
  }
}

// For what even an administrator may not do with someone else's row.
pub fn check_owner(person: Person, owner: Str) {
  if person.id != owner {
    fail error.forbidden("only its owner may do that", code: "not_owner")
  }
}
