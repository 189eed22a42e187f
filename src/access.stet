// Who may see what. Handlers find rows through these functions, and don't test the caller
// themselves. A row that isn't the caller's gets 404, as if it didn't exist.
import error
import server/http { SignedIn }
import ./load_test { LoadTest }
import ./state { State, admin_role }
import ./target { Target }

pub fn is_admin(caller: SignedIn<Text>) -> Bool { caller.role >= admin_role }

fn may_see(caller: SignedIn<Text>, owner: Str) -> Bool { caller.id == owner or is_admin(caller) }

pub fn visible_target(state: State, caller: SignedIn<Text>, id: Str) -> Target {
  claim if succeeds { result.owner == caller.id or caller.role >= admin_role }

  found = error.found(state.targets.get(id))
  if not may_see(caller, found.owner) { fail error.not_found() }
  found
}

// Whoever can see a test may also stop it.
pub fn visible_test(state: State, caller: SignedIn<Text>, id: Str) -> LoadTest {
  claim if succeeds { result.owner == caller.id or caller.role >= admin_role }

  found = error.found(state.tests.get(id))
  if not may_see(caller, found.owner) { fail error.not_found() }
  found
}

// For what even an administrator may not do with someone else's row.
pub fn check_owner(caller: SignedIn<Text>, owner: Str) {
  if caller.id != owner {
    fail error.forbidden("only its owner may do that", code: "not_owner")
  }
}
