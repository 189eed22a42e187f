// Who may see what. Handlers find rows through these functions, and don't test the caller
// themselves. A row that isn't the caller's gets 404, as if it didn't exist.
import error
import server/http { SignedIn }
import ./state { State, admin_role }
import ./target { Target }

pub fn is_admin(caller: SignedIn<Text>) -> Bool { caller.role >= admin_role }

fn may_see(caller: SignedIn<Text>, owner: Str) -> Bool { caller.id == owner or is_admin(caller) }

pub fn visible_target(state: State, caller: SignedIn<Text>, id: Str) -> Target {
  claim if succeeds { result.owner == caller.id or caller.role >= admin_role }

  found = error.found(state.targets.get(id))
  if not may_see(caller, found.owner) { fail error.not_found() }
  found
}
