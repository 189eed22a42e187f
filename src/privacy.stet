// Proves that looking up a target or a test says nothing of another engineer's, not even that it
// exists. Nothing calls this code.
import ./access { Person }
import ./state { State, admin_role }

type Outcome<T, E> = found(T) | refused(E)

fn outcome<T, E>(look_up: fn() -> T fails E) -> Outcome<T, E> {
  :found(look_up() catch failure { return :refused(failure) })
}

pub fn hides_targets(edit state: State, person: Person, asked: Str, hidden: Str) -> ProofOnly<Bool>
    fails nothing {
  claim result

  if person.role >= admin_role or state.targets.get(hidden)?.owner == person.id {
    return proof_only(true)
  }

  before = outcome(() => access.visible_target(state, person, asked))
  state.targets.remove(hidden)
  after = outcome(() => access.visible_target(state, person, asked))
  proof_only(identical(before, after))
}

pub fn hides_tests(edit state: State, person: Person, asked: Str, hidden: Str) -> ProofOnly<Bool>
    fails nothing {
  claim result

  if person.role >= admin_role or state.tests.get(hidden)?.owner == person.id {
    return proof_only(true)
  }

  before = outcome(() => access.visible_test(state, person, asked))
  state.remove_test(hidden)
  after = outcome(() => access.visible_test(state, person, asked))
  proof_only(identical(before, after))
}
