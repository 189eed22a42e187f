// Proves that looking up a target or a test says nothing of another engineer's, not even that it
// exists, and that a start says only whether its origin is busy. Nothing calls this code.
import ./access { Person }
import ./load_test_routes { test_to_start }
import ./state { State, admin_role }

type Outcome<T, E> = found(T) | refused(E)

fn outcome<T, E>(look_up: fn() -> T fails E) -> Outcome<T, E> {
  :found(look_up() catch failure { return :refused(failure) })
}

pub fn hides_targets(edit state: State, person: Person, asked: Str, hidden: Str) -> ProofOnly<Bool>
    fails nothing {
  claim result

  if person.role >= admin_role or state.targets.get(hidden)?.owner == person.id {
    return proof_only(true)
  }

  before = outcome(() => access.visible_target(state, person, asked))
  state.targets.remove(hidden)
  after = outcome(() => access.visible_target(state, person, asked))
  proof_only(identical(before, after))
}

pub fn hides_tests(edit state: State, person: Person, asked: Str, hidden: Str) -> ProofOnly<Bool>
    fails nothing {
  claim result

  if person.role >= admin_role or state.tests.get(hidden)?.owner == person.id {
    return proof_only(true)
  }

  before = outcome(() => access.visible_test(state, person, asked))
  state.remove_test(hidden)
  after = outcome(() => access.visible_test(state, person, asked))
  proof_only(identical(before, after))
}

// Another test makes a difference only if it decides whether the origin is busy. So the refusal is
// the same whichever tests are running there.
pub fn hides_tests_from_a_start(
  edit state: State,
  person: Person,
  asked: Str,
  hidden: Str,
  now: Moment,
) -> ProofOnly<Bool> fails nothing {
  claim result

  if hidden == asked
      and (person.role >= admin_role or state.tests.get(hidden)?.owner == person.id) {
    return proof_only(true)
  }

  was_busy = has_busy_origin(state, person, asked, now)
  before = outcome(() => test_to_start(state, person, asked, now))
  state.remove_test(hidden)
  is_busy = has_busy_origin(state, person, asked, now)
  after = outcome(() => test_to_start(state, person, asked, now))
  proof_only(was_busy != is_busy or identical(before, after))
}

// Whether that's the person's own test, and its target is approved and busy.
fn has_busy_origin(state: State, person: Person, id: Str, now: Moment) -> Bool {
  state.tests.get(id) is some(run)
    and run.owner == person.id
    and state.is_approved(run.target)
    and state.is_origin_busy(run.target, but_for: id, now: now)
}
