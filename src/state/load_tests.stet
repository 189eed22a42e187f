// What may change in a test, and who may change it.
part of state

const max_tests_per_engineer = 200

fn load_test_rules(before: State, after: State, edit tx: Tx) {
  tests_are_fixed =
    tx.keeps_rule("what has been set in a test never changes", keeps_tests(before, after))
  proved require tests_are_fixed

  only_owners_change = tx.keeps_rule(
    "only its owner changes a target or a test, but for an approval, a stop or an abort",
    owners_make_changes(before, after, tx.user_id, is_admin: tx.role >= admin_role),
  )
  proved require only_owners_change

  only_crews_abort = tx.keeps_rule(
    "only its own generator aborts a test, which stops it while it runs, and for good",
    crews_make_aborts(before, after, tx.user_id, tx.now),
  )
  proved require only_crews_abort

  if not tx.skips_proof {
    proved require aborts_by_its_rule(before, after, tx.now)
  }

  // Routes leave it to this to refuse a request.
  tx.guard_rule(
    "an engineer has at most 200 tests",
    after.tests.count_by(it => it.owner, tx.user_id) <= max_tests_per_engineer,
    message: "You have too many tests.",
  )
}

// The rules on shares only look at the shares that change, so they rely on this.
fn keeps_tests(before: State, after: State) -> Bool {
  after.tests.all_changes(before.tests, (_, was, new) => {
    (some(earlier), some(run)) = (was, new) else return true
    run.owner == earlier.owner
      and run.target == earlier.target
      and run.plan == earlier.plan
      and (earlier.starts_at is none or run.starts_at == earlier.starts_at)
      and (earlier.stopped_at is none
        or (run.stopped_at == earlier.stopped_at and run.starts_at == earlier.starts_at))
  })
}

fn owners_make_changes(before: State, after: State, user: Str, is_admin: Bool) -> Bool {
  after.targets.all_changes(
    before.targets,
    (_, was, new) => is_admin or (was else new)?.owner == user,
  )
    and after.tests.all_changes(before.tests, (_, was, new) => {
      if (was else new)?.owner == user { return true }
      (some(earlier), some(run)) = (was, new) else return false
      if run.is_aborted != earlier.is_aborted { return true }  // `crews_make_aborts` judges this.
      is_admin and run == LoadTest { ..earlier, stopped_at: run.stopped_at }
    })
}

fn crews_make_aborts(before: State, after: State, user: Str, now: Moment) -> Bool {
  after.tests.all_changes(before.tests, (id, was, new) => {
    run = new else return true
    earlier = was else return not run.is_aborted
    if run.is_aborted == earlier.is_aborted { return true }
    access.generator_key(user) is some((own_test, _))
      and own_test == id
      and earlier.phase(now) is :running
      and run == LoadTest { ..earlier, stopped_at: now, is_aborted: true }
  })
}

// A running test is aborted by the very change that meets its abort rule, so no crash can come
// between the two. No test is aborted unless its rule is met.
spec fn aborts_by_its_rule(before: State, after: State, now: Moment) -> Bool {
  every id: Text {
    if before.tests.row(id) is some(earlier)
        and after.tests.row(id) is some(run)
        and not earlier.is_aborted {
      if run.is_aborted {
        abort.is_met(after, id, earlier.plan)
      } else if earlier.phase(now) is :running and abort.is_met(after, id, earlier.plan) {
        abort.is_met(before, id, earlier.plan)
      }
    }
  }
}
