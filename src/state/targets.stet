// Who may register and approve targets, and which tests may run against them. The rule on
// owners covers both targets and tests, and is in load_tests.stet.
part of state

// Anyone may sign up, so this is all that a stranger can store.
pub const max_targets_without_approval = 10

const max_targets_per_engineer = 1_000

fn target_rules(before: State, after: State, edit tx: Tx) {
  only_admins_approve = tx.keeps_rule(
    "only an administrator approves or revokes a target",
    tx.role >= admin_role or decides_no_approval(before, after),
  )
  proved require only_admins_approve

  targets_are_fixed =
    tx.keeps_rule("a target keeps its origin and its owner", keeps_targets(before, after))
  proved require targets_are_fixed

  hosts_are_plain = tx.keeps_rule("a new target has a plain host", adds_plain_hosts(before, after))
  proved require hosts_are_plain

  strangers_are_limited =
    tx.keeps_rule("more than 10 targets takes an approved one", limits_strangers(before, after))
  proved require strangers_are_limited

  is_approved = runs_are_approved(before, after)
  tx.guard_rule("a test runs only against an approved target", is_approved)

  // Its proof needs to know about rows that were saved earlier.
  if not tx.skips_proof {
    proved require if before.is_all_approved() { is_approved }
  }

  // Routes leave it to this to refuse a request.
  tx.guard_rule(
    "an engineer has at most 1,000 targets",
    after.targets.count_by(it => it.owner, tx.user_id) <= max_targets_per_engineer,
    message: "You have too many targets.",
  )
}

fn decides_no_approval(before: State, after: State) -> Bool {
  after.targets.all_new_values(before.targets, row => row.approval, it => it is :pending)
}

fn keeps_targets(before: State, after: State) -> Bool {
  after.targets.all_changes(before.targets, (_, was, new) => {
    was is none or (new?.origin == was?.origin and new?.owner == was?.owner)
  })
}

fn adds_plain_hosts(before: State, after: State) -> Bool {
  after.targets.all_new_values(before.targets, row => row.origin, it => has_plain_host(it))
}

// Only a new target is judged, since a revocation or an older version may have left more.
fn limits_strangers(before: State, after: State) -> Bool {
  after.targets.all_changes(before.targets, (_, was, new) => {
    if was is none and new is some(added) {
      not after.has_too_many_unapproved(added.owner)
    } else {
      true
    }
  })
}

pub fn State.has_too_many_unapproved(self, owner: Str) -> Bool {
  @targets.count_by(it => it.owner, owner) > max_targets_without_approval
    and @targets.count_by(it => it.approved_for, owner) == 0
}

// This can be broken by starting a test, or by revoking its target.
fn runs_are_approved(before: State, after: State) -> Bool {
  after.tests.all_changes(before.tests, (_, _, new) => {
    if new is some(run) and run.is_started_and_not_stopped() {
      after.is_approved(run.target)
    } else {
      true
    }
  })
    and after.targets.all_changes(before.targets, (id, _, _) => {
      after.is_approved(id)
        or not after.tests
          .all_with_key(it => it.target, id)
          .values()
          .any(run => run.is_started_and_not_stopped())
    })
}

pub fn State.is_approved(self, target: Str) -> Bool { @targets.get(target)?.approval == :approved }

pub spec fn State.is_all_approved(self) -> Bool {
  every id: Text {
    if @tests.row(id) is some(run) and run.starts_at is not none and run.stopped_at is none {
      @targets.row(run.target)?.approval == :approved
    }
  }
}
