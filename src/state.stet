// The stored data, and the rules that every change to it has to pass.
import server/saved_state { Tx }
import server/store
import ./target { Target }

pub const admin_role = 1

pub data TargetIndexes { owner: store.Index<Text> }

pub TargetIndexes is store.Indexes<Text, Target> {
  fn add_keys(edit self, _id: Text, row: Target) { @owner.add(row.owner) }
}

pub type State {
  pub targets: store.Table<Text, Target, store.InMemory, TargetIndexes> = store.Table(),
}

pub State is store.Tables

pub const database = saved_state.Database<State>.new()

pub State is saved_state.Stored {
  keeps_members = true

  fn rules(before: State, after: State, edit tx: Tx) {
    State { targets: _ } = after  // A new table won't compile until it's listed here.

    tx.guard_rule(
      "only an administrator approves or revokes a target",
      tx.role >= admin_role or decides_no_approval(before, after),
    )
    tx.guard_rule("a target keeps its origin and its owner", keeps_targets(before, after))
    tx.guard_rule(
      "an engineer has at most 1,000 targets",
      after.targets.count_by(it => it.owner, tx.user_id) <= 1_000,
      message: "You have too many targets.",
    )
  }
}

fn decides_no_approval(before: State, after: State) -> Bool {
  after.targets.all_new_values(before.targets, row => row.approval, it => it is :pending)
}

fn keeps_targets(before: State, after: State) -> Bool {
  after.targets.all_changes(before.targets, (_, was, now) => {
    was is none or (now?.origin == was?.origin and now?.owner == was?.owner)
  })
}
