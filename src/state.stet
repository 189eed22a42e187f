// The stored data, and the rules that every change to it has to pass.
import server/saved_state { Tx }
import server/store
import ./target { Target }

pub data TargetIndexes { owner: store.Index<Text> }

pub TargetIndexes is store.Indexes<Text, Target> {
  fn add_keys(edit self, _id: Text, row: Target) { @owner.add(row.owner) }
}

pub type State {
  pub targets: store.Table<Text, Target, store.InMemory, TargetIndexes> = store.Table(),
}

pub State is store.Tables

pub const database = saved_state.Database<State>.new()

pub State is saved_state.Stored {
  keeps_members = true

  fn rules(before: State, after: State, edit tx: Tx) {
    State { targets: _ } = after  // A new table won't compile until it's listed here.
    target_rules(before, after, edit tx)
  }
}

fn target_rules(before: State, after: State, edit tx: Tx) {
  within_quota = after.targets.all_new_values(
    before.targets,
    row => row.owner,
    owner => after.targets.count_by(it => it.owner, owner) <= 1_000,
  )
  tx.guard_rule(
    "an engineer has at most 1,000 targets",
    within_quota,
    message: "You have too many targets.",
  )
}
