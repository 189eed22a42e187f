// The stored data, and the rules that every change to it has to pass. Each part has the rules on
// one subject, followed by their conditions in the same order, and the queries that those use.
part state/load_tests, state/targets, state/origins, state/deletion
part state/generators, state/shares, state/results

import error
import server/saved_state { Tx }
import server/store
import ./abort
import ./access
import ./generator { Generator }
import ./load_test { LoadTest }
import ./plan { Rate }
import ./results { Results }
import ./target { Endpoint, Target, endpoint_of, has_plain_host }

pub const admin_role = 1

pub data TargetIndexes { owner: store.Index<Text>, approved_for: store.Index<Text> }

pub TargetIndexes is store.Indexes<Text, Target> {
  fn add_keys(edit self, _id: Text, row: Target) {
    @owner.add(row.owner)
    if row.approval is :approved { @approved_for.add(row.owner) }
  }
}

pub data TestIndexes {
  owner: store.Index<Text>,
  target: store.Index<Text>,
  key_hash: store.Index<Text>,
  planned_end: store.Index<Moment>,
}

pub TestIndexes is store.Indexes<Text, LoadTest> {
  fn add_keys(edit self, _id: Text, row: LoadTest) {
    @owner.add(row.owner)
    @target.add(row.target)
    @key_hash.add_unique(row.enrollment_key_hash)
    if row.timetable() is some(times) { @planned_end.add(times.ends_at()) }
  }
}

// A test's id, and a number that counts from 0 within that test.
pub type InTest = (Text, Int)

pub data GeneratorIndexes { key_hash: store.Index<Text> }

pub GeneratorIndexes is store.Indexes<InTest, Generator> {
  fn add_keys(edit self, _key: InTest, row: Generator) { @key_hash.add_unique(row.key_hash) }
}

// Stands for a deleted test's shares and results until they've all been removed. It's due at once,
// whatever the clock says.
pub data Leftover { due_at: Moment = Moment.epoch() }

pub data LeftoverIndexes { due: store.Due }

pub LeftoverIndexes is store.Indexes<Text, Leftover> {
  fn add_keys(edit self, _id: Text, row: Leftover) { @due.add(row.due_at) }
}

pub type State {
  pub targets: store.Table<Text, Target, store.InMemory, TargetIndexes> = store.Table(),
  pub tests: store.Table<Text, LoadTest, store.InMemory, TestIndexes> = store.Table(),
  pub generators: store.Table<InTest, Generator, store.InMemory, GeneratorIndexes> = store.Table(),

  // These have a row for each interval, and pile up as tests run. If they filled memory, no
  // generator of any test could poll. An interval's shares are in the order of the generators'
  // numbers.
  pub shares: store.Table<InTest, List<Rate>, store.OnDisk> = store.Table(),
  pub results: store.Table<InTest, Results, store.OnDisk> = store.Table(),

  // By the deleted test's id.
  pub leftovers: store.Table<Text, Leftover, store.InMemory, LeftoverIndexes> = store.Table(),
}

pub State is store.Tables

pub const database = saved_state.Database<State>.new()

pub State is saved_state.Stored {
  keeps_members = true

  fn check_caller(self, user: saved_state.AppUser, _now: Moment) {
    hash = user.key_hash else return
    if @tests.count_by(it => it.key_hash, hash) + @generators.count_by(it => it.key_hash, hash)
        == 0 {
      fail error.new(401, code: "key_revoked")
    }
  }

  fn rules(before: State, after: State, edit tx: Tx) {
    // A new table won't compile until it's listed here.
    State { targets: _, tests: _, generators: _, shares: _, results: _, leftovers: _ } = after

    load_test_rules(before, after, edit tx)
    target_rules(before, after, edit tx)
    origin_rules(before, after, edit tx)
    deletion_rules(before, after, edit tx)
    generator_rules(before, after, edit tx)
    share_rules(before, after, edit tx)
    result_rules(before, after, edit tx)

    // The proofs of two rules rely on these facts about every row, so each change has to keep them
    // true. They have to stay here, since a function passes its helpers' `proved require` lines on
    // to its callers only if it has one of its own.
    if not tx.skips_proof {
      proved require if before.is_all_approved() { after.is_all_approved() }
      proved require if before.all_adds_up() { after.all_adds_up() }
    }
  }
}

pub proof fn new_state_is_valid() { claim State {}.is_all_approved() and State {}.all_adds_up() }
