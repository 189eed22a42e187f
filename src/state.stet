// The stored data, and the rules that every change to it has to pass.
import error
import server/saved_state { Tx }
import server/store
import ./abort
import ./access
import ./generator { Generator }
import ./load_test { LoadTest }
import ./plan { Rate }
import ./results { Results }
import ./target { Endpoint, Target, endpoint_of, has_plain_host }

pub const admin_role = 1

// Anyone may sign up, so this is all that a stranger can store.
pub const max_targets_without_approval = 10

// A row of results can take 80 KB in memory, and every other writer waits while it's removed.
pub const max_intervals_removed = 50

pub data TargetIndexes { owner: store.Index<Text>, approved_for: store.Index<Text> }

pub TargetIndexes is store.Indexes<Text, Target> {
  fn add_keys(edit self, _id: Text, row: Target) {
    @owner.add(row.owner)
    if row.approval is :approved { @approved_for.add(row.owner) }
  }
}

pub data TestIndexes {
  owner: store.Index<Text>,
  target: store.Index<Text>,
  key_hash: store.Index<Text>,
  planned_end: store.Index<Moment>,
}

pub TestIndexes is store.Indexes<Text, LoadTest> {
  fn add_keys(edit self, _id: Text, row: LoadTest) {
    @owner.add(row.owner)
    @target.add(row.target)
    @key_hash.add_unique(row.enrollment_key_hash)
    if row.timetable() is some(times) { @planned_end.add(times.ends_at()) }
  }
}

// A test's id, and a number that counts from 0 within that test.
pub type InTest = (Text, Int)

pub data GeneratorIndexes { key_hash: store.Index<Text> }

pub GeneratorIndexes is store.Indexes<InTest, Generator> {
  fn add_keys(edit self, _key: InTest, row: Generator) { @key_hash.add_unique(row.key_hash) }
}

// Stands for a deleted test's shares and results until they've all been removed. It's due at once,
// whatever the clock says.
pub data Leftover { due_at: Moment = Moment.epoch() }

pub data LeftoverIndexes { due: store.Due }

pub LeftoverIndexes is store.Indexes<Text, Leftover> {
  fn add_keys(edit self, _id: Text, row: Leftover) { @due.add(row.due_at) }
}

pub type State {
  pub targets: store.Table<Text, Target, store.InMemory, TargetIndexes> = store.Table(),
  pub tests: store.Table<Text, LoadTest, store.InMemory, TestIndexes> = store.Table(),
  pub generators: store.Table<InTest, Generator, store.InMemory, GeneratorIndexes> = store.Table(),

  // These have a row for each interval, and pile up as tests run. If they filled memory, no
  // generator of any test could poll. An interval's shares are in the order of the generators'
  // numbers.
  pub shares: store.Table<InTest, List<Rate>, store.OnDisk> = store.Table(),
  pub results: store.Table<InTest, Results, store.OnDisk> = store.Table(),

  // By the deleted test's id.
  pub leftovers: store.Table<Text, Leftover, store.InMemory, LeftoverIndexes> = store.Table(),
}

pub State is store.Tables

pub const database = saved_state.Database<State>.new()

pub fn State.is_approved(self, target: Str) -> Bool { @targets.get(target)?.approval == :approved }

pub fn State.has_too_many_unapproved(self, owner: Str) -> Bool {
  @targets.count_by(it => it.owner, owner) > max_targets_without_approval
    and @targets.count_by(it => it.approved_for, owner) == 0
}

// Whether any test but that one may be loading the target's origin.
pub fn State.is_origin_busy(self, target: Str, but_for: Str, now: Moment) -> Bool {
  claim result == any id: Text { id != but_for and @keeps_origin_busy(id, target, now) }

  wanted = @endpoint(target)
  unended = @tests.all_by(it => it.planned_end).after(now).keys()
  unended.any(id => {
    is_in_the_way =
      @tests.read(id, run => @endpoint(run.target) == wanted and @may_be_sending(id, run, now))
    id != but_for and is_in_the_way == true
  })
}

// Whether the test may be loading the target's origin, through that target or another.
pub spec fn State.keeps_origin_busy(self, id: Str, target: Str, now: Moment) -> Bool {
  @tests.row(id) is some(run)
    and (run.phase(now) is :running or @has_live_instructions(id, run, now))
    and @endpoint(run.target) == @endpoint(target)
}

// Whether the test is running, or was stopped and may still be sending load. Any reply can be lost,
// so a generator counts until its instructions expire, whatever it's been told since.
pub fn State.may_be_sending(self, id: Str, run: LoadTest, now: Moment) -> Bool {
  claim result == (run.phase(now) is :running or @has_live_instructions(id, run, now))

  times = run.timetable() else return false
  if now >= times.ends_at() { return false }
  run.is_started_and_not_stopped()
    or @generators.all().under(id).values().any(member => member.is_live(now))
}

// Whether some generator's instructions, and the plan that they're for, have yet to run out.
spec fn State.has_live_instructions(self, id: Str, run: LoadTest, now: Moment) -> Bool {
  run.timetable() is some(times) and now < times.ends_at() and any key: InTest {
    key.0 == id and @generators.row(key)?.expires_at is some(expiry) and now < expiry
  }
}

fn State.endpoint(self, target: Str) -> Endpoint? { endpoint_of((try @targets.get(target)).origin) }

// Its shares and results are only ever reached through the test, so nobody sees them after this.
pub fn State.remove_test(edit self, id: Str) {
  @tests.remove(id)
  _ = @generators.remove_range(:under(id))
  @leftovers.put(id, Leftover {})
}

// Removes some of a deleted test's shares and results, and stays due until none are left.
pub fn State.remove_leftovers(edit self, id: Str) {
  if @tests.has(id) { panic("a test's id is never used again") }
  _ = @shares.remove_range(:under(id), max_intervals_removed)
  _ = @results.remove_range(:under(id), max_intervals_removed)
  if @shares.count_under(id) == 0 and @results.count_under(id) == 0 {
    @leftovers.remove(id)
  } else {
    _ = @leftovers.update(id, row => row.due_at += 1ms)
  }
}

pub State is saved_state.Stored {
  keeps_members = true

  fn check_caller(self, user: saved_state.AppUser, _now: Moment) {
    hash = user.key_hash else return
    if @tests.count_by(it => it.key_hash, hash) + @generators.count_by(it => it.key_hash, hash)
        == 0 {
      fail error.new(401, code: "key_revoked")
    }
  }

  fn rules(before: State, after: State, edit tx: Tx) {
    // A new table won't compile until it's listed here.
    State { targets: _, tests: _, generators: _, shares: _, results: _, leftovers: _ } = after

    kept_approvals = tx.keeps_rule(
      "only an administrator approves or revokes a target",
      tx.role >= admin_role or decides_no_approval(before, after),
    )
    proved require kept_approvals

    kept_targets =
      tx.keeps_rule("a target keeps its origin and its owner", keeps_targets(before, after))
    proved require kept_targets

    kept_hosts = tx.keeps_rule("a new target has a plain host", adds_plain_hosts(before, after))
    proved require kept_hosts

    kept_room =
      tx.keeps_rule("more than 10 targets takes an approved one", limits_strangers(before, after))
    proved require kept_room

    kept_tests =
      tx.keeps_rule("what has been set in a test never changes", keeps_tests(before, after))
    proved require kept_tests

    kept_owners = tx.keeps_rule(
      "only its owner changes a target or a test, but for an approval, a stop or an abort",
      owners_make_changes(before, after, tx.user_id, is_admin: tx.role >= admin_role),
    )
    proved require kept_owners

    kept_aborts = tx.keeps_rule(
      "only its own generator aborts a test, which stops it while it runs, and for good",
      crews_make_aborts(before, after, tx.user_id, tx.now),
    )
    proved require kept_aborts

    kept_origins = tx.keeps_rule(
      "a test doesn't start while another may be loading its origin",
      starts_alone(before, after, tx.now),
    )
    proved require kept_origins

    kept_running = tx.keeps_rule(
      "a test isn't removed while it may be sending load",
      keeps_running_tests(before, after, tx.now),
    )
    proved require kept_running

    kept_tidy = tx.keeps_rule(
      "a removed test leaves only rows that are due to be removed",
      leaves_only_due_rows(before, after),
    )
    proved require kept_tidy

    kept_generators = tx.keeps_rule(
      "a generator keeps its place and its capacity, and its expiry never moves earlier",
      keeps_generators(before, after),
    )
    proved require kept_generators

    kept_dismissals = tx.keeps_rule(
      "only its test's owner dismisses a generator, before the test is over, and for good",
      owners_make_dismissals(before, after, tx.user_id, tx.now),
    )
    proved require kept_dismissals

    kept_idle = tx.keeps_rule(
      "a dismissed generator's instructions aren't renewed, and its shares never rise",
      dismissed_get_no_work(before, after),
    )
    proved require kept_idle

    kept_plans = tx.keeps_rule(
      "shares never add up to more than the planned rate",
      shares_fit_plans(before, after),
    )
    proved require kept_plans

    kept_capacities = tx.keeps_rule(
      "no share is over its generator's capacity",
      shares_fit_capacities(before, after),
    )
    proved require kept_capacities

    kept_ahead = tx.keeps_rule(
      "shares change only while a test runs, before their interval begins",
      shares_change_ahead(before, after, tx.now),
    )
    proved require kept_ahead

    kept_live_shares = tx.keeps_rule(
      "a share is lowered only after its generator's instructions expire",
      live_shares_are_kept(before, after, tx.now),
    )
    proved require kept_live_shares

    tx.guard_rule("a change removes only a few intervals' rows", removes_few_rows(before, after))

    is_approved = runs_are_approved(before, after)
    tx.guard_rule("a test runs only against an approved target", is_approved)
    is_counted_once = counts_once(before, after)
    tx.guard_rule("each generator's interval is counted once", is_counted_once)

    // The proofs of those two need to know about rows that were saved earlier.
    if not tx.skips_proof {
      proved require if before.is_all_approved() { after.is_all_approved() and is_approved }
      proved require if before.all_adds_up() { after.all_adds_up() and is_counted_once }
      proved require honors_instructions(before, after)
      proved require aborts_by_its_rule(before, after, tx.now)
    }

    // Routes leave it to these two to refuse a request.
    tx.guard_rule(
      "an engineer has at most 1,000 targets",
      after.targets.count_by(it => it.owner, tx.user_id) <= 1_000,
      message: "You have too many targets.",
    )
    tx.guard_rule(
      "an engineer has at most 200 tests",
      after.tests.count_by(it => it.owner, tx.user_id) <= 200,
      message: "You have too many tests.",
    )
  }
}

pub spec fn State.is_all_approved(self) -> Bool {
  every id: Text {
    if @tests.row(id) is some(run) and run.starts_at is not none and run.stopped_at is none {
      @targets.row(run.target)?.approval == :approved
    }
  }
}

pub spec fn State.all_adds_up(self) -> Bool {
  every key: InTest {
    if @results.row(key) is some(row) { row.adds_up() }
  }
}

pub data Instruction { test_id: Text, number: Size, interval: Size, rate: Rate }

// Whether that load is in the generator's stored share, and can't expire before the interval
// begins.
pub spec fn State.has_reserved(self, told: Instruction) -> Bool {
  @tests.row(told.test_id) is some(run)
    and run.timetable() is some(times)
    and @generators.row((told.test_id, told.number))?.expires_at is some(expiry)
    and times.start_of(told.interval) <= expiry
    and @shares.row((told.test_id, told.interval)) is some(rates)
    and told.rate <= (rates.get(told.number) else 0)
}

// What a generator has been told to send is never given to another, whatever the clock does. So
// however many replies are lost, the instructions that a crew holds can't add up to more than the
// stored shares.
spec fn honors_instructions(before: State, after: State) -> Bool {
  every told: Instruction {
    if before.has_reserved(told) and after.tests.row(told.test_id) is not none {
      after.has_reserved(told)
    }
  }
}

// A running test is aborted by the very change that meets its abort rule, so no crash can come
// between the two. No test is aborted unless its rule is met.
spec fn aborts_by_its_rule(before: State, after: State, now: Moment) -> Bool {
  every id: Text {
    if before.tests.row(id) is some(earlier)
        and after.tests.row(id) is some(run)
        and not earlier.is_aborted {
      if run.is_aborted {
        abort.is_met(after, id, earlier.plan)
      } else if earlier.phase(now) is :running and abort.is_met(after, id, earlier.plan) {
        abort.is_met(before, id, earlier.plan)
      }
    }
  }
}

pub proof fn new_state_is_valid() { claim State {}.is_all_approved() and State {}.all_adds_up() }

fn decides_no_approval(before: State, after: State) -> Bool {
  after.targets.all_new_values(before.targets, row => row.approval, it => it is :pending)
}

fn keeps_targets(before: State, after: State) -> Bool {
  after.targets.all_changes(before.targets, (_, was, new) => {
    was is none or (new?.origin == was?.origin and new?.owner == was?.owner)
  })
}

fn adds_plain_hosts(before: State, after: State) -> Bool {
  after.targets.all_new_values(before.targets, row => row.origin, it => has_plain_host(it))
}

// Only a new target is judged, since a revocation or an older version may have left more.
fn limits_strangers(before: State, after: State) -> Bool {
  after.targets.all_changes(before.targets, (_, was, new) => {
    if was is none and new is some(added) {
      not after.has_too_many_unapproved(added.owner)
    } else {
      true
    }
  })
}

// The rules on shares only look at the shares that change, so they rely on this.
fn keeps_tests(before: State, after: State) -> Bool {
  after.tests.all_changes(before.tests, (_, was, new) => {
    (some(earlier), some(run)) = (was, new) else return true
    run.owner == earlier.owner
      and run.target == earlier.target
      and run.plan == earlier.plan
      and (earlier.starts_at is none or run.starts_at == earlier.starts_at)
      and (earlier.stopped_at is none
        or (run.stopped_at == earlier.stopped_at and run.starts_at == earlier.starts_at))
  })
}

fn owners_make_changes(before: State, after: State, user: Str, is_admin: Bool) -> Bool {
  after.targets.all_changes(
    before.targets,
    (_, was, new) => is_admin or (was else new)?.owner == user,
  )
    and after.tests.all_changes(before.tests, (_, was, new) => {
      if (was else new)?.owner == user { return true }
      (some(earlier), some(run)) = (was, new) else return false
      if run.is_aborted != earlier.is_aborted { return true }  // `crews_make_aborts` judges this.
      is_admin and run == LoadTest { ..earlier, stopped_at: run.stopped_at }
    })
}

fn crews_make_aborts(before: State, after: State, user: Str, now: Moment) -> Bool {
  after.tests.all_changes(before.tests, (id, was, new) => {
    run = new else return true
    earlier = was else return not run.is_aborted
    if run.is_aborted == earlier.is_aborted { return true }
    access.generator_key(user) is some((own_test, _))
      and own_test == id
      and earlier.phase(now) is :running
      and run == LoadTest { ..earlier, stopped_at: now, is_aborted: true }
  })
}

// Only a start is judged, so tests that an older version let run side by side go on.
fn starts_alone(before: State, after: State, now: Moment) -> Bool {
  after.tests.all_changes(before.tests, (id, was, new) => {
    run = new else return true
    run.starts_at == was?.starts_at or not after.is_origin_busy(run.target, but_for: id, now: now)
  })
}

fn keeps_running_tests(before: State, after: State, now: Moment) -> Bool {
  after.tests.all_changes(before.tests, (id, was, new) => {
    if was is some(run) and new is none { not before.may_be_sending(id, run, now) } else { true }
  })
}

fn leaves_only_due_rows(before: State, after: State) -> Bool {
  after.tests.all_changes(before.tests, (id, _, new) => {
    new is not none or (after.generators.count_under(id) == 0 and accounts_for_rows(after, id))
  }) and after.leftovers.all_changes(before.leftovers, (id, _, _) => accounts_for_rows(after, id))
}

// Whether any shares and results under that id are due to be removed.
fn accounts_for_rows(state: State, id: Text) -> Bool {
  state.leftovers.has(id)
    or (state.shares.count_under(id) == 0 and state.results.count_under(id) == 0)
}

fn removes_few_rows(before: State, after: State) -> Bool {
  before.shares.size() - after.shares.size() <= max_intervals_removed
    and before.results.size() - after.results.size() <= max_intervals_removed
}

// This can be broken by starting a test, or by revoking its target.
fn runs_are_approved(before: State, after: State) -> Bool {
  after.tests.all_changes(before.tests, (_, _, new) => {
    if new is some(run) and run.is_started_and_not_stopped() {
      after.is_approved(run.target)
    } else {
      true
    }
  })
    and after.targets.all_changes(before.targets, (id, _, _) => {
      after.is_approved(id)
        or not after.tests
          .all_with_key(it => it.target, id)
          .values()
          .any(run => run.is_started_and_not_stopped())
    })
}

// `live_shares_are_kept` believes the stored expiry, and `shares_fit_capacities` the capacity.
fn keeps_generators(before: State, after: State) -> Bool {
  after.generators.all_changes(before.generators, ((id, _), was, new) => {
    earlier = was else return true
    later = new else return not after.tests.has(id)
    if later.capacity != earlier.capacity { return false }
    expiry = earlier.expires_at else return true
    later.expires_at is some(new_expiry) and expiry <= new_expiry
  })
}

fn owners_make_dismissals(before: State, after: State, user: Str, now: Moment) -> Bool {
  after.generators.all_changes(before.generators, ((id, _), was, new) => {
    later = new else return true
    earlier = was else return not later.is_dismissed
    if later.is_dismissed == earlier.is_dismissed { return true }
    before.tests.get(id) is some(run)
      and run.owner == user
      and run.phase(now) is :waiting | :running
      and later == Generator { ..earlier, is_dismissed: true }
  })
}

// If its instructions were renewed, it would keep its shares from the others.
fn dismissed_get_no_work(before: State, after: State) -> Bool {
  after.generators.all_changes(before.generators, (_, was, new) => {
    new?.is_dismissed != true or new?.expires_at == was?.expires_at
  })
    and after.shares.all_changes(before.shares, ((id, _), was, new) => {
      raises_none_dismissed(after, id, was else [], new else [])
    })
}

fn raises_none_dismissed(state: State, id: Text, earlier: [Rate], rates: [Rate]) -> Bool {
  claim result == spares_the_dismissed(state, id, earlier, rates)

  every number, rate in rates {
    rate <= (earlier.get(number) else 0) or state.generators.get((id, number))?.is_dismissed != true
  }
}

pub spec fn spares_the_dismissed(state: State, id: Text, earlier: [Rate], rates: [Rate]) -> Bool {
  every number, rate in rates {
    if state.generators.row((id, number))?.is_dismissed == true {
      rate <= (earlier.get(number) else 0)
    }
  }
}

fn shares_fit_plans(before: State, after: State) -> Bool {
  after.shares.all_changes(before.shares, ((id, interval), _, new) => {
    rates = new else return true
    after.tests.get(id) is some(run) and rates.sum() <= run.plan.load_at(interval).rate
  })
}

fn shares_fit_capacities(before: State, after: State) -> Bool {
  after.shares.all_changes(before.shares, ((id, _), _, new) => {
    rates = new else return true
    every number, rate in rates {
      rate <= (after.generators.get((id, number))?.capacity else 0)
    }
  })
}

fn shares_change_ahead(before: State, after: State, now: Moment) -> Bool {
  after.shares.all_changes(before.shares, ((id, interval), _, new) => {
    run = after.tests.get(id) else return new is none
    run.is_started_and_not_stopped()
      and run.timetable() is some(times)
      and now < times.start_of(interval)
  })
}

fn live_shares_are_kept(before: State, after: State, now: Moment) -> Bool {
  after.shares.all_changes(before.shares, ((id, _), was, new) => {
    not after.tests.has(id) or lowers_only_expired(before, id, was else [], new else [], now)
  })
}

fn lowers_only_expired(
  before: State,
  id: Text,
  earlier: [Rate],
  rates: [Rate],
  now: Moment,
) -> Bool {
  claim result == keeps_live_shares(before, id, earlier, rates, now)

  every number, rate in earlier {
    (rates.get(number) else 0) >= rate
      or (before.generators.get((id, number))?.expires_at is some(expiry) and expiry <= now)
  }
}

pub spec fn keeps_live_shares(
  before: State,
  id: Text,
  earlier: [Rate],
  rates: [Rate],
  now: Moment,
) -> Bool {
  every number, rate in earlier {
    if (rates.get(number) else 0) < rate {
      before.generators.row((id, number))?.expires_at is some(expiry) and expiry <= now
    }
  }
}

// While its test exists, no result is dropped or replaced, and the combined counts come to just
// what was reported as sent.
fn counts_once(before: State, after: State) -> Bool {
  after.results.all_changes(before.results, ((id, _), was, new) => {
    row = new else return not after.tests.has(id)
    keeps_efforts = if was is some(earlier) {
      every number, effort in earlier.efforts { row.efforts.get(number) == effort }
    } else {
      true
    }

    keeps_efforts and counts_match_efforts(row)
  })
}

fn counts_match_efforts(row: Results) -> Bool {
  claim result == row.adds_up()

  row.tallies.sum(tally => tally.sent()) == row.efforts.values().sum(effort => effort.sent)
}
