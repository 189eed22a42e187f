// An origin takes one test at a time.
part of state

fn origin_rules(before: State, after: State, edit tx: Tx) {
  origin_was_free = tx.keeps_rule(
    "a test doesn't start while another may be loading its origin",
    starts_alone(before, after, tx.now),
  )
  proved require origin_was_free
}

// Only a start is judged, so tests that an older version let run side by side go on.
fn starts_alone(before: State, after: State, now: Moment) -> Bool {
  after.tests.all_changes(before.tests, (id, was, new) => {
    run = new else return true
    run.starts_at == was?.starts_at or not after.is_origin_busy(run.target, but_for: id, now: now)
  })
}

// Whether any test but that one may be loading the target's origin.
pub fn State.is_origin_busy(self, target: Str, but_for: Str, now: Moment) -> Bool {
  claim result == any id: Text { id != but_for and @keeps_origin_busy(id, target, now) }

  wanted = @endpoint(target)
  unended = @tests.all_by(it => it.planned_end).after(now).keys()
  unended.any(id => {
    is_in_the_way =
      @tests.read(id, run => @endpoint(run.target) == wanted and @may_be_sending(id, run, now))
    id != but_for and is_in_the_way == true
  })
}

// Whether the test may be loading the target's origin, through that target or another.
pub spec fn State.keeps_origin_busy(self, id: Str, target: Str, now: Moment) -> Bool {
  @tests.row(id) is some(run)
    and (run.phase(now) is :running or @has_live_instructions(id, run, now))
    and @endpoint(run.target) == @endpoint(target)
}

// Whether the test is running, or was stopped and may still be sending load. Any reply can be lost,
// so a generator counts until its instructions expire, whatever it's been told since.
pub fn State.may_be_sending(self, id: Str, run: LoadTest, now: Moment) -> Bool {
  claim result == (run.phase(now) is :running or @has_live_instructions(id, run, now))

  times = run.timetable() else return false
  if now >= times.ends_at() { return false }
  run.is_started_and_not_stopped()
    or @generators.all().under(id).values().any(member => member.is_live(now))
}

// Whether some generator's instructions, and the plan that they're for, have yet to run out.
spec fn State.has_live_instructions(self, id: Str, run: LoadTest, now: Moment) -> Bool {
  run.timetable() is some(times) and now < times.ends_at() and any key: InTest {
    key.0 == id and @generators.row(key)?.expires_at is some(expiry) and now < expiry
  }
}

fn State.endpoint(self, target: Str) -> Endpoint? { endpoint_of((try @targets.get(target)).origin) }
