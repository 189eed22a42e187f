// One run of a plan against a target, and where it stands in time.
import ./name { Name }
import ./plan { Plan }

pub data LoadTest {
  owner: Text,
  name: Name,
  target: Text,
  plan: Plan,
  enrollment_key_hash: Text,
  starts_at: Moment? = none,
  stopped_at: Moment? = none,
  is_aborted: Bool = false,
} where not is_aborted or stopped_at is not none

// When each interval of a started test begins and ends.
pub data Timetable { starts_at: Moment, step: Duration, count: Int }

pub fn Timetable.start_of(self, interval: Int) -> Moment { @starts_at + @step * interval }
pub fn Timetable.end_of(self, interval: Int) -> Moment { @start_of(interval + 1) }
pub fn Timetable.ends_at(self) -> Moment { @start_of(@count) }

// The intervals that begin after `from`, and are over by `until`.
pub fn Timetable.intervals_within(self, from: Moment, until: Moment) -> List<Size> {
  claim every interval in result { from < @start_of(interval) and @end_of(interval) <= until }

  // None is left out or repeated.
  claim every interval in 0..@count {
    if from < @start_of(interval) and @end_of(interval) <= until { result.has(interval) }
  }

  claim every j, interval in result {
    interval < @count and every i in 0..j { result[i] < interval }
  }

  var found = List<Size>()
  for interval in 0..@count {
    if from < @start_of(interval) and @end_of(interval) <= until { found.push(interval) }
  }

  found
}

pub fn LoadTest.step(self) -> Duration { Duration.from_seconds(@plan.interval_seconds) }

pub fn LoadTest.timetable(self) -> Timetable? {
  Timetable { starts_at: try @starts_at, step: @step(), count: @plan.interval_count() }
}

pub type Phase = waiting | running | finished | stopped

pub fn LoadTest.phase(self, now: Moment) -> Phase {
  claim (result is :running)
    == (@stopped_at is none
      and @starts_at is some(start)
      and now < start + @step() * @plan.interval_count())

  match (@timetable(), @stopped_at) {
    (none, none) => :waiting
    (none, some(_)) => :stopped
    (some(times), none) => if now < times.ends_at() { :running } else { :finished }
    (some(times), some(stopped_at)) => if stopped_at < times.ends_at() {
      :stopped
    } else {
      :finished
    }
  }
}

// The first interval is two intervals away, so that every generator polls before it begins.
pub fn LoadTest.start(edit self, now: Moment) { @starts_at = (now + @step() * 2).round_up(1s) }

pub fn LoadTest.stop(edit self, now: Moment) { @stopped_at = @stopped_at else now }

pub fn LoadTest.aborted(self, now: Moment) -> LoadTest {
  LoadTest { ..self, stopped_at: now, is_aborted: true }
}

// Whether it was started and never stopped. That includes a finished test, which would be running
// again if the clock were set back.
pub fn LoadTest.is_started_and_not_stopped(self) -> Bool {
  @starts_at is not none and @stopped_at is none
}
