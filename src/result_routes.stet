// Generators report what they achieved in each interval, and engineers read the combined report.
import error
import json { Json }
import server/http { Request, Response, SignedIn }
import server/verbs { Verbs }
import ./access
import ./conductor { Refusal, Seat }
import ./histogram { Milliseconds }
import ./plan { Rate }
import ./report { Report }
import ./results { Tally }
import ./state { database }

pub fn add_routes(edit router: http.Router<Text>) {
  router.with(http.Options { caller_kinds: ["generator"], max_body: 1 << 20 }, group => {
    group.write("POST /results", record)
  })

  router.read("GET /tests/:id/report", show_report)
}

// The highest rate comes to 600 million in the longest interval.
type Count = Int where 0 <= it <= 1_000_000_000

data ActionResult { sent: Count, errors: Count = 0, response_times: List<(Milliseconds, Count)> }

// `rate` is from the instruction that the generator followed. Its share may have been raised since
// then, by a poll whose reply it didn't get in time.
data NewResult is Json { interval: Size, rate: Rate, actions: Map<Text, ActionResult> }

fn tallies_of(seat: Seat, new: NewResult) -> List<Tally> {
  plan = seat.run.plan
  error.check(
    new.interval < plan.interval_count(),
    "the plan has no such interval",
    code: "bad_result",
  )

  var tallies =
    plan.action_counts(new.interval, seat.number, new.rate).map(asked => Tally { asked })
  for name, reported in new.actions {
    at = plan.actions.find_where(action => action.name == name)
      else fail error.bad_request("the plan has no such action", code: "bad_result")
    edit tally = tallies[at]
    tally.errors = reported.errors
    for (ms, count) in reported.response_times { tally.times.add(ms, count) }

    // Leaving out the actions that never got a response would flatter the percentiles.
    error.check(
      tally.sent() == reported.sent,
      "the response time counts have to add up to sent",
      code: "bad_result",
    )
    error.check(
      reported.errors <= reported.sent,
      "errors can't be more than sent",
      code: "bad_result",
    )
  }

  tallies
}

table error_for(refusal: Refusal) -> error.Error {
  :too_early        => error.conflict("the interval hasn't ended", code: "too_early")
  :not_assigned     => error.conflict("the rate is more than this generator's share", code: "not_assigned")
  :already_reported => error.conflict("this interval's result has been counted", code: "already_reported")
}

fn record(caller: SignedIn<Text>, request: Request, new: NewResult) -> Response {
  // A plan never changes, so this can be done without holding up other writers.
  tallies = tallies_of(access.own_seat(database.state(), caller.id), new)
  database.write(request, caller, (state, tx) => {
    seat = access.own_seat(state, tx.user_id)
    recorded = conductor.record(
      edit state,
      seat,
      new.interval,
      new.rate,
      tallies,
      tx.now,
    ) catch refusal {
      fail error_for(refusal)
    }

    if recorded is :aborted_test { tx.allow_when_full() }  // like any other stop
    http.empty(204)
  })
}

fn show_report(caller: SignedIn<Text>, request: Request, id: Str) -> Report {
  now = Clock.now()
  database.read(request, state => {
    // The report has every interval of the stored plan, and is built from what `survey` found for
    // this test. A claim can't call `survey`, which reads the disk, so it looks back at the call.
    claim if succeeds {
      state.tests.row(id) is some(stored)
        and result.intervals.size == stored.plan.interval_count()
        and any report.survey(rows, test_id, _, times, at) returned found {
          identical(rows, state)
            and test_id == id
            and at == now
            and stored.timetable() == times
            and result.is_built_from(stored, times, found, now)
        }
    }

    run = access.visible_test(state, access.reader(caller), id)
    times =
      run.timetable() else fail error.conflict("the test hasn't been started", code: "not_started")
    report.build(run, times, report.survey(state, id, run, times, now), now)
  })
}
