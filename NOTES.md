# Notes

## What must always hold

1. My generators' shares never add up to more than the rate that I planned, and add up to exactly that if they can carry it. None is asked for more than its capacity, and a dismissed one counts only for the shares that it still has.
2. A silent or dismissed generator's share goes to the others only after its instructions have expired.
3. A generator's share is never raised past what it sustains while another, which could be given more, fell short less recently.
4. Percentiles come from the combined counts, and each generator's interval is counted once.
5. An interval in which my load wasn't delivered is never shown as trusted.
6. My report covers my whole plan, however long it is. Each interval is in exactly one stage, and the stages' counts add up to the report's.
7. An objective is never shown as passed unless enough of its stage was trusted, and it was met both in those intervals and over the whole stage.
8. Load is only directed at a target that an administrator has approved.
9. My test never starts while another is running against the same origin, or another test's generator may still be following unexpired instructions to load it, even if both starts arrive together.
10. No other engineer can see or change my targets and tests. They learn nothing of my test, except that an origin that's approved for them too is busy.
11. My test's plan and target never change, and nor do its start and its stop once they're set.
12. My test is aborted exactly when its abort rule is met while it runs, even across a crash, and then it stays aborted. That's the only change that a generator can cause to a test, and only to its own.
13. Only I can dismiss my generators. One that I've dismissed is never given more work, even after a restart, and its results stay in my report.
14. Someone who has never had a target approved can add only an account and 10 targets, and sign-ups stop at 10,000 accounts. So strangers can't fill the memory that my tests need.
15. Nobody ever sees part of a deleted test, even after a crash.

## Other rules

Accounts and targets:
- An approval covers one origin, for the engineer who registered it. Approving it again after a revocation doesn't restart any test.
- Only a new target has to have a plain host. One that's already stored with a host such as `*.example` works like any other.
- An engineer has at most 1,000 targets and 200 tests. The limits on targets apply to administrators too, and `ADMIN_NAME` adds one even past 10,000 accounts.

Tests:
- Only a start is refused at a busy origin. Tests that stored data already has running side by side go on, and so does a finished test that's running again because the clock was set back.
- Any poll's instructions keep a stopped test's origin busy, even if they had no shares, as when it came just before the start.
- For the abort rule, an interval's planned actions are its planned rate times its length, whatever was assigned or sent. So one error makes an interval with a rate of 0 failing.
- If late results meet a finished test's abort rule, setting the clock back doesn't abort it. That takes a result that makes another interval fail, as one of enough in a row.
- A poll and a stop ignore an `idempotency-key` header.

Generators and their shares:
- A generator belongs to one test. A machine that serves two at once enrolls in each, and divides its own capacity. Each enrollment keeps one of the 250 places, even if its key is lost.
- Shares are in proportion to capacity. For an overloaded generator, that's the rate it sustains, which rises as it keeps up with more. It recovers fully once it keeps up with the highest rate at which it fell short.
- A share is never lowered before its generator's instructions expire, even if it was never told of it. So relief from overload begins up to one lease later.
- A generator is silent only if it stops polling, and it rejoins by polling. Once its instructions expire, its shares move at the next poll by another, and only for intervals that haven't begun.
- If a dismissed generator quits, the intervals that it still holds fall short: at most `lease_intervals` of them, after the one in which it's dismissed.
- A dismissed generator's polls renew nothing, and get `stopped` even after its test has finished. Once a test is over, even a repeated dismissal gets `test_over`.

Results:
- An action that's left out of a result counts as not sent.
- If the crew was asked for the whole planned rate and each sent just its counts, that's trusted however their roundings of the mix add up. If it was asked for less, the roundings can put an action outside the tolerance, and the interval gets `wrong_mix`.
