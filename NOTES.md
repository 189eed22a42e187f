# Notes

## Open questions

- Should an administrator be able to remove accounts and targets? Strangers can still take all 10,000 accounts, and then no new engineer can sign up. Data that they filled before there were limits stays full.
- Should a revocation also close an engineer's existing tests? Rule 19 is kept by limiting new accounts and targets. Someone who once had an approval keeps their tests, and can still enroll generators in those that are waiting and post results for those that were started, within the usual limits.

## What must always hold

1. My system is never asked to take more than the rate that I planned.
2. If my generators can carry the planned rate, their shares add up to exactly that, and none is asked for more than its capacity. A dismissed one counts only for the shares that it still has.
3. A silent or dismissed generator's share goes to the others only after its instructions have expired.
4. Percentiles come from the combined counts, and each generator's interval is counted once.
5. An interval in which my load wasn't delivered is never shown as trusted.
6. Load is only directed at a target that an administrator has approved.
7. No other engineer can see or change my targets and tests. They learn nothing of my test, except that an origin that's approved for them too is busy.
8. My test's plan and target never change, and nor do its start and its stop once they're set.
9. My test never starts while another is running against the same origin, or another test's generator may still be following unexpired instructions to load it, even if both starts arrive together.
10. My report covers my whole plan, however long it is.
11. An objective is never shown as passed unless enough of its stage was trusted, and it was met both in those intervals and over the whole stage.
12. My stages' counts add up to my report's, with each interval in exactly one stage.
13. My test is aborted exactly when its abort rule is met while it runs, even across a crash, and then it stays aborted.
14. An abort is the only change that a generator can cause to a test, and only to its own.
15. A generator that I've dismissed is never given more work, even after a restart.
16. Nobody else can dismiss my generators.
17. Dismissing a generator never takes a result out of my report.
18. A generator's share is never raised past what it sustains while another, which could be given more, fell short less recently.
19. People with no approved target can't use up the room that my tests need.
20. Nobody ever sees part of a deleted test, even after a crash.

## Other rules

- Anyone who can reach the service may sign up as an engineer, while there's room. They can't direct any load until an administrator approves a target of theirs.
- A generator belongs to one test. A machine that serves two at once enrolls in each, and divides its own capacity. Each enrollment keeps one of the 250 places, even if its key is lost.
- A test's first interval begins two intervals after it's started, rounded up to a whole second.
- Only a start is refused at a busy origin. Tests that stored data already has running side by side go on, and so does a finished test that's running again because the clock was set back.
- Any poll's instructions keep a stopped test's origin busy, even if they had no shares, as when it came just before the start.
- A stage lasts a whole number of intervals. A ramp is a staircase, and each step has the ramp's rate at its middle.
- Shares are in proportion to capacity. For an overloaded generator, that's the rate it sustains, which rises as it keeps up with more. It recovers fully once it keeps up with the highest rate at which it fell short.
- An overloaded generator's capacity still counts, but it's asked for more than it managed only when the rest of the crew is full. After an outage that outlasts the lease, the first generator to poll is the whole crew, and keeps what it's given for one lease, even if it's overloaded.
- A result that's overtaken by a later one is in the report, but doesn't count toward its generator's overload.
- A share that a live generator holds is never lowered, so relief from overload begins up to one lease later.
- A generator is silent only if it stops polling. One that polls but doesn't report keeps its share unless it's dismissed, and its intervals stay marked until the results come.
- An expired generator's shares move at the next poll by another, and only for intervals that haven't begun. It rejoins by polling, unless it's been dismissed.
- A share never moves early, even if its generator was never told of it. A generator that's cut off keeps the interval in which its instructions expire, and any that begins before another polls, so those fall short even if the rest have room.
- If a dismissed generator quits, the intervals that it still holds fall short: at most `lease_intervals` of them, after the one in which it's dismissed.
- A dismissed generator's polls renew nothing, and get `stopped` even after its test has finished.
- A dismissed generator's errors still count toward the abort rule.
- Once a test is over, even a repeated dismissal gets `test_over`.
- After a stop, a revocation or its dismissal, a generator that can't reach the service goes on until its instructions expire.
- An interval's load is delivered only if every planned action was sent, unless its plan allows a tolerance, of up to 20% either way.
- An action that failed is still delivered, so an interval of nothing but errors is trusted, and shows them. An action that's left out of a result counts as not sent.
- The mix is rounded for each generator, to within one action of exact. If the crew was asked for the whole planned rate and each sent just its counts, that's trusted however their roundings add up. If it was asked for less, the roundings can put an action outside the tolerance, and the interval gets `wrong_mix`.
- A poll and a stop ignore an `idempotency-key` header.
- A result is taken however late it comes, so a report and its outcomes can change after its test has finished.
- For the abort rule, an interval's planned actions are its planned rate times its length, whatever was assigned or sent. So one error makes an interval with a rate of 0 failing.
- If late results meet a finished test's abort rule, setting the clock back doesn't abort it. That takes a result that makes another interval fail, as one of enough in a row.
- Only a new target has to have a plain host. One that's already stored with a host such as `*.example` works like any other.
- An approval covers one origin, for the engineer who registered it. Approving it again after a revocation doesn't restart any test.
- An engineer has at most 1,000 targets and 200 tests. Targets and accounts can't be deleted. The limits on targets apply to administrators too, and `ADMIN_NAME` adds one even past 10,000 accounts.
- A test keeps up to about 100 MB of disk until its owner deletes it. A full disk halts everyone's tests.
