# Notes

## Open questions

- **Does an overloaded generator's capacity still count?** The spec wants work shifted away from it, and also wants the planned rate met whenever capacity allows. Here it's asked for more than it managed only when the rest of the crew is full. That interval would fall short anyway, and one bad interval can't starve the rest of a test.
- **What makes a generator silent?** Here, only that it stops polling. One that polls but doesn't report keeps its share, since it may be sending, and its intervals stay marked until the results come.
- **How close is "delivered"?** By default every planned action has to be sent. A plan may allow up to 20% either way.
- **Who may be an engineer?** Anyone who can reach the service may sign up. They can't direct any load until an administrator approves a target of theirs.

## What must always hold

1. My system is never asked to take more than the rate that I planned.
2. If my generators can carry the planned rate, their shares add up to exactly that, and none is asked for more than its capacity.
3. A silent generator's share goes to the others only after its instructions have expired.
4. Percentiles come from the combined counts, and each generator's interval is counted once.
5. An interval in which my load wasn't delivered is never shown as trusted.
6. Load is only directed at a target that an administrator has approved.
7. No other engineer can see or change my targets and tests.
8. My test's plan and target never change, and nor do its start and its stop once they're set.

## Other rules

- A generator belongs to one test. A machine that serves two at once enrolls in each, and divides its own capacity.
- A test's first interval begins two intervals after it's started, rounded up to a whole second.
- A stage lasts a whole number of intervals. A ramp is a staircase, and each step has the ramp's rate at its middle.
- Shares are in proportion to capacity. For an overloaded generator, that's the rate it sustains, which rises as it keeps up with more. It recovers fully once it keeps up with the highest rate at which it fell short.
- A share that a live generator holds is never lowered, so relief from overload begins up to one lease later.
- An expired generator's shares move at the next poll by another, and only for intervals that haven't begun. It rejoins by polling.
- After a stop or a revocation, a generator that can't reach the service goes on until its instructions expire.
- The mix is rounded for each generator, to within one action of exact. An action that's left out of a result counts as not sent.
- A result is taken however late it comes, so a report can change after its test has finished.
- An approval covers one origin, for the engineer who registered it. Approving it again after a revocation doesn't restart any test.
- An engineer has at most 1,000 targets and 200 tests. Targets and accounts can't be deleted.
