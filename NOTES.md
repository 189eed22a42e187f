# Notes

## Open questions

- **Does an overloaded generator's capacity still count?** The spec wants work shifted away from it, and also wants the planned rate met whenever capacity allows. Here it's asked for more than it managed only when the rest of the crew is full. That interval would fall short anyway, and one bad interval can't starve the rest of a test.
- **How close is "delivered"?** By default every planned action has to be sent. A plan may allow up to 20% either way.
- **Who may be an engineer?** Anyone who can reach the service may sign up. They can't direct any load until an administrator approves a target of theirs.

## What must always hold

1. My system is never asked to take more than the rate that I planned.
2. If my generators can carry the planned rate, their shares add up to exactly that, and none is asked for more than its capacity.
3. A silent generator's share goes to the others only after its instructions have expired.
4. Percentiles come from the combined counts, and each generator's interval is counted once.
5. An interval in which my load wasn't delivered is never shown as trusted.
6. Load is only directed at a target that an administrator has approved.
7. No other engineer can see or change my targets and tests.
