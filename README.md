# Load Test Crew Conductor

This HTTP service is for performance engineers who test their own staging systems with more traffic than one machine can produce. It divides a planned load among several machines, and moves work off those that falter. Its report combines their results, marks each period in which the planned load wasn't delivered, and says whether the system met its objectives. The service sends no load itself.

## How it works

An engineer registers the system to be tested as a **target**. A target names one **origin**, such as `https://staging.example`, and an administrator has to approve it.

A **test** runs one **plan** against a target, once. The plan lists the **actions** that users take, such as browsing and buying, and a series of **stages**. Each stage is a ramp or a plateau, with a **rate** in actions a second and a **mix** that weighs the actions. A stage may have **objectives**, such as a limit on its response times.

The plan's time is cut into equal **intervals**, which are numbered from 0. Load is handed out, reported and judged one interval at a time.

A **generator** is any program that sends the load, as described under [What a generator does](#what-a-generator-does). It enrolls in a test with its **capacity**, which is the highest rate that it can send, and a test's generators are its **crew**. A generator's **share** is its part of one interval's rate.

Generators poll the service for their shares. Each reply's instructions last for a few intervals, which is called the **lease**. If a generator stops polling, its instructions expire at the end of its lease, and only then do its shares go to the others.

After each interval, a generator posts a **result**, which says what it sent and how long the responses took. The report calls an interval **trusted** if its planned load was delivered. Any other interval has **marks** that say why it isn't.

## Run a first test

Build the service and start it. This also adds the first administrator.

    stet build
    ADMIN_NAME=root ADMIN_PASSWORD='a long password' tmp/main

Run the rest in a second terminal. It needs curl and jq, and takes about 20 seconds. You play every part, and no load is really sent.

First the administrator logs in, and an engineer called Ann signs up. She registers a target, and the administrator approves it.

```sh
post() { curl -s "127.0.0.1:8080$2" -H "Authorization: Bearer $1" --json "${3:-null}"; }
root=$(curl -s 127.0.0.1:8080/login --json '{"name": "root", "password": "a long password"}' | jq -r .token)
ann=$(curl -s 127.0.0.1:8080/join --json '{"name": "ann", "password": "another password"}' | jq -r .token)

target=$(post $ann /targets '{"name": "shop", "origin": "https://staging.example"}' | jq -r .id)
post $root /targets/$target/approve | jq -c '{origin, approval}'
```
```text
{"origin":"https://staging.example","approval":"approved"}
```

Ann defines a test of four intervals. It ramps up to 80 actions a second and then holds that rate, at which 95% of the responses should take 300 ms or less. The reply has an enrollment key, with which a generator called West joins the crew and gets a key of its own.

```sh
defined=$(post $ann /tests '{"name": "sale", "target": "'$target'", "plan": {
  "interval_seconds": 3,
  "lease_intervals": 10,
  "actions": [{"name": "browse", "path": "/"}, {"name": "buy", "method": "POST", "path": "/buy"}],
  "stages": [
    {"type": "ramp", "from": 0, "to": 80, "seconds": 6, "mix": {"browse": 1}},
    {"type": "plateau", "rate": 80, "seconds": 6, "mix": {"browse": 3, "buy": 1},
     "objectives": [{"metric": "p95", "at_most": 300}]}]}}')
id=$(echo "$defined" | jq -r .id)
enrollment_key=$(echo "$defined" | jq -r .enrollment_key)
west=$(post $enrollment_key /generators '{"name": "west", "capacity": 500}' | jq -r .key)
```

Ann starts the test, and West polls. Run these lines together, since the first interval begins about 6 seconds after the start. A real generator keeps polling, but this plan is so short that one lease covers all of it.

```sh
post $ann /tests/$id/start | jq -c '{phase}'
polled=$(post $west /poll)
echo "$polled" | jq -c '.shares[] | {interval, rate, counts}'
```
```text
{"phase":"running"}
{"interval":0,"rate":20,"counts":{"browse":60,"buy":0}}
{"interval":1,"rate":60,"counts":{"browse":180,"buy":0}}
{"interval":2,"rate":80,"counts":{"browse":180,"buy":60}}
{"interval":3,"rate":80,"counts":{"browse":180,"buy":60}}
```

Once the intervals have ended, West reports that it sent all of its first three shares, and that each response took 40 ms. Ann's report marks the last interval, so it can't yet say that the objective was met.

```sh
send_result() {
  post $west /results "$(echo "$polled" | jq --argjson n $1 '.shares[$n] |
    {interval, rate, actions: (.counts | map_values({sent: ., errors: 0, response_times: [[40, .]]}))}')"
}
show_report() {
  curl -s 127.0.0.1:8080/tests/$id/report -H "Authorization: Bearer $ann" | jq -c '
    (.periods[] | {first_interval, last_interval, marks}),
    {outcome, sent: .trusted.total.sent, p95: .trusted.total.response_ms.p95}'
}

sleep 20
for interval in 0 1 2; do send_result $interval; done
show_report
```
```text
{"first_interval":0,"last_interval":2,"marks":[]}
{"first_interval":3,"last_interval":3,"marks":["missing_result","too_little_load"]}
{"outcome":"inconclusive","sent":480,"p95":40}
```

When the last result comes, every interval is trusted, and the test passes.

```sh
send_result 3
show_report
```
```text
{"first_interval":0,"last_interval":3,"marks":[]}
{"outcome":"passed","sent":720,"p95":40}
```

## Routes

A caller sends its token or key as `Authorization: Bearer …`. The owner of a target or a test is the engineer who made it.

| Caller | Route | What it does |
|-|-|-|
| Anyone | `POST /join`, `POST /login` | Returns a bearer token, which `POST /logout` ends |
| Anyone | `GET /healthz` | Says that the service is up |
| Engineer | `POST /targets` | Asks for an origin to be approved |
| Administrator | `POST /targets/:id/approve`, `…/revoke` | Revoking also stops the target's running tests |
| Engineer | `POST /tests` | Defines a test, and shows its `enrollment_key`, once |
| Owner | `POST /tests/:id/start`, `DELETE /tests/:id` | A test runs once, and can't be deleted while it keeps its origin busy |
| Owner or administrator | `POST /tests/:id/stop` | Ends it for good |
| Owner or administrator | `GET /targets`, `/targets/:id`, `/tests`, `/tests/:id` | A list takes a `limit` (1 to 200, default 50), and as `from` the last page's `next` |
| Owner or administrator | `GET /tests/:id/generators` | Shows each as `ready`, `overloaded`, `silent` or `dismissed` |
| Owner | `POST /tests/:id/generators/:number/dismiss` | Takes it out of the crew for good |
| Owner or administrator | `GET /tests/:id/report` | The combined report, during the test or after it |
| Enrollment key | `POST /generators` | Enrolls in that test, and shows the generator's `key`, once |
| Generator's key | `POST /poll`, `POST /results` | Gets its shares, and reports what it sent |

A test's `phase` is `waiting` until it's started, and then `running` until it's `finished`. One that's ended early is `stopped`.

An origin is like `https://host` or `http://host:8080`. A new target's host has only ASCII letters, digits, hyphens, underscores and dots, or is an IPv6 address in brackets.

Anyone may sign up, so two limits keep room for tests. An engineer with 10 or more targets, none of them currently approved, gets 409 `too_many_unapproved` for another. Once there are 10,000 accounts, including administrators', a sign-up gets 507.

## Plans

Rates and capacities are whole actions a second, up to 10 million. A test has up to 250 generators. Its plan has up to 20 actions, each with a `path` and an optional `method` and `body`, and up to 100 stages and 3,600 intervals. The whole definition has to fit in 64 KiB.

A stage lasts a whole number of intervals. A ramp is a staircase, and each step has the ramp's rate at its middle. The first interval begins two intervals after the test is started, rounded up to a whole second.

| Setting | Range | Default | What it sets |
|-|-|-|-|
| `interval_seconds` | 1 to 60 | 5 | The length of an interval |
| `lease_intervals` | 3 to 30 | 4 | How long a poll's instructions last |
| `tolerance_percent` | 0 to 20 | 0 | How far the load may be from the plan, either way, and still count as delivered |
| `min_trusted_percent` | 1 to 100 | 90 | How much of a stage has to be trusted for its [objectives](#objectives) to be judged |
| `abort` | | none | When errors [abort the test](#aborting) |

## What a generator does

1. Enroll, and then poll every `poll_after_ms`, even while the `phase` is `waiting`. Only generators that are polling get shares.
2. A reply has `shares` for intervals that haven't begun. Keep the latest for each interval, and send its `counts` of the `actions` to the `origin`, spread evenly from `starts_at` to `ends_at`. Those are by the service's clock, which the reply gives as `now`. Send nothing in an interval for which you have no share.
3. After each interval in which you had work, post a result, and retry after `too_early`, a 429, a 5xx or no reply, until you get 204 or `already_reported`. `rate` is that of the share you followed, and `sent` is what you achieved. `response_times` has pairs of milliseconds (up to an hour) and counts, which have to add up to `sent`, so count a timeout at the time when you gave up. A result has to fit in 1 MiB. It always does if you round times up to two significant digits, as the report will anyway, and send one pair for each.
4. Stop sending at once if the `phase` is `stopped` or `finished`, or your key gets 401.

A generator that's a shell script has to quote what it's sent. An action's name, path and body may have characters such as `$(`, and so may the host of a target that an older version saved.

## When a generator falls short

A generator that sends less than it was asked to, by more than the tolerance, shows as `overloaded`. Later intervals are then divided by the rate that it sustains, in place of its capacity. Nobody can know who has recovered. So load beyond what the crew sustains goes first to the overloaded generator whose latest shortfall was in the earliest interval, up to its capacity, and then to the next. Those that tie divide it in proportion to their spare capacity. A shortfall that an older version recorded counts as earliest.

## Dismissing a generator

A generator that polls but has stopped working keeps its share. While a test is waiting or running, its owner can take that one out of the crew, by the `number` that the list shows:

    post $ann /tests/$id/generators/0/dismiss

The reply is the generator as the list shows it, and from then on its `condition` is `dismissed`. Dismissing it again changes nothing. Its polls get the `phase` `stopped` and no shares, and the test goes on, even if nobody is left.

It gets no new shares. **Those that it already had go to the others only when its last instructions expire,** up to `lease_intervals` later, since it may not have heard and may still be sending. An interval that begins before then is marked, unless it sends its share and reports it.

Its results are still taken and counted. It keeps its number and its place among the 250, and its machine may enroll again as a new generator.

The first of these refusals applies: 404 for another engineer, 403 `not_owner` for an administrator who isn't the owner, 404 for a number that the test doesn't have, and 409 `test_over` if the test is finished or stopped.

## The report

A report can be read while its test runs, or afterwards. Its `intervals` has each interval's planned, assigned and achieved rates, its percentiles and its marks. `periods` joins neighboring intervals that have the same marks. `trusted` has the counts and percentiles of the unmarked intervals, in total and for each action, and `overall` has those of every interval. Response times are rounded up to two significant digits.

| Mark | Meaning |
|-|-|
| `not_over`, `stopped` | The interval hasn't ended, or the test was stopped before it did |
| `unassigned_load` | The generators that were polling didn't have the capacity |
| `missing_result` | A generator had a share, and hasn't reported |
| `overloaded_generator` | A generator sent less than it tried to |
| `too_little_load`, `too_much_load` | The total that was reported as sent isn't what was planned |
| `wrong_mix` | The total is right, but some action's count isn't |

`stages` has each stage in order, with its `first_interval`, `last_interval` and count of `trusted_intervals`, and a `trusted` and an `overall` from its own intervals alone.

## Objectives

A stage may have up to 50 `objectives`, such as `{"metric": "p95", "at_most": 300, "action": "buy"}`. The `action` has to be in the stage's mix, and without one the objective is about all actions together. For `p50`, `p90`, `p95`, `p99`, `p999` and `max`, `at_most` is 0 to 3,600,000 ms, with at most two significant digits. For `errors_per_million`, which is rounded up, it's 0 to 1,000,000.

Each stage of the report lists its `objectives`. `measured` is the metric over the stage's trusted intervals, and is absent if they sent nothing that it's about. The `outcome` is the first that applies:

1. `pending`: the test is running, and the stage hasn't ended.
2. `inconclusive`: there's no `measured`, or fewer of the stage's planned intervals are trusted than the plan's `min_trusted_percent`.
3. `failed`: `measured` is over `at_most`.
4. `inconclusive`: the metric over all of the stage's intervals is over `at_most`.
5. `passed`.

The report's own `outcome` is also the first that applies:

1. `failed`: the test was aborted, or an objective failed.
2. Absent: the plan has no objectives.
3. `pending`: the test is running.
4. `inconclusive`: the test's phase is `stopped`, or an objective is inconclusive.
5. `passed`.

**Late results still count, and can change an outcome,** even one that has passed or failed. The last interval's results always come after the test has finished. So a script should wait for the end, and then give missing results some time. This one needs `ann` and `id` as they were set in the first example, so export those and run it from a file. It waits out an outage of up to a minute at any step. It exits with 0 if the test passed, 1 if it ended without passing, and 2 if it couldn't find out, as when the service stays down, or the test doesn't exist or hasn't been started:

```sh
get() {
  give_up=$(($(date +%s) + 75))
  while true; do
    reply=$(curl -s -m 10 -w '%{http_code}' "127.0.0.1:8080$1" -H "Authorization: Bearer $ann") || reply=
    case $reply in
      *200) reply=${reply%200}; return 0 ;;
      *401 | *404) exit 2 ;;
    esac
    [ "$(date +%s)" -lt "$give_up" ] || exit 2
    sleep 2
  done
}
says() { answer=$(printf %s "$reply" | jq "$1") || exit 2; [ "$answer" = true ]; }

while get "/tests/$id" && says '.phase == "running"'; do sleep 5; done
if says '.phase == "waiting"'; then exit 2; fi
if says '.starts_at == null'; then exit 1; fi    # It was stopped before it began, and has no report.
for try in $(seq 30); do
  get "/tests/$id/report"
  says 'any(.periods[].marks[]; . == "missing_result")' || break
  sleep 2
done
printf %s "$reply" | jq '.stages[] | {stage, objectives}'
says '.outcome == "passed"'
```

## Aborting

A plan may have an `abort`, such as `{"error_percent": 50, "intervals": 3}`. An interval is failing once its reported errors are more than `error_percent` (0 to 99) of its planned actions, whether or not it's trusted. When a result leaves that many `intervals` (1 to 60) in a row failing while the test runs, the test stops, just as if its owner had stopped it. They may span stages, and be reported in any order. That result is counted and gets 204, and from then on the test and its report show `aborted` as true. A finished or stopped test is never aborted.

## One test at a time on an origin

A start gets 409 `origin_busy` while another test, whoever owns it, is `running` against the same origin, even before its first interval. Every other refusal comes first, and the reply says nothing more of that test. Yours stays `waiting`, with its crew and keys. Nothing starts it for you, so try again later.

A test that's stopped while it runs, including by a revocation or an abort, shows `stopped` at once, but its generators may not have heard. So it keeps its origin busy until all of their instructions have expired, or until its `ends_at` if that's sooner. That includes those that were dismissed or have been told to stop, and takes up to `lease_intervals` intervals. Until then, deleting it gets 409 `still_running`.

Origins are the same if their schemes, hosts and ports are. A host's case and a final dot are ignored, and so is the way that an IPv6 address is written. Ports are compared as numbers, with 80 for http and 443 for https where there's none.

## Hosting the service

The service listens on 127.0.0.1:8080 and keeps its data in data/. To change those, set `HOST`, `PORT` and `DATA`. `HOSTS` lists the names that it answers to. Give it at least 512 MiB of memory.

Shares and results stay on disk until their test is deleted. A test takes up to about 100 MB, and the store reserves up to 350 MB more. A deleted test is gone at once, and its disk comes back by itself, even if the service restarts. That usually takes a minute or less, but up to a day if it was a small part of what's stored.

## Limits that could mislead you

**A pass can say less than you'd think.**
- A stage without objectives never holds back a pass, even if none of its load was delivered. Give an objective to each stage that matters.
- An action that failed was still sent, so an interval of nothing but errors is trusted. Only an `errors_per_million` objective or an abort rule holds errors against a test.
- A target that hangs may never set off an abort. Errors are weighed against the planned actions, and generators that are kept waiting may send too few to reach that.
- The mix is rounded for each generator, so in a trusted interval an action's count may be uneven, even 0, if the action is rare or the shares are small.

**Generators are taken at their word.**
- The service can't check a result, or stop a generator that ignores its instructions. After a stop, a revocation or its dismissal, one that can't reach the service goes on until its lease expires.
- A dismissed generator's results still count, so they can still mark intervals and abort its test.
- A generator that falters on and off may never be relieved, since each good interval clears it. Nor may one that reports its shortfalls late, since a result that comes after a later interval's doesn't count toward overload.
- A generator that's cut off keeps the interval in which its lease expires, and any that begins before another polls. Those fall short even if the rest have room.
- `missing_generators` can name a healthy generator that never heard of its share, because another's poll gave it one just before the interval began.
- After an outage of the service that outlasts the lease, the first generator to poll is the whole crew. It keeps what it's given for one lease, even if it's overloaded.

**Approvals and origins go by names.**
- Revoking a target leaves any others at that origin approved, even the same engineer's, and their tests go on.
- A revocation stops the target's running tests and refuses new starts, but leaves its engineer's existing tests open. Generators can still enroll in those that are waiting, and post results for those that were started.
- Account names can look alike, as when one has a Cyrillic letter, and the name is all that an administrator is shown of who is asking.
- Two names for one system are two origins, and so are an IPv4 address and its IPv6 form, such as `10.0.0.2` and `[::ffff:10.0.0.2]`. Tests against them can run at once.

**The service needs looking after.**
- Accounts and targets can't be removed. Strangers can take all 10,000 accounts, and then no new engineer can sign up. Data that they filled before there were limits stays full.
- Setting the clock back pauses a test, and its report doesn't show that.
- A full disk halts everyone's tests, and `/healthz` still says `ok`.

## What's proved, and what's only tested

A proof covers every input and every order of requests, while a test covers the cases that it tries. SPEC.md makes three promises.

1. **The shares add up to the planned rate whenever capacity allows, and never exceed it.** It's proved that no route stores shares that add up to more. It's also proved that a poll leaves each interval that it covers with shares that add up to exactly the planned rate, or to the crew's capacity if that's less.
2. **A silent generator's share is reassigned only after its instructions expire.** It's proved that no route lowers a share any sooner.
3. **Percentiles come from combined counts, with each generator's interval included once.** It's proved that a result is added once to its interval's counts, that the report adds each interval's counts once, and that the right time is picked from counts.

Those proofs are about the stored shares and counts. Reading a result's JSON, writing a poll's reply and the last step from the counts to a report's figures are only tested. The rest of this section is the full account.

### Proved for every route

These rules are in src/state/, and also cover any route that's added later. Most are also checked at each write.

- An interval's stored shares never add up to more than the planned rate, and none is over its generator's capacity.
- Shares change only while their test runs, before their interval begins. One is lowered only after its generator's instructions have expired, and that time never moves earlier.
- A rate that a poll has given out stays in that generator's stored share until the test is deleted, whatever the clock does.
- A generator's reported rate and total are never replaced or dropped while its test exists, and an interval's combined counts add up to those totals.
- Only its test's owner dismisses a generator, and only while the test is waiting or running. That's never undone, and from then on its shares never rise and its instructions aren't renewed.
- Only an administrator approves or revokes a target, and a test runs only against an approved one.
- A test never starts while another keeps the same origin busy: that one is `running`, or it was started, hasn't reached its planned end, and has a generator whose instructions haven't expired.
- A new target has a plain host, as described under Routes.
- An engineer with 10 or more targets gets another only while one of them is approved.
- A target keeps its origin and owner, and a generator its capacity. A test keeps its owner, target and plan, and its start and stop once they're set. It can't be deleted while it keeps its origin busy, and deleting it removes its generators and leaves its shares and results due to be removed until none are left.
- No engineer changes another's target, or defines, starts, stops or deletes another's test. An administrator can only stop it.
- Only a test's own generator aborts it, and only while it runs. That stops it at that moment, changes nothing else in it, and is never undone. Nobody but its owner or an administrator makes any other change to a test, apart from its crew, shares and results.
- A running test is aborted by the same write that first makes its stored results meet its abort rule, and no test is aborted unless they meet it.

### Proved of the functions that the routes call

- *The plan.* An interval has its stage's mix, and its plateau's rate or the rate at the middle of its step of the ramp. A share's actions add up to its rate over the interval, and each is less than one away from the exact mix. That's for one generator, and a crew's roundings can add up.
- *A start.* It's allowed exactly when the caller owns the test, it has never been started or stopped, its target is approved, and no test keeps its origin busy.
- *A poll.* While the test runs, it gives a generator that isn't dismissed its stored share of every interval that its lease covers, and otherwise gives none. It changes no other interval's shares, and renews no other generator.
- *Shares.* After a poll, each of those intervals' stored shares add up to the planned rate, or to the crew's capacity if that's less. A generator counts until its instructions expire, even if it never hears of its share, and a dismissed one counts only for the share that it has.
- *Relief.* No share is raised past what its generator sustains, as long as the crew can meet the plan that way. Nor is one while another generator, which could be given more, isn't overloaded or fell short less recently.
- *A dismissal.* It's allowed exactly when the caller owns the test, the test is waiting or running, and it has that generator. It marks that generator as dismissed, and changes no other generator, and no test, share or result.
- *A result.* One that's well formed is taken exactly when its interval has ended, its rate is within the share, and it's that generator's first for the interval. It's then added once to that interval's counts, and to no other's. One that's refused changes nothing.
- *Overload.* A generator that falls short by more than the tolerance is overloaded until it keeps up with that rate, and the interval of its latest shortfall is recorded. An idle interval, one that a stop cut off, or a result that's older than the last one judged, makes no difference.
- *Trust.* An interval is trusted exactly when it has ended without being cut off by a stop, everyone with a share has reported, neither the shares nor any generator fell short by more than the tolerance, and the total sent and each action's count are within it of the plan's. An action's planned count is what the reported rates called for, plus its part of the rest of the planned load. Any other interval has a mark.
- *The report.* The one that its route builds has every interval of the stored plan, and comes from that test's stored shares and results. `overall` is made from every interval's stored counts, each once, and `trusted` from just the unmarked ones'. `periods` covers each interval once, with that interval's marks.
- *Percentiles.* Given the counts and a fraction, the time that's picked is the shortest at which the counts reach that fraction of their total.
- *Stages.* The report has every stage, and each interval is in exactly one. A stage's figures are made from its own intervals' counts in the same way, and the stages' counts add up to the report's.
- *Outcomes.* An objective passes only if enough of its stage's planned intervals are trusted, and it's met by the figures shown in both the stage's `trusted` and its `overall`. A report passes only if its test finished, wasn't aborted, and passed every objective.
- *Privacy.* Looking up a target or a test by its id succeeds exactly when the caller is its owner or an administrator, and to anyone else it looks just like one that doesn't exist. An engineer's lists have only their own rows, whatever cursor they send. Whether and how a start is refused depends on other tests only by whether the origin is busy, and then only for the test's owner, while its target is approved.

### Where the proofs stop

The proofs take the store library at its word, and say nothing of a request that panics, which saves nothing. The proofs about approved targets and combined counts start from an empty store, so they trust rows that an older version saved. The code and the claims share the functions that give an interval's times, a test's phase and a stage's length, mix and objectives, and those that say which generator a caller is, whether two origins are the same, whether a host is plain and whether an engineer has too many targets with none approved.

Some rules aren't proved, but are checked as the service runs. Those are the limits of 10,000 accounts, 1,000 targets, 200 tests and 250 generators, and the rules that one write removes at most 50 intervals' rows, that a plan is sound, and that a result's own counts add up.

### Only tested

- The functions that the code and the claims share give the right answers.
- Shares are in proportion to capacity, overloaded generators that tie divide the extra load by their spare capacity, and a test gets back to trusted intervals after a short dip.
- A test's target is its owner's own, and its paths stay on the approved origin.
- A poll's reply has the right origin, `phase`, `counts` and `poll_after_ms`, and the list of generators has the right `condition`.
- A result's JSON is read into the counts that were sent and asked for, and its times are rounded to two digits.
- The proved counts become the right figures in a report: `sent`, `errors`, each named percentile, and an objective's metric and `measured`.
- An untrusted interval gets the right marks, and any interval shows the right rates and generators.
- An objective or a report passes whenever it should, and one that doesn't is rightly `pending`, `failed` or `inconclusive`.
- Signing in and the generators' keys work, and each route uses the proved lookups, with the real caller and the right test.
- A list leaves no row out, and no whole reply gives away another engineer's work. Whether a reply's timing does isn't tested.
- A refused start or dismissal gets the right error, and so does a body or a page that's too large.
- Nothing of a deleted test is shown, its rows are then removed, and its disk comes back.
- The service survives crashes and races, opens older versions' data, and stores more results than fit in memory.
- All that strangers may store leaves room for tests in 512 MiB.
- The first example prints what this page shows, and the script under Objectives exits as described.

src/crew.tests checks the spec's promises from the outside, over generated histories with silent and slow generators, lost replies, late enrollment, results out of order, dismissals, crashes and stops.

### Running the checks

    stet prove --thorough
    stet test --thorough --scripts

The scripts in slow/ take minutes, so those commands leave them out. After `stet build`, run one like this:

    PROGRAM=$PWD/tmp/main DATA=$(mktemp -d) PORT=8099 URL=http://127.0.0.1:8099 stet run slow/strangers.stet

slow/outcome.sh takes the same settings, without `stet run`.
