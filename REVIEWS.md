# Reviews

## 2027-01-08, at 84047a4

Three bugs, all seen in the built program. Unless a case says otherwise, intervals last 1 second, the plan has one action, its other settings are the defaults, and generators follow README.md.

### 1. After a short dip, a weak generator can spoil the rest of a test

**Input.** One plateau of 70 a second for 120 seconds. East (number 0) and West (number 1) each enroll with a capacity of 100. West polls and reports, but always sends 0. East sends all that it's asked for, except that in intervals 10 to 14 it sends at most 69.

**Right answer.** The test gets back to trusted intervals soon after 14. SPEC.md says that the service recognizes overloaded generators and shifts future shares. East can carry the whole plan, did so in intervals 4 to 9, and meets every share from 14 on. With the two numbers swapped, and nothing else changed, intervals 15 to 119 are all trusted.

**What it did.** From interval 14 to the end, East gets 69 and West gets 1, which it fails every time. Intervals 10 to 119 are all marked `overloaded_generator` and `too_little_load`, so 6 of 120 are trusted. East still shows as `overloaded` at the end.

It isn't only a dead machine, or a small rate. In each of these East dips in intervals 10 to 14, and no later interval is trusted:
- West manages 10, and East dips to 30. The shares settle at 57 and 13.
- The plan is 7,000 and the capacities are 10,000. West manages 1,000, and East dips to 3,000.
- The same, but West sends nothing and `tolerance_percent` is 5.

A dip of a single interval did no lasting harm.

### 2. The largest test can't be deleted with the memory that README.md asks for

**Input.** With `STET_MEMORY=512M`, run a test of 250 generators, 20 actions and 3,600 intervals at 10 million a second. Everyone reports every interval, and one generator's times have all 487 rounded values for each action. Once it has finished, restart the service, read the report once, and send `DELETE /tests/:id`.

**Right answer.** 204. README.md says that 512 MiB is enough to delete the largest test, and deleting is the only way to get its disk back.

**What it did.** 503 `unavailable`, "the service is low on memory right now". In four runs, each with six tries 10 seconds apart, it was never deleted: 23 tries got 503, and one got the 422 below. The test stayed whole.

Straight after a restart, with no report read, it can work. But with 512 MiB to 2 GiB on an idle machine, 4 of 11 tries got 422 `over_cpu`, "ask for less at once", which the owner has no way to do. Each try takes about a second, so a slower machine may always refuse it.

### 3. A stopped test's load overlaps the next test, though its generator is in touch

**Input.** Ann and Bob each have an approved target at one origin. Ann's plan is 100 a second with `interval_seconds` 60, and her generator polls every `poll_after_ms`, which is 30 seconds. She stops the test 2 seconds into interval 0. Bob at once starts his, of 100 a second for 20 seconds.

**Right answer.** Bob's test doesn't run under Ann's load without warning. README.md gives just two limits to "one test at a time on an origin": two names for one system, and a generator "that can't reach the service". Neither applies here.

**What it did.** Bob's start got 200, and his intervals ran from 3 to 23 seconds after the stop. Ann's generator was first told `stopped` 27 seconds after it. So the origin was asked for 200 a second throughout Bob's test, and all 20 of his intervals are trusted.

### Known gaps, for the owner to decide

README.md or NOTES.md allows each of these. I saw each, and each could hurt a user.

- **A dismissed generator can still spoil and abort its test.** West was dismissed before the start, and never had a share. It posted intervals 0 to 2 with `rate` 0 and 61 errors each, against a plan of 120 and an abort at 50% for 3 intervals. Each got 204, those three trusted intervals became `too_much_load`, and the test was aborted. The owner has no way to shut it out.
- **A report can pass without its peak.** The first stage had a `p95` objective and 9 of its 10 intervals trusted, in which every action was an error. The second stage had no objective, and no results. The outcome was `passed`, and became `failed` when the first stage's last result came.
- **A target that hangs may never set off the abort.** A generator that got only 40% of its share out, all of it timeouts, ran to the end under an `error_percent` of 50.
- **A dismissal costs up to a lease.** With a lease of 4, the next 3 intervals were marked, and with 30, the next 29, though the others had room. This is NOTES.md's open question.
- **A generator that's cut off costs an interval** for which it was never told of its share, though the others had room.
- **After an outage, the first to poll takes everything.** A generator known to manage 10 was given all 120 for 3 intervals, and the healthy one, which polled a second later, got 0.
- **A trusted interval can lack an action that isn't rare.** Four generators shared 4 a second with a mix of 1 to 1. One trusted interval had 4 and 0, and the next had 0 and 4.
- **One address can count as two origins.** Tests against `http://10.0.0.2` and `http://[::ffff:10.0.0.2]` ran together.

### What else I tried, and found right

- 60 random plans and crews, with missing and short results, against a separate calculation of the shares' totals, trust, percentiles, stages and objectives.
- The largest test for its whole hour, in 512 MiB: 900,000 results were all taken, every interval was trusted, and the report took 0.4 seconds.
- The routes for targets and tests, as a stranger, another engineer and each kind of key. Repeated idempotency keys, eight starts at once, and eight copies of a 1 MB result at once.
- Odd origins, paths and numbers, misspelled and repeated fields, paging, and the limit of 200 tests.
- Killing the service twice during a run, a second process on the same data, and data files cut short. No result was lost, and a cut journal is refused at the start.

I didn't try a full disk, setting the clock back, or an older version's data.

## 2027-01-08, at 2f7dcd8

A second review of the same code, looking where the first didn't. Four more bugs, all seen in the built program, of which the last two are small. They're numbered on from the three above, which are still open, and the same defaults apply.

### 4. A stranger can lock every engineer out of new tests, and nobody can undo it

**Input.** Run the service with README.md's 512 MiB. From one address, with no approval, keep calling `POST /join`, and register 1,000 targets for each new account, with names of 80 characters and origins of 300.

**Right answer.** Ann can still define a test and enroll a crew. NOTES.md lets anyone sign up, and limits what each engineer stores, but someone whom no administrator has approved shouldn't be able to use up the service for everyone.

**What it did.** After 8 minutes and about 677,000 targets, Ann's `POST /tests` got 507 `memory`, and it still did a minute after the stranger had stopped. No route deletes a target or shuts out an account, even for an administrator.

A restart made room for 60,000 more targets, which took 16 seconds to fill. After each of two more restarts, it took about a second or less. Ann's `POST /targets`, `POST /tests` and `POST /generators` then all got 507, so a running test couldn't get a replacement generator. Polls, results and reports still worked, and `/healthz` said `ok`.

### 5. README.md's script fails a test that passes, if the service restarts

**Input.** One plateau of 100 a second for 60 seconds, with a `p95` objective that's met, `lease_intervals` 30 and one generator. Run the script under "Objectives" just as it's printed. Stop the service 7 seconds into the test, and start it again 2 seconds later.

**Right answer.** The script waits for the end, as README.md says that it should, and succeeds. The test finished with all 60 intervals trusted and the outcome `passed`.

**What it did.** It exited with 1 after 12 seconds, while the test was still sending load, and printed the objective as `pending`. A pipeline would take that for a failed test, and go on to its next step under load.

### 6. The report blames a healthy generator for a result that it never owed

**Input.** One plateau of 2 a second for 20 seconds, with four generators of capacity 100. Numbers 1 and 3 get 1 each, and 0 and 2 get nothing. Numbers 1 and 3 poll for the last time at 5.7 seconds. Number 0 polls at .35 and .85 of each second, and number 2 at .1 and .6.

**Right answer.** Only 1 and 3 are ever in `missing_generators`. Number 2 never missed a poll, and README.md tells it to report only intervals in which it had work.

**What it did.** Interval 10 is marked `missing_result`, with `missing_generators` of `[2]` alone. Number 2's last instruction for that interval had a rate of 0, so the result never comes, and the owner is pointed at the wrong machine.

NOTES.md doesn't allow for losing that interval either. The instructions expired at 9.7 seconds, and number 0, which had room for it all, polled at 9.85. In a like run at 100 a second, interval 10 got 83, and named nobody.

### 7. A crew that sends just what it's asked for can be marked `wrong_mix`

**Input.** One plateau of 100 a second for 40 seconds, with two actions mixed 1 to 1 and `tolerance_percent` 10. Two generators have a capacity of 45 each, and send exactly their `counts`.

**Right answer.** All 40 intervals are trusted. The total of 90 is within the tolerance, and NOTES.md says that the mix is "close enough to be trusted if each sent what it was asked for, however their roundings add up".

**What it did.** 33 of the 40 are marked `wrong_mix` alone, where the service's own roundings came to 46 and 44. README.md's rule under "Trust" allows that, so the two pages disagree. A crew well inside its tolerance wasn't marked.

### More gaps, for the owner to decide

- **A stranger can pass for an engineer when asking for approval.** The owner's name is all that an administrator is shown of them. `еve`, with a Cyrillic first letter, signed up beside `eve` and asked for the same origin, and the list's two owners looked alike.
- **Revoking an origin may not stop its load.** An engineer had two approved targets at one origin. Revoking one got 200, with no word of the other, whose test went on.
- **A generator that falters on and off may never be relieved in time.** West managed 20 in every third interval, and kept up in the rest. Each good interval cleared it, so it had 50 in every bad one, and 20 of 60 were marked though East had room.
- **Nor is one whose bad intervals are reported late,** as when it waits for timeouts. West fell short in three intervals of every four, and reported those 4 seconds late. Its share never moved, and 30 of 40 were marked.
- **Setting the clock back pauses a test, and the report doesn't show it.** After a step of 60 seconds, polls gave the same `now` for a minute. After one of 120, `now` went back. A plan of one minute took two or three, and every interval was trusted. I saw this on the simulated clock only.
- **`/healthz` says `ok` while the disk is full** and every poll gets 507. I saw this on the simulated disk only.

### What else I tried, and found right

- Data that the first version (9c351b2) wrote, with 150 tests and 3,000 results. It was upgraded in the middle of a run, and then killed three times. The reports' periods, intervals and totals were unchanged, and the run lost no interval.
- 250 generators with a lease of 30 and a plan of 100 stages and 58 KB, and four tests of 250 generators at once. Every interval was trusted, in 512 MiB.
- 48 reports at once, each of 3,600 intervals, 100 stages and 20 actions with all 487 times, beside a running crew of 250 that lost no interval. Deleting those tests, with 2 GiB, gave their disk back. Their counts were all alike, so they took far less disk than real ones would.
- 40 dismissals at random moments, with a lease of 4. None cost more than 3 later intervals.
- A simulated full disk. Writes got 507, the report could still be read, and a refused result was later taken once, across a restart.
- Odd action names and bodies, from the plan through to the objectives. Shell text in a bracketed host, paging through 400 large plans, revoking a target with 200 of them, and README.md's first example.

I didn't try a real full disk. The simulated one refused a stop and a revocation too, so I haven't seen the store's reserve let those or a deletion through.
