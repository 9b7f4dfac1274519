# Reviews

Each review describes the program at its own commit. Bugs 1 to 5 have since been mended, and the owner has settled cases 1 to 15 as built.

## 2027-01-07, at d617e13

I read the code and its claims, and ran the built program on:
- 60,000 random logs, with and without `--to` and `--dead-after`. Nothing panicked, and `at` and `timeline` always agreed with a model of my own.
- About 14,000 simulated fleets with known outcomes, with autoscaling, slow restarts, crashes, or deploys close together. Only the last of these got outcomes wrong.
- Odd text, extreme times and options, links, pipes, a full disk, and logs that were doubled, reversed or cut short.
- Logs of up to a million lines and 10,000 rollouts. The slowest took 6 s, on 2,000 crashed canaries.

Below, `10:00 a,b start v2` stands for a line from each host, such as `2027-01-05T10:00:00Z a start v2`. The command is `rollouts --silence 1d` unless another is given. Both bugs also show with the default options and a heartbeat every minute. Both follow the letter of NOTES.md, so mending them changes a rule there.

### Bug 1: a deploy soon after an old pool stops is set against the wrong release

A blue-green deploy finishes. Ten minutes later a canary comes up, and it's withdrawn. There's no autoscaler.

```text
09:00 a,b,c heartbeat v1
10:00 d,e,f start v2
11:00 a,b,c stop v1
11:10 g start v3
12:00 g stop v3
13:00 d heartbeat v2
```

**Right:** "v1 -> v2, complete since 11:00", and "v2 -> v3, reversed since 12:00", with 50m together. `timeline` shows that v2 had the whole fleet from 11:00, that v3 only ever ran beside v2, and that it's gone at 12:00. The program tells it that way if g starts at 11:16.

**It said:** "v1 -> v2, superseded", with a, b and c as stragglers, and "v1 -> v3, complete since 11:10", "1 of 1 on v3", together for 0s. So a failed canary is a success, and a finished rollout is unfinished. With `--to` at 11:30, it calls v3 complete while three hosts of four report v2.

Two more logs go wrong in the same way:
- Two pools in a row: `09:00 a,b heartbeat v1; 10:00 c,d start v2; 11:00 a,b stop v1; 11:10 e,f start v3; 12:00 c,d stop v2`. The second should be "v2 -> v3, complete since 12:00", with 50m together. It's "v1 -> v3, complete since 11:10", with 0s.
- A canary after a rollback: `09:00 a,b heartbeat v1; 10:00 a,b start v2; 11:00 c,d start v1; 12:00 a,b stop v2; 12:10 e start v3; 13:00 e stop v3; 14:00 c heartbeat v1`. Both rollouts were reversed. It says "v1 -> v2, superseded", with the serving fleet as its stragglers, and "v2 -> v3, complete". The rollback is missing.

### Bug 2: a failed trial on a host that's off the fleet's release is called complete

Host d missed v2. It tries v3, which fails, so it joins the rest on v2. Later v3 goes to everyone.

```text
09:00 a,b,c,d heartbeat v1
10:00 a,b,c start v2
11:00 d start v3
12:00 d start v2
14:00 a,b,c,d start v3
```

**Right:** the trial of v3 was reversed at 12:00, v2 was never rolled back, and 14:00 is a new rollout, "v2 -> v3, complete". The owner has already called this kind of answer a fault ("A failed canary is called complete", in the ticket of d179833).

**It said:** "v1 -> v3, complete since 11:00", "1 of 1 on v3", and "v1, v3 -> v2, reversed since 14:00", with "4 reverted". So the real rollout of v3 is shown as a rollback of v2.

That ticket's own fault also comes back if the log begins after the first trial did: `09:00 a heartbeat v3; 09:00 b,c,d heartbeat v2; 10:00 a start v4; 11:00 a start v2; 13:00 a,b,c,d start v4` gives "v3 -> v4, complete" and "v4 -> v2, reversed".

### For the owner to decide

Each of these follows a rule or a limit in README.md or NOTES.md, but could mislead, and comes with no warning.

1. **A restart under way at `--to` can reverse a rollout.** `09:00 a,b,c heartbeat v1; 09:10 a start v2; 10:00 a stop v2; 10:01 a start v2`, at 10:00:30, is "reversed". README.md's list of what such a restart can do leaves this out. If b and c stop at 10:00 in place of a, to come back on v2, it's "complete" with one host of three updated.
2. **A pool after an in-place trial is in no wave.** `09:00 a,b,c,d heartbeat v1; 10:00 a start v2; 11:00 e,f,g start v2; 12:00 b,c,d stop v1` has one wave, "1 of 4 on v2". With `--to` at 11:30 it's "on trial", though four hosts of seven run v2.
3. **A rollback and a retry can vanish on fixed blue and green hosts,** since each return is a restart. `09:00 a,b heartbeat v1; 10:00 c,d start v2; 10:20 a,b stop v1; 12:00 a,b start v1; 12:20 c,d stop v2; 15:00 c,d start v2; 15:20 a,b stop v1` is one wave, and "complete since 15:20".
4. **A failed fix is complete if the releases were tied.** `09:00 a,b heartbeat v1; 10:00 c,d start v2; 11:00 e,f start v3; 11:01 c,d stop v2; 12:00 e,f stop v3` gives "v2 -> v3, complete", though only v1 is left.
5. **A slow restart can turn a stale host into a rollout,** which sits badly with rule 3. `09:00 a,b heartbeat v1; 09:10 a,b start v2; 10:00 a,b start v3; 11:00 s start v1; 12:00 a,b stop v3; 12:20 a,b start v3` has a rollout "v3 -> v1", with a and b as stragglers. Without the restart it has none.
6. **The order of lines matters within one instant,** though README.md says that they may come in any order. With whole seconds and the newest line first, a quick restart reads as a start and then a stop, and `at` loses the host until its next report. So does an old process that stops just after its successor starts on the same release. A heartbeat just after a stop revives the host, and leaves its rollout unconfirmed. A file that's given twice can add a wave back.
7. **A file that's cut short in its last name makes a rollout.** A last line that ends `heartbeat v1.2`, with no newline, in a fleet on v1.2.3, gives "v1.2.3 -> v1.2, in progress".
8. **The log's first line decides a lot.** If it's a pool's first start, seconds before the old hosts' heartbeats, there are "No rollouts". If it's from a host whose clock says 1970, a steady mixed fleet gets a rollout.
9. **A lull that's shorter than `--wave-gap` is never a pause.** With `--wave-gap 1h`, a lull of 45m isn't shown, though `--pause` is 30m.
10. **One crashed old host brings back the pause that rule 7 forbids.** Without `--dead-after`, the hours between an unconfirmed rollout and its rollback are shown as a pause.

## 2027-01-07, a second review, at 97a8023

The program is as it was in the review above, so its two bugs still stand. I read the code, and looked at rollouts that overlap or are interrupted. I ran the built program on:
- 40,000 random series of deploys, rollbacks and restarts, checking each outcome against README.md's table and my own count of hosts. Nothing panicked.
- 30,000 such series, told again with the lines grouped by host, on other dates, and with a restart added, and 6,000 of them with heartbeats and `--dead-after`. Only the restarts changed the rollouts or their outcomes, and those that I read were ties, as in bug 3.
- Fleets that shut down or crash in mid-rollout, logs with no heartbeats, and a year of hosts that boot on an old image.
- 20,000 files at once, a folder, gzip, NUL bytes, the program's own output, and other spellings of `--to`. Each was read or refused as it should be.

The notation and the command are as above, and the numbers carry on. Each log under a bug gives the same outcomes with the default options, a heartbeat every minute, and a stop 20 s before each start in place.

### Bug 3: rolling back the release under a trial calls the trial complete

The fleet is on v2, and d is trying v3. Then everyone goes back to v1.

```text
09:00 a,b,c,d heartbeat v1
10:00 a,b,c,d start v2
11:00 d start v3
12:00 a,b,c start v1
12:01 d start v1
```

**Right:** v2 was reversed, and the trial of v3 was reversed or superseded. `timeline` shows that v3 never had more than one host of four, and was gone a minute later.

**It said:** "v2 -> v3, complete since 12:00", whose only wave is "1 replaced (trial)", and then a rollout "v3 -> v1, complete".

The story turns on where d comes in the rollback:
- If all four go back at 12:00, with d's line last, it says "v1 -> v2, complete since 12:00", above a wave of "3 reverted, 0 of 4 on v2". So v2 is complete from the moment that it was gone.
- If a goes at 12:00, d at 12:01, and b and c at 12:02, v2 is "partly reversed", with b and c as stragglers.

A canary beside a pool that's withdrawn goes the same way: `09:00 a,b,c heartbeat v1; 10:00 d,e,f start v2; 10:30 g start v3; 11:00 d,e,f stop v2; 12:00 g stop v3` gives "v2 -> v3, complete", though only v1 is left. Add one restart, `10:15 a start v1`, and it's rightly "v1 -> v3, reversed".

### Bug 4: a trial is complete if its host is the last to go when the fleet shuts down

```text
09:00    a,b,c,d heartbeat v1
10:00    a start v2
18:00:00 b,c,d stop v1
18:00:01 a stop v2
```

**Right:** "abandoned", which README.md gives for "Both sides were shut down before it finished". The program says so if a stops in the same second as the others, or a second before them.

**It said:** "v1 -> v2, complete since 18:00", for a release that had one host of four. If `19:00 e,f,g,h start v3` follows, that's "v2 -> v3", though the fleet was on v1.

An outage does it too. With a heartbeat every minute and `--dead-after 15m`, let all four crash at 12:00, and new hosts start on v3 at 13:00. The trial is "complete" if its host's heartbeat was the last, by 3 s. If it was the first, the trial is "unconfirmed", and lists no straggler and no death.

### Bug 5: two outcomes are given where README.md's table rules them out

- **Partly reversed, with no host left on the release.** In `09:00 a,b,c heartbeat v1; 10:00 a start v2; 10:55 b stop v1; 11:00 a start v1; 11:05 b start v3; 12:00 a,c start v3`, the trial of v2 was reversed at 11:00, before any host ran v3. It said "partly reversed since 11:00", and listed a, the host that did go back, as a straggler.
- **Abandoned, with nothing shut down.** In `09:00 a,b,c,d heartbeat v1; 10:00 a,b start v2; 11:00 c start v3; 12:00 c,a,b,d start v4; 13:00 a,b,c,d start v2`, v4 took over from the trial of v3, and four hosts serve throughout. It should be superseded or reversed. It said "v1 -> v3, abandoned since 12:00".

### One more log for bug 2

A paused rollout does it as well as a straggler: `09:00 a,b,c,d heartbeat v1; 10:00 a,b start v2; 11:00 c start v3; 12:00 c,d start v2; 14:00 a,b,c,d start v3`. It says "v1, v3 -> v2, reversed", and "v1 -> v3, complete since 14:00", whose only wave is the failed trial.

### For the owner to decide

11. **Hosts that boot on an old image, and are then updated, make every rollout but the last superseded.** In `09:00 a,b heartbeat v1; 10:00 a,b start v2; 11:00 c start v1; 11:01 c start v2; 12:00 a,b,c start v3; 13:00 d start v1; 13:01 d start v3; 14:00 a,b,c,d start v4; 15:00 e start v1; 15:01 e start v4`, e is a straggler of two rollouts that were over before it existed. That's rule 5, but it grows as rollouts times hosts. A year with 3 deploys and 90 such hosts a day is 120,000 lines. Its report had 18 million lines (1 GB), and took 3.5 GB of memory and 5 s.
12. **An outage of over `--window` counts as a rollout finishing.** `09:00 a,b,c,d heartbeat v1; 10:00 a start v2; 12:00 a stop v2; 12:00 b,c,d stop v1; 12:20 a start v2; 12:20 b,c,d start v1` is four restarts during a trial. It's "old release back", with b, c and d as stragglers. If they get v2 at 14:00, the four hours' pause isn't shown.
13. **Without heartbeats, hosts are missed for hours,** though README.md speaks of "the log's first minutes". In `10:00 a stop v1; 10:00:20 a start v2; 18:00 b,c,d stop v1; 18:00:20 b,c,d start v2`, the stops show that b, c and d were on v1. But `at` 14:00 says "v2 1 100%", `--to` 14:00 says "complete", and the whole report has no trial and 0s together.
14. **A crashed host on each side hides a rollback by a pool.** With the default options and heartbeats, take `09:00 a,b,c,d heartbeat v1; 10:00 a,b,c start v2; 12:00 e,f,g start v1; 13:00 a,b stop v2`, where d crashes at 09:30 and c at 11:00. It's "paused since 10:00", with the serving fleet as stragglers, though nothing reports v2.
15. **A pool that retries within `--window` of a reverted trial is in no wave.** `09:00 a,b,c,d heartbeat v1; 10:00 a start v2; 11:00 a start v1; 11:10 e,f,g,h start v2; 13:00 a,b,c,d stop v1` is "complete", but its last wave is "1 reverted, 0 of 4 on v2". With `--to` at 12:00 it's "partly reversed", and the new pool is its stragglers. This is like case 2.
