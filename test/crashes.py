#!/usr/bin/env python3
# Simulates two weeks of 50 hosts, with one crash and one rollout a day, in a million lines. Then it
# runs a log with thousands of rollouts, and many more deaths.
import itertools
import random

from harness import ask, expect, stamp

DAYS, CRASH, DEPLOY = 14, 590, 600  # The last two are minutes of the day.

rng = random.Random(1)
names = (f"web-{number:03}" for number in itertools.count())
fleet = {next(names): "v0" for _ in range(50)}
crashed = []
with open("fleet.log", "w") as log:
    for minute in range(DAYS * 1440):
        day, of_day = divmod(minute, 1440)
        now = stamp(minute)
        log.writelines(f"{now} {host} heartbeat {release}\n" for host, release in fleet.items())
        if of_day == CRASH:
            host = rng.choice(list(fleet))
            crashed.append({"host": host, "last_release": fleet.pop(host), "last_report": now})
            spare = next(names)
            fleet[spare] = f"v{day}"
            log.write(f"{now} {spare} start v{day}\n")
        if DEPLOY <= of_day < DEPLOY + 10:
            for host in [host for host in fleet if fleet[host] == f"v{day}"][:5]:
                fleet[host] = f"v{day + 1}"
                log.write(f"{now} {host} stop v{day}\n{now} {host} start v{day + 1}\n")

end = stamp(DAYS * 1440 - 1)
expect([each["outcome"] for each in ask("rollouts")["rollouts"]], ["unconfirmed"] * DAYS)
expect(ask("at", end)["unknown"], DAYS)

report = ask("rollouts", "--dead-after", "1h")
expect((report["presumed_dead"], report["routine"]), (DAYS, dict(restarts=0, joined=DAYS, left=0)))
expect(len(report["rollouts"]), DAYS)
for day, rollout in enumerate(report["rollouts"]):
    expect(rollout["outcome"], "complete")
    expect(rollout["outcome_since"], stamp(day * 1440 + CRASH + 60))
    expect(rollout["possibly_together_seconds"], (CRASH + 60 - DEPLOY) * 60)
    expect(rollout["presumed_dead_hosts"], [crashed[day]])

# The last day's rollout is unconfirmed until that day's death.
for minute, outcome, dead in [(CRASH + 59, "unconfirmed", DAYS - 1), (CRASH + 60, "complete", DAYS)]:
    report = ask("rollouts", "--dead-after", "1h", "--to", stamp((DAYS - 1) * 1440 + minute))
    expect((report["rollouts"][-1]["outcome"], report["presumed_dead"]), (outcome, dead))

snapshot = ask("at", end, "--dead-after", "1h")
expect((snapshot["live"], snapshot["unknown"]), (50, 0))
expect(snapshot["presumed_dead_hosts"], sorted(crashed, key=lambda dead: dead["host"]))
expect(max(mix["live"] for mix in ask("timeline", "--dead-after", "1h")), 51)

# Every hour a new pool comes up, and no host is heard from again. If the work for each death or
# each rollout grew with the whole log, this would take minutes.
with open("fleet.log", "w") as log:
    for hour in range(5001):
        now = stamp(hour * 60)
        log.writelines(f"{now} web-{hour}-{host} start v{hour}\n" for host in range(50))

report = ask("rollouts", "--silence", "70m", "--dead-after", "90m")
expect(report["presumed_dead"], 4999 * 50)
expect(
    [(each["outcome"], len(each["presumed_dead_hosts"])) for each in report["rollouts"]],
    [("complete", 50)] * 4999 + [("in_progress", 0)],
)
