#!/usr/bin/env python3
# Simulates a day of a busy fleet, with known rollouts among its restarts and autoscaling, and checks
# that the built program finds just those. The log has over a million lines, in shuffled order.
import collections
import itertools
import random

from harness import ask, expect, stamp

MINUTES = 1440
rng = random.Random(1)
numbers = itertools.count()
fleet = {f"web-{next(numbers)}": "v1" for _ in range(800)}
stuck = "web-400"  # It never gets v4.
lines = []


def say(minute, second, host, kind):
    lines.append(f"{stamp(minute, second)} {host} {kind} {fleet[host]}\n")


def add_host(minute, second, release):
    host = f"web-{next(numbers)}"
    fleet[host] = release
    say(minute, second, host, "start")


def replace(minute, count, old, new, in_place):
    hosts = [host for host in fleet if fleet[host] == old and (host, new) != (stuck, "v4")]
    for host in hosts[:count]:
        say(minute, 20, host, "stop")
        if in_place:
            fleet[host] = new
            say(minute, 25, host, "start")
        else:
            del fleet[host]
            add_host(minute, 15, new)


# Each row is a wave: its first minute, its length, hosts a minute, from, to, and whether in place.
waves = [
    (100, 1, 8, "v1", "v2", True),
    (160, 10, 30, "v1", "v2", True),
    (180, 20, 30, "v1", "v2", True),
    (500, 1, 20, "v2", "v3", False),
    (508, 1, 20, "v3", "v2", False),
    (900, 20, 50, "v2", "v4", False),
]

truth = {}
for minute in range(MINUTES):
    beats = [f" {host} heartbeat {release}\n" for host, release in fleet.items()]
    now = stamp(minute, 0)
    lines.extend(now + beat for beat in beats)
    for first, length, *wave in waves:
        if first <= minute < first + length:
            replace(minute, *wave)

    restarted = rng.choice(list(fleet))
    say(minute, 30, restarted, "stop")
    say(minute, 35, restarted, "start")

    # The autoscaler works on whichever release has the most hosts.
    main = collections.Counter(fleet.values()).most_common(1)[0][0]
    if minute % 7 == 3:
        add_host(minute, 40, main)
    if minute % 9 == 4:
        leaver = rng.choice([host for host in fleet if fleet[host] == main and host != stuck])
        say(minute, 45, leaver, "stop")
        del fleet[leaver]
    truth[minute] = collections.Counter(fleet.values())

rng.shuffle(lines)
with open("fleet.log", "w") as log:
    log.writelines(lines)

report = ask("rollouts")
expect(report["messages"], len(lines))
expect(report["routine"]["restarts"], MINUTES)
expect(
    [
        (
            rollout["release"],
            rollout["replaces"],
            rollout["outcome"],
            [(wave["direction"], wave["is_trial"]) for wave in rollout["waves"]],
            [straggler["host"] for straggler in rollout["stragglers"]],
        )
        for rollout in report["rollouts"]
    ],
    [
        ("v2", ["v1"], "complete", [("forward", True), ("forward", False), ("forward", False)], []),
        ("v3", ["v2"], "reversed", [("forward", True), ("back", False)], []),
        ("v4", ["v2"], "paused", [("forward", False)], [stuck]),
    ],
)

for minute in [165, 504, 910]:
    snapshot = ask("at", stamp(minute, 50))
    expect({each["release"]: each["count"] for each in snapshot["releases"]}, truth[minute])

for minute, outcomes in [
    (130, ["on_trial"]),
    (165, ["in_progress"]),
    (506, ["complete", "on_trial"]),
    (910, ["complete", "reversed", "in_progress"]),
]:
    to = stamp(minute, 50)
    report = ask("rollouts", "--to", to)
    heard = [line.split()[1] for line in lines if line < to]
    expect((report["to"], report["messages"], report["hosts"]), (to, len(heard), len(set(heard))))
    expect(report["routine"]["restarts"], minute + 1)
    expect([rollout["outcome"] for rollout in report["rollouts"]], outcomes)

for mix in ask("timeline"):
    expect(sum(each["count"] for each in mix["releases"]) + mix["unknown"], mix["live"])
