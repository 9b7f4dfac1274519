#!/usr/bin/env python3
# Runs the built program on logs with thousands of rollouts. If the work for each rollout grew with
# the whole log, these would take minutes.
import collections

from harness import ask, expect, stamp


def line(minute, host, kind, release):
    return f"{stamp(minute)} web-{host} {kind} {release}\n"


def failed_trials(count):
    for hour in range(count):
        for host in range(50):
            yield line(hour * 60 + host, host, "start", "v1")
        yield line(hour * 60 + 50, 0, "start", f"trial-{hour}")
        yield line(hour * 60 + 55, 0, "start", "v1")


def successes(count):
    for hour in range(count + 1):
        for host in range(50):
            yield line(hour * 60 + host // 10, host, "start", f"v{hour}")


# Each pool goes back two releases.
def returning_pools(count):
    for hour in range(count + 1):
        for host in range(50):
            yield line(hour * 60, f"{hour}-{host}", "start", f"v{hour % 3}")
            if hour > 0:
                yield line(hour * 60 + 30, f"{hour - 1}-{host}", "stop", f"v{(hour - 1) % 3}")


# Each pool comes up ten minutes after the one before it took over.
def hurried_pools(count):
    for hour in range(count + 1):
        for host in range(50):
            yield line(hour * 60, f"{hour}-{host}", "start", f"v{hour}")
            if hour > 0:
                yield line(hour * 60 + 50, f"{hour - 1}-{host}", "stop", f"v{hour - 1}")


# Each release is rolled back while one host is trying the next.
def rollbacks_under_trials(count):
    for host in range(50):
        yield line(0, host, "start", "v1")
    for hour in range(count // 2):
        for host in range(50):
            yield line(hour * 60 + 10, host, "start", f"bad-{hour}")
            yield line(hour * 60 + 40, host, "start", "v1")
        yield line(hour * 60 + 30, 49, "start", f"trial-{hour}")


logs = [
    (failed_trials, "reversed"),
    (successes, "complete"),
    (returning_pools, "complete"),
    (hurried_pools, "complete"),
    (rollbacks_under_trials, "reversed"),
]
for make_log, outcome in logs:
    report = ask("rollouts", "--silence", "24h", lines=make_log(5000))
    outcomes = collections.Counter(each["outcome"] for each in report["rollouts"])
    expect(outcomes, {outcome: 5000}, make_log.__name__)
