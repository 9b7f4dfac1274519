#!/usr/bin/env python3
# Plays deploys with known outcomes, in each common style, and checks that the built program finds
# just those. Unlike the slow models, this takes the program's word for nothing.
import itertools
import random

from harness import ask, expect, stamp

STYLES = ["in place", "surge", "recreate", "pool"]
OUTCOMES = {
    "all at once": "complete",
    "trial, then the rest": "complete",
    "failed trial": "reversed",
    "failed trial and fix": "reversed",
    "stopped canary": "reversed",
    "rollback": "reversed",
}


class Fleet:
    def __init__(self, rng):
        self.rng = rng
        self.is_restless = rng.random() < 0.5
        self.names = (f"web-{number}" for number in itertools.count())
        self.second = 0
        self.lines = []
        self.hosts = {next(self.names): "v0" for _ in range(rng.choice([3, 6, 12, 30]))}
        for host in self.hosts:
            self.say(host, "heartbeat")

    def say(self, host, kind, then_wait=0):
        self.lines.append(f"{stamp(0, self.second)} {host} {kind} {self.hosts[host]}\n")
        self.wait(then_wait)

    def wait(self, seconds):
        self.second += seconds

    def add(self, release, then_wait=0):
        host = next(self.names)
        self.hosts[host] = release
        self.say(host, "start", then_wait)

    def remove(self, host, then_wait=0):
        self.say(host, "stop", then_wait)
        del self.hosts[host]

    def on(self, release):
        return [host for host in self.hosts if self.hosts[host] == release]

    # In a restless fleet, a host restarts or gives way to a new one every 20 minutes.
    def idle(self):
        for _ in range(3):
            self.wait(1200)
            if self.is_restless:
                host = self.rng.choice(list(self.hosts))
                self.move([host], self.hosts[host], self.rng.choice(STYLES[:2]))
        self.wait(1200)

    def move(self, hosts, release, style):
        if style == "in place":
            for host in hosts:
                self.say(host, "stop", 10)
                self.hosts[host] = release
                self.say(host, "start", 20)
        elif style == "surge":
            for host in hosts:
                self.add(release, 40)
                self.remove(host, 5)
        elif style == "recreate":
            for host in hosts:
                self.remove(host, 1)
            self.wait(60 if self.hosts else self.rng.choice([60, 1500]))
            for _ in hosts:
                self.add(release, 1)
        else:
            for _ in hosts:
                self.add(release, 2)
            self.wait(self.rng.choice([120, 600, 3000]))
            for host in hosts:
                self.remove(host, self.rng.choice([1, 60]))

    def deploy(self, plan, old, new):
        if plan in ["trial, then the rest", "failed trial"]:
            self.move(self.on(old)[:1], new, self.rng.choice(STYLES[:2]))
            self.idle()
        if plan == "failed trial and fix":
            for before, after in [(old, new), (new, f"{new}-fix"), (f"{new}-fix", old)]:
                self.move(self.on(before)[:1], after, self.rng.choice(STYLES[:2]))
                self.idle()
        if plan in ["all at once", "trial, then the rest", "rollback"]:
            self.move(self.on(old), new, self.rng.choice(STYLES))
            self.idle()
        if plan in ["failed trial", "rollback"]:
            self.move(self.on(new), old, self.rng.choice(STYLES))
        if plan == "stopped canary":
            self.add(new)
            self.idle()
            self.remove(self.on(new)[0])
        self.idle()


for seed in range(1000):
    fleet = Fleet(random.Random(seed))
    fleet.idle()
    stable, expected = "v0", []
    for release in ["v1", "v2", "v3", "v4"]:
        plan = fleet.rng.choice(list(OUTCOMES))
        fleet.deploy(plan, stable, release)
        expected.append((release, [stable], OUTCOMES[plan]))
        if plan == "failed trial and fix":
            expected.append((f"{release}-fix", [release, stable], "reversed"))
        if OUTCOMES[plan] == "complete":
            stable = release
    fleet.say(fleet.on(stable)[0], "heartbeat")

    report = ask("rollouts", "--silence", "30d", lines=fleet.lines)
    found = [(each["release"], each["replaces"], each["outcome"]) for each in report["rollouts"]]
    expect(found, expected, f"seed {seed}")
