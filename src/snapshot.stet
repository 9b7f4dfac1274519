// The report on one moment: which releases were running, and on which hosts.
import json { Json }
import time { Timestamp }
import unicode
import ./deaths { DeadHost, Death }
import ./fleet { Fleet }
import ./history { Change }
import ./messages { Journal }

pub data Serving { release: Text, count: Int, hosts: List<Text> }
pub data Silent { host: Text, last_release: Text }

// Releases are listed from the most hosts to the fewest, and hosts by name.
pub type Snapshot {
  pub readonly at: Timestamp,
  pub readonly live: Int,
  pub readonly releases: List<Serving>,
  pub readonly unknown: Int,
  pub readonly unknown_hosts: List<Silent>,
  pub readonly presumed_dead_hosts: List<DeadHost>?,  // None unless deaths were looked for.
}
  // The counts by release plus unknown equal the live hosts.
  claim @releases.sum(serving => serving.count) + @unknown == @live

  // Each count is of just the hosts that are named with it.
  claim @unknown == @unknown_hosts.size
  claim every serving in @releases { serving.count == serving.hosts.size }

pub Snapshot is Json

pub fn Snapshot.of(journal: Journal, changes: [Change], at: Moment) -> Snapshot {
  fleet = Fleet.at(changes, at)
  var running = Map<messages.Release, List<Text>>(), silent = List<Silent>()
  hosts = fleet.states.keys()
  states = fleet.states.values()
  for position, state in states {
    invariant silent.size == states[..position].count(each => each is :silent(_))
    invariant every release: messages.Release {
      (running.get(release)?.size else 0)
        == states[..position].count(each => each == :running(release))
    }

    name = journal.host_name(hosts[position])
    match state {
      :running(release) => running.get_or_insert(release, []).push(name)
      :silent(last) => silent.push(Silent { host: name, last_release: journal.release_name(last) })
      :stopped(_) | :dead(_, _) => {}
    }
  }

  releases = fleet.counts.map((release, count) => {
    Serving { release: journal.release_name(release), count, hosts: running[release].sorted() }
  })

  // Without these steps, the proof needs a long search.
  prove every serving in releases { serving.count == serving.hosts.size }
  prove releases.sum(serving => serving.count) + fleet.unknown == fleet.live

  Snapshot {
    at: Timestamp.of(at),
    live: fleet.live,
    releases: releases.sorted_by(serving => (-serving.count, serving.release[..])),
    unknown: fleet.unknown,
    unknown_hosts: silent.sorted_by(each => each.host[..]),
    presumed_dead_hosts: none,
  }
}

// Adds the hosts that are presumed dead at the snapshot's moment.
pub fn Snapshot.list_dead(edit self, journal: Journal, changes: [Change]) {
  dead = Fleet.at(changes, @at.moment()).states.filter_map((host, state) => Death.of(host, state))
  @presumed_dead_hosts = deaths.named(journal, dead)
}

// A release can't have this name, since it has a space.
const unknown_label = "unknown (silent)"

pub fn Snapshot.describe(self, lists_hosts: Bool) -> Text {
  heading = "At {@at}: {@live.with_noun("live host", "live hosts")}\n"
  var text = heading + unicode.format_table(@rows(lists_hosts), [:left, :right, :right])
  if @presumed_dead_hosts is some(dead) and not dead.is_empty() {
    text.add("Not counted: {dead.size.with_noun("host", "hosts")} presumed dead")
    names = dead.map(each => "{each.host} (last on {each.last_release})")
    text.add(if lists_hosts { ": {names.join(", ")}\n" } else { "\n" })
  }

  text
}

fn Snapshot.rows(self, lists_hosts: Bool) -> List<List<Text>> {
  // The numbers that are written in the second column add up to the live hosts.
  claim result.sum(row => count_in(row)) == @live

  var rows = @releases.map(serving => @row(serving.release, serving.count, serving.hosts))
  if @unknown > 0 {
    names = @unknown_hosts.map(silent => "{silent.host} (last on {silent.last_release})")
    rows.push(@row(unknown_label, @unknown, names))
  }

  if not lists_hosts {
    for edit row in rows { _ = row.pop() }
  }

  rows
}

spec fn count_in(row: [Text]) -> Int {
  if row.size > 1 { parsed_int(row[1]) else 0 } else { 0 }
}

fn Snapshot.row(self, label: Str, count: Int, hosts: [Text]) -> List<Text> {
  ["  {label}", "{count}", percent(count, @live), hosts.join(", ")]
}

// One host in a large fleet still matters, so a share is never rounded to none or to all.
fn percent(count: Int, total: Int) -> Text {
  if count * 100 < total { return "<1%" }
  if count < total and count * 100 > total * 99 { return ">99%" }
  "{(count * 100 + total / 2) / total}%"
}

expect percent(1, 3) == "33%" and percent(2, 3) == "67%" and percent(3, 3) == "100%"
expect percent(1, 1000) == "<1%" and percent(999, 1000) == ">99%"
