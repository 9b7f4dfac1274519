import ./fleet { Fleet }
import ./plain_log
import ./samples { journal_of, minutes_of }

fn changes_of(script: Str, dead_after: Duration? = none) -> List<Text> {
  journal = journal_of(script)
  replay(journal, 5m, dead_after).changes.map(change => {
    word = match change.after {
      :running(_) => "running"
      :silent(_) => "silent"
      :stopped(_) => "stopped"
      :dead(_, _) => "dead"
    }

    release = journal.release_name(change.after.release())
    "{minutes_of(change.at)} {journal.host_name(change.host)} {word} {release}"
  })
}

test "heartbeats that come in time change nothing" {
  expect changes_of("0 a start v1; 5 a heartbeat v1; 10 a heartbeat v1; 12 a stop v1")
    == ["0 a running v1", "12 a stopped v1"]
}

test "a host goes silent, and is known again when it reports" {
  expect changes_of("0 a heartbeat v1; 9 a heartbeat v2")
    == ["0 a running v1", "5 a silent v1", "9 a running v2"]
}

test "a host can go silent at the log's last moment, but not after it" {
  expect changes_of("0 a start v1; 5 b start v1")
    == ["0 a running v1", "5 b running v1", "5 a silent v1"]
}

test "a stopped host doesn't go silent" {
  expect changes_of("0 a start v1; 1 a stop v1; 60 a stop v1")
    == ["0 a running v1", "1 a stopped v1"]
}

test "the old process's late stop doesn't stop the host" {
  script = "0 a start v1; 1 a start v2; 2 a stop v1"
  expect changes_of(script) == ["0 a running v1", "1 a running v2"]
  expect replay(journal_of(script), 5m).ignored_stops == [samples.minute(2)]
}

test "changes are in time order" (lines: List<samples.Line>) {
  journal = journal_of(samples.script_of(samples.timed(lines)))
  changes = replay(journal, 5m, each(samples.dead_afters)).changes
  expect changes.map(change => change.at).is_sorted()
}

// Host a reports v1 at minute 0, and has 20 minutes to report again.
fn deaths_of(script: Str) -> List<Text> {
  changes_of("0 a start v1; {script}", 20m).filter(change => change.contains("dead"))
}

test "a host is presumed dead if the log reaches the moment" {
  expect changes_of("0 a start v1; 20 b start v1", 20m)
    == ["0 a running v1", "5 a silent v1", "20 b running v1", "20 a dead v1"]
  expect deaths_of("19 b start v1").is_empty()
}

test "a report at the very moment is in time" {
  report = each("start v1", "start v2", "heartbeat v2")
  expect deaths_of("20 b start v1; 20 a {report}").is_empty()
  expect deaths_of("21 a {report}") == ["20 a dead v1"]
}

test "a host lived on if its next report is a heartbeat or a stop on its release" {
  expect deaths_of("9000 a {each("heartbeat", "stop")} v1").is_empty()
  expect deaths_of("60 a heartbeat v1; 60 a start v2").is_empty()
  expect deaths_of("60 a start v1; 60 a heartbeat v1") == ["20 a dead v1"]
}

test "living through one silence says nothing about the next" {
  expect deaths_of("60 a heartbeat v1; 90 a start v1; 200 a stop v1") == ["80 a dead v1"]
}

test "an ignored stop neither puts a death off nor hides that the host lived on" {
  stop = "{each(10, 20, 30)} a stop v0"
  expect deaths_of("{stop}; 60 b start v1") == ["20 a dead v1"]
  expect deaths_of("{stop}; 60 a heartbeat v1").is_empty()
}

test "a stopped host doesn't die" { expect deaths_of("1 a stop v1; 60 a start v1").is_empty() }

test "each host is live or dead just as the log's own lines say" (lines: List<samples.Line>) {
  journal = journal_of(samples.script_of(samples.timed(lines.first_items(20))))
  wait = each(6m, 20m)
  changes = replay(journal, 5m, wait).changes
  for at in journal.messages.flat_map(said => [said.at, said.at + wait - 1us, said.at + wait]) {
    if at > journal.last_at() { continue }
    var expected = Map<Host, State>()
    for said in plain_log.live_at(journal, at, wait) {
      expected[said.host] = if at - said.at < 5m {
        :running(said.release)
      } else {
        :silent(said.release)
      }
    }

    fleet = Fleet.at(changes, at)
    expect fleet.live == expected.size
    for said in plain_log.dead_at(journal, at, wait) {
      expected[said.host] = :dead(said.release, said.at)
    }

    expect Map.of_pairs(fleet.states.filter_map((host, state) => if state is :stopped(_) {
      none
    } else {
      (host, state)
    })) == expected
  }
}
