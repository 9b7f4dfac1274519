import ./samples { journal_of, minutes_of }

fn changes_of(script: Str) -> List<Text> {
  journal = journal_of(script)
  replay(journal, 5m).changes.map(change => {
    word = match change.after {
      :running(_) => "running"
      :silent(_) => "silent"
      :stopped(_) => "stopped"
    }

    release = journal.release_name(change.after.release())
    "{minutes_of(change.at)} {journal.host_name(change.host)} {word} {release}"
  })
}

test "heartbeats that come in time change nothing" {
  expect changes_of("0 a start v1; 5 a heartbeat v1; 10 a heartbeat v1; 12 a stop v1")
    == ["0 a running v1", "12 a stopped v1"]
}

test "a host goes silent, and is known again when it reports" {
  expect changes_of("0 a heartbeat v1; 9 a heartbeat v2")
    == ["0 a running v1", "5 a silent v1", "9 a running v2"]
}

test "a host can go silent at the log's last moment, but not after it" {
  expect changes_of("0 a start v1; 5 b start v1")
    == ["0 a running v1", "5 b running v1", "5 a silent v1"]
}

test "a stopped host doesn't go silent" {
  expect changes_of("0 a start v1; 1 a stop v1; 60 a stop v1")
    == ["0 a running v1", "1 a stopped v1"]
}

test "the old process's late stop doesn't stop the host" {
  script = "0 a start v1; 1 a start v2; 2 a stop v1"
  expect changes_of(script) == ["0 a running v1", "1 a running v2"]
  expect replay(journal_of(script), 5m).ignored_stops == 1
}

test "changes are in time order" (lines: List<samples.Line>) {
  changes = replay(journal_of(samples.script_of(samples.timed(lines))), 5m).changes
  expect changes.map(change => change.at).is_sorted()
}
