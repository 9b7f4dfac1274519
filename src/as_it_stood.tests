// Checks the report on rollouts when time ends before the log does.
import ./analysis { Routine }
import ./limits { Limits }
import ./report { Report }
import ./samples { journal_of, minute, minutes_of }

fn report_at(minutes: Int, script: Str, limits: Limits = Limits { silence: 24h }) -> Report {
  journal = journal_of(script)
  Report.of(journal, analysis.analyze(journal, limits, to: minute(minutes)))
}

fn outcomes_at(minutes: Int, script: Str, limits: Limits = Limits { silence: 24h }) -> List<Text> {
  report_at(minutes, script, limits).rollouts
    .map(each => "{each.outcome} {minutes_of(each.outcome_since.moment())}")
}

test "a rollout's outcome moves on with the time, whether or not a message falls on it" {
  script = "0 a,b,c heartbeat v1; 10 a start v2; 60 b start v2; 100 c start v2; 200 a,b,c start v1"
  expect outcomes_at(each(0, 9), script).is_empty()
  expect outcomes_at(each(10, 14), script) == ["in_progress 10"]
  expect outcomes_at(each(15, 59), script) == ["on_trial 10"]
  expect outcomes_at(89, script) == ["in_progress 60"]
  expect outcomes_at(90, script) == ["paused 60"]
  expect outcomes_at(199, script) == ["complete 100"]
  expect outcomes_at(200, script) == ["reversed 200"]
}

test "a straggler is told as it stood, though it's heard from or moves on later" {
  script = "0 a,b,c heartbeat v1; 1 a,b start v2; 4 a,b heartbeat v2; 9 c "
    + each("heartbeat v1", "start v2", "stop v1")
  expect outcomes_at(4, script, Limits {}) == ["in_progress 1"]
  expect outcomes_at(5, script, Limits {}) == ["unconfirmed 5"]
  [straggler] = report_at(8, script, Limits {}).rollouts[0].stragglers else panic("one straggler")
  expect straggler.silent_since?.moment() == minute(5) and straggler.until is none
}

test "a host that isn't back yet has left, and another can take its place" {
  script = "0 a heartbeat v1; 0 b heartbeat v2; 10 a stop v1; 12 c start v2; 14 a start v1"
  expect report_at(11, script).routine == Routine { restarts: 0, joined: 0, left: 1 }
  expect outcomes_at(13, script) == ["complete 12"]
  expect outcomes_at(14, script).is_empty()
  expect report_at(14, script).routine == Routine { restarts: 1, joined: 1, left: 0 }
}

test "messages, hosts and ignored stops are counted up to the time, in any order of lines" {
  script = "30 z start v1; 0 a,b heartbeat v1; 10 a stop v0; 20 b stop v0; 20 c start v1"
  counts = [19, 20, 30]
    .map(minutes => report_at(minutes, script))
    .map(report => (report.messages, report.hosts, report.ignored_stops))
  expect counts == [(3, 2, 1), (5, 3, 2), (6, 4, 2)]
}

const old_host_is_silent = "0 a,b heartbeat v1; 10 a start v2; 90 a heartbeat v2"
const mortal = Limits { silence: 60m, dead_after: 100m }

test "a death counts from its own moment, though the host starts again later" {
  script = "{old_host_is_silent}; 200 b start {each("v1", "v2")}"
  expect outcomes_at(99, script, mortal) == ["unconfirmed 60"]
  expect outcomes_at(100, script, mortal) == ["complete 100"]
  expect [99, 100].map(minutes => report_at(minutes, script, mortal).presumed_dead) == [0, 1]
}

// Rule 8 of NOTES.md.
test "a host isn't presumed dead if a later message shows that it lived on" {
  script = "{old_host_is_silent}; 200 b {each("heartbeat", "stop")} v1"
  expect outcomes_at(120, script, mortal) == ["unconfirmed 60"]
  expect report_at(120, script, mortal).presumed_dead == 0
}

// Rule 4 of NOTES.md.
test "growth begins no rollout if a later first report shows that its release was running" {
  script = "0 a heartbeat v1; 1 c start v2"
  report = report_at(2, "{script}; 5 b {each("heartbeat", "stop")} v2", Limits {})
  expect report.rollouts.is_empty() and report.hosts == 2
  expect report.routine == Routine { restarts: 0, joined: 1, left: 0 }
  expect outcomes_at(2, "{script}; {each("6 b heartbeat", "5 b start")} v2", Limits {})
    == ["in_progress 1"]
}
