// Checks the report on rollouts when time ends before the log does.
import json
import time
import server/scenarios { run_command }
import ./analysis
import ./grouping { Routine }
import ./limits { Limits }
import ./main { lines_of, refusal, with_tool }
import ./messages { Journal }
import ./plain_log
import ./report { Report }
import ./samples { journal_of, log_text, minute, minutes_of }

fn report_at(minutes: Int, script: Str, limits: Limits = Limits { silence: 24h }) -> Report {
  journal = journal_of(script)
  Report.of(journal, analysis.analyze(journal, limits, to: minute(minutes)))
}

fn outcomes_at(minutes: Int, script: Str, limits: Limits = Limits { silence: 24h }) -> List<Text> {
  report_at(minutes, script, limits).rollouts
    .map(each => "{each.outcome} {minutes_of(each.outcome_since.moment())}")
}

test "a rollout's outcome moves on with the time, whether or not a message falls on it" {
  script = "0 a,b,c heartbeat v1; 10 a start v2; 60 b start v2; 100 c start v2; 200 a,b,c start v1"
  expect outcomes_at(each(0, 9), script).is_empty()
  expect outcomes_at(each(10, 14), script) == ["in_progress 10"]
  expect outcomes_at(each(15, 59), script) == ["on_trial 10"]
  expect outcomes_at(89, script) == ["in_progress 60"]
  expect outcomes_at(90, script) == ["paused 60"]
  expect outcomes_at(199, script) == ["complete 100"]
  expect outcomes_at(200, script) == ["reversed 200"]
}

test "a straggler is told as it stood, though it's heard from or moves on later" {
  script = "0 a,b,c heartbeat v1; 1 a,b start v2; 4 a,b heartbeat v2; 9 c "
    + each("heartbeat v1", "start v2", "stop v1")
  expect outcomes_at(4, script, Limits {}) == ["in_progress 1"]
  expect outcomes_at(5, script, Limits {}) == ["unconfirmed 5"]
  [straggler] = report_at(8, script, Limits {}).rollouts[0].stragglers else panic("one straggler")
  expect straggler.silent_since?.moment() == minute(5) and straggler.until is none
}

test "a host that isn't back yet has left, and one on a new release can take its place" {
  script = "0 a,b,e heartbeat v1; 10 a stop v1; 12 c start v2; 13 b stop v1; 13 d start v2; 20 a,b start v1"
  expect report_at(11, script).routine == Routine { restarts: 0, joined: 0, left: 1 }
  expect report_at(19, script).rollouts[0].waves.map(wave => (wave.swapped, wave.beside))
    == [(2, 0)]
  expect report_at(19, script).routine == Routine { restarts: 0, joined: 0, left: 0 }
  expect report_at(20, script).routine.restarts == 2
}

test "a restart keeps a pause only once its host is back" {
  script = "0 a,b,c heartbeat v1; 10 a start v2; 39 a stop v2; 42 b start v2; 45 a start v2"
  pauses = [44, 45].map(minutes => report_at(minutes, script).rollouts[0].waves[0].pause_seconds)
  expect pauses[0] is none and pauses[1] == 32m
}

// Rule 3 of NOTES.md.
test "a restart that's under way doesn't turn growth into a rollout" {
  swap = each("10 a stop v1; 12 c start v2", "10 c start v2; 12 a stop v1")
  script = "0 a heartbeat v1; 0 b heartbeat v2; {swap}"
  report = report_at(13, "{script}; {each(14, 900)} a {each("start", "heartbeat")} v1")
  expect report.rollouts.is_empty()
  expect report.routine == Routine { restarts: 0, joined: 1, left: 1 }

  no_restart = each("14 b heartbeat v2", "14 a start v2; 15 a stop v2; 16 a start v2")
  expect outcomes_at(13, "{script}; {no_restart}") == ["complete 12"]
}

test "nor does it in the log's first minutes, or for a stale host" {
  early =
    "0 x heartbeat v1; 0 d start v2; 0 y heartbeat v2; 1 e start v1; 1 d stop v2; 2 d start v2"
  expect outcomes_at(1, early).is_empty()
  expect outcomes_at(
    1,
    "0 a heartbeat v1; 1 a stop v1; 1 c start v2; 2 a start v1; 3 b heartbeat v2",
  ).is_empty()
  stale = "0 a,b,c start v1; 10 a,b,c start v2; 20 a,b,c start v3; 60 a stop v3; 61 d start v1"
  expect report_at(62, "{stale}; 63 a start v3").rollouts.map(each => each.release) == ["v2", "v3"]
}

test "messages, hosts and ignored stops are counted up to the time, in any order of lines" {
  script = "30 z start v1; 0 a,b heartbeat v1; 10 a stop v0; 20 b stop v0; 20 c start v1"
  counts = [19, 20, 30]
    .map(minutes => report_at(minutes, script))
    .map(report => (report.messages, report.hosts, report.ignored_stops))
  expect counts == [(3, 2, 1), (5, 3, 2), (6, 4, 2)]
}

const old_host_is_silent = "0 a,b heartbeat v1; 10 a start v2; 90 a heartbeat v2"
const mortal = Limits { silence: 60m, dead_after: 100m }

test "a death counts from its own moment, though the host starts again later" {
  script = "{old_host_is_silent}; 200 b start {each("v1", "v2")}"
  expect outcomes_at(99, script, mortal) == ["unconfirmed 60"]
  expect outcomes_at(100, script, mortal) == ["complete 100"]
  expect [99, 100].map(minutes => report_at(minutes, script, mortal).presumed_dead) == [0, 1]
}

// Rule 8 of NOTES.md.
test "a host isn't presumed dead if a later message shows that it lived on" {
  script = "{old_host_is_silent}; 200 b {each("heartbeat", "stop")} v1"
  expect outcomes_at(120, script, mortal) == ["unconfirmed 60"]
  expect report_at(120, script, mortal).presumed_dead == 0
}

// Rule 4 of NOTES.md.
test "growth begins no rollout if a later first report shows that its release was running" {
  script = "0 a heartbeat v1; 1 c start v2"
  report = report_at(2, "{script}; 5 b {each("heartbeat", "stop")} v2", Limits {})
  expect report.rollouts.is_empty() and report.hosts == 2
  expect report.routine == Routine { restarts: 0, joined: 1, left: 0 }
  expect outcomes_at(2, "{script}; {each("6 b heartbeat", "5 b start")} v2", Limits {})
    == ["in_progress 1"]
}

const reversed_at_noon = "09:00 a,b,c heartbeat v1; 10:00 a start v2; 11:00 b,c start v2; "
  + "12:00 a,b,c start v1; 13:00 d start v3"

test "--to tells a trial as it stood, between two messages" with scenarios {
  with_tool(() => {
    expect lines_of("rollouts --to 2027-01-05T10:14:00Z --silence 1d", reversed_at_noon) == [
      "2027-01-05T09:00:00Z to 2027-01-05T10:14:00Z: 4 messages from 3 hosts",
      "Outside rollouts: 0 restarts, 0 hosts joined, 0 hosts left",
      "",
      "Rollout 1: v1 -> v2, on trial since 2027-01-05T10:00:00Z",
      "  wave 1  2027-01-05T10:00:00Z  0s  1 replaced (trial)  1 of 3 on v2",
      "  Old and new ran together for 14m0s",
    ]
  })
}

test "the stretch up to --to counts towards a pause" with scenarios {
  script = "09:00 a,b,c,d heartbeat v1; 10:00 a,b start v2; 11:00 c,d start v2"
  with_tool(() => {
    expect lines_of("rollouts --to 2027-01-05T10:30:00Z --silence 1d", script) == [
      "2027-01-05T09:00:00Z to 2027-01-05T10:30:00Z: 6 messages from 4 hosts",
      "Outside rollouts: 0 restarts, 0 hosts joined, 0 hosts left",
      "",
      "Rollout 1: v1 -> v2, paused since 2027-01-05T10:00:00Z",
      "  wave 1  2027-01-05T10:00:00Z  0s  2 replaced  2 of 4 on v2",
      "  Old and new ran together for 30m0s",
      "  Straggler: c still reports v1",
      "  Straggler: d still reports v1",
    ]
  })
}

test "messages at --to count, and a later rollback doesn't" with scenarios {
  to = each("2027-01-05T11:00:00Z", "2027-01-05T12:00:00+01:00")
  with_tool(() => {
    expect lines_of("rollouts --to {to} --silence 1d", reversed_at_noon) == [
      "2027-01-05T09:00:00Z to 2027-01-05T11:00:00Z: 6 messages from 3 hosts",
      "Outside rollouts: 0 restarts, 0 hosts joined, 0 hosts left",
      "",
      "Rollout 1: v1 -> v2, complete since 2027-01-05T11:00:00Z",
      "  wave 1  2027-01-05T10:00:00Z      0s  1 replaced (trial)  1 of 3 on v2",
      "  pause   2027-01-05T10:00:00Z  1h0m0s",
      "  wave 2  2027-01-05T11:00:00Z      0s  2 replaced          3 of 3 on v2",
      "  Old and new ran together for 1h0m0s",
    ]
  })
}

test "a host that isn't back by --to has left, and a later stop isn't counted" with scenarios {
  script = "09:00 a,b,c heartbeat v1; 10:00 a,b start v2; 10:02 c stop v1; 10:04 c start v2; "
    + "10:10 a stop v1"
  with_tool(() => {
    expect lines_of("rollouts --to 2027-01-05T10:03:00Z --silence 1d --json", script) == [
      `{"from":"2027-01-05T09:00:00Z","to":"2027-01-05T10:03:00Z","messages":6,"hosts":3,`
        + `"ignored_stops":0,"routine":{"restarts":0,"joined":0,"left":1},"rollouts":[{`
        + `"release":"v2","replaces":["v1"],"outcome":"complete",`
        + `"outcome_since":"2027-01-05T10:02:00Z","waves":[{"began":"2027-01-05T10:00:00Z",`
        + `"ended":"2027-01-05T10:00:00Z","direction":"forward","swapped":2,"beside":0,`
        + `"on_new":2,"on_old":1,"is_trial":false}],"together_seconds":120,`
        + `"possibly_together_seconds":120,"stragglers":[]}]}`,
    ]
  })
}

test "a restart that's under way at --to can make a rollout look reversed" with scenarios {
  script = "09:00 a,b,c heartbeat v1; 09:10 a start v2; 10:00 a stop v2; 10:01 a start v2"
  with_tool(() => {
    expect lines_of("rollouts --to 2027-01-05T10:00:30Z --silence 1d", script) == [
      "2027-01-05T09:00:00Z to 2027-01-05T10:00:30Z: 5 messages from 3 hosts",
      "Outside rollouts: 0 restarts, 0 hosts joined, 1 host left",
      "",
      "Rollout 1: v1 -> v2, reversed since 2027-01-05T10:00:00Z",
      "  wave 1  2027-01-05T09:10:00Z  0s  1 replaced (trial)  1 of 3 on v2",
      "  Old and new ran together for 50m0s",
    ]
  })
}

test "restarts that are under way at --to can make a rollout look abandoned" {
  script = "0 a,b heartbeat v1; 10 a start v2; 60 a stop v2; 60 b stop v1; 62 a start v2; "
    + "62 b start v1"
  expect outcomes_at(61, script) == ["abandoned 60"]
  expect outcomes_at(62, script) == ["on_trial 10"]
}

test "a host can go silent and die between the last message before --to and then" with scenarios {
  script = "09:00 a,b heartbeat v1; 10:00 a start v2; 10:30 a heartbeat v2; 11:30 a heartbeat v2"
  with_tool(() => {
    expect lines_of("rollouts --to 2027-01-05T11:20:00Z --silence 70m --dead-after 2h", script) == [
      "2027-01-05T09:00:00Z to 2027-01-05T11:20:00Z: 4 messages from 2 hosts",
      "Outside rollouts: 0 restarts, 0 hosts joined, 0 hosts left",
      "Presumed dead: 1 host",
      "",
      "Rollout 1: v1 -> v2, complete since 2027-01-05T11:00:00Z",
      "  wave 1  2027-01-05T10:00:00Z  0s  1 replaced (trial)  1 of 2 on v2",
      "  Old and new ran together for 10m0s, or 1h0m0s if silent hosts kept serving",
      "  Presumed dead: b last reported v1 at 2027-01-05T09:00:00Z",
    ]
  })
}

test "a --to that isn't before the last message changes nothing" with scenarios {
  to = each("", "--to 2027-01-05T13:00:00Z", "--to 2027-01-05T15:00:00Z")
  with_tool(() => {
    expect lines_of("rollouts --silence 1d {to}".trim(), reversed_at_noon) == [
      "2027-01-05T09:00:00Z to 2027-01-05T13:00:00Z: 10 messages from 4 hosts",
      "Outside rollouts: 0 restarts, 0 hosts joined, 0 hosts left",
      "",
      "Rollout 1: v1 -> v2, reversed since 2027-01-05T12:00:00Z",
      "  wave 1  2027-01-05T10:00:00Z      0s  1 replaced (trial)  1 of 3 on v2",
      "  pause   2027-01-05T10:00:00Z  1h0m0s",
      "  wave 2  2027-01-05T11:00:00Z      0s  2 replaced          3 of 3 on v2",
      "  wave 3  2027-01-05T12:00:00Z      0s  3 reverted          0 of 3 on v2",
      "  Old and new ran together for 1h0m0s",
      "",
      "Rollout 2: v1 -> v3, in progress since 2027-01-05T13:00:00Z",
      "  wave 1  2027-01-05T13:00:00Z  0s  1 added  1 of 4 on v3",
      "  Old and new ran together for 0s",
    ]
  })
}

test "--to has to be a time, and not before the first message" with scenarios {
  input = log_text(reversed_at_noon)
  with_tool(() => {
    expect lines_of("rollouts --to 2027-01-05T09:00:00Z", reversed_at_noon)[0]
      == "2027-01-05T09:00:00Z to 2027-01-05T09:00:00Z: 3 messages from 3 hosts"
    expect run_command("rollouts --to 2027-01-05T08:59:59Z", input: input)
      == refusal(1, "the log only covers 2027-01-05T09:00:00Z to 2027-01-05T13:00:00Z")
    refused = run_command("rollouts --to noon", input: input)
    expect refused.exit_code == 2 and refused.stdout == ""
    expect refused.stderr.lines()[0].contains("--to")
  })
}

// Times at and between the messages, and when hosts go silent or die.
fn times_in(journal: Journal) -> List<Moment> {
  near = journal.messages.flat_map(said => [0m, 1m, 5m, 20m, 40m].map(wait => said.at + wait))
  Set.of(near.filter(at => at <= journal.last_at())).keys()
}

// The log as its owner would cut it by hand. One more stop, which is ignored, makes it end at `to`.
fn cut_by_hand(journal: Journal, to: Moment) -> Journal {
  kept = journal.messages.filter(said => said.at <= to).map(said => {
    host = journal.host_name(said.host)
    "{minutes_of(said.at)} {host} {said.kind} {journal.release_name(said.release)}"
  })

  first_host = journal.host_name(journal.messages[0].host)
  journal_of("{kept.join("; ")}; {minutes_of(to)} {first_host} stop no-such-release")
}

// The times of the stops that the cut parts from their hosts' restarts.
fn broken_restarts(cut: Journal, whole: Journal) -> List<Moment> {
  kept = whole.messages.filter(said => said.at <= cut.last_at())
  var times = List<Moment>()
  for host, last in plain_log.last_words(kept) {
    back = whole.messages[kept.size..].first_where(said => said.host == host and said.kind != :stop)
    if last.kind != :stop or back?.release != last.release { continue }
    times.extend(kept.filter(said => said.host == host and said.kind == :stop).map(said => said.at))
  }

  times
}

// Whether the cut lost a message that rule 3, 4 or 8 of NOTES.md needs.
fn is_misleading(cut: Journal, whole: Journal, limits: Limits) -> Bool {
  dying = plain_log.dying_words(whole, limits.dead_after)
  plain_log.dying_words(cut, limits.dead_after).size
      != dying.count(said => said.at + (limits.dead_after else 0s) <= cut.last_at())
    or plain_log.roll_call(whole, limits).any(said => said.at > cut.last_at())
    or analysis.analyze(cut, limits).accounts.any(account => {
      first = account.rollout.steps[0]
      first.action == :replaced
        and broken_restarts(cut, whole).any(at => at == first.began or at == first.ended)
    })
}

test "the report is that of the log cut by hand, unless that misleads" (lines: List<samples.Line>) {
  journal = journal_of(samples.continued(each(samples.openings), lines.first_items(12)))
  limits = each(samples.timeouts)
  for to in times_in(journal) {
    cut = cut_by_hand(journal, to)
    if is_misleading(cut, journal, limits) { continue }
    var expected = Report.of(cut, analysis.analyze(cut, limits))
    expected.messages -= 1
    expected.ignored_stops -= 1
    expect Report.of(journal, analysis.analyze(journal, limits, to)) == expected
  }
}

test "deaths and completion agree with the whole log's lines" (lines: List<samples.Line>) {
  journal = journal_of(samples.continued(each(samples.openings), lines.first_items(12)))
  wait = each(6m, 20m)
  dying = plain_log.dying_words(journal, wait)
  for to in times_in(journal) {
    found = analysis.analyze(journal, Limits { dead_after: wait }, to)
    expect Report.of(journal, found).presumed_dead == dying.count(said => said.at + wait <= to)
    if found.accounts.last() is some(last) and last.verdict.outcome == :complete {
      live = plain_log.live_at(journal, to, wait)
      expect not live.any(said => last.rollout.replaces.has(said.release))
    }
  }
}

// This reads what's printed, so it covers any date that a report gains.
test "nothing in a report is dated after the time" (lines: List<samples.Line>) {
  journal = journal_of(samples.continued(each(samples.openings), lines.first_items(12)))
  limits = each(samples.timeouts)
  for to in times_in(journal) {
    report = Report.of(journal, analysis.analyze(journal, limits, to))
    in_text = report.describe().words().filter_map(word => time.parse(word.trim_suffix(":")))
    in_json = json.encode(report).split('"').filter_map(word => time.parse(word))
    expect in_text.max() == to and in_json.max() == to
  }
}
