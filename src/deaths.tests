// Checks what a presumed death does to rollouts, and how each command shows it.
import server/scenarios
import ./analysis { Analysis }
import ./grouping { Routine }
import ./limits { Limits }
import ./main { lines_of, with_tool }
import ./plain_log
import ./report { Report }
import ./samples { journal_of, minutes_of }
import ./stories { outcomes_in }

// Hosts a, b and c are on v1 when the log begins. A host is silent after 60 minutes, and may be
// dead after 100.
fn with_deaths(script: Str) -> Analysis {
  stories.analysis_of("0 a,b,c heartbeat v1; {script}", Limits { silence: 60m, dead_after: 100m })
}

fn steps_of(script: Str) -> List<Text> {
  with_deaths(script).accounts[0].rollout.steps.map(step => "{minutes_of(step.at)} {step.action}")
}

test "a rollout is complete from its last old host's death" {
  expect outcomes_in(with_deaths("10 a,b start v2; 99 a,b heartbeat v2")) == ["unconfirmed 60"]
  expect outcomes_in(with_deaths("10 a,b start v2; 100 a,b heartbeat v2")) == ["complete 100"]
}

test "an old host that lived on keeps a rollout from being complete" {
  script = "10 a,b start v2; 200 a,b heartbeat v2"
  expect outcomes_in(with_deaths("{script}; 200 c heartbeat v1")) == ["paused 10"]
  expect outcomes_in(with_deaths("{script}; 200 c stop v1")) == ["complete 200"]
}

test "a dead host's restart takes completion away" {
  script = "10 a,b start v2; 200 a,b heartbeat v2; 200 c heartbeat v1"
  expect outcomes_in(with_deaths("{script}; 115 c start v1")) == ["paused 10"]
  expect outcomes_in(with_deaths("{script}; 116 c start v1")) == ["old_release_back 116"]
  expect with_deaths("{script}; 116 c start v1").routine
    == Routine { restarts: 1, joined: 0, left: 0 }
}

test "a trial whose only host dies is reversed, with no step back" {
  script = "10 d start v2; 200 a,b,c heartbeat v1"
  expect outcomes_in(with_deaths(script)) == ["reversed 110"]
  expect steps_of(script) == ["10 added"]
  expect with_deaths(script).routine == Routine { restarts: 0, joined: 0, left: 0 }
}

test "a host that comes up as a canary dies is added, and is no turnover" {
  script = "10 d start v2; 111 e start v2; 200 a,b,c heartbeat v1"
  expect steps_of(script) == ["10 added", "111 added"]
}

test "a rollout isn't pausing once its old hosts are dead" {
  script = "10 a,b start v2; 200 a start v1; 200 b heartbeat v2"
  expect with_deaths("{script}; 105 a heartbeat v2").accounts[0].waves.map(wave => wave.pause)
    == [none, none]
}

test "a dead host straggles only if the next rollout took over before it died" {
  script = "10 a,b start v2; 90 a,b heartbeat v2; 200 a,b heartbeat v3"
  expect with_deaths("{script}; 101 a,b start v3").accounts[0].stragglers.is_empty()
  expect with_deaths("{script}; 99 a,b start v3").accounts[0].stragglers
      .map(named => named.stay.until)
    == [samples.minute(100)]
}

// The hosts whose deaths the first rollout lists.
fn listed_of(script: Str) -> List<Text> {
  journal = journal_of("0 a,b,c heartbeat v1; {script}")
  listed = Report.of(journal, with_deaths(script)).rollouts[0].presumed_dead_hosts
  (listed else panic("deaths were looked for")).map(dead => dead.host)
}

test "a rollout lists a death from its first wave's start, though that's before its first step" {
  rest = "50 a,b heartbeat v1; 110 a,b start v2"
  expect listed_of("100 a stop v1; {rest}") == ["c"]
  expect listed_of("101 a stop v1; {rest}").is_empty()
}

test "a rollout lists no death after its outcome's date, or on another release" {
  expect listed_of("0 d heartbeat v0; 10 a,b start v2; 200 b heartbeat v2") == ["c"]
}

// Host b lives through its silence, and c and d don't.
const two_crashes = "09:00 a,b heartbeat v1; 09:00 d heartbeat v2; 09:00 c heartbeat v1; "
  + "10:00 a heartbeat v1; 11:00 a,b heartbeat v1"

test "at ends with the hosts that are presumed dead, if there are any" with scenarios {
  with_tool(() => {
    expect lines_of("at 2027-01-05T10:00:00Z --hosts --dead-after 1h", two_crashes) == [
      "At 2027-01-05T10:00:00Z: 2 live hosts",
      "  v1                1  50%  a",
      "  unknown (silent)  1  50%  b (last on v1)",
      "Not counted: 2 hosts presumed dead: c (last on v1), d (last on v2)",
    ]
    expect lines_of("at 2027-01-05T09:59:59Z --hosts --dead-after 1h", two_crashes)
      == lines_of("at 2027-01-05T09:59:59Z --hosts", two_crashes)
    expect lines_of("at 2027-01-05T13:00:00Z --dead-after 1h", "0 a start v1; 60 a stop v0")
      == ["At 2027-01-05T13:00:00Z: 0 live hosts", "Not counted: 1 host presumed dead"]
  })
}

test "at's JSON lists the hosts that are dead at that moment, even if there are none"
    with scenarios {
  script = "{two_crashes}; 11:00 d start v2"
  with_tool(() => {
    expect lines_of("at 2027-01-05T11:00:00Z --json --dead-after 1h", script) == [
      `{"at":"2027-01-05T11:00:00Z","live":3,"releases":[{"release":"v1","count":2,`
        + `"hosts":["a","b"]},{"release":"v2","count":1,"hosts":["d"]}],"unknown":0,`
        + `"unknown_hosts":[],"presumed_dead_hosts":[{"host":"c","last_release":"v1",`
        + `"last_report":"2027-01-05T09:00:00Z"}]}`,
    ]
    expect lines_of("at 2027-01-05T09:00:00Z --json --dead-after 1h", script)[0]
      .ends_with(`"unknown_hosts":[],"presumed_dead_hosts":[]}`)
  })
}

test "the timeline shows a death as a change in the counts" with scenarios {
  script = "09:00 a,b,c,d heartbeat v1; 09:30 d stop v0; 10:00 a start v1; 11:00 a heartbeat v1; "
    + "11:00 b start v1; 11:00 c stop v1"
  with_tool(() => {
    expect lines_of("timeline --dead-after 1h", script) == [
      "TIME                  LIVE  UNKNOWN  RELEASES",
      "2027-01-05T09:00:00Z     4        0  v1: 4",
      "2027-01-05T09:05:00Z     4        4",
      "2027-01-05T10:00:00Z     2        1  v1: 1",
      "2027-01-05T10:05:00Z     2        2",
      "2027-01-05T11:00:00Z     2        0  v1: 2",
    ]
  })
}

const old_host_crashes = "09:00 a,b,c heartbeat v1; 10:00 a,b start v2; 11:30 a,b heartbeat v2; "
  + "13:00 a,b heartbeat v2"

test "a rollout that a death completes names the host" with scenarios {
  with_tool(() => {
    expect lines_of("rollouts --silence 2h --dead-after 3h", old_host_crashes) == [
      "2027-01-05T09:00:00Z to 2027-01-05T13:00:00Z: 9 messages from 3 hosts",
      "Outside rollouts: 0 restarts, 0 hosts joined, 0 hosts left",
      "Presumed dead: 1 host",
      "",
      "Rollout 1: v1 -> v2, complete since 2027-01-05T12:00:00Z",
      "  wave 1  2027-01-05T10:00:00Z  0s  2 replaced  2 of 3 on v2",
      "  Old and new ran together for 1h0m0s, or 2h0m0s if silent hosts kept serving",
      "  Presumed dead: c last reported v1 at 2027-01-05T09:00:00Z",
    ]
  })
}

test "a host that died before a rollout, and starts its release, has joined" with scenarios {
  script = "06:50 a,b,c heartbeat v1; 08:20 a,b heartbeat v1; 10:00 a,b start v2; 10:01 c start v2"
  with_tool(() => {
    expect lines_of("rollouts --silence 2h --dead-after 3h", script) == [
      "2027-01-05T06:50:00Z to 2027-01-05T10:01:00Z: 8 messages from 3 hosts",
      "Outside rollouts: 0 restarts, 1 host joined, 0 hosts left",
      "Presumed dead: 1 host",
      "",
      "Rollout 1: v1 -> v2, complete since 2027-01-05T10:00:00Z",
      "  wave 1  2027-01-05T10:00:00Z  0s  2 replaced  2 of 2 on v2",
      "  Old and new ran together for 0s",
    ]
  })
}

test "a canary that replaces no dead host is reversed by its own death" with scenarios {
  script = "06:00 a,b,c heartbeat v1; 07:30 a,b heartbeat v1; 09:00 a,b heartbeat v1; "
    + "09:05 d start v2; 10:30 a,b heartbeat v1; 12:00 a,b heartbeat v1; 13:00 a,b heartbeat v1"
  with_tool(() => {
    expect lines_of("rollouts --silence 2h --dead-after 3h", script) == [
      "2027-01-05T06:00:00Z to 2027-01-05T13:00:00Z: 14 messages from 4 hosts",
      "Outside rollouts: 0 restarts, 0 hosts joined, 0 hosts left",
      "Presumed dead: 2 hosts",
      "",
      "Rollout 1: v1 -> v2, reversed since 2027-01-05T12:05:00Z",
      "  wave 1  2027-01-05T09:05:00Z  0s  1 added (trial)  1 of 3 on v2",
      "  Old and new ran together for 2h0m0s, or 3h0m0s if silent hosts kept serving",
      "  Presumed dead: d last reported v2 at 2027-01-05T09:05:00Z",
    ]
  })
}

test "a death stands when its host brings the old release back" with scenarios {
  script = "{old_host_crashes}; 14:00 c start v1"
  with_tool(() => {
    expect lines_of("rollouts --json --silence 2h --dead-after 3h", script) == [
      `{"from":"2027-01-05T09:00:00Z","to":"2027-01-05T14:00:00Z","messages":10,"hosts":3,`
        + `"ignored_stops":0,"routine":{"restarts":1,"joined":0,"left":0},"rollouts":[{`
        + `"release":"v2","replaces":["v1"],"outcome":"old_release_back",`
        + `"outcome_since":"2027-01-05T14:00:00Z","waves":[{"began":"2027-01-05T10:00:00Z",`
        + `"ended":"2027-01-05T10:00:00Z","direction":"forward","swapped":2,"beside":0,`
        + `"on_new":2,"on_old":1,"is_trial":false}],"together_seconds":3600,`
        + `"possibly_together_seconds":7200,"stragglers":[{"host":"c","release":"v1"}],`
        + `"presumed_dead_hosts":[{"host":"c","last_release":"v1",`
        + `"last_report":"2027-01-05T09:00:00Z"}]}],"presumed_dead":1}`,
    ]
  })
}

test "deaths come after ignored stops and stragglers, by host and then by time" with scenarios {
  script = "09:00 z,c,a heartbeat v1; 09:30 a start v2; 09:31 a stop v1; 11:00 z start v1; "
    + "11:30 c start v1; 14:00 c start v1; 14:00 a heartbeat v2"
  with_tool(() => {
    report = lines_of("rollouts --dead-after 1h", script)
    expect report[2..4]
      == ["Ignored: 1 stop of a release that the host wasn't on", "Presumed dead: 4 hosts"]
    expect report[8..] == [
      "  Straggler: c still reports v1",
      "  Presumed dead: c last reported v1 at 2027-01-05T09:00:00Z",
      "  Presumed dead: c last reported v1 at 2027-01-05T11:30:00Z",
      "  Presumed dead: z last reported v1 at 2027-01-05T09:00:00Z",
      "  Presumed dead: z last reported v1 at 2027-01-05T11:00:00Z",
    ]
  })
}

test "if nobody died, only the JSON of rollouts shows the option" with scenarios {
  with_tool(() => {
    expect lines_of("rollouts --dead-after 5h", old_host_crashes)
      == lines_of("rollouts", old_host_crashes)
    expect lines_of("rollouts --json --dead-after 5h", old_host_crashes)[0]
      .ends_with(`,"presumed_dead_hosts":[]}],"presumed_dead":0}`)
  })
}

test "the report shows the deaths that the log's own lines give" (lines: List<samples.Line>) {
  journal = journal_of(samples.continued(each(samples.openings), lines.first_items(20)))
  wait = each(6m, 20m)
  dying = plain_log.dying_words(journal, wait).map(said => DeadHost {
    host: journal.host_name(said.host),
    last_release: journal.release_name(said.release),
    last_report: Timestamp.of(said.at),
  })

  report = Report.of(journal, analysis.analyze(journal, Limits { dead_after: wait }))
  expect report.presumed_dead == dying.size
  for rollout in report.rollouts {
    expected = dying.filter(dead => {
      died_at = dead.last_report.moment() + wait
      (dead.last_release == rollout.release or rollout.replaces.has(dead.last_release))
        and rollout.waves[0].began.moment() <= died_at <= rollout.outcome_since.moment()
    })

    expect rollout.presumed_dead_hosts == expected.sorted_by(dead => dead.host[..])
  }
}

// When each host chose to leave its release, by the log's own lines. It stopped and didn't restart,
// or it changed release while it was live.
fn departures(journal: Journal, wait: Duration) -> List<Moment> {
  dying = plain_log.dying_words(journal, wait)
  var times = List<Moment>()
  for position, said in journal.messages {
    last = plain_log.last_words(journal.messages[..position]).get(said.host)
    if last?.kind == :stop { continue }
    if said.kind == :stop {
      is_ignored = last is some(word) and word.release != said.release
      next = journal.messages[position..].first_where(
        later => later.host == said.host and later.kind != :stop
      )
      if not is_ignored and next?.release != said.release { times.push(said.at) }
    } else if last is some(word) and word.release != said.release {
      has_died = dying.has(word) and word.at < said.at
      if not has_died { times.push(said.at) }
    }
  }

  times
}

test "a death is no step, pairs with nothing and isn't a host that left" (
  lines: List<samples.Line>,
) {
  script = samples.continued(each(samples.openings + samples.dying_pools), lines.first_items(20))
  wait = each(6m, 20m)
  found = stories.analysis_of(script, Limits { dead_after: wait })

  // Each step that takes a host away has a departure of its own, and the rest are hosts that left.
  var unclaimed = departures(journal_of(script), wait)
  for step in found.accounts.flat_map(account => account.rollout.steps) {
    if step.action == :added { continue }
    went_at = if step.began < step.at { step.began } else { step.ended }
    _ = unclaimed.remove(unclaimed.find(went_at) else panic("no host chose to go at {went_at}"))
  }

  expect found.routine.left == unclaimed.size
}
