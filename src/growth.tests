// Checks, against the log's own lines, that neither restarts nor growth begin a rollout.
import server/scenarios
import ./analysis
import ./limits { Limits }
import ./main { lines_of, with_tool }
import ./messages { Journal }
import ./plain_log
import ./samples { journal_of, minutes_of }

fn beginnings(script: Str, silence: Duration = 5m, to: Moment? = none) -> List<Text> {
  journal = journal_of(script)
  analysis.analyze(journal, Limits { silence }, to).accounts.map(account => {
    "{minutes_of(account.rollout.began())} {journal.release_name(account.rollout.release)}"
  })
}

test "a release is already running if a host that has yet to report was on it" {
  expect beginnings("09:00 a heartbeat v2; 09:01 c start v1; 09:02 b heartbeat v1").is_empty()
  first_word = "{each(0..=5)} b {each("heartbeat", "stop")} v1"
  expect beginnings("0 a heartbeat v2; 2 c start v1; {first_word}").is_empty()
}

test "a canary in the log's first minutes is still a rollout" {
  later = each("2 b heartbeat v1", "2 b start v2", "2 c heartbeat v2", "6 b heartbeat v2")
  expect beginnings("0 a heartbeat v1; 1 c start v2; {later}") == ["1 v2"]
}

test "a release that stopped as the log began is new again after the window" {
  expect beginnings("0 a heartbeat v1; 1 b stop v2; 16 c start v2").is_empty()
  expect beginnings("0 a heartbeat v1; 1 b stop v2; 17 c start v2") == ["17 v2"]
}

test "a late first report hides a pool just when it's within both limits of the log's start" {
  silence = each(5, 15, 20, 1440)
  window = each(10, 15, 30)
  heard = each(4, 5, 6, 10, 11, 15, 16, 20, 21, 30, 31, 61, 600)
  pool = heard - each(0, 1, 4)
  journal =
    journal_of("0 a,b heartbeat v1; {pool} c,d start v2; {heard} e {each("heartbeat", "stop")} v2")

  found = analysis.analyze(journal, Limits { silence: 1m * silence, window: 1m * window })
  expect found.accounts.map(account => minutes_of(account.rollout.began()))
    == if heard <= silence and heard <= window { [] } else { [pool] }
}

test "a late first heartbeat shows that its release is running from then on, within an instant too" {
  expect beginnings("0 a heartbeat v1; 60 b heartbeat v2; {each(60, 61)} c start v2", 24h)
    .is_empty()
  expect beginnings("0 a heartbeat v1; 60 c start v2; 60 b heartbeat v2", 24h) == ["60 v2"]
  pool = "80 d heartbeat v1; 80 c start v1; 140 a stop v3"
  expect beginnings("0 a,e start v1; 10 a,e start v2; 20 a,e start v3; {pool}", 24h)
    == ["10 v2", "20 v3"]
}

test "a host that's first heard from within the silence didn't join, whatever the window" {
  journal = journal_of("0 a heartbeat v1; {each(15, 16, 60)} b heartbeat v1; 61 c heartbeat v1")
  expect analysis.analyze(journal, Limits { silence: 1h }).routine.joined == 1
}

test "a release is already running if a host restarted on it earlier in the same instant" {
  script = "0 a heartbeat v1; 0 b heartbeat v2; 10 b stop v2"
  expect beginnings("{script}; 60 b,c start v2").is_empty()
  expect beginnings("{script}; 60 c,b start v2") == ["60 v2"]
}

test "a pool is a rollout, though the log lacks the start of one of its hosts" with scenarios {
  script = "09:00 a,b heartbeat v1; 10:00 c,d start v2; 10:01 e heartbeat v2; 11:00 a,b stop v1"
  with_tool(() => {
    expect lines_of("rollouts --silence 1d", script) == [
      "2027-01-05T09:00:00Z to 2027-01-05T11:00:00Z: 7 messages from 5 hosts",
      "Outside rollouts: 0 restarts, 0 hosts joined, 2 hosts left",
      "",
      "Rollout 1: v1 -> v2, complete since 2027-01-05T11:00:00Z",
      "  wave 1  2027-01-05T10:00:00Z  0s  2 added  2 of 4 on v2",
      "  Old and new ran together for 1h0m0s",
    ]
  })
}

test "a pool is growth if a host first reports its release within the log's first window"
    with scenarios {
  script = "09:00 a,b heartbeat v1; 09:10 c,d start v2; 09:15 e heartbeat v2; 11:00 a,b stop v1"
  with_tool(() => {
    expect lines_of("rollouts --silence 1d", script) == [
      "2027-01-05T09:00:00Z to 2027-01-05T11:00:00Z: 7 messages from 5 hosts",
      "Outside rollouts: 0 restarts, 2 hosts joined, 2 hosts left",
      "",
      "No rollouts.",
    ]
  })
}

// Whether rules 3 and 4 of NOTES.md let the message at `position` begin a rollout. The
// journal has a stop for each death, but only a `real` stop leaves a place to take.
fn may_begin(journal: Journal, real: Journal, limits: Limits, position: Int) -> Bool {
  said = journal.messages[position]
  if said.kind == :stop { return false }
  if plain_log.last_words(journal.messages[..position]).get(said.host) is some(last) {
    if last.release == said.release { return false }
    if last.kind != :stop { return true }
  }

  may_take_a_place = real.messages.any(other => {
    other.kind == :stop
      and other.release != said.release
      and said.at - limits.window <= other.at <= said.at + limits.window
  })

  may_take_a_place or not plain_log.was_running(journal, limits, said.release, position)
}

test "a rollout begins with a host that brings a release, or takes another's place" (
  lines: List<samples.Line>,
) {
  script = samples.continued(each(samples.openings), lines)
  limits = each(samples.timeouts)
  journal = plain_log.as_if_stopped(script, limits.dead_after)
  real = journal_of(script)
  for account in analysis.analyze(real, limits).accounts {
    var has_cause = false
    for position, said in journal.messages {
      if said.at != account.rollout.began() or said.release != account.rollout.release { continue }
      if may_begin(journal, real, limits, position) { has_cause = true }
    }

    expect has_cause
  }
}

test "a release that first starts after the log's first window is rolled out, whatever follows" (
  lines: List<samples.Line>,
) {
  at = each(16, 60)
  script = samples.continued("0 x,y heartbeat v0; {at} z start v1", lines)
  expect beginnings(script, each(5m, 1h, 24h)).has("{at} v1")
}

// Each host starts once on its own release, and after that only reports or restarts.
fn growth(lines: [samples.Line], from_minute: Int) -> Text {
  var script = "", minutes = from_minute
  for line in lines {
    minutes += line.wait.minutes
    host = "{line.host}-{line.release}"
    kind = if script.contains(host) { line.kind } else { messages.Kind.start }
    script.add("; {minutes} {host} {kind} {line.release}")
    if kind == :stop { script.add("; {minutes + 1} {host} start {line.release}") }
  }

  script
}

test "a mixed fleet that grows as the log begins has no rollouts" (lines: List<samples.Line>) {
  late = each(0, 1, 5)
  script = "0 x heartbeat v1{growth(lines, 0)}; {late} y heartbeat v2; 5 z heartbeat v3"
  expect beginnings(script).is_empty()
  for minutes in 0..5 {
    expect beginnings(script, to: samples.minute(minutes)).is_empty()
  }
}

test "a mixed fleet that grows after a rollout has no more of them" (lines: List<samples.Line>) {
  // Each of these leaves v1, v2 and v3 running.
  script = "0 a,b,c,d heartbeat v1; " + each(
    "0 e heartbeat v3; 10 a,b start v2",
    "10 a,b start v2; 50 a start v3",
    "10 a,b,c start v2; 20 a start v1; 50 b start v3",
    "10 e start v2; 50 f start v3",
    "1 d stop v1; 10 a,b,c start v2; 20 a,b,c start v3; 50 d start v1; 50 f start v2",
  )

  silence = each(5m, 24h)
  expect beginnings(script, silence)[0] == "10 v2"
  expect beginnings(script + growth(lines, 50), silence) == beginnings(script, silence)
}

// README.md's rule for a pool. The rollout begins with the first host, whose release wasn't
// running.
test "growth can show that a host on a replaced release was the first of a pool" {
  script = "0 a,b start v1; 10 a,b start v2; 20 a,b start v3; 50 c start v1"
  expect beginnings(script, 24h) == ["10 v2", "20 v3"]
  expect beginnings("{script}; 90 d,e start v1", 24h) == ["10 v2", "20 v3", "50 v1"]
}
