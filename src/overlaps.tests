// Plays deploys that overlap, and checks that each is told as it really went.
import server/scenarios
import ./analysis
import ./limits { Limits }
import ./main { lines_of, with_tool }
import ./outcomes { Verdict }
import ./samples { Swap, journal_of }
import ./stories { accounts_of }

// Each rollout's releases and outcome.
fn story(script: Str, limits: Limits = Limits { silence: 24h }) -> List<Text> {
  journal = journal_of(script)
  analysis.analyze(journal, limits).accounts.map(account => {
    replaced = account.rollout.replaces.map(release => journal.release_name(release)).join("+")
    "{replaced} to {journal.release_name(account.rollout.release)} {account.verdict.outcome}"
  })
}

test "a canary that comes soon after a pool took over is set against that pool" with scenarios {
  script = "09:00 a,b,c heartbeat v1; 10:00 d,e,f start v2; 11:00 a,b,c stop v1; "
    + "11:10 g start v3; 12:00 g stop v3; 13:00 d heartbeat v2"
  with_tool(() => {
    expect lines_of("rollouts --silence 1d", script) == [
      "2027-01-05T09:00:00Z to 2027-01-05T13:00:00Z: 12 messages from 7 hosts",
      "Outside rollouts: 0 restarts, 0 hosts joined, 3 hosts left",
      "",
      "Rollout 1: v1 -> v2, complete since 2027-01-05T11:00:00Z",
      "  wave 1  2027-01-05T10:00:00Z  0s  3 added  3 of 6 on v2",
      "  Old and new ran together for 1h0m0s",
      "",
      "Rollout 2: v2 -> v3, reversed since 2027-01-05T12:00:00Z",
      "  wave 1  2027-01-05T11:10:00Z     0s  1 added (trial)  1 of 4 on v3",
      "  pause   2027-01-05T11:10:00Z  50m0s",
      "  wave 2  2027-01-05T12:00:00Z     0s  1 withdrawn      0 of 3 on v3",
      "  Old and new ran together for 50m0s",
    ]
  })
}

test "a pool's rollback is shown, though a canary comes soon after it" with scenarios {
  script = "09:00 a,b heartbeat v1; 10:00 a,b start v2; 11:00 c,d start v1; 12:00 a,b stop v2; "
    + "12:10 e start v3; 13:00 e stop v3; 14:00 c heartbeat v1"
  with_tool(() => {
    expect lines_of("rollouts --silence 1d", script) == [
      "2027-01-05T09:00:00Z to 2027-01-05T14:00:00Z: 11 messages from 5 hosts",
      "Outside rollouts: 0 restarts, 2 hosts joined, 2 hosts left",
      "",
      "Rollout 1: v1 -> v2, reversed since 2027-01-05T12:00:00Z",
      "  wave 1  2027-01-05T10:00:00Z  0s  2 replaced  2 of 2 on v2",
      "  Old and new ran together for 1h0m0s",
      "",
      "Rollout 2: v1 -> v3, reversed since 2027-01-05T13:00:00Z",
      "  wave 1  2027-01-05T12:10:00Z     0s  1 added (trial)  1 of 3 on v3",
      "  pause   2027-01-05T12:10:00Z  50m0s",
      "  wave 2  2027-01-05T13:00:00Z     0s  1 withdrawn      0 of 2 on v3",
      "  Old and new ran together for 50m0s",
    ]
  })
}

// Hosts a, b and c have `old_release` by minute 100, and then a pool comes up on `pool`.
table Past  | script: Str                              | old_release: Str | pool: Str {
  steady    | ""                                       | "v1"             | "v2"
  tried     | "; 30 z start v2"                        | "v1"             | "v2"
  withdrawn | "; 30 z start v2; 60 z stop v2"          | "v1"             | "v2"
  one_ahead | "; 30 a,b,c start v2"                    | "v2"             | "v1"
  two_ahead | "; 30 a,b,c start v2; 60 a,b,c start v3" | "v3"             | "v1"
}

test "a deploy that follows a pool's takeover is told the same way, however soon it comes" {
  past = each(Past.all)
  taken_over = 100 + each(2, 10, 60)
  before = "0 a,b,c heartbeat v1{past.script}; 100 d,e,f start {past.pool}; "
    + "{taken_over} a,b,c stop {past.old_release}"
  (hosts, ending, outcome) = each(
    ("g", "g stop v9", "reversed"),
    ("g,h,i", "g,h,i stop v9", "reversed"),
    ("g,h,i,j", "d,e,f,z stop {past.pool}", "complete"),
  )

  wait = each(0, 1, 10, 15)
  told = story("{before}; {taken_over + wait} {hosts} start v9; 300 {ending}")
  expect told.last() == "{past.pool} to v9 {outcome}"

  // A rollout that takes over in the very instant that another would finish supersedes it. And a
  // pool that goes back two releases is no rollout if a larger one takes its lead within the
  // window.
  if outcome == "complete" and (wait == 0 or past == :two_ahead) { return }
  expect told == story("{before}; {taken_over + 60} {hosts} start v9; 300 {ending}")
}

data Handover { wait: samples.Wait, takes_over: Bool }

test "each of a series of pools is set against the one that was serving" (
  handovers: List<Handover>,
) {
  var script = "0 a0,b0,c0 heartbeat v0", minutes = 30, serving = 0, expected = List<Text>()
  for position, handover in handovers.first_items(6) {
    next = position + 1
    minutes += 1 + handover.wait.minutes
    script.add("; {minutes} a{next},b{next},c{next} start v{next}")
    minutes += 30
    loser = if handover.takes_over { serving } else { next }
    script.add("; {minutes} a{loser},b{loser},c{loser} stop v{loser}")
    expected.push(
      "v{serving} to v{next} {if handover.takes_over { "complete" } else { "reversed" }}"
    )

    // Within the window, the next pool would be a failed one's fix, and replace that too.
    if handover.takes_over { serving = next } else { minutes += 15 }
  }

  expect story(script) == expected
}

// The lines for a swap that begins at `minutes`, and the host that then has the new release.
fn swap(how: Swap, minutes: Int, host: Str, from: Str, to: Str) -> (Text, Text) {
  later = "{12 + minutes / 60}:{(minutes % 60).zero_pad(2)}:10"
  match how {
    :in_place => ("{minutes} {host} start {to}", host)
    :stop_first => ("{minutes} {host} stop {from}; {later} {host} start {to}", host)
    :new_host_first => ("{minutes} {host}-new start {to}; {later} {host} stop {from}", "{host}-new")
  }
}

test "a straggler's failed trial is reversed, and the rollout that it missed isn't" with scenarios {
  script = "09:00 a,b,c,d heartbeat v1; 10:00 a,b,c start v2; 11:00 d start v3; 12:00 d start v2; "
    + "14:00 a,b,c,d start v3"
  with_tool(() => {
    expect lines_of("rollouts --silence 1d", script) == [
      "2027-01-05T09:00:00Z to 2027-01-05T14:00:00Z: 13 messages from 4 hosts",
      "Outside rollouts: 0 restarts, 0 hosts joined, 0 hosts left",
      "",
      "Rollout 1: v1 -> v2, complete since 2027-01-05T11:00:00Z",
      "  wave 1  2027-01-05T10:00:00Z  0s  3 replaced  3 of 4 on v2",
      "  Old and new ran together for 1h0m0s",
      "",
      "Rollout 2: v1, v2 -> v3, reversed since 2027-01-05T12:00:00Z",
      "  wave 1  2027-01-05T11:00:00Z      0s  1 replaced (trial)  1 of 4 on v3",
      "  pause   2027-01-05T11:00:00Z  1h0m0s",
      "  wave 2  2027-01-05T12:00:00Z      0s  1 reverted          0 of 4 on v3",
      "  Old and new ran together for 1h0m0s",
      "",
      "Rollout 3: v2 -> v3, complete since 2027-01-05T14:00:00Z",
      "  wave 1  2027-01-05T14:00:00Z  0s  4 replaced  4 of 4 on v3",
      "  Old and new ran together for 0s",
    ]
  })
}

test "a failed trial is reversed, whatever release its host began on" {
  // Each leaves a and b on v2, and no release with more hosts.
  (before, own) = each(
    ("0 a,b,d heartbeat v1; 10 a,b start v2", "v1"),
    ("0 a,b,c,d heartbeat v1; 10 a,b start v2", "v1"),
    ("0 a,b,d heartbeat v0; 10 a,b start v1; 30 a,b start v2", "v0"),
    ("0 a,b heartbeat v1; 10 a,b start v2; 50 d start v1", "v1"),
    ("0 a,b heartbeat v2; 0 d heartbeat v3", "v3"),
    ("0 a,b,c heartbeat v2; 0 d,e heartbeat v1; 0 f,g,h heartbeat v0", "v1"),
  )

  (trial, host) = swap(each(Swap.all), 100, "d", own, "v9")
  (back, _) = swap(each(Swap.all), 160, host, "v9", "v2")
  told = story("{before}; {trial}; {back}; 300 a,b start v9")
  expect told[told.size - 2].ends_with("to v9 reversed")
  expect told.count(each => each.contains("to v9")) == 2
  expect not told.any(each => each.ends_with("to v2 reversed"))
}

test "a trial is reversed when the release under it is rolled back" with scenarios {
  script = "09:00 a,b,c,d heartbeat v1; 10:00 a,b,c,d start v2; 11:00 d start v3; "
    + "12:00 a,b,c start v1; 12:01 d start v1"
  with_tool(() => {
    expect lines_of("rollouts --silence 1d", script) == [
      "2027-01-05T09:00:00Z to 2027-01-05T12:01:00Z: 13 messages from 4 hosts",
      "Outside rollouts: 0 restarts, 0 hosts joined, 0 hosts left",
      "",
      "Rollout 1: v1 -> v2, reversed since 2027-01-05T12:00:00Z",
      "  wave 1  2027-01-05T10:00:00Z  0s  4 replaced  4 of 4 on v2",
      "  wave 2  2027-01-05T12:00:00Z  0s  3 reverted  0 of 3 on v2",
      "  Old and new ran together for 0s",
      "",
      "Rollout 2: v2, v1 -> v3, reversed since 2027-01-05T12:01:00Z",
      "  wave 1  2027-01-05T11:00:00Z      0s  1 replaced (trial)  1 of 4 on v3",
      "  pause   2027-01-05T11:00:00Z  1h1m0s",
      "  wave 2  2027-01-05T12:01:00Z      0s  1 reverted          0 of 4 on v3",
      "  Old and new ran together for 1h1m0s",
    ]
  })
}

test "a rollback under a trial reverses both, however each is made" {
  // The trial's host is t, and a, b and c are on v2 beside it.
  trial = each("60 t start v3", "10 t start v1; 30 t start v2; 60 t start v3")
  var script = "0 a,b,c heartbeat v1; 30 a,b,c start v2; {trial}"
  if each(false, true) {
    script.add("; {each(90, 105)} d,e,f start v1; 110 a,b,c stop v2")
  } else {
    how = each(Swap.all)
    spacing = each(0, 1, 5)
    for position, host in ["a", "b", "c"] {
      script.add("; {swap(how, 110 + position * spacing, host, "v2", "v1").0}")
    }
  }

  // The trial's host follows the first of the others, or just stops. It may be down as they begin.
  at = each(111, 112, 120, 121, 200)
  ending = each(
    Swap.all.map(how => swap(how, at, "t", "v3", "v1").0) + [
      "{at} t stop v3",
      "99 t stop v3; 112 t start v1",
      "99 t stop v3; 112 t start v3; {at + 1} t start v1",
    ]
  )

  expect story("{script}; {ending}; 300 z start v1")
    == ["v1 to v2 reversed", "v2+v1 to v3 reversed"]
}

test "a canary is reversed when the pool beside it is withdrawn" {
  script = "0 a,b,c heartbeat v1; 30 d,e,f start v2; 60 t start v3; 100 d stop v2; "
    + "{each(100, 110, 130)} e,f stop v2; {each(100, 105, 200)} t stop v3"
  expect story(script) == ["v1 to v2 reversed", "v2+v1 to v3 reversed"]
}

// With new hosts, it does if the first start is paired with the trial's stop.
test "a rollback that begins with the trial's host is a rollout of its own" {
  back = each(
    "110 t start v1; 111 a,b start v1",
    "110 x start v1; 111 a stop v2; 111 y,z start v1; 112 t stop v3; 112 b stop v2",
    "100 x,y start v1; 111 t stop v3; 119 a,b stop v2",
  )

  expect story("0 a,b,t heartbeat v1; 30 a,b,t start v2; 60 t start v3; {back}")
    == ["v1 to v2 complete", "v2 to v3 superseded", "v3+v2 to v1 complete"]
}

test "a trial is superseded by the rollout that replaced its host, though that was reversed"
    with scenarios {
  script = "09:00 a,b,c,d,e heartbeat v1; 10:00 a,b start v2; 11:00 c start v3; "
    + "12:00 c,a,b,d,e start v4; 13:00 a,b,c,d,e start v2"
  with_tool(() => {
    expect lines_of("rollouts --silence 1d", script) == [
      "2027-01-05T09:00:00Z to 2027-01-05T13:00:00Z: 18 messages from 5 hosts",
      "Outside rollouts: 0 restarts, 0 hosts joined, 0 hosts left",
      "",
      "Rollout 1: v1 -> v2, superseded since 2027-01-05T11:00:00Z",
      "  wave 1  2027-01-05T10:00:00Z  0s  2 replaced  2 of 5 on v2",
      "  Old and new ran together for 2h0m0s",
      "  Straggler: c stayed on v1 until 2027-01-05T11:00:00Z",
      "  Straggler: d stayed on v1 until 2027-01-05T12:00:00Z",
      "  Straggler: e stayed on v1 until 2027-01-05T12:00:00Z",
      "",
      "Rollout 2: v1 -> v3, superseded since 2027-01-05T12:00:00Z",
      "  wave 1  2027-01-05T11:00:00Z  0s  1 replaced (trial)  1 of 3 on v3",
      "  Old and new ran together for 1h0m0s",
      "",
      "Rollout 3: v3, v1, v2 -> v4, reversed since 2027-01-05T13:00:00Z",
      "  wave 1  2027-01-05T12:00:00Z  0s  5 replaced  5 of 5 on v4",
      "  wave 2  2027-01-05T13:00:00Z  0s  5 reverted  0 of 5 on v4",
      "  Old and new ran together for 0s",
    ]
  })
}

test "a trial that the next rollout sweeps away is superseded, whatever becomes of that one" {
  how = each(Swap.all)
  spacing = each(0, 1, 5)
  var script = "0 a,b,c,d,e heartbeat v1; 20 a,b start v2; 60 c start v3", back = ""
  for position, (host, release) in [
    ("d", "v1"),
    ("a", "v2"),
    ("c", "v3"),
    ("e", "v1"),
    ("b", "v2"),
  ] {
    (lines, successor) = swap(how, 120 + position * spacing, host, release, "v4")
    script.add("; {lines}")
    back.add("; 200 {successor} start v2")
  }

  [kept, reversed] = ["", back].map(ending => accounts_of(script + ending)[1].verdict)
    else panic("two logs were read")

  expect kept == Verdict { outcome: :superseded, since: samples.minute(120) }
  expect reversed == kept
}
