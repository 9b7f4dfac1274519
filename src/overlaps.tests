// Plays deploys that overlap or are interrupted, and checks that each is told as it really went.
import ./analysis
import ./limits { Limits }
import ./outcomes { Verdict }
import ./samples { Swap, journal_of }
import ./stories { accounts_of }

// Each rollout's releases and outcome.
fn story(script: Str, limits: Limits = Limits { silence: 24h }) -> List<Text> {
  journal = journal_of(script)
  analysis.analyze(journal, limits).accounts.map(account => {
    replaced = account.rollout.replaces.map(release => journal.release_name(release)).join("+")
    "{replaced} to {journal.release_name(account.rollout.release)} {account.verdict.outcome}"
  })
}

// Hosts a, b and c have `old_release` by minute 100, and then a pool comes up on `pool`.
table Past  | script: Str                              | old_release: Str | pool: Str {
  steady    | ""                                       | "v1"             | "v2"
  tried     | "; 30 z start v2"                        | "v1"             | "v2"
  withdrawn | "; 30 z start v2; 60 z stop v2"          | "v1"             | "v2"
  one_ahead | "; 30 a,b,c start v2"                    | "v2"             | "v1"
  two_ahead | "; 30 a,b,c start v2; 60 a,b,c start v3" | "v3"             | "v1"
}

test "a deploy that follows a pool's takeover is told the same way, however soon it comes" {
  past = each(Past.all)
  taken_over = 100 + each(2, 10, 60)
  before = "0 a,b,c heartbeat v1{past.script}; 100 d,e,f start {past.pool}; "
    + "{taken_over} a,b,c stop {past.old_release}"
  (hosts, ending, outcome) = each(
    ("g", "g stop v9", "reversed"),
    ("g,h,i", "g,h,i stop v9", "reversed"),
    ("g,h,i,j", "d,e,f,z stop {past.pool}", "complete"),
  )

  wait = each(0, 1, 10, 15)
  told = story("{before}; {taken_over + wait} {hosts} start v9; 300 {ending}")
  expect told.last() == "{past.pool} to v9 {outcome}"

  // A rollout that takes over in the very instant that another would finish supersedes it. And a
  // pool that goes back two releases is no rollout if a larger one takes its lead within the
  // window.
  if outcome == "complete" and (wait == 0 or past == :two_ahead) { return }
  expect told == story("{before}; {taken_over + 60} {hosts} start v9; 300 {ending}")
}

data Handover { wait: samples.Wait, takes_over: Bool }

test "each of a series of pools is set against the one that was serving" (
  handovers: List<Handover>,
) {
  var script = "0 a0,b0,c0 heartbeat v0", minutes = 30, serving = 0, expected = List<Text>()
  for position, handover in handovers.first_items(6) {
    next = position + 1
    minutes += 1 + handover.wait.minutes
    script.add("; {minutes} a{next},b{next},c{next} start v{next}")
    minutes += 30
    loser = if handover.takes_over { serving } else { next }
    script.add("; {minutes} a{loser},b{loser},c{loser} stop v{loser}")
    expected.push(
      "v{serving} to v{next} {if handover.takes_over { "complete" } else { "reversed" }}"
    )

    // Within the window, the next pool would be a failed one's fix, and replace that too.
    if handover.takes_over { serving = next } else { minutes += 15 }
  }

  expect story(script) == expected
}

// The lines for a swap that begins at `minutes`, and the host that then has the new release.
fn swap(how: Swap, minutes: Int, host: Str, from: Str, to: Str) -> (Text, Text) {
  later = "{12 + minutes / 60}:{(minutes % 60).zero_pad(2)}:10"
  match how {
    :in_place => ("{minutes} {host} start {to}", host)
    :stop_first => ("{minutes} {host} stop {from}; {later} {host} start {to}", host)
    :new_host_first => ("{minutes} {host}-new start {to}; {later} {host} stop {from}", "{host}-new")
  }
}

test "a failed trial is reversed, whatever release its host began on" {
  // Each leaves a and b on v2, and no release with more hosts.
  (before, own) = each(
    ("0 a,b,d heartbeat v1; 10 a,b start v2", "v1"),
    ("0 a,b,c,d heartbeat v1; 10 a,b start v2", "v1"),
    ("0 a,b,d heartbeat v0; 10 a,b start v1; 30 a,b start v2", "v0"),
    ("0 a,b heartbeat v1; 10 a,b start v2; 50 d start v1", "v1"),
    ("0 a,b heartbeat v2; 0 d heartbeat v3", "v3"),
    ("0 a,b,c heartbeat v2; 0 d,e heartbeat v1; 0 f,g,h heartbeat v0", "v1"),
  )

  (trial, host) = swap(each(Swap.all), 100, "d", own, "v9")
  (back, _) = swap(each(Swap.all), 160, host, "v9", "v2")
  told = story("{before}; {trial}; {back}; 300 a,b start v9")
  expect told[told.size - 2].ends_with("to v9 reversed")
  expect told.count(each => each.contains("to v9")) == 2
  expect not told.any(each => each.ends_with("to v2 reversed"))
}

test "a rollback under a trial reverses both, however each is made" {
  // The trial's host is t, and a, b and c are on v2 beside it.
  trial = each("60 t start v3", "10 t start v1; 30 t start v2; 60 t start v3")
  var script = "0 a,b,c heartbeat v1; 30 a,b,c start v2; {trial}"
  if each(false, true) {
    script.add("; {each(90, 105)} d,e,f start v1; 110 a,b,c stop v2")
  } else {
    how = each(Swap.all)
    spacing = each(0, 1, 5)
    for position, host in ["a", "b", "c"] {
      script.add("; {swap(how, 110 + position * spacing, host, "v2", "v1").0}")
    }
  }

  // The trial's host follows the first of the others, or just stops. It may be down as they begin.
  at = each(111, 112, 120, 121, 200)
  ending = each(
    Swap.all.map(how => swap(how, at, "t", "v3", "v1").0) + [
      "{at} t stop v3",
      "99 t stop v3; 112 t start v1",
      "99 t stop v3; 112 t start v3; {at + 1} t start v1",
    ]
  )

  expect story("{script}; {ending}; 300 z start v1")
    == ["v1 to v2 reversed", "v2+v1 to v3 reversed"]
}

test "a canary is reversed when the pool beside it is withdrawn" {
  script = "0 a,b,c heartbeat v1; 30 d,e,f start v2; 60 t start v3; 100 d stop v2; "
    + "{each(100, 110, 130)} e,f stop v2; {each(100, 105, 200)} t stop v3"
  expect story(script) == ["v1 to v2 reversed", "v2+v1 to v3 reversed"]
}

// With new hosts, it does if the first start is paired with the trial's stop.
test "a rollback that begins with the trial's host is a rollout of its own" {
  back = each(
    "110 t start v1; 111 a,b start v1",
    "110 x start v1; 111 a stop v2; 111 y,z start v1; 112 t stop v3; 112 b stop v2",
    "100 x,y start v1; 111 t stop v3; 119 a,b stop v2",
  )

  expect story("0 a,b,t heartbeat v1; 30 a,b,t start v2; 60 t start v3; {back}")
    == ["v1 to v2 complete", "v2 to v3 superseded", "v3+v2 to v1 complete"]
}

// A host's last message comes this many minutes into a shutdown.
type Delay = Int where 0 <= it <= 15

test "an unfinished rollout is abandoned by a shutdown, in whatever order the hosts go" (
  delays: [Delay; 4],
) {
  updated = each(1, 2, 3)
  crashes = each(false, true)
  var script = "0 h0,h1,h2,h3 heartbeat v1; 999 h0 stop v0", gone = 0
  for host, delay in delays {
    if host < updated { script.add("; 30 h{host} start v2") }
    release = if host < updated { "v2" } else { "v1" }
    script.add("; {90 + delay} h{host} {if crashes { "heartbeat" } else { "stop" }} {release}")
    if host < updated {
      gone = max(gone, 90 + delay + if crashes { 200 } else { 0 })
    }
  }

  limits = Limits { silence: each(100m, 199m), dead_after: 200m }
  verdicts = accounts_of(script, limits).map(account => account.verdict)
  expect verdicts == [Verdict { outcome: :abandoned, since: samples.minute(gone) }]
}

test "a trial that the next rollout sweeps away is superseded, whatever becomes of that one" {
  how = each(Swap.all)
  spacing = each(0, 1, 5)
  var script = "0 a,b,c,d,e heartbeat v1; 20 a,b start v2; 60 c start v3", back = ""
  for position, (host, release) in [
    ("d", "v1"),
    ("a", "v2"),
    ("c", "v3"),
    ("e", "v1"),
    ("b", "v2"),
  ] {
    (lines, successor) = swap(how, 120 + position * spacing, host, release, "v4")
    script.add("; {lines}")
    back.add("; 200 {successor} start v2")
  }

  [kept, reversed] = ["", back].map(ending => accounts_of(script + ending)[1].verdict)
    else panic("two logs were read")

  expect kept == Verdict { outcome: :superseded, since: samples.minute(120) }
  expect reversed == kept
}
