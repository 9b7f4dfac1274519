import server/scenarios
import ./analysis
import ./fleet { Fleet, is_held }
import ./history
import ./main { lines_of, with_tool }
import ./plain_log
import ./samples { journal_of, minute, minutes_of }
import ./stories { accounts_of, patient }

// Hosts a to f are on v1 when the log begins.
fn waves_of(script: Str, limits: Limits = patient) -> List<Text> {
  accounts_of("0 a,b,c,d,e,f start v1; {script}", limits)[0].waves.map(wave => {
    var text = "{minutes_of(wave.began)}-{minutes_of(wave.ended)} {wave.on_new}/{wave.on_old}"
    if not wave.is_forward { text.add(" back") }
    if wave.is_trial { text.add(" trial") }
    if wave.pause is some(pause) { text.add(" pause {pause / 1m}") }
    text
  })
}

test "a lull ends a wave, and a long one is a pause" {
  expect waves_of("10 a start v2; 14 b start v2; 19 c start v2; 48 d start v2; 78 e,f start v2")
    == ["10-14 2/4", "19-19 3/3", "48-48 4/2 pause 30", "78-78 6/0"]
}

test "the time that hosts take to swap isn't a lull" {
  expect waves_of("10 a stop v1; 18 a start v2; 19 g start v2; 27 b stop v1") == ["10-27 2/4"]
}

test "a small first wave is a trial" {
  expect waves_of("10 a start v2; 20 b start v2") == ["10-10 1/5 trial", "20-20 2/4"]
  expect waves_of("10 a,b,c start v2; 20 d start v2", Limits { ..patient, trial: 50 })[0]
    == "10-10 3/3 trial"
  expect waves_of("10 a,b,c start v2; 20 d start v2", Limits { ..patient, trial: 49 })[0]
    == "10-10 3/3"
}

test "a wave isn't a trial until it's over, or if no old host is left" {
  expect waves_of("10 a start v2; 14 a heartbeat v2") == ["10-10 1/5"]
  expect waves_of("10 a start v2; 15 a heartbeat v2") == ["10-10 1/5 trial"]
  expect waves_of("1 b,c,d,e,f stop v1; 30 a start v2; 60 a heartbeat v2") == ["30-30 1/0"]
}

test "a change of direction begins a wave" {
  expect waves_of("10 a start v2; 11 a start v1") == ["10-10 1/5 trial", "11-11 0/6 back"]
}

test "a finished rollout doesn't pause before its rollback" {
  expect waves_of("10 a,b,c,d,e,f start v2; 600 a start v1") == ["10-10 6/0", "600-600 5/1 back"]
}

test "the old release has to be gone for longer than the window at one stretch" {
  script = "1 c,d,e,f stop v1; 20 g,h start v2; 60 a,b stop v1"
  expect waves_of("{script}; 76 a,b start v1; 200 g,h stop v2")[0] == "20-20 2/2"
  expect waves_of("{script}; 70 a start v1; 71 a stop v1; 81 a,b start v1; 200 g,h stop v2")[0]
    == "20-20 2/2 pause 180"
}

test "only the part of that stretch that's in the lull counts" {
  script = "1 a,b,c,d,e,f stop v1; 60 g start v2"
  expect waves_of("{script}; 75 a start v1; 200 g stop v2")[0] == "60-60 1/0 pause 140"
  expect waves_of("{script}; 76 a start v1; 200 g stop v2")[0] == "60-60 1/0"
}

test "a pause is the same whenever either side's only host restarts, for up to the window" {
  script = "1 c,d,e,f stop v1; 20 a start v2; 140 b start v2"
  (host, release) = each(("a", "v2"), ("b", "v1"))
  stop = each(21..=60)
  restart = "{stop} {host} stop {release}; {stop + each(0, 1, 15)} {host} start {release}"
  expect waves_of("{script}; {restart}") == ["20-20 1/1 trial pause 120", "140-140 2/0"]
}

test "a host that's down for longer, or that doesn't restart, leaves its side empty" {
  back = each("56 a start v2", "55 g start v2", "55 a start v3")
  expect waves_of("20 a start v2; 40 a stop v2; {back}; 55 b start v2")[0] == "20-20 1/5 trial"
}

test "a slow swap joins the waves that it spans" {
  expect waves_of("10 a start v2; 11 b stop v1; 20 c start v2; 22 b start v2") == ["10-22 3/3"]
  expect waves_of("8 b stop v1; 10 a start v2; 20 c start v2; 22 b start v2") == ["8-22 3/3"]
}

test "a pause begins when the last of the waves before it ends" {
  expect waves_of("10 a,g start v2; 10 a start v1; 25 b stop v1; 60 c start v2")
    == ["10-25 1/5 pause 35", "10-10 1/6 back", "60-60 2/4"]
  expect waves_of("10 a,g start v2; 10 a start v1; 25 b stop v1; 54 c start v2")
    == ["10-25 1/5", "10-10 1/6 back", "54-54 2/4"]
}

test "a first wave that goes back is no trial" {
  expect waves_of("0 g heartbeat v2; 10 g stop v2; 11 a start v2; 12 g start v1")
    == ["10-12 1/6 back", "11-11 1/5"]
}

test "a slow step back comes before the quick step that overtook it" with scenarios {
  script = "09:00 a,b heartbeat v1; 09:10 c start v2; 11:15 c stop v2; 11:16 b start v2; "
    + "11:26 c start v1"
  with_tool(() => {
    expect lines_of("rollouts --silence 1d", script)[3..] == [
      "Rollout 1: v1 -> v2, partly reversed since 2027-01-05T11:26:00Z",
      "  wave 1  2027-01-05T09:10:00Z      0s  1 added (trial)  1 of 3 on v2",
      "  pause   2027-01-05T09:10:00Z  2h5m0s",
      "  wave 2  2027-01-05T11:15:00Z   11m0s  1 reverted       1 of 3 on v2",
      "  wave 3  2027-01-05T11:16:00Z      0s  1 replaced       1 of 2 on v2",
      "  Old and new ran together for 2h15m0s",
      "  Straggler: b still reports v2",
    ]
  })
}

test "a pause is printed after all the waves that came before it" with scenarios {
  script = "0 a,b,c start v1; 10 a,d start v2; 10 a start v1; 25 b stop v1; 60 a,c start v2"
  with_tool(() => {
    expect lines_of("rollouts --silence 1d", script)[4..8] == [
      "  wave 1  2027-01-05T12:10:00Z  15m0s  2 replaced  1 of 3 on v2",
      "  wave 2  2027-01-05T12:10:00Z     0s  1 reverted  1 of 4 on v2",
      "  pause   2027-01-05T12:25:00Z  35m0s",
      "  wave 3  2027-01-05T13:00:00Z     0s  2 replaced  3 of 3 on v2",
    ]
  })
}

test "a finished rollout doesn't pause before a new pool rolls it back" with scenarios {
  script = "09:00 a,b heartbeat v1; 10:00 c,d start v2; 11:00 a,b stop v1; 13:00 e,f start v1; "
    + "14:00 c,d stop v2"
  with_tool(() => {
    expect lines_of("rollouts --silence 1d", script) == [
      "2027-01-05T09:00:00Z to 2027-01-05T14:00:00Z: 10 messages from 6 hosts",
      "Outside rollouts: 0 restarts, 2 hosts joined, 2 hosts left",
      "",
      "Rollout 1: v1 -> v2, reversed since 2027-01-05T14:00:00Z",
      "  wave 1  2027-01-05T10:00:00Z  0s  2 added      2 of 4 on v2",
      "  wave 2  2027-01-05T14:00:00Z  0s  2 withdrawn  0 of 2 on v2",
      "  Old and new ran together for 2h0m0s",
    ]
  })
}

test "a finished rollout doesn't pause before its old hosts roll it back" with scenarios {
  script = "09:00 a,b heartbeat v1; 10:00 c,d start v2; 11:00 a,b stop v1; 13:00 a,b start v1; "
    + "14:00 c,d stop v2"
  with_tool(() => {
    expect lines_of("rollouts --silence 1d", script) == [
      "2027-01-05T09:00:00Z to 2027-01-05T14:00:00Z: 10 messages from 4 hosts",
      "Outside rollouts: 2 restarts, 0 hosts joined, 0 hosts left",
      "",
      "Rollout 1: v1 -> v2, reversed since 2027-01-05T14:00:00Z",
      "  wave 1  2027-01-05T10:00:00Z  0s  2 added      2 of 4 on v2",
      "  wave 2  2027-01-05T14:00:00Z  0s  2 withdrawn  0 of 2 on v2",
      "  Old and new ran together for 2h0m0s",
    ]
  })
}

test "an old release that's only away for the window leaves a pause a pause" with scenarios {
  script = "09:00 a heartbeat v1; 10:00 c start v2; 11:00 a stop v1; 11:15 a start v1; "
    + "12:00 c stop v2"
  with_tool(() => {
    expect lines_of("rollouts --silence 1d", script) == [
      "2027-01-05T09:00:00Z to 2027-01-05T12:00:00Z: 5 messages from 2 hosts",
      "Outside rollouts: 1 restart, 0 hosts joined, 0 hosts left",
      "",
      "Rollout 1: v1 -> v2, reversed since 2027-01-05T12:00:00Z",
      "  wave 1  2027-01-05T10:00:00Z      0s  1 added (trial)  1 of 2 on v2",
      "  pause   2027-01-05T10:00:00Z  2h0m0s",
      "  wave 2  2027-01-05T12:00:00Z      0s  1 withdrawn      0 of 1 on v2",
      "  Old and new ran together for 1h45m0s",
    ]
  })
}

test "a restart doesn't erase a pause" with scenarios {
  script = "09:00 a,b,c heartbeat v1; 10:00 a start v2; 10:29 a stop v2; 10:31 a start v2; "
    + "12:00 b,c start v2"
  with_tool(() => {
    expect lines_of("rollouts --silence 1d", script) == [
      "2027-01-05T09:00:00Z to 2027-01-05T12:00:00Z: 8 messages from 3 hosts",
      "Outside rollouts: 1 restart, 0 hosts joined, 0 hosts left",
      "",
      "Rollout 1: v1 -> v2, complete since 2027-01-05T12:00:00Z",
      "  wave 1  2027-01-05T10:00:00Z      0s  1 replaced (trial)  1 of 3 on v2",
      "  pause   2027-01-05T10:00:00Z  2h0m0s",
      "  wave 2  2027-01-05T12:00:00Z      0s  2 replaced          3 of 3 on v2",
      "  Old and new ran together for 1h58m0s",
    ]
  })
}

// The waves' times and sizes, made by taking the earliest step that's left until there are none.
fn plain_waves(steps: [Step], gap: Duration) -> List<Wave> {
  var left = copy steps, groups = List<List<Step>>()
  while left.find_min_by(step => step.began) is some(earliest) {
    step = left.remove(earliest)
    is_close = groups.last() is some(group) and group.any(other => {
      other.action.is_forward == step.action.is_forward and step.began < other.ended + gap
    })

    if is_close { groups[groups.size - 1].push(step) } else { groups.push([step]) }
  }

  groups.map(group => Wave {
    began: group[0].began,
    ended: group.map(step => step.ended).sorted()[group.size - 1],
    is_forward: group[0].action.is_forward,
    swapped: group.count(step => step.action is :replaced | :reverted),
    beside: group.count(step => step.action is :added | :withdrawn),
  })
}

// In the second, a swap can outlast a pause.
const wave_limits: List<Limits> = [
  Limits {},
  Limits { silence: 24h, window: 1h, wave_gap: 10m, pause: 10m, trial: 50 },
]

test "waves begin at each lull or turn, and a small first one is a trial" (
  lines: List<samples.Line>,
) {
  journal = journal_of(samples.continued(each(samples.openings), lines))
  chosen = each(wave_limits + [Limits { dead_after: 20m }])
  for account in analysis.analyze(journal, chosen).accounts {
    var expected = plain_waves(account.rollout.steps, chosen.wave_gap)
    for edit wave in expected {
      live = plain_log.live_at(journal, wave.ended, chosen.dead_after)
      wave.on_new = live.count(said => said.release == account.rollout.release)
      wave.on_old = live.count(said => account.rollout.replaces.has(said.release))
    }

    first = expected[0]
    most = max(1, (first.on_new + first.on_old) * chosen.trial / 100)
    is_small = first.swapped + first.beside <= most and first.on_new <= most
    is_over = expected.size > 1 or first.ended + chosen.wave_gap <= journal.last_at()
    expected[0].is_trial = first.is_forward and first.on_old > 0 and is_small and is_over
    expect account.waves.map(wave => Wave { ..wave, pause: none }) == expected
  }
}

test "after a trial, only a few hosts have its release" (lines: List<samples.Line>) {
  journal = journal_of(samples.continued(each(samples.openings), lines))
  chosen = each(wave_limits)
  for account in analysis.analyze(journal, chosen).accounts {
    for wave in account.waves.filter(each => each.is_trial) {
      live = plain_log.live_at(journal, wave.ended)
      reached = live.count(said => said.release == account.rollout.release)
      expect reached <= 1 or reached * 100 <= live.size * chosen.trial
    }
  }
}

test "waves come in time order, and none is under way during a pause" (lines: List<samples.Line>) {
  journal = journal_of(samples.continued(each(samples.openings), lines))
  for account in analysis.analyze(journal, each(wave_limits)).accounts {
    expect account.waves.map(wave => wave.began).is_sorted()
    for wave in account.waves {
      pause = wave.pause else continue
      expect account.waves.all(
        other => other.ended <= wave.ended or other.began >= wave.ended + pause
      )
    }
  }
}

// Whether a host on one of the releases is down, and comes back on it within 15 minutes of going.
fn is_restarting(changes: [history.Change], releases: [Release], at: Moment) -> Bool {
  Fleet.at(changes, at).states.any((host, state) => {
    own = changes.filter(change => change.host == host)
    went = own.last_where(change => change.at <= at) else panic("a state has a change")
    state is :stopped(release)
      and releases.has(release)
      and own.first_where(change => change.at > at) is some(back)
      and back.after == history.State.running(release)
      and back.at - went.at <= 15m
  })
}

// A slow model of the rule, which walks through the lull a minute at a time.
fn is_pause(changes: [history.Change], rollout: Rollout, from: Int, to: Int) -> Bool {
  if to - from < 30 { return false }
  var minutes_gone = 0
  for minutes in from..to {
    fleet = Fleet.at(changes, minute(minutes))
    has_old = is_held(fleet, rollout.replaces)
    if minutes == from + 29 {
      sides: List<List<Release>> = [rollout.replaces, [rollout.release]]
      has_both =
        sides.all(side => is_held(fleet, side) or is_restarting(changes, side, minute(minutes)))
      if not has_both { return false }
    }

    old_came_up = changes.any(change => {
      change.at == minute(minutes)
        and change.after is :running(release)
        and rollout.replaces.has(release)
    })

    if old_came_up { minutes_gone = 0 }
    if not has_old { minutes_gone += 1 }
    if minutes_gone > 15 { return false }
  }

  true
}

// When the next wave begins, if the one at `position` is the last to end before it.
fn lull_end(waves: [Wave], position: Int) -> Moment? {
  ended = waves[position].ended
  next = try waves.find_where(wave => wave.began > ended)
  if waves[..position].any(wave => wave.ended > ended) { return none }
  if waves[position + 1..next].any(wave => wave.ended >= ended) { return none }
  waves[next].began
}

fn expect_true_pauses(script: Str) {
  chosen = each(samples.timeouts)
  changes =
    history.replay(plain_log.as_if_stopped(script, chosen.dead_after), chosen.silence).changes
  for account in accounts_of(script, chosen) {
    for position, wave in account.waves {
      until = lull_end(account.waves, position) else wave.ended
      paused = is_pause(changes, account.rollout, minutes_of(wave.ended), minutes_of(until))
      expect wave.pause == if paused { until - wave.ended } else { none }
    }
  }
}

test "a lull is a pause just when the rollout was unfinished" (lines: List<samples.Line>) {
  expect_true_pauses(samples.script_of(samples.timed(lines.first_items(20))))
}

// Random lines seldom finish a rollout and bring the old release back. Here a pool on v2 comes up,
// hosts on v1 come and go, and then the pool is withdrawn.
test "a lull is a pause just when the rollout was unfinished, whatever the old hosts do" (
  lines: List<samples.Line>,
) {
  var script = "0 a start v1; 0 e start v1; 1 e stop v1; 20 f start v2", minutes = 40
  for line in lines.first_items(10) {
    minutes += line.wait.minutes
    host = if line.host == :d { "e" } else { "a" }
    script.add("; {minutes} {host} {line.kind} v1")
  }

  old_host = each("a", "g")
  script.add("; {minutes + 20} {old_host} start v1; {minutes + 40} f stop v2")
  expect_true_pauses(script)
}
