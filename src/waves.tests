import ./analysis
import ./fleet { Fleet }
import ./history
import ./messages { Release }
import ./moves
import ./samples { journal_of, minute, minutes_of }

// Hosts a to f are on v1 when the log begins.
fn waves_of(script: Str, limits: Limits = Limits {}) -> List<Text> {
  journal = journal_of("0 a,b,c,d,e,f start v1; {script}")
  changes = history.replay(journal, 24h).changes
  census = Census.of(changes)
  rollout = rollouts.group(changes, moves.find(changes, minute(5), 15m), census, 15m)[0]
  course = Course.of(rollout, census, journal.last_at(), 15m)
  find(rollout, course, census, journal.last_at(), limits).map(wave => {
    var text = "{minutes_of(wave.began)}-{minutes_of(wave.ended)} {wave.on_new}/{wave.on_old}"
    if not wave.is_forward { text.add(" back") }
    if wave.is_trial { text.add(" trial") }
    if wave.pause is some(pause) { text.add(" pause {pause / 1m}") }
    text
  })
}

test "a lull ends a wave, and a long one is a pause" {
  expect waves_of("10 a start v2; 14 b start v2; 19 c start v2; 48 d start v2; 78 e,f start v2")
    == ["10-14 2/4", "19-19 3/3", "48-48 4/2 pause 30", "78-78 6/0"]
}

test "the time that hosts take to swap isn't a lull" {
  expect waves_of("10 a stop v1; 18 a start v2; 19 g start v2; 27 b stop v1") == ["10-27 2/4"]
}

test "a small first wave is a trial" {
  expect waves_of("10 a start v2; 20 b start v2") == ["10-10 1/5 trial", "20-20 2/4"]
  expect waves_of("10 a,b,c start v2; 20 d start v2", Limits { trial: 50 })[0] == "10-10 3/3 trial"
  expect waves_of("10 a,b,c start v2; 20 d start v2", Limits { trial: 49 })[0] == "10-10 3/3"
}

test "a wave isn't a trial until it's over, or if no old host is left" {
  expect waves_of("10 a start v2; 14 a heartbeat v2") == ["10-10 1/5"]
  expect waves_of("10 a start v2; 15 a heartbeat v2") == ["10-10 1/5 trial"]
  expect waves_of("1 b,c,d,e,f stop v1; 30 a start v2; 60 a heartbeat v2") == ["30-30 1/0"]
}

test "a change of direction begins a wave" {
  expect waves_of("10 a start v2; 11 a start v1") == ["10-10 1/5 trial", "11-11 0/6 back"]
}

test "a finished rollout doesn't pause before its rollback" {
  expect waves_of("10 a,b,c,d,e,f start v2; 600 a start v1") == ["10-10 6/0", "600-600 5/1 back"]
}

test "the old release has to be gone for longer than the window at one stretch" {
  script = "1 c,d,e,f stop v1; 20 g,h start v2; 60 a,b stop v1"
  expect waves_of("{script}; 76 a,b start v1; 200 g,h stop v2")[0] == "20-20 2/2"
  expect waves_of("{script}; 70 a start v1; 71 a stop v1; 81 a,b start v1; 200 g,h stop v2")[0]
    == "20-20 2/2 pause 180"
}

test "only the part of that stretch that's in the lull counts" {
  script = "1 a,b,c,d,e,f stop v1; 60 g start v2"
  expect waves_of("{script}; 75 a start v1; 200 g stop v2")[0] == "60-60 1/0 pause 140"
  expect waves_of("{script}; 76 a start v1; 200 g stop v2")[0] == "60-60 1/0"
}

fn is_held(fleet: Fleet, releases: [Release]) -> Bool {
  fleet.states.any((_, state) => state.is_live() and releases.has(state.release()))
}

// A slow model of the rule, which walks through the lull a minute at a time.
fn is_pause(changes: [history.Change], rollout: Rollout, from: Int, to: Int) -> Bool {
  if to - from < 30 { return false }
  var minutes_gone = 0
  for minutes in from..to {
    fleet = Fleet.at(changes, minute(minutes))
    has_old = is_held(fleet, rollout.replaces)
    if minutes == from + 29 and not (has_old and is_held(fleet, [rollout.release])) { return false }
    old_came_up = changes.any(change => {
      change.at == minute(minutes)
        and change.after is :running(release)
        and rollout.replaces.has(release)
    })

    if old_came_up { minutes_gone = 0 }
    if not has_old { minutes_gone += 1 }
    if minutes_gone > 15 { return false }
  }

  true
}

fn expect_true_pauses(script: Str, silence: Duration) {
  journal = journal_of(script)
  changes = history.replay(journal, silence).changes
  for account in analysis.analyze(journal, Limits { silence }).accounts {
    for position, wave in account.waves {
      next = account.waves.get(position + 1) else break
      paused = is_pause(changes, account.rollout, minutes_of(wave.ended), minutes_of(next.began))
      expect wave.pause == if paused { next.began - wave.ended } else { none }
    }
  }
}

test "a lull is a pause just when the rollout was unfinished" (lines: List<samples.Line>) {
  expect_true_pauses(samples.script_of(samples.timed(lines.first_items(20))), each(5m, 24h))
}

// Random lines seldom finish a rollout and bring the old release back. Here a pool on v2 comes up,
// hosts on v1 come and go, and then the pool is withdrawn.
test "a lull is a pause just when the rollout was unfinished, whatever the old hosts do" (
  lines: List<samples.Line>,
) {
  var script = "0 a start v1; 0 e start v1; 1 e stop v1; 20 f start v2", minutes = 40
  for line in lines.first_items(10) {
    minutes += line.wait.minutes
    host = if line.host == :d { "e" } else { "a" }
    script.add("; {minutes} {host} {line.kind} v1")
  }

  old_host = each("a", "g")
  script.add("; {minutes + 20} {old_host} start v1; {minutes + 40} f stop v2")
  expect_true_pauses(script, each(5m, 24h))
}
