import ./history
import ./moves
import ./samples { journal_of, minute, minutes_of }

// Hosts a to f are on v1 when the log begins.
fn waves_of(script: Str, limits: Limits = Limits {}) -> List<Text> {
  journal = journal_of("0 a,b,c,d,e,f start v1; {script}")
  changes = history.replay(journal, 24h).changes
  census = Census.of(changes)
  rollout = rollouts.group(changes, moves.find(changes, minute(5), 15m), census, 15m)[0]
  find(rollout, census, journal.last_at(), limits).map(wave => {
    var text = "{minutes_of(wave.began)}-{minutes_of(wave.ended)} {wave.on_new}/{wave.on_old}"
    if not wave.is_forward { text.add(" back") }
    if wave.is_trial { text.add(" trial") }
    if wave.pause is some(pause) { text.add(" pause {pause / 1m}") }
    text
  })
}

test "a lull ends a wave, and a long one is a pause" {
  expect waves_of("10 a start v2; 14 b start v2; 19 c start v2; 48 d start v2; 78 e,f start v2")
    == ["10-14 2/4", "19-19 3/3", "48-48 4/2 pause 30", "78-78 6/0"]
}

test "the time that hosts take to swap isn't a lull" {
  expect waves_of("10 a stop v1; 18 a start v2; 19 g start v2; 27 b stop v1") == ["10-27 2/4"]
}

test "a small first wave is a trial" {
  expect waves_of("10 a start v2; 20 b start v2") == ["10-10 1/5 trial", "20-20 2/4"]
  expect waves_of("10 a,b,c start v2; 20 d start v2", Limits { trial: 50 })[0] == "10-10 3/3 trial"
  expect waves_of("10 a,b,c start v2; 20 d start v2", Limits { trial: 49 })[0] == "10-10 3/3"
}

test "a wave isn't a trial until it's over, or if no old host is left" {
  expect waves_of("10 a start v2; 14 a heartbeat v2") == ["10-10 1/5"]
  expect waves_of("10 a start v2; 15 a heartbeat v2") == ["10-10 1/5 trial"]
  expect waves_of("1 b,c,d,e,f stop v1; 30 a start v2; 60 a heartbeat v2") == ["30-30 1/0"]
}

test "a change of direction begins a wave" {
  expect waves_of("10 a start v2; 11 a start v1") == ["10-10 1/5 trial", "11-11 0/6 back"]
}

test "a finished rollout doesn't pause before its rollback" {
  expect waves_of("10 a,b,c,d,e,f start v2; 600 a start v1") == ["10-10 6/0", "600-600 5/1 back"]
}
