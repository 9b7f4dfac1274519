// Checks the outcomes of a rollout that the log's end leaves hanging: on trial, in progress,
// paused, and old release back.
import server/scenarios
import ./analysis { Account }
import ./limits { Limits }
import ./main { lines_of, with_tool }
import ./messages { Journal }
import ./outcomes { Verdict }
import ./plain_log { had_old_hosts }
import ./samples { journal_of, minutes_of }
import ./stories { accounts_of, outcomes_of, stragglers_of }

test "a rollout that the log's end cuts short" {
  expect outcomes_of("10 a start v2; 60 b heartbeat v1") == ["on_trial 10"]
  expect outcomes_of("10 a,b start v2; 39 c heartbeat v1") == ["in_progress 10"]
  expect outcomes_of("10 a,b start v2; 40 c heartbeat v1") == ["paused 10"]
}

test "a rollout is moving until its slowest swap is over" {
  script = "10 d start v2; 12 a start v2; 24 b stop v1"
  expect outcomes_of("{script}; 53 c heartbeat v1") == ["in_progress 24"]
  expect outcomes_of("{script}; 54 c heartbeat v1") == ["paused 24"]
  expect outcomes_of("10 d start v2; 12 a,c start v2; 20 a start v3; 24 b stop v1")[0]
    == "complete 24"
}

test "a canary that moves to a new host is still on trial" {
  turnover = each("120 e start v2; 121 d stop v2", "120 d stop v2; 121 e start v2")
  script = "60 d start v2; {turnover}; 200 e heartbeat v2"
  expect outcomes_of(script) == ["on_trial 60"]
  expect stragglers_of(script).is_empty()
}

test "a rollout that's well along when the log begins isn't on trial" {
  script = "0 d,e,f,g heartbeat v2; 10 a start v2; 200 b heartbeat v1"
  expect outcomes_of(script) == ["paused 10"]
  expect stragglers_of(script) == ["b v1", "c v1"]
}

test "an old release is back from the end of the last time that it was gone for over the window" {
  script = "10 d,e start v2; 40 a,b,c stop v1"
  expect outcomes_of("{script}; 55 a start v1") == ["paused 10"]
  expect outcomes_of("{script}; 56 a start v1") == ["old_release_back 56"]
  expect outcomes_of("{script}; 56 a start v1; 60 a stop v1; 75 a start v1")
    == ["old_release_back 56"]
  expect outcomes_of("{script}; 56 a start v1; 60 a stop v1; 76 a start v1")
    == ["old_release_back 76"]
}

test "nor is a rollout on trial or in progress once its old release is back" {
  expect outcomes_of("10 d start v2; 40 a,b,c stop v1; 60 a start v1") == ["old_release_back 60"]
  expect stragglers_of("10 d start v2; 40 a,b,c stop v1; 60 a start v1") == ["a v1"]
  expect outcomes_of("10 a,b,c start v2; 26 d start v1") == ["old_release_back 26"]
}

test "only the time since the waves ended shows that a rollout had finished" {
  expect outcomes_of("10 a,b,c stop v1; 40 d,e start v2; 55 a start v1") == ["in_progress 40"]
}

test "a finished rollout isn't paused when its old release is back" with scenarios {
  script = "09:00 a,b heartbeat v1; 10:00 c,d start v2; 11:00 a,b stop v1; 13:00 e,f start v1; "
    + "13:20 c heartbeat v2"
  with_tool(() => {
    expect lines_of("rollouts --silence 1d", script) == [
      "2027-01-05T09:00:00Z to 2027-01-05T13:20:00Z: 9 messages from 6 hosts",
      "Outside rollouts: 0 restarts, 2 hosts joined, 2 hosts left",
      "",
      "Rollout 1: v1 -> v2, old release back since 2027-01-05T13:00:00Z",
      "  wave 1  2027-01-05T10:00:00Z  0s  2 added  2 of 4 on v2",
      "  Old and new ran together for 1h20m0s",
      "  Straggler: e still reports v1",
      "  Straggler: f still reports v1",
    ]
    expect lines_of("rollouts --silence 1d --json", script)[0]
      .contains(`"outcome":"old_release_back","outcome_since":"2027-01-05T13:00:00Z"`)
  })
}

test "a rollout that the log leaves hanging is dated from the end of its waves" (
  lines: List<samples.Line>,
) {
  slow_swap = "0 a,b,e start v1; 10 d start v2; 12 a start v2; 24 b stop v1"
  journal = journal_of(samples.continued(each(samples.openings + [slow_swap]), lines))
  limits = Limits { silence: each(5m, 24h) }
  for account in analysis.analyze(journal, limits).accounts {
    Verdict { outcome, since } = account.verdict
    if outcome is not :on_trial | :in_progress | :paused | :partly_reversed { continue }
    var ends = account.waves.map(wave => wave.ended)
    if outcome == :partly_reversed and account.rollout.last_step().action.is_forward {
      ends.push(
        account.rollout.winning_return_at else panic("only a pool goes back without a step")
      )
    }

    expect since == ends.max()
    if outcome is :in_progress | :paused {
      expect (outcome == :paused) == (journal.last_at() - since >= limits.pause)
    }
  }
}

// The last minute at which a replaced release was back, after more than `window` minutes without
// any since the waves ended. This walks through the log's own lines a minute at a time.
fn last_comeback(journal: Journal, account: Account, window: Int) -> Int? {
  waves_end = account.waves.map(wave => minutes_of(wave.ended)).sorted()[account.waves.size - 1]
  var last_seen = waves_end, comeback: Int? = none
  for minutes in waves_end + 1..=minutes_of(journal.last_at()) {
    if not had_old_hosts(journal, account.rollout, samples.minute(minutes)) { continue }
    was_away = not plain_log.live_at(journal, samples.minute(minutes) - 1us)
      .any(said => account.rollout.replaces.has(said.release))
    if was_away and minutes - last_seen > window { comeback = minutes }
    last_seen = minutes
  }

  comeback
}

fn expect_true_ending(script: Str) {
  window = each(15, 20)
  limits = Limits { ..each(samples.timeouts), window: 1m * window }
  journal = plain_log.as_if_stopped(script, limits.dead_after)
  for account in accounts_of(script, limits) {
    Verdict { outcome, since } = account.verdict
    is_back = outcome == :old_release_back
    if not is_back and outcome is not :on_trial | :in_progress | :paused { continue }
    expect last_comeback(journal, account, window) == if is_back { minutes_of(since) } else { none }
  }
}

test "a rollout that the log leaves hanging had finished just when its old release is back" (
  lines: List<samples.Line>,
) {
  expect_true_ending(samples.continued(each(samples.openings), lines.first_items(8)))
}

// Random lines seldom clear the old release and bring it back. Here only its hosts come and go.
test "a rollout had finished just when its old release is back, whatever the old hosts do" (
  lines: List<samples.Line>,
) {
  opening = each(
    "0 a start v1; 20 x start v2; 40 a stop v1",
    "0 a,b start v1; 20 x,y start v2; 40 a,b stop v1",
    "0 a,b start v1; 20 a,b start v2",
    "0 a,b start v1; 1 a,b stop v1; 30 x start v2; 40 y start v2",
  )

  on_v1 = lines.first_items(10).map(line => samples.Line { ..line, release: :v1 })
  expect_true_ending(samples.continued(opening, on_v1))
}
