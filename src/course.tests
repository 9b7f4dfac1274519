import ./fleet { Fleet }
import ./history
import ./limits { Limits }
import ./messages
import ./plain_log
import ./samples { journal_of, minute, minutes_of }
import ./stories { accounts_of }

fn overlap_of(script: Str, silence: Duration) -> Overlap {
  accounts_of(script, Limits { silence })[0].overlap
}

test "time with only one side running isn't overlap" {
  script = "0 a,b start v1; 10 a start v2; 20 b start v2; 100 a start v1; 103 b start v1"
  expect overlap_of(script, 24h) == Overlap { known: 13m, possible: 13m }
  expect overlap_of("0 a start v1; 10 a stop v1; 11 a start v2; 20 a heartbeat v2", 24h)
    == Overlap { known: 0s, possible: 0s }
}

test "a silent host only makes overlap possible" {
  expect overlap_of("0 a,b start v1; 1 a start v2; 5 a heartbeat v2; 9 a heartbeat v2", 5m)
    == Overlap { known: 4m, possible: 8m }
}

test "old and new go on running together when one host goes back to either" {
  back = each("120 a start v1", "90 a start v4; 120 a start v2")
  script = "0 a,b,c start v1; 10 a,b start v2; 60 a start v3; {back}; 600 b heartbeat v2"
  expect overlap_of(script, 24h) == Overlap { known: 590m, possible: 590m }
}

// Once a rollout is closed, its two sides only count until they first part.
fn expect_true_overlap(script: Str) {
  journal = journal_of(script)
  dead_after = each(samples.dead_afters)
  as_if_stopped = history.replay(plain_log.as_if_stopped(script, dead_after), 5m).changes
  for account in accounts_of(script, Limits { silence: 5m, dead_after }) {
    rollout = account.rollout
    var expected = Overlap { known: 0s, possible: 0s }
    for minutes in minutes_of(rollout.began())..minutes_of(journal.last_at()) {
      fleet = Fleet.at(as_if_stopped, minute(minutes))
      reported = fleet.counts.keys()
      held = fleet.states.values().filter(state => state.is_live()).map(state => state.release())
      if has_both_sides(rollout, reported) { expected.known += 1m }
      if has_both_sides(rollout, held) {
        expected.possible += 1m
      } else if rollout.closed_at() is some(closed_at) and closed_at <= minute(minutes + 1) {
        break
      }
    }

    expect account.overlap == expected
  }
}

test "overlap agrees with a count of the minutes" (lines: List<samples.Line>) {
  expect_true_overlap(samples.script_of(samples.timed(lines.first_items(20))))
}

test "overlap agrees with a count of the minutes, whatever follows a rollout" (
  lines: List<samples.Line>,
) {
  expect_true_overlap(samples.continued(each(samples.openings), lines.first_items(8)))
}

fn has_both_sides(rollout: Rollout, releases: [messages.Release]) -> Bool {
  releases.has(rollout.release) and rollout.replaces.any(release => releases.has(release))
}
