// Checks when a rollout is superseded.
import ./analysis
import ./limits { Limits }
import ./plain_log
import ./samples { journal_of }
import ./stories { outcomes_of, stragglers_of }

test "a rollout is superseded when another takes over" {
  expect outcomes_of("10 a,b start v2; 60 c stop v1; 61 c start v3; 62 a,b start v3")
    == ["superseded 60", "complete 62"]
  expect outcomes_of("10 a start v2; 60 a start v3; 61 b,c start v3")
    == ["superseded 60", "complete 61"]
}

test "a takeover begins with its first stop, even if another host is replaced sooner" {
  expect outcomes_of("10 a,b start v2; 60 c stop v1; 62 a,b start v3; 65 c start v3")
    == ["superseded 60", "complete 65"]
}

test "a rollout isn't superseded before its own last step" {
  expect outcomes_of("10 a start v2; 12 a stop v2; 14 b start v2; 16 a start v3")[0]
    == "superseded 14"
}

test "a failed trial supersedes nothing" {
  expect outcomes_of("10 a,b start v2; 60 a start v3; 70 a start v2")
    == ["paused 10", "reversed 70"]
}

test "nor does a trial that fails by its host stopping" {
  script = "10 a,b start v2; 60 a start v3; 70 a stop v3"
  expect outcomes_of("{script}; 120 c heartbeat v1") == ["paused 10", "reversed 70"]
  expect outcomes_of("{script}; 120 c stop v1") == ["complete 120", "reversed 70"]
  expect stragglers_of("{script}; 120 c stop v1").is_empty()
}

test "a pool that gives way to the next isn't reversed, though it left a straggler" {
  script = "60 d,e,f start v2; 120 a,b stop v1; 180 g,h,i start v3; 240 d,e stop v2; 242 f stop v2"
  expect outcomes_of(script) == ["superseded 180", "complete 242"]
  expect stragglers_of(script) == ["c v1"]
}

// Each is a way for trials of later releases to go, while v2 has yet to reach c.
const trials: List<Text> = [
  "30 a start v4",
  "30 a start v4; 50 a start v2",
  "30 a start v4; 50 a stop v4",
  "30 x start v4; 50 x stop v4",
  "30 a start v4; 50 b start v5; 70 a stop v4; 90 b stop v5",
  "30 a,b start v4; 50 x start v2; 70 a,b stop v4",
]

test "a rollout is only superseded by one that wasn't reversed, or that took its last host" (
  lines: List<samples.Line>,
) {
  script = "0 a,b,c,e start v1; 10 a,b,e start v2; {each(trials)}"
  journal = journal_of(samples.continued(script, lines.first_items(6)))
  accounts = analysis.analyze(journal, Limits { silence: each(5m, 24h) }).accounts
  for account in accounts {
    // Bringing back a release closes a rollout, however that turns out.
    if account.verdict.outcome != :superseded or account.rollout.closed_at() is not none {
      continue
    }

    rivals = accounts.map(other => other.rollout)
    expect plain_log.last_hosts_takers(journal, rivals, account.rollout).size > 0
      or accounts.any(other => {
        other.verdict.outcome != :reversed
          and other.rollout.last_step().at > account.rollout.last_step().at
      })
  }
}
