// Checks which pools are standbys, and so keep a stop from pairing with another deploy's start.
import server/scenarios
import ./main { lines_of, with_tool }
import ./moves { moves_in, moves_of }
import ./samples { journal_of }

// The replacements by v9, when hosts a, b and c are on v1 as the log begins.
fn swaps_for_v9(script: Str, limits: Limits = Limits { silence: 24h }) -> List<Text> {
  journal = journal_of("0 a,b,c heartbeat v1; {script}")
  moves_in(journal, limits).filter_map(move => {
    :replace(from, to) = move.kind else return none
    if journal.release_name(to) == "v9" { copy journal.release_name(from) } else { none }
  })
}

test "a pool explains a stop only if it has more running hosts once the start has come too" {
  pool = "30 d,e start v2"
  expect swaps_for_v9("{pool}; 60 a stop v1; 62 x start v9") == ["v1"]
  expect swaps_for_v9("{pool}; 60 a,b stop v1; 62 x start v9").is_empty()
  expect swaps_for_v9("{pool}; 60 x start v9; 62 a,b stop v1").is_empty()
  expect swaps_for_v9("{pool}; 60 a,b stop v1; 62 x start v9", Limits {}) == ["v1"]
}

test "a pool doesn't keep a host from being replaced in place" {
  expect swaps_for_v9("30 d,e,f start v2; 60 a,b,c stop v1; 62 a start v9") == ["v1"]
}

test "a stop and a start that a pool keeps apart can each have another partner" {
  expect swaps_for_v9("30 d,e,f start v2; 60 a,b,c stop v1; 61 x start v9; 70 d stop v2") == ["v2"]
  expect moves_of(
    "50 d,e start v2; 54 d,e heartbeat v2; 58 d,e heartbeat v2; 60 a,b stop v1; 61 x start v3"
  ) == ["50-60 v1 to v2", "50-60 v1 to v2", "61-61 join v3"]
}

test "a trial is no pool" {
  swap = "60 a,b,c stop v1; 62 x start v9"
  expect swaps_for_v9("30 d start v2; {swap}") == ["v1"]
  expect swaps_for_v9("30 d,e start v2; {swap}", Limits { silence: 24h, trial: 40 }) == ["v1"]
  expect swaps_for_v9("30 d,e start v2; {swap}", Limits { silence: 24h, trial: 39 }).is_empty()
  expect swaps_for_v9("30 d start v2; {swap}; 90 e,f start v2") == ["v1"]
}

test "nor is a rolling update, growth after one, or a release that ran as the log began" {
  before = each(
    "30 a,b start v2",
    "30 a,b start v2; 40 d,e,f start v2",
    "30 a,b stop v1; 31 d,e start v2",
    "30 d start v2; 31 a stop v1; 32 e start v2; 33 b stop v1",
    "0 p,q start v1; 30 d,e start v2; 31 a,b stop v1; 32 f,g start v2; 33 p,q stop v1",
    "1 d heartbeat v2; 30 e,f start v2",
    "1 d,e start v2; 2 f heartbeat v2",
  )

  expect swaps_for_v9("{before}; 60 c stop v1; 62 x start v9") == ["v1"]
}

test "hosts that bring a release back are a pool only if they match the fleet or take the lead" {
  before = "10 a,b,c start v2"
  recreate = "60 a,b,c stop v2; 62 x,y,z start v9"
  expect swaps_for_v9("{before}; 30 d,e start v1; {recreate}") == ["v2", "v2", "v2"]
  expect swaps_for_v9("{before}; 30 d,e,f start v1; {recreate}").is_empty()
  expect swaps_for_v9("{before}; 30 d,e start v1; 60 a,b,c stop v2; 62 x start v9").is_empty()
}

test "a host that's presumed dead is no part of a pool" {
  script = "30 d start v2; 60 e start v2; 80 e heartbeat v2; 81 a,b,c stop v1; 82 x start v9"
  expect swaps_for_v9(script, Limits {}).is_empty()
  expect swaps_for_v9(script, Limits { dead_after: 20m }) == ["v1"]
}

test "a pool can come up in stages, or on hosts that had stopped" {
  before = each(
    "20 d start v2; 40 a stop v1; 60 e start v2; 80 b stop v1; 100 f start v2",
    "20 d,e,f start v2; 40 d,e,f stop v2; 100 d,e,f start v2",
  )

  expect swaps_for_v9("{before}; 120 a,b,c stop v1; 122 x start v9").is_empty()
}

test "a pool counts though the old hosts stop within the window of it" with scenarios {
  script = "09:00 a,b,c heartbeat v1; 10:00 d,e,f start v2; 10:05 a,b,c stop v1; "
    + "10:06 g start v3; 12:00 g stop v3"
  with_tool(() => {
    expect lines_of("rollouts --silence 1d", script) == [
      "2027-01-05T09:00:00Z to 2027-01-05T12:00:00Z: 11 messages from 7 hosts",
      "Outside rollouts: 0 restarts, 0 hosts joined, 0 hosts left",
      "",
      "Rollout 1: v1 -> v2, complete since 2027-01-05T10:05:00Z",
      "  wave 1  2027-01-05T10:00:00Z  5m0s  3 replaced  3 of 3 on v2",
      "  Old and new ran together for 5m0s",
      "",
      "Rollout 2: v2 -> v3, reversed since 2027-01-05T12:00:00Z",
      "  wave 1  2027-01-05T10:06:00Z       0s  1 added (trial)  1 of 4 on v3",
      "  pause   2027-01-05T10:06:00Z  1h54m0s",
      "  wave 2  2027-01-05T12:00:00Z       0s  1 withdrawn      0 of 3 on v3",
      "  Old and new ran together for 1h54m0s",
    ]
  })
}
