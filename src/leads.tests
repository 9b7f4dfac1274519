import ./fleet { Fleet }
import ./samples { journal_of, minute, minutes_of }

// Hosts a and b are on v1 when the log begins. Returns when v2 arrived and went on to win.
fn wins_of(script: Str, silence: Duration = 24h) -> List<Int> {
  journal = journal_of("0 a,b start v1; {script}")
  changes = history.replay(journal, silence).changes
  winning_arrivals(changes, Census.of(changes), 15m)
    .filter(arrival => journal.release_name(arrival.release) == "v2")
    .map(arrival => minutes_of(arrival.at))
}

test "a lead has to outlast the window, or last to the log's end" {
  expect wins_of("10 c,d,e start v2; 25 e stop v2").is_empty()
  expect wins_of("10 c,d,e start v2; 26 e stop v2") == [10]
  expect wins_of("10 c,d start v2; 90 e start v2") == [10]
}

test "short leads don't add up, and don't spoil a later one" {
  script = "10 c,d,e start v2; 20 e stop v2; 21 e start v2; 31 e stop v2"
  expect wins_of(script).is_empty()
  expect wins_of("{script}; 40 a stop v1") == [10]
}

test "a tie with any release is no lead" {
  expect wins_of("10 c,d start v2; 90 c heartbeat v2").is_empty()
  expect wins_of("10 c,d,e start v2; 10 f,g,h start v3; 90 a,b stop v1").is_empty()
}

test "a release that's gone for longer than the window has to arrive again" {
  expect wins_of("10 c start v2; 20 c stop v2; 36 d,e,f start v2") == [36]
  expect wins_of("10 c start v2; 20 c stop v2; {each(21, 35)} d,e,f start v2") == [10]
  expect wins_of("10 c start v2; 20 c stop v2; 20 d,e,f start v2") == [10]
}

test "silent hosts keep a release in the fleet, but don't count toward a lead" {
  expect wins_of("1 c start v2; 60 d start v2", 5m) == [1]
  expect wins_of("1 c,d,e start v2; 60 a heartbeat v1", 5m).is_empty()
}

test "the leader agrees with the fleet's counts" (lines: List<samples.Line>) {
  var ranking = Ranking {}, fleet = Fleet.new()
  for change in history.replay(journal_of(samples.script_of(samples.timed(lines))), 24h).changes {
    if change.before is some(:running(release)) { ranking.remove_host(release) }
    if change.after is :running(release) { ranking.add_host(release) }
    fleet.set(change.host, change.after)
    leader = fleet.counts.keys().first_where(release => {
      fleet.counts.all((other, count) => other == release or count < fleet.counts[release])
    })

    expect ranking.leader() == leader
  }
}
