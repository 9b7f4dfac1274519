import ./fleet { Fleet }
import ./samples { journal_of, minute }

test "headcounts and stays agree with the fleet's states" (lines: List<samples.Line>) {
  log = samples.timed(lines.first_items(20))
  changes = history.replay(journal_of(samples.script_of(log)), 5m).changes
  census = Census.of(changes)
  for at in log.flat_map(said => [minute(said.minutes - 1), minute(said.minutes)]) {
    states = Fleet.at(changes, at).states
    for release in census.records.keys() {
      count = census.count([release], at)
      expect count.running == states.count((_, state) => state == :running(release))
      expect count.silent == states.count((_, state) => state == :silent(release))

      stays = census.stays(release)
        .filter(stay => stay.from <= at and not (stay.until is some(until) and until <= at))
      expect stays.size == count.held()
      expect stays.all(stay => states[stay.host].release() == release)
    }
  }
}

test "the incumbent has the most hosts, or else ran last" {
  journal = journal_of("0 a start v1; 0 b,c start v2; 1 b,c stop v2; 2 a stop v1")
  census = Census.of(history.replay(journal, 5m).changes)
  names = [0, 1, 2, 3].map(minutes => {
    census.incumbent(minute(minutes)).map(release => copy journal.release_name(release)) else "none"
  })

  expect names == ["none", "v2", "v1", "v1"]
}
