import ./samples { HostName, ReleaseName, Said }

// Whether any live host is on one of these releases.
pub fn is_held(fleet: Fleet, releases: [Release]) -> Bool {
  fleet.states.any((_, state) => state.is_live() and releases.has(state.release()))
}

// The host's last message up to `minutes`, leaving out stops of a release that it isn't on.
fn last_word(log: [Said], host: HostName, minutes: Int) -> Said? {
  var last: Said? = none
  for said in log {
    if said.host != host or said.minutes > minutes { continue }
    if said.kind == :stop and last is some(earlier) and earlier.release != said.release { continue }
    last = said
  }

  last
}

test "the mix agrees with each host's last message, whenever it's asked" (
  lines: List<samples.Line>,
) {
  log = samples.timed(lines.first_items(30))
  journal = samples.journal_of(samples.script_of(log))
  changes = history.replay(journal, 5m).changes
  for minutes in log.flat_map(said => [said.minutes - 1, said.minutes, said.minutes + 5]) {
    if minutes > log[log.size - 1].minutes { continue }
    live = HostName.all
      .filter_map(host => last_word(log, host, minutes))
      .filter(said => said.kind != :stop)
    fresh = live.filter(said => minutes - said.minutes < 5)
    var expected = Map<Text, Int>(), counts = Map<Text, Int>()
    for said in fresh { expected.increment(said.release.name) }

    fleet = Fleet.at(changes, samples.minute(minutes))
    for release, count in fleet.counts { counts[journal.release_name(release)] = count }
    expect counts == expected
    expect fleet.live == live.size and fleet.unknown == live.size - fresh.size
  }
}
