// Picks out the presumed deaths, for the reports to show.
import time { Timestamp }
import ./history { Change, State }
import ./messages { Host, Journal, Release }

pub data Death { host: Host, release: Release, last_report: Moment }

// Returns none unless the state is a dead host's.
pub fn Death.of(host: Host, state: State) -> Death? {
  :dead(release, last_report) = state else return none
  Death { host, release, last_report }
}

// Each release's deaths, with their times, in time order.
pub type Deaths { by_release: Map<Release, List<(Moment, Death)>> }

pub spec fn Deaths.ends_by(self, end: Moment) -> Bool {
  every _, dated in @by_release {
    every entry in dated { entry.1.last_report <= end }
  }
}

pub fn Deaths.of(changes: [Change]) -> Deaths {
  claim every end: Moment {
    if history.ends_by(changes, end) { result.ends_by(end) }
  }

  var by_release = Map<Release, List<(Moment, Death)>>()
  for change in changes {
    death = Death.of(change.host, change.after) else continue
    by_release.get_or_insert(death.release, []).push((change.at, death))
  }

  Deaths { by_release }
}

pub fn Deaths.count(self) -> Int { @by_release.map((_, dated) => dated.size).sum() }

// The deaths on any of these releases from `from` to `to`, including both.
pub fn Deaths.between(self, releases: [Release], from: Moment, to: Moment) -> List<Death> {
  claim every end: Moment {
    if @ends_by(end) {
      every death in result { death.last_report <= end }
    }
  }

  var found = List<Death>()
  for release in releases {
    dated = @by_release.get(release) else continue
    for (at, death) in dated[dated.partition_point(((at, _)) => at < from)..] {
      if at > to { break }
      found.push(death)
    }
  }

  found
}

pub data DeadHost { host: Text, last_release: Text, last_report: Timestamp }

// Hosts are listed by name, and one host's deaths by time.
pub fn named(journal: Journal, deaths: [Death]) -> List<DeadHost> {
  claim every dead in result {
    any death in deaths { dead.last_report == Timestamp.of(death.last_report) }
  }

  deaths.sorted_by(death => (journal.host_name(death.host), death.last_report)).map(death => {
    DeadHost {
      host: journal.host_name(death.host),
      last_release: journal.release_name(death.release),
      last_report: Timestamp.of(death.last_report),
    }
  })
}
