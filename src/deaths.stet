// Picks out the presumed deaths, for the reports to show.
import time { Timestamp }
import ./history { State }
import ./messages { Host, Journal, Release }

pub data Death { host: Host, release: Release, last_report: Moment }

// Returns none unless the state is a dead host's.
pub fn Death.of(host: Host, state: State) -> Death? {
  :dead(release, last_report) = state else return none
  Death { host, release, last_report }
}

pub data DeadHost { host: Text, last_release: Text, last_report: Timestamp }

// Hosts are listed by name, and one host's deaths by time.
pub fn named(journal: Journal, deaths: [Death]) -> List<DeadHost> {
  deaths.sorted_by(death => (journal.host_name(death.host), death.last_report)).map(death => {
    DeadHost {
      host: journal.host_name(death.host),
      last_release: journal.release_name(death.release),
      last_report: Timestamp.of(death.last_report),
    }
  })
}
