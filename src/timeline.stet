// The report on how the mix of releases changed over time.
import json { Json }
import time { Timestamp }
import unicode
import ./fleet { Fleet }
import ./history { Change }
import ./messages { Journal }

pub data Share { release: Text, count: Int }

// The mix from `at` until the next one. Releases are in the order in which the log first ran them.
pub type Mix {
  pub readonly at: Timestamp,
  pub readonly live: Int,
  pub readonly unknown: Int,
  pub readonly releases: List<Share>,
}
  // The counts by release plus unknown equal the live hosts.
  claim @releases.sum(share => share.count) + @unknown == @live

pub Mix is Json

fn Mix.of(journal: Journal, fleet: Fleet, at: Moment, ranks: Map<messages.Release, Int>) -> Mix {
  releases = fleet.counts.keys().sorted_by(release => ranks[release]).map(release => {
    Share { release: journal.release_name(release), count: fleet.counts[release] }
  })

  Mix { at: Timestamp.of(at), live: fleet.live, unknown: fleet.unknown, releases }
}

// The mix at `from`, and then each different one up to and including `to`.
pub fn mixes(journal: Journal, changes: [Change], from: Moment, to: Moment) -> List<Mix> {
  var ranks = Map<messages.Release, Int>()
  for position, change in changes { _ = ranks.get_or_insert(change.after.release(), position) }

  var fleet = Fleet.at(changes, from)
  var mixes: List<Mix> = [Mix.of(journal, fleet, from, ranks)]
  for together in changes.chunks_by(change => change.at) {
    at = together[0].at
    if not from < at <= to { continue }
    for change in together { fleet.set(change.host, change.after) }
    mix = Mix.of(journal, fleet, at, ranks)
    last = mixes[mixes.size - 1]
    if mix.unknown != last.unknown or mix.releases != last.releases { mixes.push(mix) }
  }

  mixes
}

pub fn describe(mixes: [Mix]) -> Text {
  var rows: List<List<Text>> = [["TIME", "LIVE", "UNKNOWN", "RELEASES"]]
  for mix in mixes {
    (live, unknown, shares) = mix.cells()
    rows.push(["{mix.at}", live, unknown, shares.join(", ")])
  }

  unicode.format_table(rows, [:left, :right, :right])
}

// The live hosts, the unknown ones, and each release with its count.
fn Mix.cells(self) -> (Text, Text, List<Text>) {
  // The numbers add up as they're written.
  claim result.2.sum(share => last_number(share)) + last_number(result.1) == last_number(result.0)

  prove every share in @releases { last_number("{share.release}: {share.count}") == share.count }
  ("{@live}", "{@unknown}", @releases.map(share => "{share.release}: {share.count}"))
}

spec fn last_number(text: [u8]) -> Int {
  parsed_int(text[(text.find_last_where(byte => byte == ' ') else -1) + 1..]) else 0
}
