import ./samples { minute }
import ./snapshot { Snapshot }

test "the timeline adds up, and agrees with a snapshot at any minute" (
  lines: List<samples.Line>,
  start: u8,
) {
  journal = samples.journal_of(samples.script_of(samples.timed(lines.first_items(20))))
  changes = history.replay(journal, 5m).changes
  all = mixes(journal, changes, minute(start), minute(Int(start) + 60))
  for mix in all {
    expect mix.releases.sum(share => share.count) + mix.unknown == mix.live
  }

  for minutes in Int(start)..=Int(start) + 60 {
    mix = all.last_where(each => each.at.moment() <= minute(minutes)) else panic("no first mix")
    expected = Snapshot.of(journal, changes, minute(minutes))
    expect mix.live == expected.live and mix.unknown == expected.unknown
    expect Map.of(mix.releases, share => (share.release, share.count))
      == Map.of(expected.releases, serving => (serving.release, serving.count))
  }
}
