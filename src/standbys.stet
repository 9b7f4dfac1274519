// Answers whether a stop is already explained by hosts that were standing by to take over, so that
// it isn't put down to a deploy that only follows them. A standby is a release whose hosts came up
// beside another's, and outgrew a trial. This comes before hosts are paired, which it guides.
import ./census { Census, just_before }
import ./leads { Arrival }
import ./limits { Limits }
import ./messages { Release }
import ./moves { Move }
import ./survey { Survey }
import ./tenures { Tenure, Tenures }

// For each release, the standbys that came up against it, from when each was larger than a trial.
pub type Standbys { census: read Census, against: Map<Release, Tenures> }

// Whether a stop on `from` is explained by a standby, and so not by a start on another release,
// `to`. Both have happened by `at`.
pub fn Standbys.explain_stop(self, from: Release, to: Release, at: Moment) -> Bool {
  standbys = @against.get(from) else return false
  standbys.around(at).any(standby => {
    standby.release != to
      and @census.count([standby.release], at).running > @census.count([from], at).running
  })
}

// A host came up on a release. It has a `last` release if it changed from that in place.
data Entry { at: Moment, last: Release? = none, is_familiar: Bool = false }

// The moves are each host's own.
pub fn Standbys.of(moves: [Move], survey: Survey, limits: Limits) -> Standbys {
  from survey

  var entries = Map<Release, List<Entry>>(), stops = Map<Release, List<Moment>>()
  for move in moves {
    Move { at, is_familiar, .. } = move
    match move.kind {
      :join(release) => entries.get_or_insert(release, []).push(Entry { at, is_familiar })
      :replace(last, release) => entries.get_or_insert(release, []).push(Entry { at, last })
      :leave(release) => stops.get_or_insert(release, []).push(at)
      :restart(release) => if at - move.began > limits.window {
        entries.get_or_insert(release, []).push(Entry { at })
      }
    }
  }

  Survey { census, tenures, winners } = survey
  var found = Map<Release, List<Tenure>>(), seen = Set<Release>()
  for tenure in tenures.all {
    Tenure { release, from, .. } = tenure
    is_return = seen.has(release)
    seen.add(release)
    all = entries.get(release) else continue
    later = all[all.partition_point(entry => entry.at < from)..]
    own = later[..later.partition_point(entry => tenure.lasts_to(entry.at))]

    // A release that was running when the log began came up against nothing.
    if not (own.first() is some(first) and first.at == from and not first.is_familiar) { continue }
    rivals = tenures.around(just_before(from)).map(rival => rival.release)
    against = census.commonest(rivals, from) else continue
    buildup = Buildup.of(release, against, own, stops.get_or_insert(against, []), limits.window)
    grown_at = buildup.outgrows_trial(census, limits) else continue

    // A few hosts on a release that the fleet had before are from a stale image.
    is_stale =
      is_return and not buildup.matches(census) and not winners.has(Arrival { release, at: from })
    if not is_stale {
      found.get_or_insert(against, []).push(Tenure { ..tenure, from: grown_at })
    }
  }

  Standbys {
    census,
    against: Map.of_pairs(found.map((release, each) => (release, Tenures.of(each)))),
  }
}

// When hosts joined on a release, and when those on the one that it came against gave way to it.
type Buildup { release: Release, against: Release, joins: List<Moment>, swaps: List<Moment> }

// Each host that joins takes the place of the first that's left of the `stops` within the window.
fn Buildup.of(
  release: Release,
  against: Release,
  entries: [Entry],
  stops: [Moment],
  window: Duration,
) -> Buildup {
  joins = entries.filter(entry => entry.last is none).map(entry => entry.at)
  var swaps = entries.filter(entry => entry.last == against).map(entry => entry.at), next = 0
  for at in joins {
    next = max(next, stops.partition_point(stop => stop < at - window))
    if stops.get(next) is some(stop) and stop <= at + window {
      swaps.push(max(at, stop))
      next += 1
    }
  }

  Buildup { release, against, joins, swaps: swaps.sorted() }
}

// When more than a trial's hosts first stood beside the old ones. It's none for a rolling update,
// which replaces at least twice as many as it ever has beside them.
fn Buildup.outgrows_trial(self, census: Census, limits: Limits) -> Moment? {
  var grown_at: Moment? = none, most_beside = 0
  for at in @joins {
    // Once it outnumbers them, more hosts are only growth.
    before = just_before(at)
    if census.count([@release], before).held() > census.count([@against], before).held() {
      continue
    }

    beside = census.count([@release], at).held() - @swaps.partition_point(swap => swap <= at)
    most_beside = max(most_beside, beside)
    is_large = not limits.is_trial_sized(beside, census.count([@release, @against], at).held())
    if is_large and grown_at is none { grown_at = at }
  }

  if most_beside * 2 > @swaps.size { grown_at } else { none }
}

// Whether it grew to as many hosts as the old release had.
fn Buildup.matches(self, census: Census) -> Bool {
  @joins.any(at => census.count([@release], at).held() >= census.count([@against], at).held())
}
