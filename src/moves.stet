// Tells replacements apart from restarts, and from hosts that only join or leave.
import ./history { Change, State }
import ./limits { Limits }
import ./messages { Host, Release }
import ./pairing
import ./standbys { Standbys }
import ./survey { Survey }

pub type Kind =
  | restart(Release)
  | join(Release)
  | leave(Release)
  | replace(from: Release, to: Release)

// A replacement is dated `at` the start of the new release. It `began` earlier if the old one
// stopped first, and `ended` later if the old one stopped last.
pub data Move {
  at: Moment,
  began: Moment,
  ended: Moment,
  kind: Kind,
  is_familiar: Bool = false,     // A host joined, on a release that was sighted within the window.
  is_mid_restart: Bool = false,  // A host left, and is back on its release after time ends.
  is_turnover: Bool = false,     // It's a join or a leave, and another host made up for it.
  // For a join or a leave, the position of the change in which the host came up on the release.
  // There's none for a host that already had it when the log first heard from it.
  arrival: Int? = none,
}

pub spec fn Move.ends_by(self, end: Moment) -> Bool {
  @at <= end and @began <= end and @ended <= end
}

// For a replacement, when the host on the old release stopped or changed.
pub fn Move.old_host_went_at(self) -> Moment {
  if @began < @at { @began } else { @ended }
}

pub fn Move.arrived_after(self, other: Move) -> Bool {
  @arrival is some(own) and other.arrival is some(theirs) and own > theirs
}

// The latest time at which a message shows that some host had each release. This knows two things
// that headcounts don't: who was running before they first reported, and the order in one instant.
type Sightings { latest: Map<Release, Moment> }

// A host that was running before the log began is first heard from by a heartbeat or a stop. This
// says whether the change is such a first report, and came in time.
fn is_first_report(change: Change, by: Moment) -> Bool {
  change.before is none and not change.is_start and change.at <= by
}

// By this time, each host that was running before the log began has had time to report. So a first
// report up to now is no join, and a later one is.
fn all_heard_by(log_start: Moment, limits: Limits) -> Moment { log_start + limits.silence }

// A first report by this time also shows that its release was running before the report came. It's
// sooner if the window is, since a host that reports after that may only have had its start lost.
fn backdated_until(log_start: Moment, limits: Limits) -> Moment {
  log_start + min(limits.silence, limits.window)
}

// If the move is a join, it's familiar wherever a host that had yet to report was on its release,
// and said so within both the silence and the window of the log's start.
pub spec fn heeds_roll_call(
  move: Move,
  changes: [Change],
  log_start: Moment,
  limits: Limits,
) -> Bool {
  move.is_familiar or every change in changes {
    not (change.before is none
      and not change.is_start
      and change.at <= log_start + limits.silence
      and change.at <= log_start + limits.window
      and move.kind == :join(change.after.release())
      and move.at - change.at <= limits.window)
  }
}

spec fn Sightings.has_first_reports(self, changes: [Change], by: Moment) -> Bool {
  every change in changes {
    if is_first_report(change, by) {
      @latest.get(change.after.release()) is some(seen) and seen >= change.at
    }
  }
}

fn Sightings.of_first_reports(told: [Change], later: [Change], by: Moment) -> Sightings {
  claim result.has_first_reports(told, by) and result.has_first_reports(later, by)

  var sightings = Sightings { latest: Map() }
  for changes in [told, later] {
    for change in changes {
      if is_first_report(change, by) { sightings.add(change.after.release(), change.at) }
    }
  }

  sightings
}

fn Sightings.add(edit self, release: Release, at: Moment) {
  edit latest = @latest.get_or_insert(release, at)
  latest = max(latest, at)
}

fn Sightings.join(self, release: Release, at: Moment, arrival: Int, window: Duration) -> Move {
  is_familiar = @latest.get(release) is some(seen) and at - seen <= window
  Move { at, began: at, ended: at, kind: :join(release), is_familiar, arrival }
}

// What it means when a host that last ran `last` comes up on `release`. It `follows_on` if the host
// was still live, or had stopped within the window.
fn comeback(last: Release, release: Release, follows_on: Bool) -> Kind {
  // Coming back on the same release is a restart, however long it took.
  claim (result is :restart(_)) == (last == release)

  if last == release { return :restart(release) }
  if follows_on { :replace(last, release) } else { :join(release) }
}

// When a host went down. A stop has the position of its leave among the moves. Nobody chose a
// death, so that has no move.
data Outage { since: Moment, leave: Int? }

// The moves that each host makes by itself. A stop is a leave until the host's return explains it.
fn own_moves(told: [Change], later: [Change], log_start: Moment, limits: Limits) -> List<Move> {
  require limits.window > 0s
  claim every move in result { heeds_roll_call(move, told + later, log_start, limits) }
  claim every end: Moment {
    if history.ends_by(told, end) {
      every move in result { move.ends_by(end) }
    }
  }

  window = limits.window
  backdated = backdated_until(log_start, limits)
  var sightings = Sightings.of_first_reports(told, later, backdated), moves = List<Move?>()
  var arrivals = Map<Host, Int>(), outages = Map<Host, Outage>()
  for index, change in told {
    invariant sightings.has_first_reports(told, backdated)
      and sightings.has_first_reports(later, backdated)

    // Those sightings are there from the first change, so every join heeds them.
    invariant every entry in moves {
      if entry is some(move) { heeds_roll_call(move, told + later, log_start, limits) }
    }

    invariant every end: Moment {
      if history.ends_by(told, end) {
        every entry in moves {
          if entry is some(move) { move.ends_by(end) }
        } and every _, outage in outages { outage.since <= end }
      }
    }

    Change { at, host, .. } = change
    match (change.before, change.after) {
      (_, :silent(_)) => {}
      (_, :dead(_, _)) => outages[host] = Outage { since: at, leave: none }
      (_, :stopped(release)) => {
        outages[host] = Outage { since: at, leave: moves.size }
        arrival = arrivals.get(host)
        moves.push(Move { at, began: at, ended: at, kind: :leave(release), arrival })
      }
      (none, :running(release)) => if not is_first_report(change, all_heard_by(log_start, limits)) {
        arrivals[host] = index
        moves.push(sightings.join(release, at, index, window))
      }
      (some(:stopped(last) | :dead(last, _)), :running(release)) => {
        Outage { since, leave } = outages[host]
        is_quick = at - since <= window
        kind = comeback(last, release, follows_on: is_quick and leave is not none)
        if last != release or not is_quick { arrivals[host] = index }
        if kind is :join(_) {
          moves.push(sightings.join(release, at, index, window))
        } else {
          if leave is some(position) { moves[position] = none }
          moves.push(Move { at, began: since, ended: at, kind })
        }
      }
      (some(:running(last) | :silent(last)), :running(release)) => {
        kind = comeback(last, release, follows_on: true)
        if last != release { arrivals[host] = index }
        if last != release or change.is_start {
          moves.push(Move { at, began: at, ended: at, kind })
        }
      }
    }

    if change.after is :running(release) { sightings.add(release, at) }
  }

  for position in restarts_under_way(outages, later) {
    if edit moves[position] is some(leave) { leave.is_mid_restart = true }
  }

  moves.filter_map(move => move)
}

// The positions of the leaves whose hosts are next back on the same release, after time ends.
// `outages` has each host's last before then.
fn restarts_under_way(take outages: Map<Host, Outage>, later: [Change]) -> List<Int> {
  var positions = List<Int>()
  for change in later {
    outage = outages.swap_remove(change.host) else continue
    is_restart = change.before == State.stopped(change.after.release())
    if is_restart and outage.leave is some(position) { positions.push(position) }
  }

  positions
}

// Returns the moves in time order. The changes up to the end of time are `told`, and the survey is
// of those. The `later` ones make no move, but can show what was running already, and who is
// restarting.
pub fn find(
  told: [Change],
  later: [Change],
  survey: Survey,
  log_start: Moment,
  limits: Limits,
) -> List<Move> {
  claim every move in result { heeds_roll_call(move, told + later, log_start, limits) }
  claim every end: Moment {
    if history.ends_by(told, end) {
      every move in result { move.ends_by(end) }
    }
  }

  own = own_moves(told, later, log_start, limits)
  standbys = Standbys.of(own, survey, limits)
  pairing.pair_up(own, told, standbys, limits.window)
}
