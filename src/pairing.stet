// Pairs one host's stop with another's start, and decides what each pair means.
import ./history { Change }
import ./messages { Release }
import ./moves { Move }
import ./standbys { Standbys }

pub spec fn is_replacement_or_among(move: Move, own: [Move]) -> Bool {
  move.kind is :replace(_, _) or any was in own {
    was.kind == move.kind and was.at == move.at and was.is_familiar == move.is_familiar
  }
}

// Takes each host's own moves, and the changes that they came from. In the result, a join and a
// leave that make a replacement are one move, and those that are turnover are marked.
pub fn pair_up(
  take moves: List<Move>,
  changes: [Change],
  standbys: Standbys,
  window: Duration,
) -> List<Move> {
  // Pairing makes up no move but a replacement, and no date.
  claim every move in result { is_replacement_or_among(move, old moves) }
  claim every end: Moment {
    if (old moves).all(move => move.ends_by(end)) {
      every move in result { move.ends_by(end) }
    }
  }

  var paired = Set<Int>(), merged = Set<Int>()
  for reach in reaches(window) {
    invariant every end: Moment {
      if (old moves).all(move => move.ends_by(end)) {
        every move in moves { move.ends_by(end) }
      }
    }

    traffic = Traffic.of(moves)
    for pair in find_pairs(moves, paired, standbys, reach) {
      Pair { join, leave } = pair
      paired.extend([join, leave])
      match pair.meaning(moves, changes, traffic, window) {
        :coincidence => {}
        :turnover => {
          moves[join].is_turnover = true
          moves[leave].is_turnover = true
        }
        :replacement(move) => {
          moves[join] = move
          merged.add(leave)
        }
      }
    }
  }

  without(moves, merged)
}

// How far apart the halves of a pair may be, in each round. Close pairs go first, so that an
// autoscaler's earlier move can't steal half of a real swap. Each reach is four times the last, so
// a few rounds go from a swap of seconds to the whole window: by default 14s, 56s, 3m45s and 15m.
// The ratio is a judgment, but it decides which hosts pair, so another would change answers.
fn reaches(window: Duration) -> [Duration; 4] { [window / 64, window / 16, window / 4, window] }

fn without(moves: [Move], positions: Set<Int>) -> List<Move> {
  claim every move in result { moves.has(move) }

  var kept = List<Move>()
  for position, move in moves {
    if not positions.has(position) { kept.push(move) }
  }

  kept
}

// The positions among the moves of one host's join and another's leave.
data Pair { join: Int, leave: Int }

type Meaning = replacement(Move) | turnover | coincidence

fn Pair.meaning(
  self,
  moves: [Move],
  changes: [Change],
  traffic: Traffic,
  window: Duration,
) -> Meaning {
  (join, leave) = (moves[@join], moves[@leave])
  (:join(to), :leave(from)) = (join.kind, leave.kind) else panic("a pair is a join and a leave")
  if from == to {
    // Hosts that come and soon go again were tried and withdrawn, and nobody stood in for them.
    is_brief = leave.arrival is some(came) and leave.at - changes[came].at <= window
    return if is_brief and @join < @leave { :coincidence } else { :turnover }
  }

  // The pair is a coincidence if the old host wasn't there yet when the new one started, or if the
  // fleet was moving the other way in between.
  began = min(join.at, leave.at)
  ended = max(join.at, leave.at)
  if leave.arrived_after(join) { return :coincidence }
  if traffic.has_any(from: to, to: from, after: began, before: ended) { return :coincidence }
  :replacement(Move {
    at: join.at,
    began,
    ended,
    kind: :replace(from, to),
    is_familiar: join.is_familiar,
    is_mid_restart: leave.is_mid_restart,
  })
}

// The hosts that came and went within `reach` of each other, and aren't `paired` yet.
fn find_pairs(moves: [Move], paired: Set<Int>, standbys: Standbys, reach: Duration) -> List<Pair> {
  var joins = Waiting {}, leaves = Waiting {}, pairs = List<Pair>()
  for position, move in moves {
    if paired.has(position) { continue }
    at = move.at
    match move.kind {
      :join(to) => {
        partner =
          leaves.take_partner(moves, to, at - reach, from => standbys.explain_stop(from, to, at))
        if partner is some(leave) {
          pairs.push(Pair { join: position, leave })
        } else {
          joins.add(position, to)
        }
      }
      :leave(from) => {
        partner =
          joins.take_partner(moves, from, at - reach, to => standbys.explain_stop(from, to, at))
        if partner is some(join) {
          pairs.push(Pair { join, leave: position })
        } else {
          leaves.add(position, from)
        }
      }
      :restart(_) | :replace(_, _) => {}
    }
  }

  pairs
}

// For each release, the positions of joins, or of leaves, that have no partner yet, oldest first.
type Waiting { by_release: Map<Release, Deque<Int>> = Map() }

fn Waiting.add(edit self, position: Int, release: Release) {
  @by_release.get_or_insert(release, Deque()).push_back(position)
}

// A partner on the same release comes first, so that routine host turnover in a mixed fleet isn't
// taken for a rollout. Otherwise it's the oldest on a release that isn't barred.
fn Waiting.take_partner(
  edit self,
  moves: [Move],
  release: Release,
  since: Moment,
  is_barred: fn(Release) -> Bool,
) -> Int? {
  for _, edit queue in @by_release {
    while queue.first() is some(oldest) and moves[oldest].at < since { _ = queue.pop_front() }
  }

  @by_release.retain((_, queue) => not queue.is_empty())
  if edit @by_release.get(release) is some(own) { return own.pop_front() }
  allowed = @by_release.keys().filter(other => not is_barred(other))
  chosen = try allowed.min_by(other => @by_release[other][0])
  @by_release[chosen].pop_front()
}

// The times of the replacements so far, in order, for each (from, to).
type Traffic { times: Map<(Release, Release), List<Moment>> }

fn Traffic.of(moves: [Move]) -> Traffic {
  var times = Map<(Release, Release), List<Moment>>()
  for move in moves {
    if move.kind is :replace(from, to) { times.get_or_insert((from, to), []).push(move.at) }
  }

  Traffic { times }
}

fn Traffic.has_any(self, from: Release, to: Release, after: Moment, before: Moment) -> Bool {
  times = @times.get((from, to)) else return false
  times.get(times.partition_point(at => at <= after)) is some(next) and next < before
}
