// Groups moves into rollouts.
import ./census { Census, just_before }
import ./gaps { Gaps }
import ./influx { Influx }
import ./leads { Arrival }
import ./messages { Release }
import ./moves { Move }
import ./rollouts { Action, Loss, Rollout, returns_are_real }
import ./survey { Survey }
import ./tenures { Tenures }

// The moves that were no part of a rollout.
pub data Routine { restarts: Int = 0, joined: Int = 0, left: Int = 0 }

fn Routine.add(edit self, move: Move) {
  match move.kind {
    :restart(_) => @restarts += 1
    :join(_) => @joined += 1
    :leave(_) => @left += 1
    // This is only no step if its stop is a restart's, and then the two hosts just came and went.
    :replace(_, _) => {
      @joined += 1
      @left += 1
    }
  }
}

// The rollouts are in the order in which they began.
pub data Grouped { rollouts: List<Rollout>, routine: Routine }

// What a move turned out to be.
type Role = step | routine

type Grouping {
  window: Duration,
  winners: Set<Arrival>,  // Those that went on to lead the fleet, until their first host joins.
  influx: Influx,
  tenures: read Tenures,
  gaps: read Gaps,
  rollouts: List<Rollout> = [],
  latest: Map<Release, Int> = Map(),           // The position of the last rollout of each release.
  replacers: Map<Release, List<Int>> = Map(),  // For each replaced release, who it would close.
}
  claim every rollout in @rollouts { rollout.steps.size > 0 }
  claim returns_are_real(@rollouts)
  claim every _, position in @latest { position < @rollouts.size }
  claim every _, positions in @replacers {
    every position in positions { position < @rollouts.size }
  }

fn Grouping.new(moves: [Move], survey: Survey, gaps: Gaps, window: Duration) -> Grouping {
  Grouping {
    window,
    winners: survey.winners,
    influx: Influx.of(moves),
    tenures: survey.tenures,
    gaps,
  }
}

spec fn Grouping.ends_by(self, end: Moment) -> Bool {
  every rollout in @rollouts { rollout.ends_by(end) }
}

// The rollouts are the same, with the same steps and dates, whatever they replace.
spec fn Grouping.has_dates_of(self, other: Grouping) -> Bool {
  @rollouts.size == other.rollouts.size and every position, rollout in @rollouts {
    rollout.release == other.rollouts[position].release
      and identical(rollout.steps, other.rollouts[position].steps)
      and identical(rollout.brought_back, other.rollouts[position].brought_back)
      and rollout.winning_return_at == other.rollouts[position].winning_return_at
  }
}

fn Grouping.add(edit self, census: Census, move: Move) -> Role {
  // A restart neither begins a rollout nor changes one.
  claim if move.kind is :restart(_) { result == :routine and identical(self, old self) }

  // Nor does the stop of one that's still under way let growth pass for a rollout's beginning.
  claim if move.is_mid_restart
      and move.kind is :replace(_, to)
      and (move.is_familiar or census.held([to], just_before(move.at)) > 0) {
    @rollouts.size == old @rollouts.size
  }

  // Nor does a rollout begin when the fleet shrinks, or grows on a release that it already has.
  claim if move.kind is :leave(_) { @rollouts.size == old @rollouts.size }
  claim if move.kind is :join(_) and move.is_familiar { @rollouts.size == old @rollouts.size }
  claim if move.kind is :join(release) and census.was_recently_held(release, move.at, @window) {
    @rollouts.size == old @rollouts.size
  }

  claim every position, rollout in @rollouts {
    if (old @rollouts).get(position) is some(was) {
      rollout.release == was.release and rollout.steps.first() == was.steps.first()
    } else {
      rollout.is_begun_by(move, census)
    }
  }

  claim every end: Moment {
    if move.ends_by(end) and (old self).ends_by(end) { @ends_by(end) }
  }

  match move.kind {
    :restart(_) => :routine
    :join(release) => @add_join(census, move, release)
    :leave(release) => @add_leave(census, move, release)
    :replace(from, to) => @add_replacement(census, move, from, to)
  }
}

fn Grouping.add_leave(edit self, census: Census, move: Move, release: Release) -> Role {
  position = @open(release) else return :routine
  if move.is_turnover or not @stands_beside(census, position, move.at) { return :routine }
  @rollouts[position].record(move, :withdrawn)
  for to in @rollouts[position].replaces.filter(each => census.count([each], move.at).held() > 0) {
    @note_going_back(census, move, release, to)
  }

  :step
}

// A replacement goes back on a rollout, or else continues one, or else begins one.
fn Grouping.add_replacement(
  edit self,
  census: Census,
  move: Move,
  from: Release,
  to: Release,
) -> Role {
  if @reverted_by(from, to) is some(position) {
    @rollouts[position].record(move, :reverted)
    @note_going_back(census, move, from, to)
    return :step
  }

  if @continued_by(census, from, to, move.at) is some(position) {
    @rollouts[position].record(move, :replaced)
    @note_swap(position, move, from)
    return :step
  }

  // A restart never begins a rollout, so the start has to be one that would by itself.
  if move.is_mid_restart and not @is_newcomer(census, move, to) { return :routine }
  position = @begin(to, move, :replaced)
  @note_swap(position, move, from)
  @note_rivals(census, position, from, just_before(move.began))
  :step
}

// The rollout at `position` has replaced a host that was on `from`.
fn Grouping.note_swap(edit self, position: Int, move: Move, from: Release) {
  claim @has_dates_of(old self)

  @note_replaced(position, from)
  @note_loss(from, Loss { at: move.old_host_went_at(), rival: position })
  edit rollout = @rollouts[position]
  if not @influx.is_mostly_added(rollout.release, move.at, @window) { rollout.is_rolling = true }
}

// A rollout whose first host was on `from` is up against the rest of the fleet too, as it was `at`.
fn Grouping.note_rivals(edit self, census: Census, position: Int, from: Release, at: Moment) {
  claim @has_dates_of(old self)

  for release in @yet_to_displace(census, from, at) + @most_running(census, at) {
    if release != @rollouts[position].release { @note_replaced(position, release) }
  }
}

// The releases that this one's rollout replaced, and that have more running hosts than it at `at`.
// Whatever comes next is up against them too, as a trial's fix is against the rest of the fleet.
fn Grouping.yet_to_displace(self, census: Census, release: Release, at: Moment) -> List<Release> {
  position = @latest.get(release) else return []
  running = census.count([release], at).running
  @rollouts[position].replaces.filter(each => census.count([each], at).running > running)
}

// The releases with the most running hosts at `at`. A trial is up against them wherever it begins.
fn Grouping.most_running(self, census: Census, at: Moment) -> List<Release> {
  releases = @tenures.around(at).map(tenure => tenure.release)
  most = releases.map(release => census.count([release], at).running).max() else return []
  releases.filter(release => most > 0 and census.count([release], at).running == most)
}

// A host that replaces nobody is growth, unless it brings a new release to run beside the old, as a
// canary or the second half of a blue-green pair does.
fn Grouping.add_join(edit self, census: Census, move: Move, release: Release) -> Role {
  if @under_way(census, release, move.at) is some(position) {
    edit rollout = @rollouts[position]
    if move.is_turnover or not rollout.is_filling(census, move.at, @window) { return :routine }
    rollout.record(move, :added)
    return :step
  }

  if not @is_newcomer(census, move, release) { return :routine }
  _ = @winners.swap_remove(Arrival { release, at: move.at })
  incumbent = census.incumbent(move.at) else return :routine
  if incumbent == release { return :routine }
  if @reverted_by(from: incumbent, to: release) is some(reverted) {
    @rollouts[reverted].winning_return_at = move.at
    @note_going_back(census, move, incumbent, release)
    return :routine
  }

  position = @begin(release, move, :added)
  @note_replaced(position, incumbent)
  :step
}

// Whether a host that comes up brings a release that the fleet doesn't have.
fn Grouping.is_newcomer(self, census: Census, move: Move, release: Release) -> Bool {
  if census.was_recently_held(release, move.at, @window) or move.is_familiar { return false }

  // A new host on a release that was replaced is a straggler from a stale image, unless that
  // release goes on to lead the fleet.
  not @replacers.has(release) or @winners.has(Arrival { release, at: move.at })
}

// Whether the rollout isn't rolling, and a host that leaves gives way to the old ones. It
// doesn't if they're outnumbered, by this rollout's release or by a later one's.
fn Grouping.stands_beside(self, census: Census, position: Int, at: Moment) -> Bool {
  if @rollouts[position].is_rolling { return false }
  old_hosts = census.count(@rollouts[position].replaces, at)
  old_hosts.held() > 0 and @rollouts[position..].all(rival => {
    hosts = census.count([rival.release], just_before(at))
    hosts.running <= old_hosts.running and hosts.held() <= old_hosts.held()
  })
}

// The position of the release's rollout, until it closes.
fn Grouping.open(self, release: Release) -> Int? {
  position = try @latest.get(release)
  if @rollouts[position].closed_at() is none { position } else { none }
}

// The position of the rollout that a change from one release to the other goes back on. Going back
// just one release doesn't begin a rollout.
fn Grouping.reverted_by(self, from: Release, to: Release) -> Int? {
  position = try @open(from)
  if @rollouts[position].replaces.has(to) { position } else { none }
}

// The position of the rollout that a change from one release to the other is a step forward in.
fn Grouping.continued_by(self, census: Census, from: Release, to: Release, at: Moment) -> Int? {
  position = try @under_way(census, to, at)
  if @comes_after(from, position) { none } else { position }
}

// Whether later rollouts led from the release of the one at `position` to this release. Leaving it
// is then a way back, and no step of that rollout.
fn Grouping.comes_after(self, release: Release, position: Int) -> Bool {
  if @rollouts[position].replaces.has(release) { return false }
  var successors = Set.of([@rollouts[position].release])
  for later in @rollouts[position + 1..] {
    if later.replaces.any(each => successors.has(each)) { successors.add(later.release) }
  }

  successors.has(release)
}

// Once a release has been out of the fleet for a while, bringing it back is a new attempt.
fn Grouping.under_way(self, census: Census, release: Release, at: Moment) -> Int? {
  position = try @open(release)
  is_active = at - @rollouts[position].last_step().at <= @window
  if is_active or census.was_recently_held(release, at, @window) { position } else { none }
}

// Begins a rollout with the move as its first step, and returns its position. That closes the
// release's last rollout, and any that replaced it.
fn Grouping.begin(edit self, release: Release, move: Move, action: Action) -> Int {
  var closed = @replacers.swap_remove(release) else []
  if @latest.get(release) is some(attempt) { closed.push(attempt) }
  position = @rollouts.size
  var rollout = Rollout { release, replaces: [], steps: [] }
  rollout.record(move, action)
  @rollouts.push(rollout)

  for earlier in closed {
    invariant @rollouts[position].release == release
      and @rollouts[position].steps.first()?.at == move.at
    invariant every end: Moment {
      if move.ends_by(end) and (old self).ends_by(end) { @ends_by(end) }
    }

    @rollouts[earlier].brought_back[release] = move.at
  }

  @latest[release] = position
  position
}

fn Grouping.note_replaced(edit self, position: Int, release: Release) {
  claim @has_dates_of(old self)

  if @rollouts[position].replaces.has(release) { return }
  @rollouts[position].replaces.push(release)
  @replacers.get_or_insert(release, []).push(position)
}

fn Grouping.note_loss(edit self, release: Release, loss: Loss) {
  claim @has_dates_of(old self)

  edit rollout = @rollouts[@latest.get(release) else return]
  if rollout.closed_at() is some(closed_at) and closed_at <= loss.at { return }
  if not (rollout.last_loss is some(last) and last.at > loss.at) { rollout.last_loss = loss }
}

// When hosts go back from one release to another, a rollout that's still going on against the first
// is up against the second too. Otherwise it would look finished once they had all gone.
fn Grouping.note_going_back(edit self, census: Census, move: Move, from: Release, to: Release) {
  claim @has_dates_of(old self)

  if not @replacers.has(from) { return }

  // A rollout counts if it was going on at either end of the swap. Just before the swap catches one
  // whose last host has gone since, even in this instant, and the start catches one that has begun.
  for at in [just_before(move.began), move.at] {
    for position in @going_on_against(census, from, at) {
      if @rollouts[position].release != to { @note_replaced(position, to) }
    }
  }
}

// The positions of the rollouts that replace the release, and haven't ended by `at`. One has if its
// own release has no hosts, or if this one has left the fleet since its last step.
fn Grouping.going_on_against(self, census: Census, release: Release, at: Moment) -> List<Int> {
  present = @tenures.around(at)
  replaced = present.first_where(tenure => tenure.release == release) else return []
  present.filter_map(tenure => @open(tenure.release)).filter(position => {
    rollout = @rollouts[position]
    rollout.replaces.has(release)
      and replaced.from <= rollout.last_step().at
      and (census.count([rollout.release], at).held() > 0
        or not @gaps.around(rollout.release, at).is_empty())
  })
}

// Each move is either a step of one rollout, or routine.
pub fn group(moves: [Move], survey: Survey, gaps: Gaps, window: Duration) -> Grouped {
  claim returns_are_real(result.rollouts)
  claim every rollout in result.rollouts {
    any move in moves { rollout.is_begun_by(move, survey.census) }
  }

  claim every end: Moment {
    if moves.all(move => move.ends_by(end)) {
      every rollout in result.rollouts { rollout.ends_by(end) }
    }
  }

  var grouping = Grouping.new(moves, survey, gaps, window), routine = Routine {}
  for move in moves {
    if grouping.add(survey.census, move) == :routine { routine.add(move) }
  }

  Grouped { rollouts: grouping.rollouts, routine }
}
