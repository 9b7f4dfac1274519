// A rollout is one attempt to bring a release into the fleet. grouping.stet finds them.
import ./census { Census, just_before }
import ./messages { Release }
import ./moves { Move }

pub table Action | is_forward: Bool {
  replaced       | true   // A host on an old release gave way to one on the new.
  added          | true   // A host on the new release came up beside the old ones.
  reverted       | false  // A host on the new release gave way to one on an old release.
  withdrawn      | false  // A host that was beside the old ones went away.
}

// The times are those of the step's move.
pub data Step { at: Moment, began: Moment, ended: Moment, action: Action }

// A host went `at` this time, and the rollout at position `rival` replaced it.
pub data Loss { at: Moment, rival: Int }

pub data Rollout {
  release: Release,
  replaces: List<Release>,
  steps: List<Step>,         // In time order, and the first goes forward.
  is_rolling: Bool = false,  // It has replaced a host, at a time when most weren't being added.
  // For its own release and each that it replaces, when a later rollout of that first began. What
  // the release does from then on is that rollout's story.
  brought_back: Map<Release, Moment> = Map(),
  // When new hosts last came up on a replaced release, which then went on to lead the fleet. That
  // goes back on this rollout, but is no step of it.
  winning_return_at: Moment? = none,
  last_loss: Loss? = none,  // The last of its hosts that another rollout replaced.
}

pub fn Rollout.began(self) -> Moment { @steps[0].at }
pub fn Rollout.last_step(self) -> Step { @steps[@steps.size - 1] }

// A rollout is closed as soon as any of its releases is brought back.
pub fn Rollout.closed_at(self) -> Moment? { @brought_back.values().min() }

// The last moment that belongs to this rollout's story.
pub fn Rollout.last_moment(self, log_end: Moment) -> Moment {
  if @closed_at() is some(closed_at) { just_before(closed_at) } else { log_end }
}

// The last moment before a later rollout brought back this replaced release.
pub fn Rollout.last_moment_of(self, release: Release, log_end: Moment) -> Moment {
  if @brought_back.get(release) is some(at) { just_before(at) } else { log_end }
}

// When its release went, if its last step went back and left that no live host, for good. Another
// rollout may have begun by then, so this looks past any closing.
pub fn Rollout.emptied_by_step_back(self, census: Census, log_end: Moment) -> Moment? {
  claim if @ends_by(log_end) and result is some(at) { at <= log_end }

  if @last_step().action.is_forward { return none }
  back = try @steps.filter(step => not step.action.is_forward).max_by(step => step.ended)
  gone = try census.gone_since(@release, back.ended)
  retried_at = @brought_back.get(@release)
  last = if retried_at is some(at) and at >= gone { just_before(at) } else { log_end }
  if census.has_come_up(@release, gone + 1us, last) { none } else { gone }
}

pub spec fn Rollout.ends_by(self, end: Moment) -> Bool {
  every step in @steps { step.at <= end and step.began <= end and step.ended <= end }
    and every _, at in @brought_back { at <= end }
    and (@winning_return_at else end) <= end
}

pub fn Rollout.record(edit self, move: Move, action: Action) {
  @steps.push(Step { at: move.at, began: move.began, ended: move.ended, action })
}

// Whether one more host on the new release is part of the rollout. If the old hosts were all
// stopped beforehand, there's no size to fill up to, and hosts count for as long as they keep
// coming.
pub fn Rollout.is_filling(self, census: Census, at: Moment, window: Duration) -> Bool {
  if @is_rolling { return false }
  if census.count(@replaces, @began()).held() == 0 { return at - @last_step().at <= window }
  census.count(@replaces, at).held() > census.count([@release], just_before(at)).held()
}

// Whether one of the rollouts after `position` began to bring in the release at `at`.
pub spec fn begins_after(all: [Rollout], position: Int, release: Release, at: Moment) -> Bool {
  any later in 0..all.size {
    position < later and all[later].release == release and all[later].steps.first()?.at == at
  }
}

// A release only counts as brought back from the moment that a later rollout of it begins.
pub spec fn returns_are_real(all: [Rollout]) -> Bool {
  every position, rollout in all {
    every release: Release {
      if rollout.brought_back.get(release) is some(at) { begins_after(all, position, release, at) }
    }
  }
}

// A rollout begins with a replacement, or with a host on a release that wasn't running.
pub spec fn Rollout.is_begun_by(self, move: Move, census: Census) -> Bool {
  first = @steps.first() else return false
  first.at == move.at and match move.kind {
    :replace(_, to) => to == @release and first.action == :replaced
    :join(release) => release == @release
      and not move.is_familiar
      and census.held([release], just_before(move.at)) <= 0
    :restart(_) | :leave(_) => false
  }
}

// Whether `at` is the last moment before the rollout began, and it began without replacing a host.
pub spec fn Rollout.is_added_after(self, at: Moment) -> Bool {
  @steps.first() is some(first) and first.action != :replaced and at == first.at - 1us
}
