// Decides how a rollout turned out.
import ./census { just_before }
import ./course { Phase }
import ./limits { Limits }
import ./rollouts { Step }

pub table Outcome  | title: Str {
  complete         | "complete"  // No live host is left on a replaced release.
  unconfirmed      | "unconfirmed"  // None reports one, but some went silent on one.
  reversed         | "reversed"  // The new release is gone, and the old carried on or came back.
  partly_reversed  | "partly reversed"  // A step or a pool went back, leaving hosts on the new one.
  superseded       | "superseded"  // Another rollout took over before this one finished.
  abandoned        | "abandoned"  // Both sides were shut down before it finished, or together.
  old_release_back | "old release back"  // It had finished, and a replaced release has hosts again.
  on_trial         | "on trial"  // The log ends after the trial.
  in_progress      | "in progress"  // The log ends soon after a step.
  paused           | "paused"  // The log ends in a pause.
}

pub data Verdict { outcome: Outcome, since: Moment }

pub data Evidence {
  phases: List<Phase>,
  last_step: Step,
  quiet_from: Moment,       // When every step was over. A slow swap can outlast the last step.
  takeover: Moment?,        // When another rollout took over, after the last step.
  pool_at: Moment? = none,  // When a pool came up on a replaced release, and went on to lead.
  undone_at: Moment?,       // When a last step back left the new release no live host, for good.
  is_only_trial: Bool,
  log_end: Moment,
}

pub spec fn Evidence.is_within_log(self) -> Bool {
  every phase in @phases { phase.at <= @log_end }
    and @last_step.at <= @log_end
    and @quiet_from <= @log_end
    and (@takeover else @log_end) <= @log_end
    and (@pool_at else @log_end) <= @log_end
    and (@undone_at else @log_end) <= @log_end
}

pub fn judge(evidence: Evidence, limits: Limits) -> Verdict {
  // A rollout isn't complete while any host reports a replaced release, or is silent on one.
  claim if result.outcome == :complete { course.is_clear_by(evidence.phases, result.since) }
  claim if evidence.is_within_log() { result.since <= evidence.log_end }

  if evidence.undone_at is some(since) { return Verdict { outcome: :reversed, since } }

  Evidence { phases, last_step, .. } = evidence
  went_back = not last_step.action.is_forward
  cleared =
    settled_from(phases, phase => phase.replaced.running == 0 and phase.replaced.silent == 0)
  if evidence.finished_at(cleared) is some(since) { return Verdict { outcome: :complete, since } }

  unreported = settled_from(phases, phase => phase.replaced.running == 0)
  if not went_back and evidence.finished_at(unreported) is some(since) {
    return Verdict { outcome: :unconfirmed, since }
  }

  if evidence.withdrawn_at() is some(since) {
    // If the whole fleet is shut down, one side stops first by chance, and that's not a reversal.
    was_unfinished = evidence.has_old_between(just_before(since), since)
    settled = if was_unfinished { since + limits.window } else { since }
    is_reversed = went_back or evidence.has_old_carried_on(settled)
    if is_reversed { return Verdict { outcome: :reversed, since } }
    if was_unfinished { return Verdict { outcome: :abandoned, since } }
  }

  since = evidence.quiet_from
  if went_back { return Verdict { outcome: :partly_reversed, since } }
  if evidence.pool_at is some(pool_at) and pool_at >= last_step.at and evidence.does_old_lead() {
    return Verdict { outcome: :partly_reversed, since: max(since, pool_at) }
  }

  if evidence.superseded() is some(verdict) { return verdict }
  if course.finished_until(phases, since, evidence.log_end, limits.window) is some(back_at) {
    return Verdict { outcome: :old_release_back, since: back_at }
  }

  if evidence.is_only_trial { return Verdict { outcome: :on_trial, since } }
  Verdict {
    outcome: if evidence.log_end - since < limits.pause { :in_progress } else { :paused },
    since,
  }
}

// The verdict on an unfinished rollout, if another took over from it.
pub fn Evidence.superseded(self) -> Verdict? {
  Verdict { outcome: :superseded, since: max(try @takeover, @last_step.at) }
}

// The position from which `holds` is true of every phase, or the size if it's false of the last.
inline fn settled_from(phases: [Phase], holds: fn(Phase) -> Bool) -> Int {
  (phases.find_last_where(phase => not holds(phase)) else -1) + 1
}

// When the rollout finished, given that the old side was gone from the phase at `clear` on. It
// didn't if the new side was gone by then too, or if another rollout took over and did the rest.
fn Evidence.finished_at(self, clear: Int) -> Moment? {
  // After a step back, a host that crashed on the new release doesn't make it the winner.
  serving = try @phases[clear..].first_where(phase => {
    phase.new.running > 0 or (phase.new.silent > 0 and @last_step.action.is_forward)
  })

  had_hosts_left = serving.at > @quiet_from
  if had_hosts_left and @takeover is some(takeover) and takeover <= serving.at { return none }
  max(serving.at, @last_step.at)
}

// When the new release left the fleet for good, unless it was another rollout that removed it.
fn Evidence.withdrawn_at(self) -> Moment? {
  gone = try @phases.get(settled_from(@phases, phase => phase.new.held() == 0))
  takeover = @takeover else return gone.at
  is_own_doing = gone.at < takeover or (gone.at == takeover and not @last_step.action.is_forward)
  if is_own_doing { gone.at } else { none }
}

// Whether the old side has more running hosts than the new, just before any takeover or at the end.
fn Evidence.does_old_lead(self) -> Bool {
  until = if @takeover is some(takeover) { just_before(takeover) } else { @log_end }
  @phases.last_where(phase => phase.at <= until) is some(phase)
    and phase.replaced.running > phase.new.running
}

// Whether the old side has hosts at `from` or later, up to the moment before any takeover.
fn Evidence.has_old_carried_on(self, from: Moment) -> Bool {
  takeover = @takeover else return @has_old_between(from, max(from, @log_end))
  @has_old_between(min(from, just_before(takeover)), just_before(takeover))
}

fn Evidence.has_old_between(self, from: Moment, to: Moment) -> Bool {
  first = @phases.find_last_where(phase => phase.at <= from) else 0
  @phases[first..].any(phase => phase.at <= to and phase.replaced.held() > 0)
}
