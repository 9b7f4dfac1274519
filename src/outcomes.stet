// Decides how a rollout turned out. All the rules are in `judge`, in the order in which they win.
import ./census { Census, just_before }
import ./course { Phase }
import ./limits { Limits }
import ./rollouts { Rollout, Step }
import ./shutdowns { Shutdowns }
import ./takeovers { Takeovers, by_last_host }
import ./waves { Wave, is_only_trial }

pub table Outcome  | title: Str {
  complete         | "complete"  // No live host is left on a replaced release.
  unconfirmed      | "unconfirmed"  // None reports one, but some went silent on one.
  reversed         | "reversed"  // The new release is gone, and the old carried on or came back.
  partly_reversed  | "partly reversed"  // A step or a pool went back, leaving hosts on the new one.
  superseded       | "superseded"  // Another rollout took over before this one finished.
  abandoned        | "abandoned"  // Both sides were shut down before it finished, or together.
  old_release_back | "old release back"  // It had finished, and a replaced release has hosts again.
  on_trial         | "on trial"  // The log ends after the trial.
  in_progress      | "in progress"  // The log ends soon after a step.
  paused           | "paused"  // The log ends in a pause.
}

pub data Verdict { outcome: Outcome, since: Moment }

// A verdict, and when another rollout took over according to the rule that gave it.
pub data Finding { verdict: Verdict, takeover: Moment? }

// What each of a log's rollouts is judged against.
pub data Scene {
  rollouts: [Rollout],
  census: read Census,
  shutdowns: read Shutdowns,
  log_end: Moment,
  limits: Limits,
}

// How one rollout went.
data Evidence {
  phases: [Phase],
  last_step: Step,
  quiet_from: Moment,  // When every step was over. A slow swap can outlast the last step.
  takeover: Moment?,   // When another rollout took over.
  log_end: Moment,
}

// The first rule that applies gives the outcome.
pub fn judge(
  rollout: Rollout,
  phases: [Phase],
  waves: [Wave],
  takeovers: Takeovers,
  scene: Scene,
) -> Finding {
  // A rollout isn't complete while any host reports a replaced release, or is silent on one.
  claim if result.verdict.outcome == :complete {
    course.is_clear_by(phases, result.verdict.since)
      and not has_latecomer(rollout, scene.census, scene.log_end)
  }

  claim if rollout.ends_by(scene.log_end)
      and takeovers.ends_by(scene.log_end)
      and phases.all(phase => phase.at <= scene.log_end)
      and waves.all(wave => wave.ends_by(scene.log_end)) {
    result.verdict.since <= scene.log_end
  }

  Scene { census, shutdowns, log_end, limits, .. } = scene
  last_step = rollout.last_step()
  quiet_from = waves.map(wave => wave.ended).max() else panic("a rollout has a wave")
  takeover = takeovers.after(rollout, last_step.at)
  evidence = Evidence { phases, last_step, quiet_from, takeover, log_end }

  // 1. Its last step went back, and left its release no host. That settles it, whatever had begun.
  if rollout.emptied_by_step_back(census, log_end) is some(since) {
    return evidence.finding(:reversed, since)
  }

  // 2. New hosts brought a replaced release back, and took the lead. This comes before the rules
  // that heed a takeover, since a rollout that had begun by then doesn't hide the rollback.
  if rollout.winning_return_at is some(returned_at) {
    later_takeover = takeovers.after(rollout, max(returned_at, last_step.at))
    since_return = Evidence { ..evidence, takeover: later_takeover }
    if since_return.reversal(returned_at, limits.window) is some(finding) { return finding }
  }

  // 3. The old side is gone, so it's complete or unconfirmed. But the phases can't show that the
  // rest of the fleet went too, or a host that came after the rollout was closed.
  if evidence.old_side_gone() is some(Verdict { outcome, since }) {
    if shutdowns.cut_short(rollout, census, log_end, limits.window) is some(gone) {
      return evidence.abandoned_unless_replaced(rollout, scene.rollouts, gone)
    }

    if has_latecomer(rollout, census, log_end) {
      return evidence.superseded(takeover else panic("closing a rollout is a takeover"))
    }

    return evidence.finding(outcome, since)
  }

  // 4. The new side is gone, so it's reversed or abandoned.
  if evidence.new_side_gone(limits.window) is some(Verdict { outcome, since }) {
    if outcome == :reversed { return evidence.finding(outcome, since) }
    return evidence.abandoned_unless_replaced(rollout, scene.rollouts, since)
  }

  // 5. It didn't end by itself, but it turned back or another rollout took over.
  if not last_step.action.is_forward { return evidence.finding(:partly_reversed, quiet_from) }
  if takeover is some(at) { return evidence.superseded(at) }

  // 6. The log's end leaves it hanging.
  if course.finished_until(phases, quiet_from, log_end, limits.window) is some(back_at) {
    return evidence.finding(:old_release_back, back_at)
  }

  if is_only_trial(waves) { return evidence.finding(:on_trial, quiet_from) }
  if log_end - quiet_from < limits.pause { return evidence.finding(:in_progress, quiet_from) }
  evidence.finding(:paused, quiet_from)
}

fn Evidence.finding(self, outcome: Outcome, since: Moment) -> Finding {
  Finding { verdict: Verdict { outcome, since }, takeover: @takeover }
}

fn Evidence.superseded(self, takeover: Moment) -> Finding {
  Finding {
    verdict: Verdict { outcome: :superseded, since: max(takeover, @last_step.at) },
    takeover,
  }
}

// A rollout whose last host went at `gone` wasn't shut down if another rollout replaced that host.
fn Evidence.abandoned_unless_replaced(
  self,
  rollout: Rollout,
  all: [Rollout],
  gone: Moment,
) -> Finding {
  taken_at = by_last_host(all, rollout, gone) else return @finding(:abandoned, gone)
  @superseded(min(@takeover else taken_at, taken_at))
}

// How far a replaced release that came back at `returned_at` reversed the rollout. It's none if the
// rollout finished or was shut down all the same, or if the old side lost its lead again.
fn Evidence.reversal(self, returned_at: Moment, window: Duration) -> Finding? {
  if @old_side_gone() is not none { return none }
  if @new_side_gone(window) is some(Verdict { outcome, since }) {
    return if outcome == :reversed { @finding(outcome, since) } else { none }
  }

  is_last_move = @last_step.action.is_forward and returned_at >= @last_step.at
  if not (is_last_move and @does_old_lead()) { return none }
  @finding(:partly_reversed, max(@quiet_from, returned_at))
}

// Complete or unconfirmed, if the new release outlasted every report of a replaced one.
fn Evidence.old_side_gone(self) -> Verdict? {
  cleared =
    settled_from(@phases, phase => phase.replaced.running == 0 and phase.replaced.silent == 0)
  if @finished_at(cleared) is some(since) { return Verdict { outcome: :complete, since } }

  if not @last_step.action.is_forward { return none }
  unreported = settled_from(@phases, phase => phase.replaced.running == 0)
  Verdict { outcome: :unconfirmed, since: try @finished_at(unreported) }
}

// Reversed or abandoned, if the new release left the fleet for good.
fn Evidence.new_side_gone(self, window: Duration) -> Verdict? {
  since = try @withdrawn_at()

  // If the whole fleet is shut down, one side stops first by chance, and that's not a reversal.
  was_unfinished = @has_old_between(just_before(since), since)
  settled = if was_unfinished { since + window } else { since }
  is_reversed = not @last_step.action.is_forward or @has_old_carried_on(settled)
  if is_reversed { return Verdict { outcome: :reversed, since } }
  if was_unfinished { Verdict { outcome: :abandoned, since } } else { none }
}

// Whether, after the rollout was closed, a host came up on a replaced release that no rollout had
// brought back.
fn has_latecomer(rollout: Rollout, census: Census, log_end: Moment) -> Bool {
  closed_at = rollout.closed_at() else return false
  rollout.replaces.any(release => {
    census.has_come_up(release, closed_at, rollout.last_moment_of(release, log_end))
  })
}

// The position from which `holds` is true of every phase, or the size if it's false of the last.
inline fn settled_from(phases: [Phase], holds: fn(Phase) -> Bool) -> Int {
  (phases.find_last_where(phase => not holds(phase)) else -1) + 1
}

// When the rollout finished, given that the old side was gone from the phase at `clear` on. It
// didn't if the new side was gone by then too, or if another rollout took over and did the rest.
fn Evidence.finished_at(self, clear: Int) -> Moment? {
  // After a step back, a host that crashed on the new release doesn't make it the winner.
  serving = try @phases[clear..].first_where(phase => {
    phase.new.running > 0 or (phase.new.silent > 0 and @last_step.action.is_forward)
  })

  had_hosts_left = serving.at > @quiet_from
  if had_hosts_left and @takeover is some(takeover) and takeover <= serving.at { return none }
  max(serving.at, @last_step.at)
}

// When the new release left the fleet for good, unless it was another rollout that removed it.
fn Evidence.withdrawn_at(self) -> Moment? {
  gone = try @phases.get(settled_from(@phases, phase => phase.new.held() == 0))
  takeover = @takeover else return gone.at
  is_own_doing = gone.at < takeover or (gone.at == takeover and not @last_step.action.is_forward)
  if is_own_doing { gone.at } else { none }
}

// Whether the old side has more running hosts than the new, just before any takeover or at the end.
fn Evidence.does_old_lead(self) -> Bool {
  until = if @takeover is some(takeover) { just_before(takeover) } else { @log_end }
  @phases.last_where(phase => phase.at <= until) is some(phase)
    and phase.replaced.running > phase.new.running
}

// Whether the old side has hosts at `from` or later, up to the moment before any takeover.
fn Evidence.has_old_carried_on(self, from: Moment) -> Bool {
  takeover = @takeover else return @has_old_between(from, max(from, @log_end))
  @has_old_between(min(from, just_before(takeover)), just_before(takeover))
}

fn Evidence.has_old_between(self, from: Moment, to: Moment) -> Bool {
  first = @phases.find_last_where(phase => phase.at <= from) else 0
  @phases[first..].any(phase => phase.at <= to and phase.replaced.held() > 0)
}
