// Puts the stages together: from a journal to an account of each rollout.
import ./census { Census }
import ./course { Course, Overlap }
import ./history
import ./limits { Limits }
import ./messages { Journal, Release }
import ./moves { Move }
import ./outcomes { Evidence, Verdict }
import ./rollouts { Rollout }
import ./stragglers { Straggler }
import ./waves { Wave }

pub data Account {
  rollout: Rollout,
  waves: List<Wave>,
  verdict: Verdict,
  overlap: Overlap,
  stragglers: List<Straggler>,
}

// The moves that were no part of a rollout.
pub data Routine { restarts: Int, joined: Int, left: Int }

pub data Analysis { accounts: List<Account>, routine: Routine, ignored_stops: Int }

pub fn analyze(journal: Journal, limits: Limits) -> Analysis {
  history = history.replay(journal, limits.silence)
  census = Census.of(history.changes)
  moves = moves.find(history.changes, journal.first_at() + limits.silence, limits.window)
  all = rollouts.group(moves, census, limits.window)
  log_end = journal.last_at()
  replacers = lasting_replacers(all, census, log_end)
  accounts = all.map(rollout => {
    course = Course.of(rollout, census, log_end, limits.window)
    waves = waves.find(rollout, census, log_end, limits)
    evidence = Evidence {
      phases: course.phases,
      last_step: rollout.last_step(),
      takeover: takeover_of(rollout, all, replacers),
      is_only_trial: waves.size == 1 and waves[0].is_trial,
      log_end,
    }

    verdict = outcomes.judge(evidence, limits)
    stragglers = stragglers.find(rollout, verdict.outcome, evidence.takeover, census, log_end)
    Account { rollout, waves, verdict, overlap: course.overlap(), stragglers }
  })

  Analysis { accounts, routine: Routine.of(moves, all), ignored_stops: history.ignored_stops }
}

fn Routine.of(moves: [Move], all: [Rollout]) -> Routine {
  added = all.sum(rollout => rollout.steps.count(step => step.action == :added))
  withdrawn = all.sum(rollout => rollout.steps.count(step => step.action == :withdrawn))
  Routine {
    restarts: moves.count(move => move.kind is :restart(_)),
    joined: moves.count(move => move.kind is :join(_)) - added,
    left: moves.count(move => move.kind is :leave(_)) - withdrawn,
  }
}

// The positions of the rollouts that replace each release. One that was rolled all the way back
// is left out, since a failed trial doesn't take over from anything.
fn lasting_replacers(all: [Rollout], census: Census, log_end: Moment) -> Map<Release, List<Int>> {
  var replacers = Map<Release, List<Int>>()
  for position, rollout in all {
    is_undone = not rollout.last_step().action.is_forward
      and census.count([rollout.release], rollout.last_moment(log_end)).held() == 0
    if is_undone { continue }
    for release in rollout.replaces { replacers.get_or_insert(release, []).push(position) }
  }

  replacers
}

// When, after this rollout's last step, another first moved to replace any of its releases.
fn takeover_of(rollout: Rollout, all: [Rollout], replacers: Map<Release, List<Int>>) -> Moment? {
  var times = List<Moment>()
  if rollout.closed_at is some(closed_at) { times.push(closed_at) }
  for release in rollout.replaces + [rollout.release] {
    for position in replacers.get(release) else continue {
      steps = all[position].steps
      later = steps[steps.partition_point(step => step.at <= rollout.last_step().at)..]
      if later.first_where(step => step.action.is_forward) is some(step) { times.push(step.began) }
    }
  }

  times.min()
}
