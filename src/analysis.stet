// Puts the stages together: from a journal to an account of each rollout.
import ./census { Census }
import ./course { Course, Overlap }
import ./history
import ./limits { Limits }
import ./messages { Journal, Release }
import ./moves { Move }
import ./outcomes { Evidence, Verdict }
import ./rollouts { Rollout }
import ./stragglers { Straggler }
import ./takeovers { Takeovers }
import ./waves { Wave }

pub data Account {
  rollout: Rollout,
  waves: List<Wave>,
  verdict: Verdict,
  overlap: Overlap,
  stragglers: List<Straggler>,
}

// The moves that were no part of a rollout.
pub data Routine { restarts: Int, joined: Int, left: Int }

pub data Analysis { accounts: List<Account>, routine: Routine, ignored_stops: Int }

pub fn analyze(journal: Journal, limits: Limits) -> Analysis {
  history = history.replay(journal, limits.silence)
  census = Census.of(history.changes)
  moves = moves.find(history.changes, journal.first_at() + limits.silence, limits.window)
  all = rollouts.group(history.changes, moves, census, limits.window)
  log_end = journal.last_at()
  takeovers = Takeovers.of(all, census, log_end)
  accounts = all.map(rollout => {
    course = Course.of(rollout, census, log_end, limits.window)
    waves = waves.find(rollout, course, census, log_end, limits)
    evidence = Evidence {
      phases: course.phases,
      last_step: rollout.last_step(),
      takeover: takeovers.after(rollout, rollout.last_step().at),
      is_only_trial: waves.size == 1 and waves[0].is_trial,
      log_end,
    }

    var verdict =
      pool_reversal(rollout, evidence, takeovers, limits) else outcomes.judge(evidence, limits)

    // The course ends when the rollout is closed, but a later host can still take completion away.
    looks_finished = verdict.outcome is :complete | :unconfirmed
    if looks_finished and stragglers.has_latecomer(rollout, census, log_end) {
      verdict = evidence.superseded() else panic("closing a rollout is a takeover")
    }

    stragglers = stragglers.find(rollout, verdict.outcome, evidence, census)
    Account { rollout, waves, verdict, overlap: course.overlap(), stragglers }
  })

  Analysis { accounts, routine: Routine.of(moves, all), ignored_stops: history.ignored_stops }
}

// A pool that goes back on a rollout reverses it, even if another rollout had begun to take over.
fn pool_reversal(
  rollout: Rollout,
  evidence: Evidence,
  takeovers: Takeovers,
  limits: Limits,
) -> Verdict? {
  since = max(try rollout.undoing_pool_at, evidence.last_step.at)
  verdict =
    outcomes.judge(Evidence { ..evidence, takeover: takeovers.after(rollout, since) }, limits)
  if verdict.outcome == :reversed { verdict } else { none }
}

fn Routine.of(moves: [Move], all: [Rollout]) -> Routine {
  added = all.sum(rollout => rollout.steps.count(step => step.action == :added))
  withdrawn = all.sum(rollout => rollout.steps.count(step => step.action == :withdrawn))
  Routine {
    restarts: moves.count(move => move.kind is :restart(_)),
    joined: moves.count(move => move.kind is :join(_)) - added,
    left: moves.count(move => move.kind is :leave(_)) - withdrawn,
  }
}
