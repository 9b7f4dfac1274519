// Puts the stages together: from a journal to an account of each rollout.
//
// 1. history replays the messages into changes of each host's state, which survey indexes.
// 2. moves reads those as restarts, joins, leaves and replacements, with the help of pairing.
// 3. grouping makes the moves into rollouts.
// 4. course, waves, outcomes and stragglers tell each rollout's story.
//
// README.md calls any hosts that come up beside the old ones a pool. The code asks three questions
// about such hosts, each by a rule of its own:
// - Do they explain an old host's stop? See standbys.stet.
// - Do they keep a rollout from being a rolling update? See influx.stet.
// - Did they bring a replaced release back on purpose? See leads.stet.
import ./census { nobody_if_none_held }
import ./course { Course, Overlap }
import ./deaths { Death, Deaths }
import ./gaps { Gaps }
import ./grouping { Grouped, Routine }
import ./history { Change }
import ./limits { Limits }
import ./messages { Host, Journal, Release }
import ./moves
import ./outcomes { Scene, Verdict }
import ./rollouts { Rollout }
import ./shutdowns { Shutdowns }
import ./stragglers { Straggler }
import ./survey { Survey }
import ./takeovers { Takeovers }
import ./waves { Wave }

pub data Account {
  rollout: Rollout,
  waves: List<Wave>,
  verdict: Verdict,
  overlap: Overlap,
  stragglers: List<Straggler>,
}

// The deaths on either side of the rollout, from its first wave's start to its outcome's date.
pub fn Account.deaths(self, all: Deaths) -> List<Death> {
  all.between([@rollout.release] + @rollout.replaces, @waves[0].began, @verdict.since)
}

pub data Analysis {
  end: Moment,  // When time ends. Nothing after it is told.
  accounts: List<Account>,
  routine: Routine,
  ignored_stops: Int,
  deaths: Deaths?,  // None unless deaths were looked for.
}

pub spec fn Account.ends_by(self, end: Moment) -> Bool {
  @verdict.since <= end
    and every wave in @waves { wave.ends_by(end) }
    and every straggler in @stragglers { straggler.stay.ends_by(end) }
}

// None of its dates comes after its end.
pub spec fn Analysis.keeps_to_its_end(self) -> Bool {
  every account in @accounts { account.ends_by(@end) }
    and (if @deaths is some(all) { all.ends_by(@end) } else { true })
}

// By the log's own lines, the host is live and its last report names the release.
spec fn reports(
  journal: Journal,
  limits: Limits,
  host: Host,
  release: Release,
  at: Moment,
) -> Bool {
  history.last_word(journal.messages, host, at) is some(said)
    and said.kind != :stop
    and said.release == release
    and not history.is_presumed_dead(journal.messages, limits.dead_after, host, at)
}

// Tells each rollout as it stood at `to`, or at the last message if that's sooner.
pub fn analyze(journal: Journal, limits: Limits, to: Moment? = none) -> Analysis {
  claim result.end == if to is some(at) and at < journal.last_at() { at } else { journal.last_at() }
  claim result.keeps_to_its_end()

  // A rollout isn't complete while any host reports a release that it replaced, or is silent on
  // one, until that release is brought back.
  claim every account in result.accounts {
    every release in account.rollout.replaces {
      every at: Moment {
        if account.says_gone(release, at, result.end) {
          every host: Host { not reports(journal, limits, host, release, at) }
        }
      }
    }
  }

  // And it only counts as brought back once a later rollout of it has begun.
  claim rollouts.returns_are_real(result.accounts.map(account => account.rollout))

  // Unless a rollout begins with a replacement, no host had its release just before it.
  claim every account in result.accounts {
    every at: Moment {
      if account.rollout.is_added_after(at) and at <= journal.last_at() {
        every host: Host {
          not reports(journal, limits, host, account.rollout.release, at)
        }
      }
    }
  }

  // The whole log is replayed, since a later message can show that a silent host lived on (rule 8
  // in NOTES.md), that a release was running from the start (rule 4), or that a stop was a
  // restart's (rule 3).
  whole = history.replay(journal, limits.silence, limits.dead_after)
  end = min(to else journal.last_at(), journal.last_at())
  changes = history.up_to(whole.changes, end)
  survey = Survey.of(changes, limits.window)
  census = survey.census
  later = whole.changes[changes.size..]
  moves = moves.find(changes, later, survey, journal.first_at(), limits)
  gaps = Gaps.of(moves, limits.window)
  Grouped { rollouts: all, routine } = grouping.group(moves, survey, gaps, limits.window)
  prove every rollout in all {
    every at: Moment {
      every host: Host {
        if rollout.is_added_after(at) {
          not history.has_release(changes, host, rollout.release, at)
        }
      }
    }
  } by {
    nobody_if_none_held(census, changes, [rollout.release], rollout.release, host, at)
  }

  shutdowns = Shutdowns.of(changes, moves)
  scene = Scene { rollouts: all, census, shutdowns, log_end: end, limits }
  accounts = accounts_for(scene, gaps, proof_only(changes))
  deaths = limits.dead_after.map(_ => Deaths.of(changes))
  ignored_stops = whole.ignored_stops.count(at => at <= end)
  Analysis { end, accounts, routine, ignored_stops, deaths }
}

// The census is a true count of the changes, and nothing in the scene comes after the log's end.
spec fn is_sound(scene: Scene, changes: [Change]) -> Bool {
  history.is_consistent(changes)
    and scene.census.is_true_to(changes)
    and scene.census.is_never_negative()
    and scene.census.marks_arrivals(changes)
    and scene.census.stays_end_by(scene.log_end)
    and every rollout in scene.rollouts { rollout.ends_by(scene.log_end) }
}

// A reversed rollout takes over from nothing but one whose last host it replaced, and only later
// steps can take over from a rollout. So those that moved last are judged first.
fn accounts_for(scene: Scene, gaps: Gaps, changes: ProofOnly<List<Change>>) -> List<Account> {
  proved require is_sound(scene, changes)
  claim result.size == scene.rollouts.size
  claim every position, account in result {
    identical(account.rollout, scene.rollouts[position])
      and account.is_true_to(changes, scene.log_end)
      and account.ends_by(scene.log_end)
  }

  all = scene.rollouts
  spec log_end = scene.log_end
  var positions = List.filled_by(all.size, position => position)
  positions.sort_by_int(position => -all[position].last_step().at.micros())
  var takeovers = Takeovers.new(), accounts = Map<Int, Account>()
  for position in positions {
    invariant takeovers.ends_by(log_end)
      and every _, account in accounts { account.ends_by(log_end) }
    invariant every judged, account in accounts {
      0 <= judged < all.size
        and identical(account.rollout, all[judged])
        and account.is_true_to(changes, log_end)
    }

    account = Account.of(all[position], scene, gaps, takeovers, changes)
    if account.verdict.outcome != :reversed { takeovers.add(all[position]) }
    accounts[position] = account
  }

  List.filled_by(all.size, position => accounts[position])
}

// Whether the rollout is said to be complete at `at`, and still answers for this replaced release.
spec fn Account.says_gone(self, release: Release, at: Moment, log_end: Moment) -> Bool {
  @verdict.outcome == :complete
    and @verdict.since <= at <= log_end
    and not (@rollout.brought_back.get(release) is some(back) and back <= at)
}

spec fn Account.is_true_to(self, changes: [Change], log_end: Moment) -> Bool {
  every release in @rollout.replaces {
    every at: Moment {
      every host: Host {
        not (@says_gone(release, at, log_end) and history.has_release(changes, host, release, at))
      }
    }
  }
}

fn Account.of(
  rollout: Rollout,
  scene: Scene,
  gaps: Gaps,
  takeovers: Takeovers,
  changes: ProofOnly<List<Change>>,
) -> Account {
  proved require is_sound(scene, changes)
  proved require rollout.ends_by(scene.log_end) and takeovers.ends_by(scene.log_end)
  claim identical(result.rollout, rollout) and result.is_true_to(changes, scene.log_end)
  claim result.ends_by(scene.log_end)

  Scene { census, log_end, limits, .. } = scene
  course = Course.of(rollout, census, log_end, limits.window)
  waves = waves.find(rollout, course, census, gaps, log_end, limits)
  finding = outcomes.judge(rollout, course.phases, waves, takeovers, scene)
  stragglers = stragglers.find(rollout, waves, finding, census, log_end)
  verdict = finding.verdict
  account = Account { rollout, waves, verdict, overlap: course.overlap(), stragglers }

  spec watched_to = max(rollout.began(), rollout.last_moment(log_end))
  prove every release in rollout.replaces {
    every at: Moment {
      every host: Host {
        if account.says_gone(release, at, log_end) {
          not history.has_release(changes, host, release, at)
        }
      }
    }
  } by {
    nobody_if_none_held(census, changes, rollout.replaces, release, host, min(at, watched_to))
    history.stays_without(changes, host, release, min(at, watched_to), at)
  }

  account
}
