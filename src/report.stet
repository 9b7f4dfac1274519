// The report on rollouts, with names in place of numbers.
import json { Json }
import time { Seconds, Timestamp, format_duration }
import unicode
import ./analysis { Account, Analysis }
import ./deaths { DeadHost, Deaths }
import ./grouping { Routine }
import ./messages { Journal }
import ./outcomes { Outcome }

pub data Report {
  from: Timestamp,
  to: Timestamp,
  messages: Int,
  hosts: Int,
  ignored_stops: Int,
  routine: Routine,
  rollouts: List<Rollout>,
  presumed_dead: Int?,
}

Report is Json

pub data Rollout {
  release: Text,
  replaces: List<Text>,
  outcome: Outcome,
  outcome_since: Timestamp,
  waves: List<Wave>,
  together_seconds: Seconds,
  possibly_together_seconds: Seconds,
  stragglers: List<Straggler>,
  presumed_dead_hosts: List<DeadHost>?,
}

pub type Direction = forward | back

pub data Wave {
  began: Timestamp,
  ended: Timestamp,
  direction: Direction,
  swapped: Int,
  beside: Int,
  on_new: Int,
  on_old: Int,
  is_trial: Bool,
  pause_seconds: Seconds?,
}

pub data Straggler { host: Text, release: Text, silent_since: Timestamp?, until: Timestamp? }

spec fn Rollout.ends_by(self, end: Moment) -> Bool {
  @outcome_since.moment() <= end
    and every wave in @waves { wave.began.moment() <= end and wave.ended.moment() <= end }
    and every straggler in @stragglers {
      (straggler.silent_since?.moment() else end) <= end
        and (straggler.until?.moment() else end) <= end
    }
    and every dead in (@presumed_dead_hosts else []) { dead.last_report.moment() <= end }
}

pub fn Report.of(journal: Journal, analysis: Analysis) -> Report {
  proved require analysis.keeps_to_its_end()

  // Nothing in a rollout is dated after the report's end.
  claim result.to == Timestamp.of(analysis.end)
  claim every rollout in result.rollouts { rollout.ends_by(result.to.moment()) }

  Report {
    from: Timestamp.of(journal.first_at()),
    to: Timestamp.of(analysis.end),
    messages: journal.message_count(analysis.end),
    hosts: journal.host_count(analysis.end),
    ignored_stops: analysis.ignored_stops,
    routine: analysis.routine,
    rollouts: analysis.accounts.map(account => Rollout.of(journal, account, analysis.deaths)),
    presumed_dead: analysis.deaths?.count(),
  }
}

fn Rollout.of(journal: Journal, account: Account, all_deaths: read Deaths?) -> Rollout {
  claim every end: Moment {
    if account.ends_by(end) and (if all_deaths is some(all) { all.ends_by(end) } else { true }) {
      result.ends_by(Timestamp.of(end).moment())
    }
  }

  stragglers = account.stragglers.map(straggler => Straggler {
    host: journal.host_name(straggler.stay.host),
    release: journal.release_name(straggler.release),
    silent_since: straggler.stay.silent_since.map(at => Timestamp.of(at)),
    until: straggler.stay.until.map(at => Timestamp.of(at)),
  })

  Rollout {
    release: journal.release_name(account.rollout.release),
    replaces: account.rollout.replaces.map(release => copy journal.release_name(release)),
    outcome: account.verdict.outcome,
    outcome_since: Timestamp.of(account.verdict.since),
    waves: account.waves.map(wave => Wave {
      began: Timestamp.of(wave.began),
      ended: Timestamp.of(wave.ended),
      direction: if wave.is_forward { :forward } else { :back },
      swapped: wave.swapped,
      beside: wave.beside,
      on_new: wave.on_new,
      on_old: wave.on_old,
      is_trial: wave.is_trial,
      pause_seconds: wave.pause,
    }),
    together_seconds: account.overlap.known,
    possibly_together_seconds: account.overlap.possible,
    stragglers: stragglers.sorted_by(straggler => straggler.host[..]),
    presumed_dead_hosts: all_deaths.map(all => deaths.named(journal, account.deaths(all))),
  }
}

fn hosts(count: Int) -> Text { count.with_noun("host", "hosts") }

pub fn Report.describe(self) -> Text {
  var text = "{@from} to {@to}: {@messages.with_noun("message", "messages")} from {hosts(@hosts)}\n"
  text.add("Outside rollouts: {@routine.restarts.with_noun("restart", "restarts")}, ")
  text.add("{hosts(@routine.joined)} joined, {hosts(@routine.left)} left\n")
  if @ignored_stops > 0 {
    stops = @ignored_stops.with_noun("stop", "stops")
    text.add("Ignored: {stops} of a release that the host wasn't on\n")
  }

  if @presumed_dead is some(count) and count > 0 { text.add("Presumed dead: {hosts(count)}\n") }
  if @rollouts.is_empty() { text.add("\nNo rollouts.\n") }
  for position, rollout in @rollouts { text.add("\nRollout {position + 1}: {rollout.describe()}") }
  text
}

fn Rollout.describe(self) -> Text {
  var text = "{@replaces.join(", ")} -> {@release}, {@outcome.title} since {@outcome_since}\n"
  var rows = List<List<Text>>(), next_pause: (Timestamp, Seconds)? = none
  for position, wave in @waves {
    if next_pause is some((from, pause)) and from.moment() < wave.began.moment() {
      rows.push(["  pause", "{from}", format_duration(pause)])
      next_pause = none
    }

    length = format_duration(wave.ended.moment() - wave.began.moment())
    share = "{wave.on_new} of {wave.on_new + wave.on_old} on {@release}"
    rows.push(["  wave {position + 1}", "{wave.began}", length, wave.describe(), share])
    if wave.pause_seconds is some(pause) { next_pause = (wave.ended, pause) }
  }

  text.add(unicode.format_table(rows, [:left, :left, :right]))
  text.add("  Old and new ran together for {format_duration(@together_seconds)}")
  if @possibly_together_seconds > @together_seconds {
    text.add(", or {format_duration(@possibly_together_seconds)} if silent hosts kept serving")
  }

  text.add("\n")
  for straggler in @stragglers { text.add("  Straggler: {straggler.describe()}\n") }
  for dead in @presumed_dead_hosts else [] {
    text.add(
      "  Presumed dead: {dead.host} last reported {dead.last_release} at {dead.last_report}\n"
    )
  }

  text
}

table Direction.verbs(self) -> (Str, Str) {
  :forward => ("replaced", "added")
  :back    => ("reverted", "withdrawn")
}

fn Wave.describe(self) -> Text {
  (swapped, beside) = @direction.verbs()
  var parts = List<Text>()
  if @swapped > 0 { parts.push("{@swapped} {swapped}") }
  if @beside > 0 { parts.push("{@beside} {beside}") }
  parts.join(", ") + if @is_trial { " (trial)" } else { "" }
}

fn Straggler.describe(self) -> Text {
  match (@silent_since, @until) {
    (none, none) => "{@host} still reports {@release}"
    (none, some(until)) => "{@host} stayed on {@release} until {until}"
    (some(since), none) => "{@host} last reported {@release}, and is unknown since {since}"
    (some(since), some(until)) =>
      "{@host} last reported {@release}, and was unknown from {since} to {until}"
  }
}
