import ./plain_log
import ./samples { journal_of, minute, minutes_of }

fn changes_in(journal: messages.Journal, limits: Limits) -> List<Change> {
  history.replay(journal, limits.silence, limits.dead_after).changes
}

pub fn survey_of(journal: messages.Journal, limits: Limits) -> Survey {
  Survey.of(changes_in(journal, limits), limits.window)
}

pub fn moves_in(journal: messages.Journal, limits: Limits = Limits {}) -> List<Move> {
  find(changes_in(journal, limits), [], survey_of(journal, limits), journal.first_at(), limits)
}

// Hosts a and b are on v1 when the log begins.
pub fn moves_of(script: Str, dead_after: Duration? = none) -> List<Text> {
  journal = journal_of("0 a,b heartbeat v1; {script}")
  moves_in(journal, Limits { dead_after }).map(move => {
    what = match move.kind {
      :restart(release) => "restart {journal.release_name(release)}"
      :join(release) => "join {journal.release_name(release)}"
      :leave(release) => "leave {journal.release_name(release)}"
      :replace(from, to) => "{journal.release_name(from)} to {journal.release_name(to)}"
    }

    "{minutes_of(move.began)}-{minutes_of(move.ended)} {what}"
  })
}

test "a host that comes back on its release has restarted" {
  expect moves_of("10 a stop v1; 11 a start v1") == ["10-11 restart v1"]
  expect moves_of("10 a stop v1; 900 a start v1") == ["10-900 restart v1"]
  expect moves_of("10 a start v1") == ["10-10 restart v1"]
  expect moves_of("10 a heartbeat v1").is_empty()
}

test "a restart's stop is never paired with another host's start" {
  expect moves_of("10 a stop v1; 11 c start v2; 90 a start v1")
    == ["11-11 join v2", "10-90 restart v1"]
}

test "a host that comes back on another release was replaced, unless it was long gone" {
  expect moves_of("10 a stop v1; 25 a start v2") == ["10-25 v1 to v2"]
  expect moves_of("10 a stop v1; 26 a start v2") == ["10-10 leave v1", "26-26 join v2"]
  expect moves_of("10 a heartbeat v2") == ["10-10 v1 to v2"]
}

test "a new host replaces one that stops just before or after it starts" {
  expect moves_of("10 a stop v1; 25 c start v2") == ["10-25 v1 to v2"]
  expect moves_of("10 c start v2; 25 a stop v1") == ["10-25 v1 to v2"]
  expect moves_of("10 c start v2; 26 a stop v1") == ["10-10 join v2", "26-26 leave v1"]
}

test "a host that stops is replaced only once" {
  expect moves_of("10 a stop v1; 11 c,d start v2") == ["10-11 v1 to v2", "11-11 join v2"]
  expect moves_of("10 a stop v1; 11 c start v2; 12 d start v1")
    == ["10-11 v1 to v2", "12-12 join v1"]
}

test "turnover in a mixed fleet replaces nothing" {
  expect moves_of("0 c heartbeat v2; 10 a stop v1; 10 c stop v2; 11 d start v2; 11 e start v1")
    == ["10-10 leave v1", "10-10 leave v2", "11-11 join v2", "11-11 join v1"]
}

test "a quick rollback on new hosts isn't mistaken for turnover" {
  expect moves_of("10 c start v2; 11 a stop v1; 12 d start v1; 13 c stop v2")
    == ["10-11 v1 to v2", "12-13 v2 to v1"]
}

test "earlier growth doesn't steal half of a swap" {
  expect moves_of("10 c start v1; 20 d start v2; 20 a stop v1")
    == ["10-10 join v1", "20-20 v1 to v2"]
}

test "a start takes a stop that's within a 64th, a 16th or a quarter of the window first" {
  near = each(1, 4, 16)
  far = each(near + 1, near * 4)
  journal =
    journal_of("0 a,b heartbeat v1; {100 - far} b stop v1; 100 c start v2; {100 + near} a stop v1")
  found = moves_in(journal, Limits { window: 64m })
  expect found.filter(move => move.kind is :replace(_, _)).map(move => (move.began, move.ended))
    == [(minute(100), minute(100 + near))]
}

test "growth and shrinking on either side of a forward step aren't a step back" {
  expect moves_of("10 c start v1; 15 a start v2; 20 a stop v2")
    == ["10-10 join v1", "15-15 v1 to v2", "20-20 leave v2"]
}

test "a new host doesn't replace one that got its release after it" {
  expect moves_of("10 c start v1; 11 a start v2; 12 a start v3; 13 a stop v3")
    == ["10-10 join v1", "11-11 v1 to v2", "12-12 v2 to v3", "13-13 leave v3"]
  expect moves_of("10 c start v1; 10 c heartbeat v2; 10 c stop v2")
    == ["10-10 join v1", "10-10 v1 to v2", "10-10 leave v2"]
}

test "a first heartbeat is a join only after every host has had time to report" {
  expect moves_of("5 c heartbeat v1; 6 d heartbeat v1") == ["6-6 join v1"]
}

test "a death is no move, and never pairs with a start" {
  release = each("v1", "v2")
  start = each(19, 20, 21)
  expect moves_of("{start} c start {release}; 22 c heartbeat {release}", 20m)
    == ["{start}-{start} join {release}"]
}

test "a dead host restarts on its own release, and joins on another, however soon" {
  expect moves_of("21 a start v1", 20m) == ["20-21 restart v1"]
  expect moves_of("21 a {each("start", "heartbeat")} v2", 20m) == ["21-21 join v2"]
  expect moves_of("20 a start v2", 20m) == ["20-20 v1 to v2"]
}

test "a dead host's earlier stop stays a restart's" {
  expect moves_of("1 a stop v1; 2 a start v1; 30 a start v1", 20m)
    == ["1-2 restart v1", "22-30 restart v1"]
}

test "a dead host that joins can take the place of a host that stops" {
  expect moves_of("30 a start v2; 31 b stop v1", 20m) == ["30-31 v1 to v2"]
}

test "a dead host has only come up anew if it was dead for longer than the window" {
  expect moves_of("34 c start v2; 35 a start v1; 36 a stop v1", 20m)
    == ["34-36 v1 to v2", "20-35 restart v1"]
  expect moves_of("34 c start v2; 36 a start v1; 36 a stop v1", 20m)
    == ["34-34 join v2", "20-36 restart v1", "36-36 leave v1"]
}

// Whether, as the message at `position` came, a host had the release or had just stopped on it. A
// host whose first message is a stop had it for all that the log knows.
fn was_there_to_replace(journal: messages.Journal, release: Release, position: Int) -> Bool {
  log = journal.messages
  for each_position, said in log {
    if said.kind != :stop or said.release != release { continue }
    if each_position < position and log[position].at - said.at <= 15m { return true }
    if not log[..each_position].any(earlier => earlier.host == said.host) { return true }
  }

  plain_log.was_running(journal, Limits {}, release, position)
}

test "a replacement's old release was there before its new host started" (
  lines: List<samples.Line>,
) {
  opening = each(
    "0 a start v1",
    "0 a heartbeat v1; 30 b start v1; 30 b start v2",
    "0 a heartbeat v1; 30 b start v1; 31 a start v2; 32 a start v3",
  )

  journal = journal_of(samples.continued(opening, lines))
  for move in moves_in(journal) {
    :replace(from, to) = move.kind else continue
    var is_borne_out = false
    for position, said in journal.messages {
      if said.at != move.at or said.release != to or said.kind == :stop { continue }
      if was_there_to_replace(journal, from, position) { is_borne_out = true }
    }

    expect is_borne_out
  }
}

// The same story without deaths. A dead host that restarts had stopped as it died, one that's back
// on another release is a new host, and any other just stays silent.
fn without_deaths(journal: messages.Journal, wait: Duration) -> messages.Journal {
  dying = plain_log.dying_words(journal, wait)
  var entries = List<Text>(), lives = Map<messages.Host, Int>()
  for position, said in journal.messages {
    edit life = lives.get_or_insert(said.host, 0)
    name = journal.host_name(said.host)
    release = journal.release_name(said.release)
    last = plain_log.last_words(journal.messages[..position]).get(said.host)
    if said.kind != :stop and last is some(word) and dying.has(word) and word.at < said.at {
      if word.release == said.release {
        entries.push("{minutes_of(word.at + wait)} {name}-{life} stop {release}")
      } else {
        life += 1
      }
    }

    entries.push("{minutes_of(said.at)} {name}-{life} {said.kind} {release}")
  }

  journal_of(entries.join("; "))
}

test "where there are no pools, deaths add no move, and only turn a change of release into a join" (
  lines: List<samples.Line>,
) {
  journal = journal_of(samples.continued(each(samples.openings), lines.first_items(20)))
  wait = each(6m, 20m)

  // Pools go by headcounts, which deaths do change. With this limit, nothing is larger than a
  // trial.
  found = moves_in(journal, Limits { dead_after: wait, trial: 100 })
  expected = moves_in(without_deaths(journal, wait), Limits { trial: 100 })
  expect found.map(move => Move { ..move, arrival: none })
    == expected.map(move => Move { ..move, arrival: none })
}

// A dead host is in no headcount, so the story without deaths is given the real one's survey.
test "with the default limits too, deaths change the moves only through headcounts" (
  lines: List<samples.Line>,
) {
  script = samples.continued(each(samples.openings + samples.dying_pools), lines.first_items(20))
  journal = journal_of(script)
  wait = each(6m, 20m)
  limits = Limits { dead_after: wait }
  deathless = changes_in(without_deaths(journal, wait), Limits {})
  expected = find(deathless, [], survey_of(journal, limits), journal.first_at(), Limits {})
  expect moves_in(journal, limits).map(move => Move { ..move, arrival: none })
    == expected.map(move => Move { ..move, arrival: none })
}
