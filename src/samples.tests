// Short ways to write logs in tests. Times are whole minutes after `noon`.
import time
import ./limits { Limits }
import ./messages { Journal, Kind }

pub fn minute(minutes: Int) -> Moment { Moment.from_seconds(1_799_150_400) + 1m * minutes }
pub fn minutes_of(at: Moment) -> Int { (at - minute(0)) / 1m }

// A script's time is a number of minutes, or a time on that day's clock, such as 09:30 or 09:30:15.
fn time_of(word: Str) -> Moment? {
  match word.count(":") {
    0 => minute(try word.to_int())
    1 => time.parse("2027-01-05T{word}:00Z")
    else => time.parse("2027-01-05T{word}Z")
  }
}

// Expands a script such as "0 a,b start v1; 5 a stop v1" into a log.
pub fn log_text(script: Str) -> Text {
  var text = ""
  for entry in script.split(';') {
    [when, hosts, kind, release] = entry.words().list() else panic("bad entry: {entry}")
    at = time.Timestamp.of(time_of(when) else panic("bad time: {entry}"))
    for host in hosts.split(',') { text.add("{at} {host} {kind} {release}\n") }
  }

  text
}

pub fn journal_of(script: Str) -> Journal {
  var reader = messages.Reader.new()
  for line in log_text(script).lines() {
    reader.add_line(line) catch _ { panic("bad line: {line}") }
  }

  reader.finish() else panic("a script has a message")
}

// Generated logs have few hosts and releases, and waits on both sides of each default limit.
pub type HostName = a | b | c | d
pub type ReleaseName = v1 | v2 | v3

pub table Wait | minutes: Int {
  same_time    | 0
  one          | 1
  five         | 5
  ten          | 10
  twenty       | 20
  hour         | 60
}

// How a host gets another release.
pub type Swap = in_place | stop_first | new_host_first

// With a silence of 5 minutes, generated waits fall on both sides of these, and right on them.
pub const dead_afters: List<Duration?> = [none, 6m, 20m]

// Hosts go silent soon or hardly ever, or else they go silent and then die.
pub const timeouts: List<Limits> = [
  Limits { silence: 5m },
  Limits { silence: 24h },
  Limits { silence: 5m, dead_after: 20m },
  Limits { silence: 25m, dead_after: 40m },
]

pub data Line { wait: Wait, host: HostName, kind: Kind, release: ReleaseName }
pub data Said { minutes: Int, host: HostName, kind: Kind, release: ReleaseName }

// Every generated log begins with the same message, so that none is empty.
pub fn timed(lines: [Line]) -> List<Said> {
  var log: List<Said> = [Said { minutes: 0, host: :a, kind: :start, release: :v1 }], minutes = 0
  for line in lines {
    minutes += line.wait.minutes
    log.push(Said { minutes, host: line.host, kind: line.kind, release: line.release })
  }

  log
}

pub fn script_of(log: [Said]) -> Text {
  log.map(said => "{said.minutes} {said.host} {said.kind} {said.release}").join("; ")
}

// Random lines seldom get far through a rollout, so they can follow one of these.
pub const openings: List<Text> = [
  "0 a start v1",
  "0 a,b heartbeat v1; 0 c heartbeat v2",
  "0 a,b,e start v1; 10 a start v2",
  "0 a,b,e start v1; 10 a,b start v2",
  "0 a,b start v1; 10 a,b start v2",
  "0 a,b start v1; 10 c,d start v2",
  "0 a,b,c start v1; 10 a,b start v2; 30 a start v3",
  "0 a,b start v1; 10 a,b start v2; 30 a,b start v3; 50 a,b start v4; 70 a,b start v2",
  "0 a,b,c start v1; 10 a,b start v2; 30 a,b start v3; 50 a,b start v4; 70 a,b start v2",
]

const dying_pool = "0 a,b,c heartbeat v1; 30 d start v2; 60 e start v2; 80 e heartbeat v2"

// If its first host is presumed dead, this pool doesn't keep the old hosts' stops from pairing.
pub const dying_pools: List<Text> = [
  "{dying_pool}; 81 a,b,c stop v1",
  "{dying_pool}; 81 a,b,c stop v1; 82 x start v9",
]

// The script, followed by the lines.
pub fn continued(script: Str, lines: [Line]) -> Text {
  var whole = copy script, minutes = minutes_of(journal_of(script).last_at())
  for line in lines {
    minutes += line.wait.minutes
    whole.add("; {minutes} {line.host} {line.kind} {line.release}")
  }

  whole
}
