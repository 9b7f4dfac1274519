// Runs the real main on a simulated machine, to check what each command prints, its options and its
// input. The tests of each rule use these helpers too, in the file for that rule's subject.
import server/scenarios { CommandResult, run_command, write_file }
import ./plain_log
import ./samples { log_text }

pub fn with_tool(scene: fn()) {
  scenarios.run(
    main,
    autostart: false,
    files: [
      ("a.log", "2027-01-05T12:00:00Z a start v1\n2027-01-05T12:02:00Z a start v2\n"),
      ("b.log", "2027-01-05T12:01:00Z b heartbeat v1\r\n"),
      ("bad.log", "# a note\n2027-01-05T12:01:00Z b v1\n"),
    ],
    scene,
  )
}

pub fn refusal(exit_code: u8, message: Str) -> CommandResult {
  CommandResult { exit_code, stderr: "what-ran: {message}\n" }
}

// Runs a command that has to succeed, and returns its lines.
pub fn lines_of(arguments: Str, script: Str? = none) -> List<Text> {
  result = run_command(arguments, input: if script is some(given) { log_text(given) } else { "" })
  expect result.exit_code == 0 and result.stderr == ""
  result.stdout.lines().map(line => copy line)
}

test "at names the hosts, and counts silent ones as unknown" with scenarios {
  script = "0 d,e start v1; 1 e stop v1; 8 c,a start v2; 8 b start v1; 9 a stop v2"
  with_tool(() => {
    expect lines_of("at 2027-01-05T13:08:00+01:00 --hosts", script) == [
      "At 2027-01-05T12:08:00Z: 4 live hosts",
      "  v2                2  50%  a, c",
      "  v1                1  25%  b",
      "  unknown (silent)  1  25%  d (last on v1)",
    ]
    expect lines_of("at 2027-01-05T12:08:00Z --silence 1h", script)
      == ["At 2027-01-05T12:08:00Z: 4 live hosts", "  v1  2  50%", "  v2  2  50%"]
    expect lines_of("at 2027-01-05T12:01:00Z", "0 a start v1; 1 a stop v1")
      == ["At 2027-01-05T12:01:00Z: 0 live hosts"]
  })
}

test "a host is only counted from its first message, however late that is" with scenarios {
  script = "10:00 a start v2; 18:00 b stop v1"
  with_tool(() => {
    expect lines_of("at 2027-01-05T14:00:00Z --silence 1d", script)
      == ["At 2027-01-05T14:00:00Z: 1 live host", "  v2  1  100%"]
  })
}

test "the timeline has a row for each different mix" with scenarios {
  script = "0 a,b start v1; 1 a stop v1; 1 a start v1; 2 a stop v1; 3 a start v2; 6 a stop v2"
  with_tool(() => {
    expect lines_of("timeline --from 2020-01-01T00:00:00Z", script) == [
      "TIME                  LIVE  UNKNOWN  RELEASES",
      "2027-01-05T12:00:00Z     2        0  v1: 2",
      "2027-01-05T12:02:00Z     1        0  v1: 1",
      "2027-01-05T12:03:00Z     2        0  v1: 1, v2: 1",
      "2027-01-05T12:05:00Z     2        1  v2: 1",
      "2027-01-05T12:06:00Z     1        1",
    ]
    expect lines_of("timeline --from 2027-01-05T12:02:30Z --to 2027-01-05T12:03:00Z", script) == [
      "TIME                  LIVE  UNKNOWN  RELEASES",
      "2027-01-05T12:02:30Z     1        0  v1: 1",
      "2027-01-05T12:03:00Z     2        0  v1: 1, v2: 1",
    ]
  })
}

// The numbers that the log's own lines give, under each release's name, "unknown" and "live".
fn true_counts(script: Str, at: Moment, dead_after: Duration?) -> Map<Text, Int> {
  journal = samples.journal_of(script)
  var counts = totals(0, 0)
  for said in plain_log.live_at(journal, at, dead_after) {
    counts.increment("live")
    counts.increment(if at - said.at < 5m { journal.release_name(said.release) } else { "unknown" })
  }

  counts
}

fn totals(live: Int, unknown: Int) -> Map<Text, Int> {
  Map.of_pairs([("live", live), ("unknown", unknown)])
}

fn number(word: Str) -> Int {
  word.trim_suffix(",").to_int() else panic("not a number: {word}")
}

fn counts_in_snapshot(lines: [Text]) -> Map<Text, Int> {
  var counts = totals(number(lines[0].words().list()[2]), 0)
  for line in lines[1..] {
    words = line.words().list()
    counts.get_or_insert(words[0], 0) += number(words[words.size - 2])
  }

  counts
}

fn counts_in_timeline(row: Str) -> Map<Text, Int> {
  words = row.words().list()
  var counts = totals(number(words[1]), number(words[2]))
  for share in words[3..].chunks(2) {
    counts.get_or_insert(share[0].trim_suffix(":"), 0) += number(share[1])
  }

  counts
}

test "the numbers that at and timeline print are the log's" (lines: List<samples.Line>, asked: u16)
    with scenarios {
  log = samples.timed(lines)
  script = samples.script_of(log)
  at = samples.minute(Int(asked) % (log[log.size - 1].minutes + 1))
  dead_after = each(samples.dead_afters)
  option = if dead_after is some(wait) { " --dead-after {wait}" } else { "" }
  expected = true_counts(script, at, dead_after)
  dead = plain_log.dead_at(samples.journal_of(script), at, dead_after).size
  with_tool(() => {
    var snapshot = lines_of("at {at}{option}", script)
    if dead > 0 {
      expect snapshot.pop() == "Not counted: {dead.with_noun("host", "hosts")} presumed dead"
    }

    expect counts_in_snapshot(snapshot) == expected
    rows = lines_of("timeline --to {at}{option}", script)[1..]
    expect counts_in_timeline(rows[rows.size - 1]) == expected
    for row in rows {
      from = time.parse(row.cut(' ').0) else panic("a row begins with a time")
      expect counts_in_timeline(row) == true_counts(script, from, dead_after)
    }
  })
}

test "a rollout with a trial, a pause and a straggler" with scenarios {
  script = "0 a,b,c,d heartbeat v1; 10 a start v2; 11 a stop v1; 50 b stop v1; 51 e start v2; "
    + "53 c start v2; 70 f start v2; 90 d start v1"
  with_tool(() => {
    expect lines_of("rollouts --silence 1d", script) == [
      "2027-01-05T12:00:00Z to 2027-01-05T13:30:00Z: 11 messages from 6 hosts",
      "Outside rollouts: 1 restart, 1 host joined, 0 hosts left",
      "Ignored: 1 stop of a release that the host wasn't on",
      "",
      "Rollout 1: v1 -> v2, paused since 2027-01-05T12:53:00Z",
      "  wave 1  2027-01-05T12:10:00Z     0s  1 replaced (trial)  1 of 4 on v2",
      "  pause   2027-01-05T12:10:00Z  40m0s",
      "  wave 2  2027-01-05T12:50:00Z   3m0s  2 replaced          3 of 4 on v2",
      "  Old and new ran together for 1h20m0s",
      "  Straggler: d still reports v1",
    ]
  })
}

test "a rollout with an ignored stop and a silent straggler" with scenarios {
  script =
    "09:00 a,b,c heartbeat v1; 09:30 a,b start v2; 09:31 a stop v1; " + "10:20 a,b heartbeat v2"
  with_tool(() => {
    expect lines_of("rollouts --silence 1h", script) == [
      "2027-01-05T09:00:00Z to 2027-01-05T10:20:00Z: 8 messages from 3 hosts",
      "Outside rollouts: 0 restarts, 0 hosts joined, 0 hosts left",
      "Ignored: 1 stop of a release that the host wasn't on",
      "",
      "Rollout 1: v1 -> v2, unconfirmed since 2027-01-05T10:00:00Z",
      "  wave 1  2027-01-05T09:30:00Z  0s  2 replaced  2 of 3 on v2",
      "  Old and new ran together for 30m0s, or 50m0s if silent hosts kept serving",
      "  Straggler: c last reported v1, and is unknown since 2027-01-05T10:00:00Z",
    ]
  })
}

test "each command can print JSON" with scenarios {
  script = "0 a,b start v1; 1 a start v2; 6 a heartbeat v2"
  with_tool(() => {
    expect lines_of("at 2027-01-05T12:06:00Z --json", script) == [
      `{"at":"2027-01-05T12:06:00Z","live":2,"releases":[{"release":"v2","count":1,"hosts":["a"]}],`
        + `"unknown":1,"unknown_hosts":[{"host":"b","last_release":"v1"}]}`,
    ]
    expect lines_of("timeline --json --from 2027-01-05T12:05:00Z", script) == [
      `[{"at":"2027-01-05T12:05:00Z","live":2,"unknown":1,"releases":[{"release":"v2","count":1}]}]`,
    ]
    expect lines_of("rollouts --json", script) == [
      `{"from":"2027-01-05T12:00:00Z","to":"2027-01-05T12:06:00Z","messages":4,"hosts":2,`
        + `"ignored_stops":0,"routine":{"restarts":0,"joined":2,"left":0},"rollouts":[{`
        + `"release":"v2","replaces":["v1"],"outcome":"unconfirmed",`
        + `"outcome_since":"2027-01-05T12:05:00Z","waves":[{"began":"2027-01-05T12:01:00Z",`
        + `"ended":"2027-01-05T12:01:00Z","direction":"forward","swapped":1,"beside":0,`
        + `"on_new":1,"on_old":1,"is_trial":true}],"together_seconds":240,`
        + `"possibly_together_seconds":300,"stragglers":[{"host":"b","release":"v1",`
        + `"silent_since":"2027-01-05T12:05:00Z"}]}]}`,
    ]
  })
}

test "each option changes how a rollout is read" with scenarios {
  script = "0 a,b,c,d start v1; 10 a,b stop v1; 12 a,b start v2; 22 c,d start v2"
  with_tool(() => {
    expect lines_of("rollouts", script)[4].contains("2 replaced  2 of 4")
    expect lines_of("rollouts --window 1m", script)[4].contains("2 added")
    expect lines_of("rollouts --wave-gap 11m", script)[4].contains("4 replaced")
    expect lines_of("rollouts --trial 50", script)[4].contains("(trial)")
    expect lines_of("rollouts --pause 10m", script)[5].starts_with("  pause")
    expect lines_of("rollouts b.log")[3] == "No rollouts."
  })
}

test "the options can all be given at once" with scenarios {
  script = "09:00 a,b,c,d heartbeat v1; 10:00 a,b start v2; 10:03 c stop v1; 10:03:30 e start v2; "
    + "10:10 d stop v1; 10:12 f start v2"
  with_tool(() => {
    expect lines_of("rollouts --silence 1d --window 1m --wave-gap 1m --pause 2m --trial 50", script)
      == [
        "2027-01-05T09:00:00Z to 2027-01-05T10:12:00Z: 10 messages from 6 hosts",
        "Outside rollouts: 0 restarts, 1 host joined, 1 host left",
        "",
        "Rollout 1: v1 -> v2, complete since 2027-01-05T10:10:00Z",
        "  wave 1  2027-01-05T10:00:00Z    0s  2 replaced (trial)  2 of 4 on v2",
        "  pause   2027-01-05T10:00:00Z  3m0s",
        "  wave 2  2027-01-05T10:03:00Z   30s  1 replaced          3 of 4 on v2",
        "  Old and new ran together for 10m0s",
      ]
  })
}

test "--dead-after has to be longer than --silence" with scenarios {
  command = each("rollouts", "timeline", "at 2027-01-05T12:00:00Z")
  with_tool(() => {
    refused = run_command("{command} --dead-after {each("5m", "0s", "1h --silence 2h")} a.log")
    expect refused.exit_code == 2 and refused.stdout == ""
    expect refused.stderr.lines()[0].contains("--dead-after")
    expect run_command("{command} --dead-after 301s a.log").exit_code == 0
  })
}

test "wrong options are refused" with scenarios {
  with_tool(() => {
    backwards = run_command("timeline --from 2027-01-05T12:01:00Z --to 2027-01-05T12:00:00Z a.log")
    expect backwards.exit_code == 2 and backwards.stderr.contains("--from is after --to")
    no_wait = run_command("timeline --silence 0s a.log")
    expect no_wait.exit_code == 2 and no_wait.stderr.contains("must be more than zero")
  })
}

test "a time that the log doesn't cover gets no answer" with scenarios {
  with_tool(() => {
    expect run_command("at {each("2027-01-05T11:59:59Z", "2027-01-05T12:02:01Z")} a.log")
      == refusal(1, "the log only covers 2027-01-05T12:00:00Z to 2027-01-05T12:02:00Z")
    expect run_command("timeline {each("--to 2027-01-04", "--from 2027-01-06")}T00:00:00Z a.log")
      == refusal(1, "the log only covers 2027-01-05T12:00:00Z to 2027-01-05T12:02:00Z")
  })
}

test "several files are read as one log" with scenarios {
  with_tool(() => {
    expect lines_of("at 2027-01-05T12:02:00Z a.log b.log")
      == ["At 2027-01-05T12:02:00Z: 2 live hosts", "  v1  1  50%", "  v2  1  50%"]
  })
}

test "files can have any order of lines and any offset" with scenarios {
  with_tool(() => {
    write_file(
      "east.log",
      "# newest first\n2027-01-05T11:02:00+01:00 a start v2\n"
        + "2027-01-05T11:00:00+01:00 a heartbeat v1\n",
    )
    write_file(
      "west.log",
      "2027-01-05T10:00:00Z b heartbeat v1\n\n2027-01-05T10:06:00Z b heartbeat v1\n"
        + "2027-01-05T10:09:00Z b stop v1\n",
    )

    period = "--from 2027-01-05T10:01:00Z --to 2027-01-05T10:07:00Z"
    expect lines_of("timeline --json {period} east.log west.log") == [
      `[{"at":"2027-01-05T10:01:00Z","live":2,"unknown":0,`
        + `"releases":[{"release":"v1","count":2}]},`
        + `{"at":"2027-01-05T10:02:00Z","live":2,"unknown":0,`
        + `"releases":[{"release":"v1","count":1},{"release":"v2","count":1}]},`
        + `{"at":"2027-01-05T10:05:00Z","live":2,"unknown":1,`
        + `"releases":[{"release":"v2","count":1}]},`
        + `{"at":"2027-01-05T10:06:00Z","live":2,"unknown":0,`
        + `"releases":[{"release":"v1","count":1},{"release":"v2","count":1}]},`
        + `{"at":"2027-01-05T10:07:00Z","live":2,"unknown":1,`
        + `"releases":[{"release":"v1","count":1}]}]`,
    ]
  })
}

test "a host's lines with the same time count in the order in which they're read" with scenarios {
  with_tool(() => {
    expect lines_of("at 2027-01-05T12:00:00Z", "0 a stop v1; 0 a start v1")[0]
      == "At 2027-01-05T12:00:00Z: 1 live host"
    expect lines_of("at 2027-01-05T12:00:00Z", "0 a start v1; 0 a stop v1")[0]
      == "At 2027-01-05T12:00:00Z: 0 live hosts"
  })
}

test "a bad line is named by its own file and number" with scenarios {
  with_tool(() => {
    write_file("east.log", log_text("10:00 a heartbeat v1"))
    write_file("west.log", log_text("10:00 b heartbeat v1; 12:00 b restart v1"))
    expect run_command("at 2027-01-05T10:00:00Z east.log west.log")
      == refusal(1, "west.log:2: expected start, stop or heartbeat after the host")
  })
}

test "a bad line is named wherever it is, even past the time that's asked for" (
  lines: List<samples.Line>,
  place: u8,
) with scenarios {
  var log = log_text(samples.script_of(samples.timed(lines))).lines().map(line => copy line)
  position = Int(place) % (log.size + 1)
  log.insert(position, "2030-01-01T00:00:00Z a crash v1")
  command = each("at", "rollouts --to")
  with_tool(() => {
    expect run_command("{command} 2027-01-05T12:00:00Z", input: log.join("\n")) == refusal(
      1,
      "standard input:{position + 1}: expected start, stop or heartbeat after the host",
    )
  })
}

test "a log that can't be read gets no answer" with scenarios {
  command = each("rollouts", "timeline", "at 2027-01-05T12:00:00Z")
  with_tool(() => {
    expect run_command("{command} a.log bad.log")
      == refusal(1, "bad.log:2: expected TIME HOST start|stop|heartbeat RELEASE")
    expect run_command(command, input: "noon a start v1")
      == refusal(1, "standard input:1: expected a time such as 2027-01-05T10:00:00Z")
    expect run_command(command) == refusal(1, "the log has no messages")
    expect run_command("{command} x") == refusal(2, "\"x\": no such file or folder")
  })
}
