// The command line: reads the logs, and prints the report that was asked for.
import cli
import io
import json
import system
import time { Timestamp }
import ./analysis
import ./history
import ./limits { Limits, Percent }
import ./messages { Journal }
import ./report { Report }
import ./snapshot { Snapshot }
import ./timeline

type Wait = Duration where it > 0s, "must be more than zero"

// Rebuilds what a fleet was running from lines of `TIME HOST start|stop|heartbeat RELEASE`.
data Options {
  silence: Wait = limits.usual.silence,  // a host that's silent for this long is unknown
  dead_after: Wait?,                     // a host that's silent for this long is presumed dead
  json: Bool,                            // print JSON
  command: Command,
}
  where not (dead_after is some(wait) and wait <= silence),
    "--dead-after must be longer than --silence"

type Command =
  | rollouts(files: List<cli.File>, RolloutOptions)     // describe each rollout
  | at(time: Moment, files: List<cli.File>, AtOptions)  // show the releases running at one time
  | timeline(files: List<cli.File>, Period)             // show each change in the mix of releases

data RolloutOptions {
  window: Wait = limits.usual.window,      // a stop and a start this close can be one replacement
  wave_gap: Wait = limits.usual.wave_gap,  // a lull this long ends a wave
  pause: Wait = limits.usual.pause,        // a lull this long is a pause
  trial: Percent = limits.usual.trial,     // a first wave up to this percent of hosts is a trial
  to: Moment?,                             // tell each rollout as it stood at this time
}

data Period {
  from: Moment?,  // begin at this time
  to: Moment?,    // end at this time
} where not (from is some(first) and to is some(last) and first > last), "--from is after --to"

data AtOptions {
  hosts: Bool,  // name the hosts
}

Options is cli.Cli { command as "COMMAND" }

type Failure =
  | bad_line(place: Text, problem: messages.Problem)
  | no_messages
  | outside_log(first: Moment, last: Moment)

fn read_lines(edit reader: messages.Reader, name: Str, take input: io.Reader) {
  var line_number = 0
  input.each_line(line => {
    line_number += 1
    reader.add_line(line) catch problem { fail Failure.bad_line("{name}:{line_number}", problem) }
  })
}

// Reads standard input if there are no files.
fn read_journal(files: [cli.File]) -> Journal {
  var reader = messages.Reader.new()
  if files.is_empty() { read_lines(edit reader, "standard input", io.stdin()) }
  for file in files { read_lines(edit reader, file.text(), io.reader(file.path())) }
  reader.finish() else fail Failure.no_messages
}

// The log says nothing about other times, and an empty fleet would be a false answer.
fn check_overlaps_log(journal: Journal, from: Moment, to: Moment) {
  if to < journal.first_at() or from > journal.last_at() {
    fail Failure.outside_log(journal.first_at(), journal.last_at())
  }
}

fn answer(options: Options) -> Text {
  // There's no answer if any line was refused.
  claim if succeeds { messages.Reader.add_line never failed }

  Options { silence, dead_after, .. } = options
  match options.command {
    :rollouts(files, RolloutOptions { window, wave_gap, pause, trial, to }) => {
      journal = read_journal(files)
      if to is some(end) { check_overlaps_log(journal, journal.first_at(), end) }
      chosen = Limits { silence, window, wave_gap, pause, trial, dead_after }
      report = Report.of(journal, analysis.analyze(journal, chosen, to))
      if options.json { json.encode(report) + "\n" } else { report.describe() }
    }
    :at(moment, files, at_options) => {
      journal = read_journal(files)
      check_overlaps_log(journal, moment, moment)
      changes = history.replay(journal, silence, dead_after).changes
      var snapshot = Snapshot.of(journal, changes, moment)
      if dead_after is not none { snapshot.list_dead(journal, changes) }
      if options.json { json.encode(snapshot) + "\n" } else { snapshot.describe(at_options.hosts) }
    }
    :timeline(files, period) => {
      journal = read_journal(files)
      from = max(period.from else journal.first_at(), journal.first_at())
      to = period.to else journal.last_at()
      check_overlaps_log(journal, from, to)
      changes = history.replay(journal, silence, dead_after).changes
      mixes = timeline.mixes(journal, changes, from, to)
      if options.json { json.encode(mixes) + "\n" } else { timeline.describe(mixes) }
    }
  }
}

fn Failure.message(self) -> Text {
  match self {
    :bad_line(place, problem) => "{place}: {problem.message}"
    :no_messages => "the log has no messages"
    :outside_log(first, last) => "the log only covers {Timestamp.of(first)} to {Timestamp.of(last)}"
  }
}

fn main() -> u8 {
  options = cli.read<Options>("what-ran") catch e { return cli.report(e) }
  text = answer(options) catch e {
    return match e {
      Failure(failure) => io.report(1, "what-ran: {system.unquoted_line(failure.message())}")
      io.Error(reason) => io.report(2, "what-ran: {reason}")
    }
  }

  io.with_stdout(add => add(text)) catch e { return io.report(3, "what-ran: output was lost: {e}") }
  0
}
