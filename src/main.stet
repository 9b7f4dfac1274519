// The command line: reads the logs, and prints the report that was asked for.
import cli
import io
import system
import ./messages { Journal }

// Rebuilds what a fleet was running from lines of `TIME HOST start|stop|heartbeat RELEASE`.
data Options { files: List<cli.File> }

Options is cli.Cli { files as "FILE" }

type Failure = bad_line(place: Text, problem: messages.Problem) | no_messages

fn read_lines(edit reader: messages.Reader, name: Str, take input: io.Reader) {
  var line_number = 0
  input.each_line(line => {
    line_number += 1
    reader.add_line(line) catch problem { fail Failure.bad_line("{name}:{line_number}", problem) }
  })
}

// Reads standard input if there are no files.
fn read_journal(files: [cli.File]) -> Journal {
  var reader = messages.Reader.new()
  if files.is_empty() { read_lines(edit reader, "standard input", io.stdin()) }
  for file in files { read_lines(edit reader, file.text(), io.reader(file.path())) }
  reader.finish() else fail Failure.no_messages
}

fn run(options: Options) {
  journal = read_journal(options.files)
  Console.print("{journal.messages.size} messages from {journal.host_count()} hosts")
}

fn Failure.message(self) -> Text {
  match self {
    :bad_line(place, problem) => "{place}: {problem.message}"
    :no_messages => "the log has no messages"
  }
}

fn main() -> u8 {
  options = cli.read<Options>("what-ran") catch e { return cli.report(e) }
  run(options) catch e {
    return match e {
      Failure(failure) => io.report(1, "what-ran: {system.unquoted_line(failure.message())}")
      io.Error(reason) => io.report(2, "what-ran: {reason}")
    }
  }

  0
}
