// These tests run the real main on a simulated machine.
import server/scenarios { CommandResult, run_command }

fn with_tool(scene: fn()) {
  scenarios.run(
    main,
    autostart: false,
    files: [
      ("a.log", "2027-01-05T10:00:00Z a start v1\n2027-01-05T10:02:00Z a start v2\n"),
      ("b.log", "2027-01-05T10:01:00Z b heartbeat v1\r\n"),
      ("bad.log", "# a note\n2027-01-05T10:01:00Z b v1\n"),
    ],
    scene,
  )
}

fn refusal(exit_code: u8, message: Str) -> CommandResult {
  CommandResult { exit_code, stderr: "what-ran: {message}\n" }
}

test "several files are read as one log" with scenarios {
  with_tool(() => {
    expect run_command("a.log b.log") == CommandResult { stdout: "3 messages from 2 hosts\n" }
  })
}

test "a log that can't be read gets no answer" with scenarios {
  with_tool(() => {
    expect run_command("a.log bad.log")
      == refusal(1, "bad.log:2: expected TIME HOST start|stop|heartbeat RELEASE")
    expect run_command("", input: "noon a start v1")
      == refusal(1, "standard input:1: expected a time such as 2027-01-05T10:00:00Z")
    expect run_command("") == refusal(1, "the log has no messages")
    expect run_command("x") == refusal(2, "\"x\": no such file or folder")
  })
}
