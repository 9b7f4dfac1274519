fn read(text: [u8]) -> List<Text> {
  var reader = Reader.new()
  for line in text.split('\n') { reader.add_line(line) }
  journal = reader.finish() else return []
  journal.messages.map(message => {
    host = journal.host_name(message.host)
    "{time.Timestamp.of(message.at)} {host} {message.kind} {journal.release_name(message.release)}"
  })
}

test "messages are put in time order, whatever their offsets" {
  expect read("2027-01-05T10:00:00Z a start v1\n2027-01-05T10:30:00+01:00\tb  heartbeat v2")
    == ["2027-01-05T09:30:00Z b heartbeat v2", "2027-01-05T10:00:00Z a start v1"]
}

test "messages with the same time keep their order" {
  lines: List<Text> = ["2027-01-05T10:00:00Z a stop v1", "2027-01-05T10:00:00Z a start v1"]
  expect read(lines.join("\n")) == lines
  expect read(lines.reversed().join("\n")) == lines.reversed()
}

test "blank lines and comments hold no message" { expect read("\n  \n# a note\n").is_empty() }

test "a line that can't be read is refused" {
  expect read([0xff]) fails Problem.not_utf8
  expect read("2027-01-05T10:00:00Z a start") fails Problem.wrong_shape
  expect read("2027-01-05T10:00:00Z a start v1 now") fails Problem.wrong_shape
  expect read("2027-01-05T10:00:00 a start v1") fails Problem.bad_time
  expect read("2027-02-30T10:00:00Z a start v1") fails Problem.bad_time
  expect read("2027-01-05T10:00:00Z a started v1") fails Problem.bad_kind
  expect read("2027-01-05T10:00:00Z a start v\u{1b}[2J") fails Problem.bad_name
}
