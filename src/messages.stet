// Reads the hosts' messages. Each is a line such as `2027-01-05T10:00:00Z web-1 start v2`.
import time

// Names are stored once, in the Journal, and everything else refers to them by number.
pub type Host = distinct Int
pub type Release = distinct Int

pub type Kind = start | stop | heartbeat
pub data Message { at: Moment, host: Host, kind: Kind, release: Release }

pub table Problem | message: Str {
  not_utf8        | "the line isn't UTF-8"
  wrong_shape     | "expected TIME HOST start|stop|heartbeat RELEASE"
  bad_time        | "expected a time such as 2027-01-05T10:00:00Z"
  bad_kind        | "expected start, stop or heartbeat after the host"
  bad_name        | "a name can't hold a control character"
}

// Numbers names in the order in which they're first seen.
type Names { texts: List<Text> = [], numbers: Map<Text, Int> = Map() }

fn Names.number(edit self, name: Str) -> Int {
  if @numbers.get(name) is some(known) { return known }
  if name.chars.any(c => c.is_unsafe_to_print()) { fail Problem.bad_name }
  @numbers[name] = @texts.size
  @texts.push(name)
  @texts.size - 1
}

// Collects lines, which may come in any order.
pub type Reader { messages: List<Message>, hosts: Names, releases: Names }

pub fn Reader.new() -> Reader { Reader { messages: [], hosts: Names {}, releases: Names {} } }

pub fn Reader.add_line(edit self, line: [u8]) {
  // A line is refused or adds one message, unless it's blank or a comment.
  claim (old @messages).is_prefix_of(@messages)
  claim if succeeds {
    line.utf8() is some(text)
      and @messages.size
        == old @messages.size
          + (if text.is_blank() or text.trim_start().starts_with("#") { 0 } else { 1 })
  }

  text = line.utf8() else fail Problem.not_utf8
  if text.is_blank() or text.trim_start().starts_with("#") { return }
  [time_word, host_name, kind_word, release_name] =
    text.words().list() else fail Problem.wrong_shape
  at = time.parse(time_word) else fail Problem.bad_time
  kind = Kind.from_name(kind_word) else fail Problem.bad_kind
  host = Host(@hosts.number(host_name))
  release = Release(@releases.number(release_name))
  @messages.push(Message { at, host, kind, release })
}

// At least one message, in time order. Those with the same time are in the order they were read.
pub type Journal { pub readonly messages: List<Message>, hosts: List<Text>, releases: List<Text> }
  where messages.size > 0
  claim is_in_order(@messages)

pub spec fn is_in_order(log: [Message]) -> Bool {
  every later in 0..log.size {
    every earlier in 0..later { log[earlier].at <= log[later].at }
  }
}

// Returns none if no line held a message.
pub fn Reader.finish(take self) -> Journal? {
  claim if result is some(journal) {
    is_permutation(journal.messages, old @messages)
  } else {
    (old @messages).is_empty()
  }

  var messages = take @messages
  messages.sort_by_int(message => message.at.micros())
  if messages.is_empty() { return none }
  Journal { messages, hosts: @hosts.texts, releases: @releases.texts }
}

pub fn Journal.first_at(self) -> Moment { @messages[0].at }
pub fn Journal.last_at(self) -> Moment { @messages[@messages.size - 1].at }
pub fn Journal.host_name(self, host: Host) -> Str { @hosts[Int(host)] }
pub fn Journal.release_name(self, release: Release) -> Str { @releases[Int(release)] }

// How many messages there are up to and including `end`.
pub fn Journal.message_count(self, end: Moment) -> Size {
  @messages.partition_point(message => message.at <= end)
}

// How many hosts sent those.
pub fn Journal.host_count(self, end: Moment) -> Size {
  var is_heard = List.filled(@hosts.size, false)
  for message in @messages[..@message_count(end)] { is_heard[Int(message.host)] = true }
  is_heard.count(heard => heard)
}
