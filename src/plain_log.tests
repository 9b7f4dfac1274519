// A slow, plain reading of a log's own lines. It shares no code with the stages that it checks.
import ./messages { Host, Journal, Message, Release }

// Each host's last message, leaving out stops of a release that it isn't on.
pub fn last_words(messages: [Message]) -> Map<Host, Message> {
  var last = Map<Host, Message>()
  for message in messages {
    is_elsewhere = last.get(message.host) is some(earlier) and earlier.release != message.release
    if not (message.kind == :stop and is_elsewhere) { last[message.host] = message }
  }

  last
}

// The last report of each host that's live, after every message up to and including `at`.
pub fn live_at(journal: Journal, at: Moment) -> List<Message> {
  last_words(journal.messages.filter(said => said.at <= at))
    .values()
    .filter(said => said.kind != :stop)
}

// The first messages that show a host to have been running when the log began.
pub fn roll_call(journal: Journal, silence: Duration) -> List<Message> {
  var first = Map<Host, Message>()
  for message in journal.messages { _ = first.get_or_insert(message.host, message) }
  first.values().filter(said => said.kind != :start and said.at <= journal.first_at() + silence)
}

// Whether some host had the release just before the message at `position`.
pub fn was_running(journal: Journal, silence: Duration, release: Release, position: Int) -> Bool {
  heard = last_words(journal.messages[..position])
  heard.any((_, said) => said.kind != :stop and said.release == release)
    or roll_call(journal, silence).any(said => said.release == release and not heard.has(said.host))
}
