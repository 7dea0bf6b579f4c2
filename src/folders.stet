// Reads a saved folder, which is an mbox file.
import io
import system
import extra/mbox
import extra/mime
import ./messages
import ./selection { Label, Message }

// The messages of the folders that have been read, and the count of those marked as deleted.
pub data Mail { messages: List<Message> = [], deleted: Size = 0 }

// Only one message's bytes are in memory at a time.
pub fn Mail.add_folder(
  edit self,
  path: Path,
  name: Str,
  label: Label,
  score_header: Str,
  score_after: Str?,
) {
  var file = io.reader(path), reader = mbox.Reader.new(), number = 0
  reader.max_message_bytes = system.no_limit
  loop {
    is_first = reader.offset() == 0
    message = reader.next(() => file.next()) else return
    if is_first and is_folder_data(message, score_header) { continue }
    number += 1

    // A message that was moved to the other folder stays in this file until it's compacted.
    if is_deleted(mime.Headers.parse(message.bytes)) {
      @deleted += 1
    } else {
      facts = messages.inspect(message.bytes, score_header, score_after)
      @messages.push(Message { folder: name, number, label, facts })
    }
  }
}

// This isn't mbox's take_flags, which finds a deletion in "X-Status: Delivered".
fn is_deleted(headers: mime.Headers) -> Bool {
  headers.get_all("x-status").any(value => value.has('D') and value.all(c => status_flags.has(c)))
    or (thunderbird_flags(headers) is some(flags) and flags & thunderbird_deleted != 0)
}

const status_flags = ascii_set("ADFT ")  // answered, deleted, flagged and draft
const thunderbird_deleted = 8

// Thunderbird puts its own field at the top, so any other came with the message.
fn thunderbird_flags(headers: mime.Headers) -> Int? {
  value = try headers.get("x-mozilla-status")
  value.cut(' ').0.parse_digits(16)
}

// A sender can write the header that marks a mail program's own message, but can't keep the filter
// from adding a score.
fn is_folder_data(message: mbox.Message, score_header: Str) -> Bool {
  message.is_folder_data() and messages.inspect(message.bytes, score_header).score is :missing
}
