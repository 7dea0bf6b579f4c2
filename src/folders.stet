// Reads a saved folder, which is an mbox file.
import io
import system
import extra/mbox
import extra/mime
import ./messages
import ./score_headers { ScoreHeader }
import ./selection { Label, Message }

// The messages of the folders that have been read, and the count of those marked as deleted.
pub data Mail { messages: List<Message> = [], deleted: Size = 0 }

// Holds one message's bytes at a time. But to check a Content-Length, mbox reads as far ahead as it
// says, so a false one can bring the rest of the folder into memory.
pub fn Mail.add_folder(edit self, path: Path, name: Str, label: Label, score_header: ScoreHeader) {
  var file = io.reader(path), reader = mbox.Reader.new(), number = 0
  reader.max_message_bytes = system.no_limit
  reader.keeps_quoting = true
  loop {
    is_first = reader.offset() == 0
    var message = reader.next(() => file.next()) else return
    unquote(edit message.bytes)
    if is_first and is_folder_data(message, score_header) { continue }
    number += 1

    // A message that was moved to the other folder stays in this file until it's compacted.
    if is_deleted(mime.Headers.parse(message.bytes)) {
      @deleted += 1
    } else {
      facts = messages.inspect(message.bytes, score_header)
      @messages.push(Message { folder: name, number, label, facts })
    }
  }
}

// Takes one > from each line that starts with any number of them and "From ". mbox doesn't do that
// for a message with a correct Content-Length, and mime finds no header after a line of ">From ".
fn unquote(edit bytes: List<u8>) {
  var searched = 0, moved = 0, kept = 0
  while bytes[searched..].find_bytes(">From ") is some(offset) {
    last_mark = searched + offset
    before = bytes[searched..last_mark].trim_end_chars(">")
    starts_line = before.ends_with("\n") or searched + before.size == 0
    searched = last_mark + 1
    if starts_line {
      bytes.copy_items(moved, kept, last_mark - moved)
      kept += last_mark - moved
      moved = last_mark + 1
    }
  }

  bytes.remove_range(kept, moved)
}

// This isn't mbox's take_flags, which finds a deletion in "X-Status: Delivered".
fn is_deleted(headers: mime.Headers) -> Bool {
  headers.get_all("x-status").any(value => value.has('D') and value.all(c => status_flags.has(c)))
    or (thunderbird_flags(headers) is some(flags) and flags & thunderbird_deleted != 0)
}

const status_flags = ascii_set("ADFT ")  // answered, deleted, flagged and draft
const thunderbird_deleted = 8

// Thunderbird puts its own field at the top, so any other came with the message.
fn thunderbird_flags(headers: mime.Headers) -> Int? {
  value = try headers.get("x-mozilla-status")
  value.cut(' ').0.parse_digits(16)
}

// A sender can write the header that marks a mail program's own message, but can't keep the filter
// from adding a score.
fn is_folder_data(message: mbox.Message, score_header: ScoreHeader) -> Bool {
  message.is_folder_data()
    and selection.flaws_of(messages.inspect(message.bytes, score_header)).has(:no_score)
}
