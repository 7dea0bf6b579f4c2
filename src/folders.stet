// Reads a saved folder, which is an mbox file.
import io
import system
import extra/mbox
import ./messages
import ./selection { Label, Message }

// The messages of the folders that have been read, and the count of those marked as deleted.
pub data Mail { messages: List<Message> = [], deleted: Size = 0 }

// Only one message's bytes are in memory at a time.
pub fn Mail.add_folder(edit self, path: Path, name: Str, label: Label, score_header: Str) {
  var file = io.reader(path), reader = mbox.Reader.new(), number = 0
  reader.max_message_bytes = system.no_limit
  loop {
    is_first = reader.offset() == 0
    var message = reader.next(() => file.next()) else return
    if is_first and is_folder_data(message, score_header) { continue }
    number += 1

    // A message that was moved to the other folder stays in this file until it's compacted.
    if message.take_flags().standard.has(:deleted) {
      @deleted += 1
    } else {
      facts = messages.inspect(message.bytes, score_header)
      @messages.push(Message { folder: name, number, label, facts })
    }
  }
}

// A sender can write the header that marks a mail program's own message, but can't keep the filter
// from adding a score.
fn is_folder_data(message: mbox.Message, score_header: Str) -> Bool {
  message.is_folder_data() and messages.inspect(message.bytes, score_header).score is :missing
}
