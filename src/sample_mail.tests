// Writes the mail that the tests read.

pub const separator = "From a@x Thu Jan  7 08:00:00 2027\n"
pub const resent = "Resent-From: b@x\n"
pub const base64_header = "Content-Transfer-Encoding: base64\n"

// These start the part of SpamAssassin's report that has the flagged mail, attached or as text.
pub const report_header = "Content-Type: message/rfc822; x-spam-type=original\n\n"
pub const flagged_text_header = "Content-Type: text/plain; x-spam-type=original\n\n"

// Returns one message of an mbox file.
pub fn entry(header: Str) -> Text { "{separator}{header}\nbody\n\n" }

pub fn mail(id: Str, score: Str, more_header: Str = "") -> Text {
  entry("Message-ID: <{id}>\nX-Spam-Score: {score}\n{more_header}")
}

// Returns a folder with these values in one header. Its Message-IDs are `prefix` and a count
// from 1.
pub fn stamped(prefix: Str, values: [Str], header: Str = "X-Spam-Score") -> Text {
  var folder = ""
  for at, value in values {
    folder.add(entry("Message-ID: <{prefix}{at + 1}@x>\n{header}: {value}\n"))
  }

  folder
}

pub const original = "From: a@x\nMessage-ID: <a@x>\n\nBuy now\n"

// Returns a multipart of some text and this part.
pub fn carrying(part: Str, boundary: Str = "b") -> Text {
  "Content-Type: multipart/mixed; boundary={boundary}\n\n--{boundary}\n\nSee this\n"
    + "--{boundary}\n{part}\n--{boundary}--\n"
}
