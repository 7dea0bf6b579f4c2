// Reads a message's Message-ID.
import extra/mime

// Returns the ID without its comments, or its angle brackets, which some senders leave out.
pub fn read(headers: mime.Headers) -> Text? {
  // This decodes bytes that aren't UTF-8, all of which parse_message_ids would read as one
  // character.
  value = try headers.get_text("message-id")
  if first_id(value) is some(id) { return id }

  // A parenthesis that's never closed doesn't start a comment.
  if value.count("(") > value.count(")") { return value.trim_chars(id_padding) }
  first_id("<{value}>")
}

const id_padding = ascii_set("<> \t")

fn first_id(value: Str) -> Text? { mime.parse_message_ids(value).first() }
