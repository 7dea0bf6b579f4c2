// Reads a message's Message-ID. mime's parse_message_ids won't do, since it finds just "a@x" in
// "<1.Shop <a@x>>", and so takes different IDs for one.
import system
import extra/mime
import ./encoded_words

// Returns the ID in the form that's compared. That has no comments or spaces, and no angle brackets
// at either end, since senders leave those out or double them.
pub fn read(headers: mime.Headers) -> Text? {
  // `get` would convert the value from the charset of the message's text.
  fields = headers.fields()
  field = try fields.first_where(each => each.name.equals_no_case_ascii("message-id"))
  text = blank_out_comments(as_text(field.unfolded_value()))
  id = first_id(text.trim()).trim_chars(padding).replace(" ", "").replace("\t", "")
  if id.is_empty() { none } else { id }
}

// Returns the ID in the form that's printed: inside one pair of brackets, and as many more as give
// each of its own a partner. So "1.Shop<a@x" is printed as "<1.Shop<a@x>>".
pub fn in_brackets(id: Str) -> Text {
  var unopened = 0, unclosed = 0
  for byte in id.bytes {
    if byte == '<' { unclosed += 1 }
    if byte == '>' {
      if unclosed > 0 { unclosed -= 1 } else { unopened += 1 }
    }
  }

  "<{"<".repeat(unopened)}{id}{">".repeat(unclosed)}>"
}

const padding = ascii_set("<> \t")

// Returns the value as text in which different IDs stay different. Unlike a charset,
// decode_file_name gives each byte that isn't UTF-8 a character of its own.
fn as_text(value: [u8]) -> Text {
  if value.utf8() is some(written)
      and encoded_words.decode(written) is :whole(decoded)
      and not decoded.contains(unreadable) {
    return system.decode_file_name(decoded)
  }

  system.decode_file_name(value)
}

// mime gives this for any bytes that an encoded word's charset lacks, so IDs that differ only in
// such bytes would decode to the same text.
const unreadable = "\u{fffd}"

// Puts a space in place of each comment. A parenthesis that's quoted or never closed starts none.
fn blank_out_comments(value: Str) -> Text {
  var text = "", copied = 0, opened = 0, depth = 0, is_quoted = false, is_escaped = false
  for at, byte in value.bytes {
    match byte {
      _ if is_escaped => is_escaped = false
      '\\' => is_escaped = true
      '"' if depth == 0 => is_quoted = not is_quoted
      '(' if not is_quoted => {
        if depth == 0 { opened = at }
        depth += 1
      }
      ')' if depth > 0 => {
        depth -= 1
        if depth == 0 {
          text.add("{value[copied..opened]} ")
          copied = at + 1
        }
      }
      else => {}
    }
  }

  text + value[copied..]
}

// Drops what follows a whole ID, such as a remark or a second ID. An ID that starts with a bracket
// is whole after the first group that closes all its brackets, unless it's still empty or runs on.
fn first_id(text: Str) -> Str {
  if not text.starts_with("<") { return text }
  var rest = text, unclosed = 0, has_content = false
  while not rest.is_empty() {
    (group, after, from_next_group) = cut_group(rest)
    unclosed += 1 - group.bytes.count(byte => byte == '>')
    has_content = has_content or not group.trim_chars(padding).is_empty()
    is_closed = group.ends_with(">") and unclosed <= 0
    if is_closed and has_content and not runs_on(after) { return text[..text.size - after.size] }
    rest = from_next_group
  }

  text
}

// Returns the group that the text starts with, the text after it, and the text from the next group
// on. A group runs from a "<" through the last ">" before the next "<", or else up to that "<". So
// "<1.Shop <a@x>> by mta" has the groups "<1.Shop " and "<a@x>>".
fn cut_group(text: Str) -> (Str, Str, Str) {
  next = 1 + text[1..].bytes.find_or_end('<')
  end = if text[..next].find_last('>') is some(at) { at + 1 } else { next }
  (text[..end], text[end..], text[next..])
}

// An ID runs on after the bracket in "<a@x>.1@mta" and "<a@x>.<1>", but not in "<a@x> by mta",
// "<a@x>,<b@x>" or "<a@x>.".
fn runs_on(after: Str) -> Bool {
  match after.cut_in(word_end).0 {
    "" | "," | ";" => false
    "." => after.has('<')
    else => true
  }
}

const word_end = ascii_set(" \t(<")
