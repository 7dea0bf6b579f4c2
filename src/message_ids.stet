// Reads a message's Message-ID. mime's parse_message_ids won't do, since it finds just "a@x" in
// "<1.Shop <a@x>>", and so takes different IDs for one.
import system
import extra/mime
import ./encoded_words

// Returns the ID in the form that's compared. That has no comments or spaces, and no angle brackets
// at either end, since senders leave those out or double them.
pub fn read(headers: mime.Headers) -> Text? {
  // `get` would convert the value from the charset of the message's text.
  fields = headers.fields()
  field = try fields.first_where(each => each.name.equals_no_case_ascii("message-id"))
  text = without_comments(as_text(field.unfolded_value()))
  id = first_id(text.trim()).trim_chars(padding).replace(" ", "").replace("\t", "")
  if id.is_empty() { none } else { id }
}

// Returns the ID in the form that's printed: inside one pair of brackets, and as many more as give
// each of its own a partner. So "1.Shop<a@x" is printed as "<1.Shop<a@x>>".
pub fn in_brackets(id: Str) -> Text {
  var unopened = 0, unclosed = 0
  for byte in id.bytes {
    if byte == '<' { unclosed += 1 }
    if byte == '>' {
      if unclosed > 0 { unclosed -= 1 } else { unopened += 1 }
    }
  }

  "<{"<".repeat(unopened)}{id}{">".repeat(unclosed)}>"
}

const padding = ascii_set("<> \t")

// Unlike a charset, decode_file_name gives each byte that isn't UTF-8 a character of its own.
fn as_text(value: [u8]) -> Text {
  if value.utf8() is some(written)
      and encoded_words.decode(written) is :whole(decoded)
      and not decoded.contains("\u{fffd}") {
    return system.decode_file_name(decoded)
  }

  system.decode_file_name(value)
}

// Puts a space in place of each comment. A parenthesis that's quoted or never closed starts none.
fn without_comments(value: Str) -> Text {
  var text = "", copied = 0, opened = 0, depth = 0, is_quoted = false, is_escaped = false
  for at, byte in value.bytes {
    match byte {
      _ if is_escaped => is_escaped = false
      '\\' => is_escaped = true
      '"' if depth == 0 => is_quoted = not is_quoted
      '(' if not is_quoted => {
        if depth == 0 { opened = at }
        depth += 1
      }
      ')' if depth > 0 => {
        depth -= 1
        if depth == 0 {
          text.add("{value[copied..opened]} ")
          copied = at + 1
        }
      }
      else => {}
    }
  }

  text + value[copied..]
}

// Drops what follows an ID whose brackets have all closed, such as a second ID.
fn first_id(text: Str) -> Str {
  inside = text.strip_prefix("<") else return text
  var end = 0, depth = 0, has_content = false
  for stretch in inside.split('<') {
    end += 1 + stretch.size
    depth += 1 - stretch.count(">")
    (content, after) = stretch.cut_last('>')
    has_content = has_content or not content.trim_chars(padding).is_empty()
    if depth <= 0 and has_content and after is some(rest) and not runs_on(rest, end == text.size) {
      return text[..end - rest.size]
    }
  }

  text
}

// An ID runs on after the bracket in "<a@x>.1@mta" and "<a@x>.<1>", but not in "<a@x> by mta",
// "<a@x>,<b@x>" or "<a@x>.". `rest` is the text up to the next "<", or else the last text.
fn runs_on(rest: Str, is_last: Bool) -> Bool {
  word = rest.cut_in(word_end).0
  word is not "" | "," | ";" and not (is_last and word == ".")
}

const word_end = ascii_set(" \t(")
