// Decodes the encoded words (RFC 2047) in a header's value, such as "=?utf-8?q?17=2E3?=". mime
// decodes them for display, so it doesn't say what it left encoded, and it guesses at damaged
// words.
import codec
import extra/mime

// What a header's value stands for.
pub type Decoded =
  // Every word was decoded.
  | whole(Text)

  // Some words can't be decoded. One text has question marks in their place and the other has
  // digits, so a number that's the same in both doesn't depend on those words.
  | masked(with_marks: Text, with_digits: Text)

  // A word that can't be decoded may hold the first match for the text that's sought.
  | may_hide_sought

// `sought` is the text that the caller will look for in the result.
pub fn decode(value: Str, sought: Str = "") -> Decoded {
  if find_word(value, 0) is none { return :whole(value) }
  text = decode_intact_words(value, sought)
  if find_word(text, 0) is none { return :whole(text) }

  // Each mask is as long as the guess at its word, so the first match only moves if a word has a
  // part in it.
  guessed = replace_words(text, word => word.guess())
  with_marks = mask_words(text, "?")
  if guessed.find_bytes(sought) != with_marks.find_bytes(sought) { return :may_hide_sought }
  :masked(with_marks, mask_words(text, "1"))
}

// The words that this leaves encoded are those that have an unknown charset, were encoded twice or
// stand in for damaged ones.
fn decode_intact_words(value: Str, sought: Str) -> Text {
  stand_in = stand_in_for_damage(sought)
  checked = replace_words(value, word => if word.is_intact() { word.source } else { stand_in })
  mime.decode_header_text(checked)
}

// Returns the word that takes a damaged one's place, so that `decode` needs no rule for damage.
// - mime would guess at the damaged word, but it leaves a word alone if its charset is unknown.
// - The damaged word could have held anything, so this holds the worst, which is what's sought. But
//   `guess` only reads that back if it's ASCII, which is the open question in NOTES.md.
// - It holds one more character, so that it has a mask even if what's sought is empty.
fn stand_in_for_damage(sought: Str) -> Text { "=?no-such-charset?b?{codec.base64("{sought}?")}?=" }

fn mask_words(text: Str, mask: Str) -> Text {
  replace_words(text, word => mask.repeat(word.guess().size))
}

// `source` is the whole word, and `encoded` is the text in it.
data Word { source: Str, encoding: Str, encoded: Str, is_closed: Bool }

fn Word.is_intact(self) -> Bool {
  @is_closed and match @encoding {
    "q" | "Q" =>
      not @encoded.has('?') and @encoded.split('=').list()[1..].all(rest => starts_hex(rest))
    "b" | "B" => is_base64(@encoded.words().list().join(""))
    else => false
  }
}

fn is_base64(text: Str) -> Bool {
  options = codec.Base64Options { url: false, padded: false }
  codec.from_base64_exact(text.trim_end_chars("="), options) is not none
}

fn starts_hex(text: Str) -> Bool { text.bytes.slice(0, 2)?.parse_digits(16) is not none }

// Most charsets agree with ASCII.
fn Word.guess(self) -> Text { mime.decode_header_text("=?latin1?{@encoding}?{@encoded}?=") }

// Blanks between two words stand for nothing, so they're dropped.
fn replace_words(value: Str, replacement: fn(Word) -> Text) -> Text {
  var text = "", end = 0, next = find_word(value, 0)
  while next is some(start) {
    next = find_word(value, start + 2)
    word = read_word(value[start..(next else value.size)].trim_end())
    before = value[end..start]
    if end == 0 or not before.trim().is_empty() { text.add(before) }
    text.add(replacement(word))
    end = start + word.source.size
  }

  text + value[end..]
}

// A word starts with "=?", its charset, "?" and a letter.
fn find_word(value: Str, from: Size) -> Size? {
  var at = from
  loop {
    start = at + try value[at..].find_bytes("=?")
    at = start + 2 + try value[start + 2..].bytes.find_in(charset_end)
    if value[at] == '?' and value.get(at + 1) is some(next) and next.is_letter() { return start }
  }
}

const charset_end = ascii_set("=?")

// `text` runs from a word's start to the next one's. So that none of a damaged word is taken for
// plain text, the word ends at the last "?=", or else is all of it.
fn read_word(text: Str) -> Word {
  rest = text[2..].cut('?').1 else panic("a word has a ? after its charset")
  (encoding, content) = rest.cut('?')
  (encoded, after) = (content else "").cut_last_text("?=")
  source = text[..text.size - (after?.size else 0)]
  Word { source, encoding, encoded, is_closed: after is not none }
}
