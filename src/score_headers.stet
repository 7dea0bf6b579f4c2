// Finds a message's score in its header.
import extra/mime
import ./encoded_words
import ./scores { Score, ScoreError }

// Where the score is. It's in the header `name`, and follows the text `after` if there is one.
pub data ScoreHeader { name: Text, after: Text? = none }

// What a message's score header holds. The texts are the header's value, as it's written.
pub type Reading = scored(Score) | missing | not_a_number(Text) | too_large(Text)

// Each delivery adds its fields at the top, so the first one is the latest filter's.
pub fn ScoreHeader.read(self, headers: mime.Headers) -> Reading {
  field = headers.get(@name) else return :missing
  value = field.utf8_lossy()
  score = match encoded_words.decode(value, @after else "") {
    :whole(text) => @score_in(text)
    :masked(with_marks, with_digits) => @score_in_both(with_marks, with_digits)
    :may_hide_sought => fail ScoreError.not_a_number
  } catch e {
    return match e {
      :not_a_number => :not_a_number(value)
      :too_large => :too_large(value)
    }
  }

  :scored(score)
}

// A value without the text is read whole, since older mail has a bare number in the same header.
fn ScoreHeader.score_in(self, decoded: Str) -> Score {
  value = decoded.trim()
  if @after is some(text) and value.find_bytes(text) is some(at) {
    leading_score(value[at + text.size..].trim_start())
  } else {
    bare_score(value)
  }
}

// There's no score if it could depend on text that's still encoded.
fn ScoreHeader.score_in_both(self, with_marks: Str, with_digits: Str) -> Score {
  score = @score_in(with_marks)
  is_same = (@score_in(with_digits) == score) catch _ { false }
  if not is_same { fail ScoreError.not_a_number }
  score
}

// Reads a number with at most one comment after it, as in Exim's "7.3 (+++++++)". Unlike in a
// Message-ID, quotes and backslashes mean nothing here.
fn bare_score(value: Str) -> Score {
  (number, some(comment)) = value.cut('(') else return scores.parse(value)
  var depth = 1
  for byte in comment.bytes {
    if depth == 0 { fail ScoreError.not_a_number }  // Something follows the comment.
    if byte == '(' { depth += 1 }
    if byte == ')' { depth -= 1 }
  }

  if depth > 0 { fail ScoreError.not_a_number }
  scores.parse(number.trim())
}

// Reads the longest number that the text starts with, as in "-1.9, required 6".
fn leading_score(text: Str) -> Score {
  var end = text.bytes.skip(after_sign(text, 0), digit)
  if text.get(end) == '.' { end = text.bytes.skip(end + 1, digit) }
  if text.get(end) is some('e' | 'E') {
    exponent = after_sign(text, end + 1)
    if has_digit_at(text, exponent) { end = text.bytes.skip(exponent, digit) }
  }

  if is_cut_short(text[..end], text[end..]) { fail ScoreError.not_a_number }
  scores.parse(text[..end])
}

// "7,3", "7.5.1" and "0x1F" aren't scores, and to read them as 7, 7.5 and 0 would make one up.
fn is_cut_short(number: Str, rest: Str) -> Bool {
  unsigned = number[after_sign(number, 0)..]
  match rest.bytes {
    [',', '0'..='9', ..] => unsigned.bytes.all(byte => byte.is_digit())
    ['.', '0'..='9', ..] => true
    ['x' | 'X', next, ..] => unsigned == "0" and next.to_digit(16) is not none
    else => false
  }
}

const digit = ascii_set("0123456789")

fn after_sign(text: Str, at: Size) -> Size {
  if text.get(at) is some('+' | '-') { at + 1 } else { at }
}

fn has_digit_at(text: Str, at: Size) -> Bool { text.get(at) is some('0'..='9') }
