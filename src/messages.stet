// What the calibration needs to know about one message, read from its bytes.
import extra/mime
import ./encoded_words
import ./forwarding
import ./message_ids
import ./scores { Score }

// What a message's score header holds. The texts are the header's value, as it's written.
// `unchecked` means that the message is too intricate to read in full, so its score may be a
// forwarded copy's.
pub type Reading = scored(Score) | missing | not_a_number(Text) | too_large(Text) | unchecked

pub data Facts { id: Text?, score: Reading, is_forwarded: Bool }

// `score_after` is the text that comes before the score in its header's value.
pub fn inspect(bytes: [u8], score_header: Str, score_after: Str? = none) -> Facts {
  (message, is_whole) = forwarding.parse(bytes)
  id = message_ids.read(message.headers)
  is_forwarded = forwarding.is_forwarded(message) catch TooDeep(_) {
    return Facts { id, score: :unchecked, is_forwarded: false }
  }

  score = if is_whole {
    read_score(message.headers, score_header, score_after)
  } else {
    Reading.unchecked
  }

  Facts { id, score, is_forwarded }
}

// Each delivery adds its fields at the top, so the first one is the latest filter's.
fn read_score(headers: mime.Headers, name: Str, score_after: Str?) -> Reading {
  field = headers.get(name) else return :missing
  value = field.utf8_lossy()
  score = parse_encoded(value, score_after) catch e {
    return match e {
      :not_a_number => :not_a_number(value)
      :too_large => :too_large(value)
    }
  }

  :scored(score)
}

// There's no score if it could depend on text that's still encoded.
fn parse_encoded(value: Str, score_after: Str?) -> Score {
  match encoded_words.decode(value, score_after else "") {
    :whole(text) => parse_value(text.trim(), score_after)
    :masked(with_marks, with_digits) => {
      score = parse_value(with_marks.trim(), score_after)
      is_same = (parse_value(with_digits.trim(), score_after) == score) catch _ { false }
      if not is_same { fail scores.ScoreError.not_a_number }
      score
    }
    :may_hide_sought => fail scores.ScoreError.not_a_number
  }
}

// A value without the text is read whole, since older mail has a bare number in the same header.
fn parse_value(value: Str, score_after: Str?) -> Score {
  if score_after is some(text) and value.find_bytes(text) is some(at) {
    return scores.parse_start(value[at + text.size..].trim_start())
  }

  scores.parse(without_comment(value))
}

// Exim writes a score with a comment after it, as in "7.3 (+++++++)".
fn without_comment(value: Str) -> Str {
  (number, some(rest)) = value.cut('(') else return value
  var depth = 1
  for byte in rest.bytes {
    if depth == 0 { return value }  // Something follows the comment.
    if byte == '(' { depth += 1 }
    if byte == ')' { depth -= 1 }
  }

  if depth == 0 { number.trim() } else { value }
}
