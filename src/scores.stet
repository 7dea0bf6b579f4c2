// A filter's raw score. It's an exact decimal and not a float, so that 0.3 falls in the band that
// starts at 0.3.
import decimal

const places = 18
const max_whole_digits = 19  // With the places, this leaves room in an i128 to add two scores.

// A count of the smallest place.
pub type Score = distinct i128

pub const one = Score(1_000_000_000_000_000_000)

pub type ScoreError = not_a_number | too_large

// Reads text such as "7", "-0.25" or "1.5e-7". Digits past the last place are dropped.
pub fn parse(text: Str) -> Score {
  written = decimal.split(text) else fail ScoreError.not_a_number
  (digits, exponent) = written.significant()
  whole_digits = digits.size + exponent
  if whole_digits > max_whole_digits { fail ScoreError.too_large }

  var units: i128 = 0
  for at in 0..whole_digits + places {
    units *= 10
    if at < digits.size { units += digits[at] - '0' }
  }

  Score(if written.is_negative { -units } else { units })
}

// Reads the longest number that the text starts with, as in "-1.9, required 6".
pub fn parse_start(text: Str) -> Score {
  var end = text.bytes.skip(after_sign(text, 0), digit)
  if text.get(end) == '.' { end = text.bytes.skip(end + 1, digit) }
  if text.get(end) is some('e' | 'E') {
    exponent = after_sign(text, end + 1)
    if has_digit_at(text, exponent) { end = text.bytes.skip(exponent, digit) }
  }

  if is_cut_short(text[..end], text[end..]) { fail ScoreError.not_a_number }
  parse(text[..end])
}

// "7,3", "7.5.1" and "0x1F" aren't scores, and to read them as 7, 7.5 and 0 would make one up.
fn is_cut_short(number: Str, rest: Str) -> Bool {
  unsigned = number[after_sign(number, 0)..]
  match rest.bytes {
    [',', '0'..='9', ..] => unsigned.bytes.all(byte => byte.is_digit())
    ['.', '0'..='9', ..] => true
    ['x' | 'X', next, ..] => unsigned == "0" and next.to_digit(16) is not none
    else => false
  }
}

const digit = ascii_set("0123456789")

fn after_sign(text: Str, at: Size) -> Size {
  if text.get(at) is some('+' | '-') { at + 1 } else { at }
}

fn has_digit_at(text: Str, at: Size) -> Bool { text.get(at) is some('0'..='9') }

pub Score is Shown {
  fn text(self) -> Text { decimal.text(i128(self), places).without_trailing_zeros() }
}

pub Score is FromText {
  misfit = "has to be a number"

  fn read(text: Str) -> Score? {
    parse(text) catch _ { none }
  }
}
