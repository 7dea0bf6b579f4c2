// A filter's raw score. It's an exact decimal and not a float, so that 0.3 falls in the band that
// starts at 0.3.
import decimal

const places = 18
const max_whole_digits = 19  // With the places, this leaves room in an i128 to add two scores.

// A count of the smallest place.
pub type Score = distinct i128

pub const one = Score(1_000_000_000_000_000_000)

pub type ScoreError = not_a_number | too_large

// Reads text such as "7", "-0.25" or "1.5e-7". Digits past the last place are dropped.
pub fn parse(text: Str) -> Score {
  written = decimal.split(text) else fail ScoreError.not_a_number
  (digits, exponent) = written.significant()
  whole_digits = digits.size + exponent
  if whole_digits > max_whole_digits { fail ScoreError.too_large }

  var units: i128 = 0
  for at in 0..whole_digits + places {
    units *= 10
    if at < digits.size { units += digits[at] - '0' }
  }

  Score(if written.is_negative { -units } else { units })
}

pub Score is Shown {
  fn text(self) -> Text { decimal.text(i128(self), places).without_trailing_zeros() }
}

pub Score is FromText {
  misfit = "has to be a number"

  fn read(text: Str) -> Score? {
    parse(text) catch _ { none }
  }
}
