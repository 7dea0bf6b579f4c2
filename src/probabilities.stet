// A probability as it's printed, to four places.

pub type FourPlaces = Decimal(4)
pub type Probability = FourPlaces where 0 <= it <= 1

// The probability is the nearest one to `part / whole`, or the higher of two that are as near.
pub spec fn is_nearest(probability: Probability, part: Int, whole: Int) -> Bool {
  (2 * probability.units - 1) * whole <= 2 * 10_000 * part < (2 * probability.units + 1) * whole
}

pub fn nearest(part: i128, whole: i128) -> Probability {
  proved require 0 <= part <= whole, 0 < whole < 1 << 112
  claim never panics
  claim is_nearest(result, part, whole)

  FourPlaces.units(Int((2 * 10_000 * part + whole) / (2 * whole)))
}

// The text is a number from 0 to 1, which is `part / whole` to four places.
pub spec fn shows(text: Text, part: Int, whole: Int) -> Bool {
  FourPlaces.read(text) is some(shown) and 0 <= shown <= 1 and is_nearest(shown, part, whole)
}

// Both texts are numbers from 0 to 1, and the second is no lower than the first.
pub spec fn shows_no_fall(first: Text, second: Text) -> Bool {
  FourPlaces.read(first) is some(a) and FourPlaces.read(second) is some(b) and 0 <= a <= b <= 1
}

pub fn text(part: Size, whole: Size) -> Text {
  proved require part <= whole, whole > 0
  claim shows(result, part, whole)

  nearest(part, whole).text()
}

pub proof fn rounding_keeps_order(
  low: Probability,
  low_part: Int,
  low_whole: Int,
  high: Probability,
  high_part: Int,
  high_whole: Int,
) {
  require low_whole > 0, high_whole > 0, low_part * high_whole <= high_part * low_whole
  require is_nearest(low, low_part, low_whole), is_nearest(high, high_part, high_whole)
  claim low <= high

  mul_monotonic((2 * low.units - 1) * low_whole, 20_000 * low_part, high_whole)
}

pub proof fn printing_keeps_order(
  low: Text,
  low_part: Int,
  low_whole: Int,
  high: Text,
  high_part: Int,
  high_whole: Int,
) {
  require low_whole > 0, high_whole > 0, low_part * high_whole <= high_part * low_whole
  require shows(low, low_part, low_whole), shows(high, high_part, high_whole)
  claim shows_no_fall(low, high)

  if FourPlaces.read(low) is some(a) and FourPlaces.read(high) is some(b) {
    rounding_keeps_order(a, low_part, low_whole, b, high_part, high_whole)
  }
}

const z = 1.959963984540054  // 95% of a normal distribution is within this many deviations.

// Returns Wilson's 95% interval for the true rate behind `part / whole`. Unlike the normal
// approximation, it stays honest for few examples, or for a share of 0 or 1.
fn interval(part: Size, whole: Size) -> (F64, F64) {
  (lower_bound(part, whole), 1.0 - lower_bound(whole - part, whole))
}

pub fn interval_text(part: Size, whole: Size) -> Text {
  (low, high) = interval(part, whole)
  "{low.to_fixed(4)} to {high.to_fixed(4)}"
}

fn lower_bound(count: Size, size: Size) -> F64 {
  if count == 0 { return 0.0 }  // The formula could round to just below 0.
  hits = F64(count)
  trials = F64(size)
  spread = z * (hits * (trials - hits) / trials + z * z / 4.0).sqrt()
  (hits + z * z / 2.0 - spread) / (trials + z * z)
}
