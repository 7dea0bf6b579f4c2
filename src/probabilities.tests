test text {
  0, 7             => "0.0000"
  7, 7             => "1.0000"
  2, 3             => "0.6667"
  1, 32            => "0.0313"
  1, 20_000        => "0.0001"
  1, 20_001        => "0.0000"
  19_999, 20_000   => "1.0000"
  1 << 55, 1 << 56 => "0.5000"
}

// These are from Newcombe, "Two-sided confidence intervals for the single proportion" (1998).
test "the intervals match published ones" {
  expect interval_text(81, 263) == "0.2553 to 0.3662"
  expect interval_text(15, 148) == "0.0624 to 0.1605"
  expect interval_text(0, 20) == "0.0000 to 0.1611"
  expect interval_text(1, 29) == "0.0061 to 0.1718"
}

test "an interval holds the observed rate, and lies from 0 to 1" (spam: u32, wanted: u32) {
  size = Int(spam) + wanted
  if size == 0 { return }
  (low, high) = interval(spam, size)
  expect 0.0 <= low <= F64(spam) / F64(size) <= high <= 1.0
}
