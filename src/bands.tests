fn bands_of(scored: [(Str, Bool)], width: Str) -> List<Band> {
  examples = scored.map(((score, is_spam)) => Example { score: scores.parse(score), is_spam })
  measure(examples, isotonic.fit(examples), scores.parse(width))
}

test "a band has its lower edge and not its upper one, on both sides of 0" {
  found = bands_of(
    [("0.3", true), ("0.399", true), ("0.299", true), ("-0.1", true), ("-0.01", true), ("0", true)],
    "0.1",
  )
  expect found.map(band => "{band.low}..{band.high}: {band.size}")
    == ["-0.1..0: 2", "0..0.1: 1", "0.2..0.3: 1", "0.3..0.4: 2"]
}

test "a band's observed rate can differ from its fitted one" {
  found = bands_of([("1", false), ("1.5", true), ("2", false), ("3", true)], "1")
  expect found.map(band => (band.spam, band.size, band.mean_fitted))
    == [(1, 2, 0.25), (0, 1, 0.5), (1, 1, 1.0)]
}

test "the largest scores fit in the widest bands" {
  largest = "9999999999999999999"
  found = bands_of([(largest, true), ("-{largest}.5", true)], largest)
  expect found.map(band => "{band.low}..{band.high}")
    == ["-19999999999999999998..-{largest}", "{largest}..19999999999999999998"]
}

fn interval_of(spam: Size, size: Size) -> (F64, F64) {
  Band { low: Score(0), high: Score(1), size, spam, mean_fitted: 0.0 }.interval()
}

fn printed_interval(spam: Size, size: Size) -> Text {
  (low, high) = interval_of(spam, size)
  "{low.to_fixed(4)} {high.to_fixed(4)}"
}

// These are from Newcombe, "Two-sided confidence intervals for the single proportion" (1998).
test "the intervals match published ones" {
  expect printed_interval(81, 263) == "0.2553 0.3662"
  expect printed_interval(15, 148) == "0.0624 0.1605"
  expect printed_interval(0, 20) == "0.0000 0.1611"
  expect printed_interval(1, 29) == "0.0061 0.1718"
}

test "an interval holds the observed rate, and lies from 0 to 1" (spam: u32, wanted: u32) {
  size = Int(spam) + wanted
  if size == 0 { return }
  (low, high) = interval_of(spam, size)
  expect 0.0 <= low <= F64(spam) / F64(size) <= high <= 1.0
}
