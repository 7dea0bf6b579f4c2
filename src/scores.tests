fn reprinted(text: Str) -> Text { "{parse(text)}" }

test "every way to write a number is read" {
  expect reprinted(each("7", "+7", "7.", "007.000", "0.7e1", "700E-2")) == "7"
  expect reprinted(each("0", "-0", "-0.0", "0e999")) == "0"
  expect reprinted("-.25") == "-0.25"
  expect reprinted("1000") == "1000"
  expect reprinted("0.9999999999999998") == "0.9999999999999998"
}

test "other text isn't a number" {
  expect parse(
    each("", "-", ".", "high", "NaN", "inf", "7,5", "0x10", "1 2", "1e", "7.5.1")
  ) fails :not_a_number
}

test "a score has 19 digits before the point and 18 after it" {
  largest = "9999999999999999999.999999999999999999"
  expect reprinted(largest) == largest
  expect reprinted("-{largest}9") == "-{largest}"
  expect reprinted(each("1e-19", "1e-99999999999999999999")) == "0"
  expect parse(each("1e19", "-1e19", "1e99999999999999999999")) fails :too_large
}

test "scores are ordered as numbers are" (a: i32, b: i32) {
  expect (parse("{a}e-3") < parse("{b}e-3")) == (a < b)
}
