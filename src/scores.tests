fn reprinted(text: Str) -> Text { "{parse(text)}" }

test "every way to write a number is read" {
  expect reprinted(each("7", "+7", "7.", "007.000", "0.7e1", "700E-2")) == "7"
  expect reprinted(each("0", "-0", "-0.0", "0e999")) == "0"
  expect reprinted("-.25") == "-0.25"
  expect reprinted("1000") == "1000"
  expect reprinted("0.9999999999999998") == "0.9999999999999998"
}

test "other text isn't a number" {
  expect parse(
    each("", "-", ".", "high", "NaN", "inf", "7,5", "0x10", "1 2", "1e", "7.5.1")
  ) fails :not_a_number
}

test "a score has 19 digits before the point and 18 after it" {
  largest = "9999999999999999999.999999999999999999"
  expect reprinted(largest) == largest
  expect reprinted("-{largest}9") == "-{largest}"
  expect reprinted(each("1e-19", "1e-99999999999999999999")) == "0"
  expect parse(each("1e19", "-1e19", "1e99999999999999999999")) fails :too_large
}

test "scores are ordered as numbers are" (a: i32, b: i32) {
  expect (parse("{a}e-3") < parse("{b}e-3")) == (a < b)
}

test "a number at the start of a text is read, whatever follows it" {
  number = each("7", "+7", "7.", "-.25", "007.000", "0.7e1", "700E-2", "7.e+1", "1e-19")
  rest = each("", " 5", ", required 6", ")", ";", ".", ". 5", "/15", "-3", "pts", "e", "e+", "é")
  expect parse_start(number + rest) == parse(number)
}

test "a number at the start of a text has a score's limits" {
  largest = "9999999999999999999.999999999999999999"
  expect "{parse_start("{largest}9)")}" == largest
  expect parse_start(each("1e19,", "-10000000000000000000 / 15")) fails :too_large
}

test "a text that doesn't start with a number has no score" {
  expect parse_start(
    each("", "-", ".", "-.e1", "e1", "- 7", "--7", "x7", "NaN", "é")
  ) fails :not_a_number
}

test "the start of a number in another form isn't taken for a score" {
  written = each("7,3", "0,5", "1,000.5", "7.5.1", "1e2.5", "10.0.0.1", "0x10", "0XfF")
  expect parse_start(each("", "-") + written + each("", " required=5,0")) fails :not_a_number
}

test "a comma or an x that can't be part of the number ends it" {
  expect parse_start(each("7.0,5.0", "7, 5", "7,BAYES_99", "7,-5", "7x2")) == parse("7")
  expect parse_start(each("0x", "0xyz")) == parse("0")
}

fn outcome(read: fn() -> Score fails ScoreError) -> Text {
  "{read()}" catch e { e.name }
}

// Says whether the next two characters make a decimal comma, a second point or hex of the number.
fn goes_on(number: Str, rest: Str) -> Bool {
  next = rest.first_bytes(2)
  (next is ",0" | ",7" and number.to_int() is not none)
    or next is ".0" | ".7"
    or (next is "x0" | "x7" | "xe" | "xE" and number is "0" | "+0" | "-0")
}

// Tries each start of the text as a whole score, from the longest down.
fn model_start(text: Str) -> Text {
  for size in reverse 1..=text.size {
    whole = outcome(() => parse(text[..size]))
    if whole == "not_a_number" { continue }
    return if goes_on(text[..size], text[size..]) { "not_a_number" } else { whole }
  }

  "not_a_number"
}

test "the start of each short text is its longest score, unless the number goes on" {
  var texts: List<Text> = [""]
  for _ in 0..5 {
    texts = texts.flat_map(text => "07+-.,eEx ".char_list().map(last => "{text}{last}"))
    for text in texts {
      expect (text, outcome(() => parse_start(text))) == (text, model_start(text))
    }
  }
}
