import server/scenarios { run_command, write_file }
import ./commands { both, counts, rows, run_on_bare, steps, usage_error, with_folders, with_values }
import ./drawn_mail { Asked, Filed, Mailbox, folder_of }
import ./messages { Facts, facts, inspect, scored }
import ./sample_mail { entry, mail, stamped }

pub fn score_after(text: Text?, value: Str) -> Reading {
  inspect("X-Spam-Score: {value}\n\n", ScoreHeader { name: "X-Spam-Score", after: text }).score
}

test "the score is read however its field is laid out" {
  header = each(
    "X-Spam-Score: 7.3\n",
    "x-spam-score:7.3 \r\n",
    "X-Spam-Score:\n\t7.3\n",
    "X-Spam-Score: 7.3 (+++++++)\n",
    "X-Spam-Score: 7.3\nX-Spam-Score: -100\n",
  )

  expect facts("To: a@x\n{header}\nbody\n").score == scored("7.3")
}

test "only the named field of the message's own header is a score" {
  expect facts("X-Spam-Scores: 1\n\nX-Spam-Score: 2\n").score == :missing
  expect facts("").score == :missing
  expect inspect("X-Spam-Score: 1\nX-Other: 2\n\n", ScoreHeader { name: "X-Other" }).score
    == scored("2")
}

test "a value that isn't a usable number is kept for the report" {
  value = each("", "high", "NaN", "7,3", "7.3 points", "7.3 (open", "(7.3)")
  expect facts("X-Spam-Score: {value}\n\n").score == :not_a_number(value)
  expect facts("X-Spam-Score: 1e400\n\n").score == :too_large("1e400")
}

test "text after a score's comment isn't hidden by a later parenthesis" {
  value = "5.2 (*****) [Tag at 5.00] SPF(pass:0)"
  expect facts("X-Spam-Score: {value}\n\n").score == :not_a_number(value)
}

type Trailer = comment | nested_comment | word | unclosed | unopened

table Trailer.text(self) -> Str {
  :comment        => "(+++)"
  :nested_comment => "(a (b) c)"
  :word           => "points"
  :unclosed       => "(("
  :unopened       => "x)"
}

test "a score is a number with nothing after it but one comment" (
  number: i8,
  first: Trailer,
  rest: List<Trailer>,
) {
  value = "{number} {first.text()}{rest.map(piece => " {piece.text()}").join("")}"
  score = facts("X-Spam-Score: {value}\n\n").score
  if first is :comment | :nested_comment and rest.is_empty() {
    expect score == scored("{number}")
  } else if first != :unclosed or not rest.has(:unopened) {  // Those two could make a comment.
    expect score == :not_a_number(value)
  }
}

test "a score's one comment comes last, and a backslash in it escapes nothing" with scenarios {
  spam = ["7.3 (a (b) c)", "8 (a) (b)", "(a) 8", `9 (a\)`, "6 (open"]
  with_values("X-Spam-Score", spam, ["-0.25 (--)"], () => {
    result = run_command(both)
    expect counts(result) == ["unusable score 3", "used as spam 2", "used as wanted 1"]
    expect steps(result) == ["-0.25 -0.25 1 0 0.0000", "7.3 9 2 2 1.0000"]
    expect rows(result, "Left out") == [
      `junk #2 <s2@x>: the score "8 (a) (b)" isn't a number`,
      `junk #3 <s3@x>: the score "(a) 8" isn't a number`,
      `junk #5 <s5@x>: the score "6 (open" isn't a number`,
    ]
  })
}

test "a score is found at the end of a header of several megabytes" {
  expect facts("To: {"a@x,\n ".repeat(400_000)}b@x\nX-Spam-Score: 1\n\n")
    == Facts { id: none, score: scored("1") }
}

test "the score is the number after the first TEXT" {
  (text, value) = each(
    ("score=", "Yes, score=7.3 required=5.0 tests=BAYES_99"),
    ("score=", "SCORE=1 (required_score=7.3) score=9"),
    ("score=", "1 (score=7.3)"),
    ("score=", "Yes,\n\tscore= \t\r\n 7.3"),
    ("Yes, score=", "Yes,\n score=7.3"),
    ("[", "default: False [7.30 / 15.00]; A(1.00)[2]"),
    (".*", "1 .*7.3"),
    ("évalué à", "évalué à 7.3°"),
    ("", "7.3 / 15.0"),
    ("", "\n\t7.3 (open"),
  )

  expect score_after(text, value) == scored("7.3")
}

test "if no usable number follows the first TEXT, the whole value is kept for the report" {
  value = each("score=", "score= required=5", "score=high score=7", "score=(7)", "7 (score=n/a)")
  expect score_after("score=", value) == :not_a_number(value)
  expect score_after("", each("", " ")) == :not_a_number("")
  expect score_after("score=", "Yes, score=1e400 x") == :too_large("Yes, score=1e400 x")
}

test "an empty TEXT never changes a score that's usable without it" (pieces: List<Piece>) {
  value = each("", "7", "-.5") + pieces.map(piece => piece.text).join("")
  for size in 0..=value.size {
    bare = facts("X-Spam-Score: {value[..size]}\n\n").score
    if bare is :scored(_) { expect score_after("", value[..size]) == bare }
  }
}

table Piece | text: Str {
  zero      | "0"
  digits    | "25"
  point     | "."
  exponent  | "e-"
  space     | " "
  comment   | "(1,5)"
}

test "a value without TEXT is read as it is without the option" {
  value = each("7.3", "7.3 (+++)", "7.3 / 15.0", "Score=7.3", "score =7.3", "1e400", "")
  expect score_after("score=", value) == facts("X-Spam-Score: {value}\n\n").score
}

test "a number at the start of a text is read, whatever follows it" {
  number = each("7", "+7", "7.", "-.25", "007.000", "0.7e1", "700E-2", "7.e+1", "1e-19")
  rest = each("", " 5", ", required 6", ")", ";", ".", ". 5", "/15", "-3", "pts", "e", "e+", "é")
  expect leading_score(number + rest) == scores.parse(number)
}

test "a number at the start of a text has a score's limits" {
  largest = "9999999999999999999.999999999999999999"
  expect "{leading_score("{largest}9)")}" == largest
  expect leading_score(each("1e19,", "-10000000000000000000 / 15")) fails :too_large
}

test "a text that doesn't start with a number has no score" {
  expect leading_score(
    each("", "-", ".", "-.e1", "e1", "- 7", "--7", "x7", "NaN", "é")
  ) fails :not_a_number
}

test "the start of a number in another form isn't taken for a score" {
  written = each("7,3", "0,5", "1,000.5", "7.5.1", "1e2.5", "10.0.0.1", "0x10", "0XfF")
  expect leading_score(each("", "-") + written + each("", " required=5,0")) fails :not_a_number
}

test "other forms of number are read as far as they look like a score" {
  (written, score) = each(("3e4f1a", "30000"), ("1.234,5", "1.234"), ("1'000", "1"))
  expect score_after("score=", "score={written}") == scored(score)
}

test "a comma or an x that can't be part of the number ends it" {
  expect leading_score(each("7.0,5.0", "7, 5", "7,BAYES_99", "7,-5", "7x2")) == scores.parse("7")
  expect leading_score(each("0x", "0xyz")) == scores.parse("0")
}

fn outcome(read: fn() -> Score fails ScoreError) -> Text {
  "{read()}" catch e { e.name }
}

// Says whether the next two characters make a decimal comma, a second point or hex of the number.
fn goes_on(number: Str, rest: Str) -> Bool {
  next = rest.first_bytes(2)
  (next is ",0" | ",7" and number.to_int() is not none)
    or next is ".0" | ".7"
    or (next is "x0" | "x7" | "xe" | "xE" and number is "0" | "+0" | "-0")
}

// Tries each start of the text as a whole score, from the longest down.
fn model_start(text: Str) -> Text {
  for size in reverse 1..=text.size {
    whole = outcome(() => scores.parse(text[..size]))
    if whole == "not_a_number" { continue }
    return if goes_on(text[..size], text[size..]) { "not_a_number" } else { whole }
  }

  "not_a_number"
}

test "the start of each short text is its longest score, unless the number goes on" {
  var texts: List<Text> = [""]
  for _ in 0..5 {
    texts = texts.flat_map(text => "07+-.,eEx ".char_list().map(last => "{text}{last}"))
    for text in texts {
      expect (text, outcome(() => leading_score(text))) == (text, model_start(text))
    }
  }
}

test "--header names the score header" with scenarios {
  with_folders(mail("a", "5", "X-Bayes: 0.9\n"), "", () => {
    expect steps(run_command("{both} --header x-bayes")) == ["0.9 0.9 1 1 1.0000"]
  })
}

test "--score-after reads SpamAssassin's header" with scenarios {
  spam = [
    "Yes, score=7.3 required=5.0 tests=BAYES_99,URIBL_BLACK\n\tautolearn=no version=4.0.0",
    "No, score=4.1 required=5.0 tests=BAYES_50",
    "Yes, score=12.0 required=5.0 tests=BAYES_99",
  ]
  wanted = [
    "No, score=-1.9 required=5.0 tests=BAYES_00",
    "Yes, score=5.5 required=5.0 tests=HTML_MESSAGE",
    "No, score=-0.101 tagged_above=-999 required=5\n\ttests=[BAYES_00=-1.9, SPF_PASS=-0.001]",
  ]
  with_values("X-Spam-Status", spam, wanted, () => {
    asked = "--threshold 5 --max-lost 0 --list-lost"
    result = run_command("{both} --header X-Spam-Status --score-after score= {asked}")
    expect result == run_on_bare("7.3 4.1 12.0", "-1.9 5.5 -0.101", asked)
    expect steps(result) == ["-1.9 -0.101 2 0 0.0000", "4.1 5.5 2 1 0.5000", "7.3 12 2 2 1.0000"]
    expect rows(result, "Lost") == ["inbox #2 <w2@x>: score 5.5"]
  })
}

test "--score-after reads Rspamd's header" with scenarios {
  spam = [
    "default: True [16.20 / 15.00];\n\tBAYES_SPAM(5.10)[99.99%];",
    "default: False [6.00 / 15.00]; ARC_NA(0.00)[]",
  ]
  wanted = [
    "default: False [1.50 / 15.00]; ARC_NA(0.00)[]",
    "default: False [-3.10 / 15.00];\n\tBAYES_HAM(-3.00)[100.00%]",
  ]
  with_values("X-Spamd-Result", spam, wanted, () => {
    result = run_command("{both} --header X-Spamd-Result --score-after '['")
    expect result == run_on_bare("16.20 6.00", "1.50 -3.10")
    expect steps(result) == ["-3.1 1.5 2 0 0.0000", "6 16.2 2 2 1.0000"]
  })
}

test "an empty TEXT is the start of the value" with scenarios {
  spam = ["7.3 / 15.0", "5.2 (*****) BAYES_99,HTML_MESSAGE"]
  with_values("X-Spam-Score", spam, ["-0.25", "5.2 / 15.0"], () => {
    result = run_command("{both} {each("--score-after ''", "--score-after=")}")
    expect result == run_on_bare("7.3 5.2", "-0.25 5.2")
    expect steps(result) == ["-0.25 -0.25 1 0 0.0000", "5.2 5.2 2 1 0.5000", "7.3 7.3 1 1 1.0000"]
  })
}

test "blanks can come before a found score, and punctuation after it" with scenarios {
  spam = [
    "spam (score=4.5)",
    "score=1.5e1; required=5",
    "Yes, score=\n\t+8 required=5",
    "score=3 previous score=9",
  ]
  wanted = ["not spam, SpamAssassin (not cached, score=-1.9, required 6)", "No, score=  0.5"]
  with_values("X-Spam-Score", spam, wanted, () => {
    result = run_command("{both} --score-after score=")
    expect result == run_on_bare("4.5 15 8 3", "-1.9 0.5")
    expect steps(result) == ["-1.9 0.5 2 0 0.0000", "3 15 4 4 1.0000"]
  })
}

test "a value without TEXT is used if it's a bare score, and otherwise quoted whole"
    with scenarios {
  spam = ["Yes, score=7.3 required=5.0", "9.1 (+++++++++)", "Yes, Score=8.0", "Yes, hits=6.2"]
  inbox = mail("w1@x", "-1") + entry("Message-ID: <w2@x>\nX-Spam-Status: score=1\n")
  with_folders(stamped("s", spam), inbox, () => {
    result = run_command("{both} --score-after score=")
    expect steps(result) == ["-1 -1 1 0 0.0000", "7.3 9.1 2 2 1.0000"]
    expect rows(result, "Left out") == [
      `junk #3 <s3@x>: the score "Yes, Score=8.0" isn't a number`,
      `junk #4 <s4@x>: the score "Yes, hits=6.2" isn't a number`,
      "inbox #2 <w2@x>: no score",
    ]
  })
}

test "a found score with a decimal comma is reported, and never reaches the fit" with scenarios {
  with_values("X-Spam-Score", ["Yes, score=7,9 required=5,0", "score=6,"], ["score=-0,5"], () => {
    result = run_command("{both} --score-after score=")
    expect steps(result) == ["6 6 1 1 1.0000"]
    expect rows(result, "Left out") == [
      `junk #1 <s1@x>: the score "Yes, score=7,9 required=5,0" isn't a number`,
      `inbox #1 <w1@x>: the score "score=-0,5" isn't a number`,
    ]
  })
}

test "without --score-after, a longer value isn't a score" with scenarios {
  spam = ["Yes, score=7.3 required=5.0", "7.3 / 15.0"]
  with_values("X-Spam-Status", spam, ["No, score=-1.9 required=5.0"], () => {
    result = run_command("{both} --header X-Spam-Status")
    expect result.exit_code == 1
    expect rows(result, "Left out") == [
      `junk #1 <s1@x>: the score "Yes, score=7.3 required=5.0" isn't a number`,
      `junk #2 <s2@x>: the score "7.3 / 15.0" isn't a number`,
      `inbox #1 <w1@x>: the score "No, score=-1.9 required=5.0" isn't a number`,
    ]
  })
}

test "--score-after reads only the top score header, and no option's value" with scenarios {
  with_folders(mail("a", "5", "X-Spam-Score: score=9\n"), mail("b", "score=1"), () => {
    expect steps(run_command("{both} --score-after score=")) == ["1 1 1 0 0.0000", "5 5 1 1 1.0000"]
    option = each("--band-width", "--threshold", "--max-lost", "--cost")
    expect run_command("{both} --score-after score= {option} {each("score=1", "1,")}")
      == usage_error("{option} has to be a number")
  })
}

test "--score-after needs its TEXT, which is joined to it if it looks like an option"
    with scenarios {
  with_folders(mail("a", "spam->7"), "", () => {
    result = run_command(each("{both} --score-after", "--score-after {both}"))
    expect (result.exit_code, result.stdout) == (2, "")
    expect result.stderr.starts_with("calibrate: --score-after needs a value after it")
    expect steps(run_command("{both} --score-after=x '--score-after=->'")) == ["7 7 1 1 1.0000"]
  })
}

test "found scores give the same report as bare ones" (generated: List<Filed>, asked: Asked)
    with scenarios {
  (text, before, after) = each(
    ("score=", "Yes, score=", " required=5.0 old_score=9"),
    ("score=", "(not cached,\n\tscore=\n ", ", required 6)"),
    ("[", "default: False [", " / 15.00]; A(1.00)[2]"),
    ("", "", "/15"),
  )

  // A bad score starts with a number, so the option would make it a good one.
  mailbox = Mailbox.of(generated.filter(filed => filed.drawn.kind != :bad_score))
  junk = folder_of(mailbox.junk)
  inbox = folder_of(mailbox.inbox)
  with_folders(junk, inbox, () => {
    options = "{both} --{asked.text()} --list-lost"
    bare = run_command(options)
    for (name, folder) in [("junk", junk), ("inbox", inbox)] {
      lines = folder.split('\n').map(line => {
        score = line.strip_prefix("X-Spam-Score: ") else return "{line}"
        "X-Spam-Score: {before}{score}{after}"
      })

      write_file(name, lines.join("\n"))
    }

    expect run_command("{options} --score-after '{text}'") == bare
  })
}
