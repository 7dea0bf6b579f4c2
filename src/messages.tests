import tasks

pub fn facts(text: Str) -> Facts { inspect(text, "X-Spam-Score") }
pub fn scored(text: Str) -> Reading { :scored(scores.parse(text)) }

test "the score is read however its field is laid out" {
  header = each(
    "X-Spam-Score: 7.3\n",
    "x-spam-score:7.3 \r\n",
    "X-Spam-Score:\n\t7.3\n",
    "X-Spam-Score: 7.3 (+++++++)\n",
    "X-Spam-Score: 7.3\nX-Spam-Score: -100\n",
  )

  expect facts("To: a@x\n{header}\nbody\n").score == scored("7.3")
}

test "only the named field of the message's own header is a score" {
  expect facts("X-Spam-Scores: 1\n\nX-Spam-Score: 2\n").score == :missing
  expect facts("").score == :missing
  expect inspect("X-Spam-Score: 1\nX-Other: 2\n\n", "X-Other").score == scored("2")
}

test "a value that isn't a usable number is kept for the report" {
  value = each("", "high", "NaN", "7,3", "7.3 points", "7.3 (open", "(7.3)")
  expect facts("X-Spam-Score: {value}\n\n").score == :not_a_number(value)
  expect facts("X-Spam-Score: 1e400\n\n").score == :too_large("1e400")
}

test "text after a score's comment isn't hidden by a later parenthesis" {
  value = "5.2 (*****) [Tag at 5.00] SPF(pass:0)"
  expect facts("X-Spam-Score: {value}\n\n").score == :not_a_number(value)
}

type Trailer = comment | nested_comment | word | unclosed | unopened

table Trailer.text(self) -> Str {
  :comment        => "(+++)"
  :nested_comment => "(a (b) c)"
  :word           => "points"
  :unclosed       => "(("
  :unopened       => "x)"
}

test "a score is a number with nothing after it but one comment" (
  number: i8,
  first: Trailer,
  rest: List<Trailer>,
) {
  value = "{number} {first.text()}{rest.map(piece => " {piece.text()}").join("")}"
  score = facts("X-Spam-Score: {value}\n\n").score
  if first is :comment | :nested_comment and rest.is_empty() {
    expect score == scored("{number}")
  } else if first != :unclosed or not rest.has(:unopened) {  // Those two could make a comment.
    expect score == :not_a_number(value)
  }
}

test "a score is found at the end of a header of several megabytes" {
  expect facts("To: {"a@x,\n ".repeat(400_000)}b@x\nX-Spam-Score: 1\n\n").score == scored("1")
}

// Returns SpamAssassin's reports within reports, each of which has the next one as text.
fn wrapped(mail: Str, levels: Size) -> Text {
  var text = "X-Spam-Score: 7\n"
  for level in 0..levels {
    text.add("Content-Type: multipart/mixed; boundary={level}\n\n--{level}\n")
    text.add("Content-Type: text/plain; x-spam-type=original\n\n")
  }

  text + mail
}

test "a score isn't used if the mail inside a report can't be read in full" {
  expect facts(wrapped("To: a@x\n\n", 4)).score == scored("7")
  expect facts(wrapped("To: a@x\n\n", 5)).score == :unchecked
  many_parts = "Content-Type: multipart/mixed; boundary=b\n\n" + "--b\n\n".repeat(10_001)
  expect facts(wrapped(many_parts, 1)).score == :unchecked
}

const sample = """
  Message-ID: <a@x>
  X-Spam-Score: -7.3e1 (--)
  Subject: Fwd: =?utf-8?Q?caf=C3=A9?=
  Content-Type: multipart/mixed; boundary=b

  --b

  text
  --b
  Content-Type: message/rfc822

  Message-ID: <b@x>

  --b--
  """

test "a forward has its own ID and score, and not those of what it carries" {
  expect facts(sample) == Facts { id: "a@x", score: scored("-73"), is_forwarded: true }
}

test "damaged mail doesn't crash or hang the program" (position: u16, new_byte: u8?) {
  var input = copy sample.bytes
  index = Int(position) % input.size
  if new_byte is some(byte) { input[index] = byte } else { input.truncate(index) }
  _ = tasks.isolated(
    limits: tasks.Limits { cpu: :total(1s), memory: 1 << 28 },
    () => inspect(input, "X-Spam-Score"),
  )
}

fn facts_within(text: Str, memory: Size) -> Facts {
  tasks.isolated(limits: tasks.Limits { cpu: :total(30s), memory }, () => facts(text))
}

const uuencoded_file = "text\nbegin 644 a.zip\n#86)C\n`\nend\n"

test "a long header isn't copied for each uuencoded file" {
  mail = "X-Spam-Score: 7\nTo: {"a@x,".repeat(12_000)}\n\n{uuencoded_file.repeat(10_000)}"
  expect facts_within(mail, 100 << 20).score == scored("7")
}

test "a message takes memory in proportion to its size, whatever it repeats" {
  long_field = "To: {"a@x,".repeat(12_000)}\n"
  layout = each(
    "\n",
    "Content-Type: text/html\n\n",
    "Content-Type: multipart/alternative; boundary=b\n\n--b\n{long_field}\n",
    "Content-Type: message/rfc822; x-spam-type=original\n\n{long_field}\n",
    "Content-Type: text/plain; x-spam-type=original\n\n{long_field}\n",
  )

  piece = each(uuencoded_file, "begin 644 a\n", "--b\n\ntext\n", "<b>&amp;</b>\n")
  mail = "X-Spam-Score: 7\nSubject: Fwd: Offer\n{long_field}{layout}{piece.repeat(5_000)}"
  expect facts_within(mail, 200 * mail.size)
    == Facts { id: none, score: scored("7"), is_forwarded: false }
}

pub fn score_after(text: Str, value: Str) -> Reading {
  inspect("X-Spam-Score: {value}\n\n", "X-Spam-Score", text).score
}

test "the score is the number after the first TEXT" {
  (text, value) = each(
    ("score=", "Yes, score=7.3 required=5.0 tests=BAYES_99"),
    ("score=", "SCORE=1 (required_score=7.3) score=9"),
    ("score=", "1 (score=7.3)"),
    ("score=", "Yes,\n\tscore= \t\r\n 7.3"),
    ("Yes, score=", "Yes,\n score=7.3"),
    ("[", "default: False [7.30 / 15.00]; A(1.00)[2]"),
    (".*", "1 .*7.3"),
    ("évalué à", "évalué à 7.3°"),
    ("", "7.3 / 15.0"),
    ("", "\n\t7.3 (open"),
  )

  expect score_after(text, value) == scored("7.3")
}

test "if no usable number follows the first TEXT, the whole value is kept for the report" {
  value = each("score=", "score= required=5", "score=high score=7", "score=(7)", "7 (score=n/a)")
  expect score_after("score=", value) == :not_a_number(value)
  expect score_after("", each("", " ")) == :not_a_number("")
  expect score_after("score=", "Yes, score=1e400 x") == :too_large("Yes, score=1e400 x")
}

test "an empty TEXT never changes a score that's usable without it" (pieces: List<Piece>) {
  value = each("", "7", "-.5") + pieces.map(piece => piece.text).join("")
  for size in 0..=value.size {
    bare = facts("X-Spam-Score: {value[..size]}\n\n").score
    if bare is :scored(_) { expect score_after("", value[..size]) == bare }
  }
}

table Piece | text: Str {
  zero      | "0"
  digits    | "25"
  point     | "."
  exponent  | "e-"
  space     | " "
  comment   | "(1,5)"
}

test "a value without TEXT is read as it is without the option" {
  value = each("7.3", "7.3 (+++)", "7.3 / 15.0", "Score=7.3", "score =7.3", "1e400", "")
  expect score_after("score=", value) == facts("X-Spam-Score: {value}\n\n").score
}
