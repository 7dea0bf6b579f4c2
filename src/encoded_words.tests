import server/scenarios { run_command }
import ./commands { both, counts, rows, run_on_bare, steps, with_values }
import ./messages { facts, scored }
import ./score_headers { Reading, score_after }

// How a piece of a header's value is written, and whether a reader can be sure what it stands for.
table Form         | is_readable: Bool {
  plain            | true
  q                | true
  base64           | true
  utf16            | true
  unknown_q        | false
  unknown_base64   | false
  unknown_encoding | false
  unclosed         | false
  split_escape     | false
  damaged_base64   | false
  encoded_twice    | false
}

fn q_encoded(text: Str) -> Text {
  text.bytes
    .map(byte => {
      if byte.is_letter() or byte.is_digit() { "{Char(byte)}" } else { "={Int(byte).hex(2)}" }
    })
    .join("")
}

fn Form.write(self, text: Str) -> Text {
  match self {
    :plain => text
    :q => "=?utf-8?q?{q_encoded(text)}?="
    :base64 => "=?ISO-8859-1?B?{codec.base64(text)}?="
    :utf16 => "=?utf-16be?b?{codec.base64(text.bytes.flat_map(byte => [u8(0), byte]))}?="
    :unknown_q => "=?x-made-up?Q?{q_encoded(text)}?="
    :unknown_base64 => "=?x-made-up?b?{codec.base64(text)}?="
    :unknown_encoding => "=?utf-8?x?{q_encoded(text)}?="
    :unclosed => "=?utf-8?q?{q_encoded(text)}"
    :split_escape => "=?utf-8?q?{q_encoded(text)}=2?="
    :damaged_base64 => "=?utf-8?b?!{codec.base64(text)}?="
    :encoded_twice => Form.q.write(Form.q.write(text))
  }
}

type PieceSize = Int where 1 <= it <= 12

// Writes the text in pieces of these sizes, and what's left of it in the last form.
fn written_in(text: Str, pieces: [(PieceSize, Form)], last: Form) -> Text {
  var value = "", rest = text, follows_word = false
  for (size, drawn) in pieces.map(((size, form)) => (Int(size), form)) + [(text.size, last)] {
    piece = rest.first_bytes(size)
    if piece.is_empty() { break }
    rest = rest[piece.size..]

    // A blank between two encoded words stands for nothing, so a real one has to be encoded.
    form = if drawn == :plain and piece.is_blank() { Form.q } else { drawn }
    if follows_word and form != :plain { value.add("\n ") }
    value.add(form.write(piece))
    follows_word = form != :plain
  }

  value
}

test "however a header is encoded, a score that's used is the one that the filter wrote" (
  hundredths: i16,
  pieces: List<(PieceSize, Form)>,
  last: Form,
) {
  score = (F64(hundredths) / 100.0).to_fixed(2)
  (text, before, after): (Str?, Str, Str) = each(
    (none, "", ""),
    (none, "", " (+++)"),
    (some(""), "", " / 15.0"),
    (some("score="), "Yes, score=", " old_score=9"),
    (some("["), "False [", " / 15.00]; A(1.00)[2]"),
  )

  only_readable = each(true, false)
  used = pieces.filter(((_, form)) => form.is_readable or not only_readable)
  value = written_in("{before}{score}{after}", used, last)
  reading = score_after(text, value)
  if last.is_readable and used.all(((_, form)) => form.is_readable) {
    expect reading == scored(score)
  } else if reading != scored(score) {
    expect reading == :not_a_number(value.replace("\n", ""))
  }
}

test "a score is never taken from text that's still encoded" {
  form = each(Form.all.filter(form => not form.is_readable))
  value = each(
    form.write("Yes, score=3"),
    form.write("Yes, score=17.3") + " old_score=9",
    "Yes, score=" + form.write("1"),
    "Yes, score=1" + form.write("7.3"),
    "Yes, score=1" + form.write("7.3 required=5.0 tests=BAYES_99"),
    Form.q.write("Yes, score=1") + " " + form.write("7.3"),
    "=?utf-8?q?score=3?= =?utf-8?q?D17?=",
    "=?utf-8?q?why?=2C_score=3D17?=",
    "=?utf-8?q?score=7.3?= old_score=9",
    "=?x-made-up?q?sco?= =?x-made-up?q?re=3D17?= old_score=9",
    "=?utf-8?q?Yes=2C_sco=2?= =?utf-8?q?re=3D17_old_score=3D9?=",
    "=?utf-8?q?Yes=2C_sco =?x-made-up?q?re=3D17?= old_score=9",
    "=?x-made-up?q?score=3D2?= =?utf-8?q?0 =?utf-8?q?_old_score=3D2?=",
    "=?utf-8?b?c2NvcmU9MTcuM?=",
  )

  expect score_after("score=", value) == :not_a_number(value)
  expect facts("X-Spam-Score: {form.write("1")}\n\n").score == :not_a_number(form.write("1"))
}

test "text that's still encoded doesn't spoil a score that's apart from it" {
  word = each(Form.all.filter(form => form != :unclosed)).write("Oui")
  expect score_after("score=", "score=7.3 {word}") == scored("7.3")
  expect facts("X-Spam-Score: 7.3 ({word})\n\n").score == scored("7.3")
  expect score_after("score=", "a=? b=?? score=7.3 c?=") == scored("7.3")
}

test "a word before the score spoils it only if it's damaged, and so may have held TEXT" {
  form = each(Form.all)
  value = "{form.write("Oui")} score=7.3"
  is_damaged = form is :unknown_encoding | :unclosed | :split_escape | :damaged_base64
  expect score_after("score=", value)
    == if is_damaged { Reading.not_a_number(value) } else { scored("7.3") }
}

test "--score-after reads an encoded header as the text that it stands for" with scenarios {
  spam = [
    "=?utf-8?q?Yes=2C_score=3D17=2E3_required=3D5=2E0?=",
    "=?utf-8?b?T3VpIChpbmTDqXNpcmFibGUpLCBzY29yZT04LjUgcmVxdWlzPTUuMA==?=",
    "=?utf-8?q?Yes=2C_score=3D1?=\n =?utf-8?q?2=2E5_required=3D5=2E0?=",
    "Yes, score=6.1 report= =?utf-8?q?r=C3=A8gle?=",
  ]
  wanted = ["=?utf-8?q?No=2C_score=3D-1=2E9_required=3D5=2E0?=", "=?utf-8?q?No=2C_score=3Dn/a?="]
  with_values("X-Spam-Status", spam, wanted, () => {
    result = run_command("{both} --header X-Spam-Status --score-after score=")
    expect steps(result) == ["-1.9 -1.9 1 0 0.0000", "6.1 17.3 4 4 1.0000"]
    expect rows(result, "Reliability")
      == rows(run_on_bare("17.3 8.5 12.5 6.1", "-1.9"), "Reliability")
    expect rows(result, "Left out")
      == [`inbox #2 <w2@x>: the score "=?utf-8?q?No=2C_score=3Dn/a?=" isn't a number`]
  })
}

test "an encoded score is read without --score-after too" with scenarios {
  spam = ["=?utf-8?q?17=2E3?=", "=?utf-8?q?Yes=2C_score=3D9?="]
  with_values("X-Spam-Score", spam, ["=?utf-8?b?LTEuOQ==?="], () => {
    result = run_command(both)
    expect steps(result) == ["-1.9 -1.9 1 0 0.0000", "17.3 17.3 1 1 1.0000"]
    expect rows(result, "Left out")
      == [`junk #2 <s2@x>: the score "=?utf-8?q?Yes=2C_score=3D9?=" isn't a number`]
  })
}

test "a word that stays encoded leaves a message out only if the score may depend on it"
    with scenarios {
  spam = [
    "=?x-made-up?q?Oui?= score=7.3",
    "=?utf-8?q?Oui=2?= score=7.3",
    "score=8 =?utf-8?q?Oui=2?=",
    "score=1=?x-made-up?q?7?=",
    "=?x-made-up?q?score=3D17?= old_score=9",
  ]
  with_values("X-Spam-Score", spam, ["=?utf-8?q?score=3D-1?=\n =?utf-8?q?=2E5?="], () => {
    result = run_command("{both} --score-after score=")
    expect counts(result) == ["unusable score 3", "used as spam 2", "used as wanted 1"]
    expect steps(result) == ["-1.5 -1.5 1 0 0.0000", "7.3 8 2 2 1.0000"]
    expect rows(result, "Left out") == [
      `junk #2 <s2@x>: the score "=?utf-8?q?Oui=2?= score=7.3" isn't a number`,
      `junk #4 <s4@x>: the score "score=1=?x-made-up?q?7?=" isn't a number`,
      `junk #5 <s5@x>: the score "=?x-made-up?q?score=3D17?= old_score=9" isn't a number`,
    ]
  })
}
