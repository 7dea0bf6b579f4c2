import server/scenarios { run_command, write_file }
import ./commands { both, counts, rows, steps, with_folders }
import ./messages { Facts, facts }
import ./sample_mail { entry, mail }

fn id_of(value: Str) -> Text? { facts("Message-ID: {value}\n\n").id }

test "a Message-ID is the same however its field is laid out" {
  value = each("<a@X>", "\n <a@X>", "<a@X> (added by postmaster)", "a@X", "<a@X")
  expect facts("Message-Id: {value}\n\n").id == "a@X"
}

test "a comment isn't part of a Message-ID that has no brackets" {
  expect facts("Message-ID: a@x (added by postmaster)\n\n").id == "a@x"
  expect facts("Message-ID: <> (added by postmaster)\n\n").id is none
}

test "a parenthesis that's never closed is part of the Message-ID" {
  expect facts("Message-ID: {each("<a(@x>", "a(@x")}\n\n").id == "a(@x"
}

test "an empty Message-ID is none" {
  expect facts(each("To: a@x\n\n", "Message-ID:\n\n", "Message-ID: <>\n\n")).id is none
}

type Padding = space | fold | comment | nested_comment | comment_with_address

table Padding.text(self) -> Str {
  :space                => " "
  :fold                 => "\n\t"
  :comment              => " (added by postmaster)"
  :nested_comment       => "(a (b) c)"
  :comment_with_address => " (added by <p@y>)"
}

fn padding_of(pieces: [Padding]) -> Text { pieces.map(piece => piece.text()).join("") }

test "brackets, comments and folds never change a Message-ID, or make one" (
  number: u8?,
  before: List<Padding>,
  inside: List<Padding>,
  after: List<Padding>,
) {
  written = if number is some(n) { "{n}{padding_of(inside)}@x" } else { padding_of(inside) }
  value = padding_of(before) + each("", "<") + written + each("", ">") + padding_of(after)
  expect facts("Message-ID:{value}\n\n").id == number.map(n => "{n}@x")
}

// What a careless sender might put in a Message-ID.
table Scrap   | text: Str {
  word        | "Shop"
  domain      | "@x"
  address     | "<n@s>"
  named       | " Shop <n@s>"
  opening     | "<a"
  closing     | "a>."
  quoted      | `"a(b)>c"`
  literal     | "[1.2]"
  parenthesis | "a)"
}

fn scraps(pieces: [Scrap]) -> Text { pieces.map(piece => piece.text).join("") }

test "different Message-IDs are never taken for one, whatever is around the difference" (
  before: List<Scrap>,
  after: List<Scrap>,
) {
  // Once all its brackets are closed, a space or another bracket would start a second ID.
  opening = "<".repeat(each(0, 1) + scraps(before + after).count(">"))
  closing = each("", ">", ">>", "> (note)", "> <b@x>")
  ids = [1, 2].map(n => id_of("{opening}{scraps(before)}{n}{scraps(after)}{closing}"))
  expect ids[0] != ids[1]
}

test "a Message-ID's own brackets count, even if they're unbalanced or it has no outer ones" {
  written = each("#.Shop <n@s>", "<n@s>.#@mta", "a>#@x", "#<a@x", "a -> #@x", `"a>b#"@x`, "a)(#@x")
  value = each("<{written}>", "{written}")
  expect id_of(value.replace("#", "1")) != id_of(value.replace("#", "2"))
  expect id_of(value) == id_of(each("<{written}>", "<<{written}>>"))
  expect id_of("<a>.<1@x>") != id_of("<a>.<2@x>")
}

test "a Message-ID is named with its inner brackets" {
  expect id_of("<1.Shop <n@s>>").map(id => in_brackets(id)) == "<1.Shop<n@s>>"
  expect id_of("<<n@s>.1@mta>").map(id => in_brackets(id)) == "<<n@s>.1@mta>"
}

test "what follows a whole Message-ID isn't part of it" {
  rest = each("<b@x>", ", <b@x>", ";", ".", ">", " by postmaster", "(open", "\nstray\nTo: a@x")
  expect id_of(each("", "<> ") + "<a@x>{rest}") == "a@x"
}

test "Message-IDs that aren't UTF-8 stay apart" {
  ids = [u8(0xe8), 0xe9].map(byte => facts(concat(["Message-ID: <", [byte], "@x>\n\n"])).id)
  expect ids[0] != ids[1]
}

// Several of these are the same letter, or are all unreadable, in one charset or another.
type Letter = ascii | latin | cyrillic | in_utf8 | unassigned | replacement | in_escapes

fn Letter.bytes(self) -> List<u8> {
  match self {
    :ascii => copy "e".bytes
    :latin => [0xe9]
    :cyrillic => [0xe4]
    :in_utf8 => copy "é".bytes
    :unassigned => [0x81]
    :replacement => copy "\u{fffd}".bytes
    :in_escapes => copy "\u{1b}$B8l\u{1b}(B)".bytes
  }
}

table Charset | label: Str {
  unnamed     | ""
  utf8        | "; charset=utf-8"
  latin       | "; charset=iso-8859-1"
  cyrillic    | "; charset=windows-1251"
  shift_jis   | "; charset=shift_jis"
  escapes     | "; charset=iso-2022-jp"
}

fn id_field(id: [Letter]) -> List<u8> {
  concat(["Message-ID: <1@", id.flat_map(letter => letter.bytes()), ">\n"])
}

fn mail_in(charset: Charset, id: [Letter]) -> List<u8> {
  concat([id_field(id), "Content-Type: text/plain{charset.label}\n\nhi\n"])
}

type ShortId = List<Letter> where it.size <= 2

test "Message-IDs match exactly when their bytes do, whatever charsets their messages name" (
  first: ShortId,
  other: ShortId,
  charsets: (Charset, Charset),
) {
  second = each(first, other)
  is_same = first == second
  id = facts(mail_in(charsets.0, first)).id
  expect (id == facts(mail_in(charsets.1, second)).id) == is_same

  // A report is of another delivery only if the mail in it has another ID.
  report = concat([
    id_field(first),
    "Content-Type: multipart/mixed; boundary=b\n\n",
    "--b\nContent-Type: text/plain{charsets.0.label}\n\nSpam\n",
    "--b\nContent-Type: {each("message/rfc822", "text/plain")}; x-spam-type=original\n\n",
    mail_in(charsets.1, second),
    "--b--\n",
  ])

  expect facts(report) == Facts { id, score: :missing, is_forwarded: not is_same }
}

test "an encoded Message-ID is decoded, unless that would lose what sets it apart" {
  expect id_of("=?utf-8?q?=3Ca=40x=3E?=") == "a@x"
  expect id_of("<=?utf-8?q?=E8?=@x>") != id_of("<=?utf-8?q?=E9?=@x>")
  expect id_of("<=?utf-8?b?1?=@x>") != id_of("<=?utf-8?b?2?=@x>")
}

test "Message-IDs that hold the same bracketed address are different messages" with scenarios {
  junk = mail("1799308800.Shop <news@shop.example>", "7")
    + mail("1799308801.Shop <news@shop.example>", "8")
    + mail("1799308802.Shop <news@shop.example>", "9")
    + mail("1799308801.Shop <news@shop.example>", "20")
    + mail("<news@shop.example>.1@mta", "6")
  inbox = mail("1799400000.Shop <news@shop.example>", "1") + mail("<news@shop.example>.2@mta", "2")
  with_folders(junk, inbox, () => {
    result = run_command(both)
    expect steps(result) == ["1 2 2 0 0.0000", "6 9 4 4 1.0000"]
    expect rows(result, "Summary").has("repeated Message-ID 1")
  })
}

test "doubled brackets, a comment or a second ID don't make another message" with scenarios {
  repeats = ["<<a@x>>", "<a@x> (note)", "<a@x> <b@x>"].map(
    value => entry("Message-ID: {value}\nX-Spam-Score: 8\n")
  )
  with_folders(mail("a@x", "7") + repeats.join(""), mail("b@x", "1"), () => {
    result = run_command(both)
    expect steps(result) == ["1 1 1 0 0.0000", "7 7 1 1 1.0000"]
    expect rows(result, "Summary").has("repeated Message-ID 3")
  })
}

test "text before an ID's brackets counts, and words after them don't" with scenarios {
  values = [
    ("<a@x>", 7),
    ("<a@x> 1", 8),
    ("<a@x>;", 9),
    ("Shop <a@x>", 6),
    ("<<n@s>.1@mta>", 5),
    (`<"b(1)"@x>`, 4),
    ("<> (added by postmaster)", 3),
    ("<n@s>.1@mta", 5),
    (`<"b(2)"@x>`, 1),
    ("<A@x>", 2),
  ]
  entries = values.map(((id, score)) => entry("Message-ID: {id}\nX-Spam-Score: {score}\n"))
  with_folders(entries[..7].join(""), entries[7..].join(""), () => {
    result = run_command(both)
    expect counts(result) == [
      "no Message-ID 1",
      "conflicted 2",
      "repeated Message-ID 2",
      "used as spam 3",
      "used as wanted 2",
    ]
    expect steps(result) == ["1 2 2 0 0.0000", "4 7 3 3 1.0000"]
    expect rows(result, "Conflicts")
      == ["junk #5 <<n@s>.1@mta>: filed as spam", "inbox #1 <<n@s>.1@mta>: filed as wanted"]
    expect rows(result, "Left out") == ["junk #7: no Message-ID"]
  })
}

// Returns a message whose Message-ID ends in three bytes that aren't UTF-8.
fn entry_in(charset: Str, last_byte: u8 = 0xec) -> List<u8> {
  (before, after) = mail("0008$1@#", "7", "Content-Type: text/plain; charset={charset}\n").cut('#')
  concat([before, [u8(0xe4), 0xee, last_byte], after else panic("the ID has a #")])
}

test "a Message-ID that isn't UTF-8 is one ID, whatever charsets its copies name" with scenarios {
  with_folders("", "", () => {
    write_file("junk", concat([
      entry_in("windows-1251"),
      entry_in("utf-8"),
      entry_in("utf-8", 0xed),
    ]))
    summary = rows(run_command(both), "Summary")
    expect summary.has("repeated Message-ID 1") and summary.has("used as spam 2")

    write_file("junk", entry_in("windows-1251"))
    write_file("inbox", entry_in("utf-8"))
    expect rows(run_command(both), "Conflicts") == [
      "junk #1 <0008$1@\u{fffd}\u{fffd}\u{fffd}>: filed as spam",
      "inbox #1 <0008$1@\u{fffd}\u{fffd}\u{fffd}>: filed as wanted",
    ]
  })
}
