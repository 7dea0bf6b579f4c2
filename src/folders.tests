import server/scenarios { run_command, write_file }
import ./commands { both, counts, rows, steps, with_folders }
import ./sample_mail { entry, mail, resent, separator }

test "a message that was moved, and is only marked as deleted, makes no conflict" with scenarios {
  moved = mail("a", "5", each("X-Status: D\n", "X-Mozilla-Status: 0009\n"))
  with_folders(mail("a", "5"), moved, () => {
    expect steps(run_command(both)) == ["5 5 1 1 1.0000"]
  })
}

test "a mark of deletion is found in a malformed header" with scenarios {
  stray = "To: a@x\nnot a field\nnor is this\n"
  header =
    each("{stray}X-Status: AD\nX-UID: 3\n", "X-Mozilla-Status: 0009\nstray\n{stray}Cc: b@x\n")
  with_folders(mail("a", "5"), mail("a", "5", header).replace("\n", each("\n", "\r\n")), () => {
    expect steps(run_command(both)) == ["5 5 1 1 1.0000"]
  })
}

test "a header that only resembles a mark of deletion doesn't hide a message" with scenarios {
  lookalike = each(
    "X-Status: Delivered\n",
    "X-Status: PASSED\n",
    "X-Mozilla-Status: 0001\nX-Mozilla-Status: 0009\n",  // Only the top one is Thunderbird's.
  )

  with_folders(mail("a", "5", lookalike) + mail("b", "6"), "", () => {
    expect steps(run_command(both)) == ["5 6 2 2 1.0000"]
  })
}

type StatusLetter = a | d | f | t
type StatusWord = delivered | passed | draft | sold | ok

// A field of the kind that mail programs keep for themselves, or one that looks like it.
type Bookkeeping =
  | flags(List<StatusLetter>)
  | remark(StatusWord, is_upper: Bool)
  | thunderbird(u16)
  | keyword(StatusWord)

fn Bookkeeping.field(self) -> Text {
  match self {
    :flags(letters) => "X-Status: {letters.map(letter => letter.name.upper_ascii()).join("")}\n"
    :remark(word, is_upper) =>
      "X-Status: {if is_upper { word.name.upper_ascii() } else { "Daily scan {word.name}" }}\n"
    :thunderbird(bits) => "X-Mozilla-Status: {Int(bits).hex(4)}\n"
    :keyword(word) => "X-Keywords: {word.name.upper_ascii()}\n"
  }
}

test "a message is used unless a mail program's own flags say that it's deleted" (
  fields: List<Bookkeeping>,
) with scenarios {
  is_deleted = fields.any(field => field is :flags(letters) and letters.has(:d))
    or (fields.first_where(field => field is :thunderbird(_)) is some(:thunderbird(bits))
      and bits & 8 != 0)
  with_folders(mail("a", "5", fields.map(field => field.field()).join("")), "", () => {
    expected = if is_deleted { "marked as deleted 1" } else { "used as spam 1" }
    expect rows(run_command(both), "Summary").has(expected)
  })
}

test "a sender can't hide a message by marking it as the folder's own data" with scenarios {
  mark = "X-IMAP: 1 2\n"
  with_folders(mail("a", "5", mark) + mail("b", "6", mark) + entry(mark), entry(mark), () => {
    result = run_command(both)
    expect steps(result) == ["5 6 2 2 1.0000"]
    expect rows(result, "Left out") == ["junk #3: no score; no Message-ID"]
  })
}

test "deleted mail and the folder's data are passed over, but a lost header is listed"
    with scenarios {
  mark = "X-IMAP: 1 2\n"
  junk = entry("{mark}Subject: FOLDER INTERNAL DATA\n")
    + mail("1@x", "7", "X-Mozilla-Status: 0009\n")
    + mail("2@x", "8", "X-Status: Delivered\n")
    + entry(">>{separator}Message-ID: <3@x>\nX-Spam-Score: 9\n")
  inbox =
    mail("1@x", "7", mark) + mail("2@x", "8", "X-Status: AD\n") + entry("Message-ID: <4@x>\n{mark}")
  with_folders(junk, inbox, () => {
    result = run_command(both)
    expect counts(result)
      == ["marked as deleted 2", "no score 2", "used as spam 1", "used as wanted 1"]
    expect steps(result) == ["7 7 1 0 0.0000", "8 8 1 1 1.0000"]
    expect rows(result, "Left out")
      == ["junk #3: no score; no Message-ID", "inbox #3 <4@x>: no score"]
  })
}

table Piece | text: Str {
  mark      | ">"
  from      | "From "
  line_end  | "\n"
  word      | "From"
}

test "unquoting gives back the message that was saved" (pieces: List<Piece>) {
  stored = pieces.map(piece => piece.text).join("") + "\n"
  var quoted = List<u8>()
  mbox.write(mbox.Message { bytes: copy stored.bytes }, edit quoted)
  var reader = mbox.Reader.new(), chunks = [quoted].list()
  reader.keeps_quoting = true
  var message = reader.next(() => chunks.pop()) else panic("a message was written")
  unquote(edit message.bytes)
  expect message.bytes.utf8() == stored
}

test "a header that starts with a quoted separator is read if it has a Content-Length"
    with scenarios {
  junk = [("a@x", 7), ("b@x", 9)].map(((id, score)) => {
    header = "Message-ID: <{id}>\nX-Spam-Score: {score}\nContent-Length: 3\n"
    "{separator}>From b@x Thu Jan  7 08:00:00 2027\n{header}\nhi\n\n"
  })

  with_folders(junk.join(""), mail("a@x", "7") + mail("c@x", "1"), () => {
    result = run_command(both)
    expect steps(result) == ["1 1 1 0 0.0000", "9 9 1 1 1.0000"]
    expect rows(result, "Conflicts")
      == ["junk #1 <a@x>: filed as spam", "inbox #1 <a@x>: filed as wanted"]
    expect not result.stdout.contains("Left out")
  })
}

table HeaderLine | text: Str {
  quoted         | ">From b@x Thu Jan  7 08:00:00 2027"
  quoted_twice   | ">>From b@x Thu Jan  7 08:00:00 2027"
  stray          | "stray >From b@x"
  id             | "Message-ID: <a@x>"
  other_id       | "Message-ID: <b@x>"
  score          | "X-Spam-Score: 7"
  redirected     | "Resent-From: b@x"
  deleted        | "X-Status: D"
  folder_data    | "X-IMAP: 1 2"
}

fn header_of(lines: [HeaderLine]) -> Text { lines.map(line => "{line.text}\n").join("") }

type HeaderLines = List<HeaderLine> where it.size <= 4

test "a correct Content-Length changes nothing in the report" (
  outer: HeaderLines,
  flagged: HeaderLines?,
  is_crlf: Bool,
) with scenarios {
  ending = if is_crlf { "\r\n" } else { "\n" }
  var header = header_of(outer), body = "hi\n"
  if flagged is some(inner) {
    header.add("Content-Type: message/rfc822; x-spam-type=original\n")
    body = "{each("", ">From b@x\n")}{header_of(inner)}\nhi\n"
  }

  length = "Content-Length: {body.replace("\n", ending).size}\n"
  with_folders("", mail("a@x", "1"), () => {
    reports = [length, length.replace("Length", "Other")].map(field => {
      junk = "{separator}{header}{field}\n{body}\n" + mail("c@x", "9")
      write_file("junk", junk.replace("\n", ending))
      run_command(both)
    })

    expect reports[0] == reports[1]
  })
}

test "a Content-Length doesn't hide the header of the mail inside a report" with scenarios {
  body = ">From b@x\n{resent}\nhi\n"
  header = "Content-Type: message/rfc822; x-spam-type=original\nContent-Length: {body.size}\n"
  with_folders("{separator}Message-ID: <a@x>\nX-Spam-Score: 7\n{header}\n{body}\n", "", () => {
    expect rows(run_command(both), "Left out") == ["junk #1 <a@x>: forwarded copy"]
  })
}

test "a Content-Length still keeps an unquoted separator in its message's body" with scenarios {
  body = mail("b@x", "9")
  junk = "{separator}Message-ID: <a@x>\nX-Spam-Score: 7\nContent-Length: {body.size}\n\n{body}\n"
  with_folders(junk, "", () => { expect steps(run_command(both)) == ["7 7 1 1 1.0000"] })
}
