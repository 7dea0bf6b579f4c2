import server/scenarios { run_command }
import ./commands { both, counts, rows, steps, with_folders }
import ./messages { Facts, facts, scored }
import ./sample_mail { entry, flagged_text_header, mail, original, report_header, resent }

pub fn is_forward(text: Str) -> Bool {
  verdict = check(part_trees.parse(text))
  expect not verdict.is_too_intricate
  verdict.is_forwarded
}

test "a redirected message is a forward" {
  expect is_forward("{each("Resent-From: b@x", "RESENT-Message-ID: <b@x>")}\n{original}")
}

test "Thunderbird's forward is known by its header, whatever its subject" {
  expect is_forward("X-Forwarded-Message-Id: <a@x>\nSubject: Look\n\nBuy now\n")
}

// Returns SpamAssassin's reports within reports, each of which has the next one as text.
fn wrapped(flagged: Str, levels: Size) -> Text {
  var text = ""
  for level in 0..levels {
    text.add("Content-Type: multipart/mixed; boundary={level}\n\n--{level}\n")
    text.add(flagged_text_header)
  }

  text + flagged
}

test "a score isn't used if the mail inside a report can't be read in full" {
  expect facts("X-Spam-Score: 7\n" + wrapped("To: a@x\n\n", 4))
    == Facts { id: none, score: scored("7") }
  expect facts("X-Spam-Score: 7\n" + wrapped("To: a@x\n\n", 5)).is_too_intricate
  many_parts = "Content-Type: multipart/mixed; boundary=b\n\n" + "--b\n\n".repeat(10_001)
  expect facts("X-Spam-Score: 7\n" + wrapped(many_parts, 1)).is_too_intricate
}

test "a forward that's hidden past the limits on parts isn't used" with scenarios {
  cover = each(
    "Content-Type: multipart/mixed; boundary=b\n\n" + "--b\n\n".repeat(10_001) + "--b\n",
    report_header.repeat(200),
  )

  with_folders(mail("a", "5", cover + "Content-Type: message/rfc822\n\nTo: a@x\n"), "", () => {
    result = run_command(both)
    expect result.exit_code == 1
    expect rows(result, "Left out")
      == ["junk #1 <a>: its parts are too intricate to rule out a forward"]
  })
}

test "intricate mail has an unusable score, and can still be a forward or make a conflict"
    with scenarios {
  plain = "To: a@x\n"
  attached_reports = report_header.repeat(120)
  junk = mail("1@x", "7", wrapped(plain, 4))
    + mail("2@x", "8", wrapped(plain, 5))
    + mail("3@x", "9", resent + attached_reports + plain)
    + mail("4@x", "6", wrapped(plain, 5))

  // Though it has no score, this first message isn't taken for the folder's own data.
  inbox = entry("Message-ID: <5@x>\nX-IMAP: 1 2\n{wrapped(plain, 5)}")
    + mail("6@x", "1")
    + mail("4@x", "6")
  with_folders(junk, inbox, () => {
    result = run_command(both)
    expect counts(result) == [
      "forwarded copy 1", "unusable score 3", "conflicted 1", "used as spam 1", "used as wanted 1",
    ]
    expect steps(result) == ["1 1 1 0 0.0000", "7 7 1 1 1.0000"]
    expect rows(result, "Conflicts")
      == ["junk #4 <4@x>: filed as spam", "inbox #3 <4@x>: filed as wanted"]
    expect rows(result, "Left out") == [
      "junk #2 <2@x>: its parts are too intricate to rule out a forward",
      "junk #3 <3@x>: forwarded copy; its parts are too intricate to rule out a forward",
      "junk #4 <4@x>: its parts are too intricate to rule out a forward",
      "inbox #1 <5@x>: its parts are too intricate to rule out a forward",
    ]
  })
}
