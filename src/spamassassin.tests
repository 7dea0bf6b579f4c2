import codec
import server/scenarios { run_command }
import ./commands { both, counts, rows, steps, with_folders }
import ./forwarding { is_forward }
import ./sample_mail { base64_header, carrying, flagged_text_header, mail, original, report_header }

test "SpamAssassin's report is a forward only if the mail inside it is" {
  expect not is_forward(carrying(report_header + original))
  expect is_forward(
    carrying(report_header + carrying("Content-Type: message/rfc822\n\n{original}", "c"))
  )
}

test "the mail inside a report is read even if it's encoded, or is sent as text" {
  (flagged, expected) =
    each(("{original}", false), (carrying("Content-Type: message/rfc822\n\n{original}", "c"), true))

  as_text = "Content-Type: text/plain; x-spam-type=original\nContent-Disposition: "
  part = each(
    "{as_text}inline\n\n{flagged}",
    "{as_text}attachment\n\n{flagged}",
    base64_header + report_header + codec.base64(flagged),
  )

  expect is_forward(carrying(part)) == expected
}

test "a report's own text doesn't make a forward of spam that only says Fwd:" {
  subject = "Subject: Fwd: Offer\n"
  spam = subject + original
  expect not is_forward(spam)
  expect not is_forward(subject + carrying(flagged_text_header + spam))
  expect not is_forward(
    subject + carrying(report_header + spam).replace("See this", "2.0 From: has many numbers")
  )
}

test "a forward is found in a report that a mailing list has wrapped" {
  forward = carrying("Content-Type: message/rfc822\n\n{original}", "d")
  expect is_forward(carrying(carrying(flagged_text_header + forward, "c")))
}

test "flagged mail that someone takes from a report and sends on is a forward" {
  expect is_forward("Message-ID: <b@x>\n" + carrying(report_header + original))
}

type Report = attached | encoded | inline_text | attached_text

fn Report.of(self, mail: Str, boundary: Str) -> Text {
  part = match self {
    :attached => report_header + mail
    :encoded => base64_header + report_header + codec.base64(mail)
    :inline_text => flagged_text_header + mail
    :attached_text => "Content-Disposition: attachment\n{flagged_text_header}{mail}"
  }

  carrying(part, boundary).replace_first("See this", "2.0 From: has many numbers")
}

type Content = own_text | quoted_mail | attached_mail
type Reports = List<(Report, Bool)> where it.size <= 4

test "reports around a message never change whether it's a forward" (
  content: Content,
  says_forward: Bool,
  reports: Reports,
) {
  // SpamAssassin copies these to its report.
  header = "Message-ID: <m@x>\nFrom: m@x\nSubject: {if says_forward { "Fwd: " } else { "" }}Hi\n"
  var mail = header + match content {
    :own_text => "\nBuy now\n"
    :quoted_mail => "\n{original}"
    :attached_mail => carrying("Content-Type: message/rfc822\n\n{original}")
  }

  for level, (report, is_wrapped) in reports {
    body = report.of(mail, "r{level}")
    mail = header + if is_wrapped { carrying(body, "w{level}") } else { body }
  }

  expect is_forward(mail)
    == (content == :attached_mail or (content == :quoted_mail and says_forward))
}

// Returns SpamAssassin's report on this mail, which has the same subject.
fn report_entry(id: Str, score: Str, subject: Str, report: Report, flagged: Str) -> Text {
  mail(id, score, "Subject: {subject}\n" + report.of("Subject: {subject}\n{flagged}", "r"))
}

test "a report is used, unless its mail is a forward or has another Message-ID" with scenarios {
  junk = report_entry("1@x", "12", "Fwd: offer", :attached, "Message-ID: <1@x>\n\nBuy now")
    + report_entry("2@x", "11", "offer", :inline_text, "Message-ID: <2@x>\n\nBuy now")
    + report_entry("3@x", "10", "offer", :attached, "Message-ID: <other@x>\n\nBuy now")
    + report_entry("4@x", "9", "Fwd: offer", :inline_text, "Message-ID: <4@x>\n\nFrom: ann@x")
  saved_mail = "Content-Type: application/octet-stream; name=offer.eml\n"
  with_folders(junk, mail("5@x", "1") + mail("6@x", "2", saved_mail), () => {
    result = run_command(both)
    expect counts(result) == ["forwarded copy 3", "used as spam 2", "used as wanted 1"]
    expect steps(result) == ["1 1 1 0 0.0000", "11 12 2 2 1.0000"]
    expect rows(result, "Left out") == [
      "junk #3 <3@x>: forwarded copy",
      "junk #4 <4@x>: forwarded copy",
      "inbox #2 <6@x>: forwarded copy",
    ]
  })
}
