import codec
import server/scenarios { run_command }
import ./commands { both, counts, rows, steps, with_folders }
import ./sample_mail { mail }

pub fn is_forward(text: Str) -> Bool { is_forwarded(parse(text).0) }

const original = "From: a@x\nMessage-ID: <a@x>\n\nBuy now\n"

// Returns a multipart of some text and this part.
fn carrying(part: Str, boundary: Str = "b") -> Text {
  "Content-Type: multipart/mixed; boundary={boundary}\n\n--{boundary}\n\nSee this\n"
    + "--{boundary}\n{part}\n--{boundary}--\n"
}

test "a message with another attached is a forward, at any depth" {
  header = each(
    "Content-Type: message/rfc822",
    "Content-Type: Message/RFC822\nContent-Disposition: inline",
    "Content-Type: message/global",
    "Content-Type: message/rfc822\nContent-Transfer-Encoding: base64",
    "Content-Type: application/octet-stream; name=\"Offer.EML\"",
    "Content-Type: application/vnd.ms-outlook; name=\"offer.msg\"",
    "Content-Type: application/vnd.ms-outlook",
    "Content-Type: application/mbox",
    "Content-Type: application/octet-stream\nContent-Disposition: attachment; filename=Offer.MSG",
    "Content-Type: application/octet-stream; name=a.emlx\nContent-Disposition: inline; filename=ATT1",
    "Content-Type: application/octet-stream; name=\"=?utf-8?q?offer=01.eml?=\"",
    "Content-Type: text/plain; name=offers.mbox",
  )

  part = "{header}\n\n{original}"
  expect is_forward(part)
  expect is_forward(carrying(part))
  expect is_forward(carrying(carrying(part, "c")))
}

test "a digest's parts are messages" {
  expect is_forward("Content-Type: multipart/digest; boundary=b\n\n--b\n\n{original}\n--b--\n")
}

test "other attachments don't make a forward" {
  expect not is_forward(original)
  name = each("a.pdf", "a.msg.pdf", "msg", "a.xmsg")
  expect not is_forward(carrying("Content-Type: application/pdf; name={name}\n\n%PDF"))
  expect not is_forward(carrying("\nContent-Type: message/rfc822\n"))
}

const report_header = "Content-Type: message/rfc822; x-spam-type=original\n\n"

test "SpamAssassin's report is a forward only if the mail inside it is" {
  expect not is_forward(carrying(report_header + original))
  expect is_forward(
    carrying(report_header + carrying("Content-Type: message/rfc822\n\n{original}", "c"))
  )
}

const base64_header = "Content-Transfer-Encoding: base64\n"

test "the mail inside a report is read even if it's encoded, or is sent as text" {
  (flagged, expected) =
    each(("{original}", false), (carrying("Content-Type: message/rfc822\n\n{original}", "c"), true))

  as_text = "Content-Type: text/plain; x-spam-type=original\nContent-Disposition: "
  part = each(
    "{as_text}inline\n\n{flagged}",
    "{as_text}attachment\n\n{flagged}",
    base64_header + report_header + codec.base64(flagged),
  )

  expect is_forward(carrying(part)) == expected
}

const flagged_text_header = "Content-Type: text/plain; x-spam-type=original\n\n"

test "a report's own text doesn't make a forward of spam that only says Fwd:" {
  subject = "Subject: Fwd: Offer\n"
  spam = subject + original
  expect not is_forward(spam)
  expect not is_forward(subject + carrying(flagged_text_header + spam))
  expect not is_forward(
    subject + carrying(report_header + spam).replace("See this", "2.0 From: has many numbers")
  )
}

test "a forward is found in a report that a mailing list has wrapped" {
  forward = carrying("Content-Type: message/rfc822\n\n{original}", "d")
  expect is_forward(carrying(carrying(flagged_text_header + forward, "c")))
}

test "flagged mail that someone takes from a report and sends on is a forward" {
  expect is_forward("Message-ID: <b@x>\n" + carrying(report_header + original))
}

type Report = attached | encoded | inline_text | attached_text

fn Report.of(self, mail: Str, boundary: Str) -> Text {
  part = match self {
    :attached => report_header + mail
    :encoded => base64_header + report_header + codec.base64(mail)
    :inline_text => flagged_text_header + mail
    :attached_text => "Content-Disposition: attachment\n{flagged_text_header}{mail}"
  }

  carrying(part, boundary).replace_first("See this", "2.0 From: has many numbers")
}

type Content = own_text | quoted_mail | attached_mail
type Reports = List<(Report, Bool)> where it.size <= 4

test "reports around a message never change whether it's a forward" (
  content: Content,
  says_forward: Bool,
  reports: Reports,
) {
  // SpamAssassin copies these to its report.
  header = "Message-ID: <m@x>\nFrom: m@x\nSubject: {if says_forward { "Fwd: " } else { "" }}Hi\n"
  var mail = header + match content {
    :own_text => "\nBuy now\n"
    :quoted_mail => "\n{original}"
    :attached_mail => carrying("Content-Type: message/rfc822\n\n{original}")
  }

  for level, (report, is_wrapped) in reports {
    body = report.of(mail, "r{level}")
    mail = header + if is_wrapped { carrying(body, "w{level}") } else { body }
  }

  expect is_forward(mail)
    == (content == :attached_mail or (content == :quoted_mail and says_forward))
}

// Returns SpamAssassin's report on this mail, which has the same subject.
fn report_entry(id: Str, score: Str, subject: Str, report: Report, flagged: Str) -> Text {
  mail(id, score, "Subject: {subject}\n" + report.of("Subject: {subject}\n{flagged}", "r"))
}

test "a report is used, unless its mail is a forward or has another Message-ID" with scenarios {
  junk = report_entry("1@x", "12", "Fwd: offer", :attached, "Message-ID: <1@x>\n\nBuy now")
    + report_entry("2@x", "11", "offer", :inline_text, "Message-ID: <2@x>\n\nBuy now")
    + report_entry("3@x", "10", "offer", :attached, "Message-ID: <other@x>\n\nBuy now")
    + report_entry("4@x", "9", "Fwd: offer", :inline_text, "Message-ID: <4@x>\n\nFrom: ann@x")
  saved_mail = "Content-Type: application/octet-stream; name=offer.eml\n"
  with_folders(junk, mail("5@x", "1") + mail("6@x", "2", saved_mail), () => {
    result = run_command(both)
    expect counts(result) == ["forwarded copy 3", "used as spam 2", "used as wanted 1"]
    expect steps(result) == ["1 1 1 0 0.0000", "11 12 2 2 1.0000"]
    expect rows(result, "Left out") == [
      "junk #3 <3@x>: forwarded copy",
      "junk #4 <4@x>: forwarded copy",
      "inbox #2 <6@x>: forwarded copy",
    ]
  })
}

test "winmail.dat makes a forward only if there's a message in it" {
  header = "Content-Type: application/ms-tnef; name=winmail.dat\n{base64_header}\n"
  expect not is_forward(carrying(header + "eJ8+IgEA"))
  expect is_forward(carrying(header + "eJ8+IgEABwMCAAAAAADAAAAAAAAARnifPiI="))
}

test "winmail.dat is opened even if it's sent as plain bytes" {
  header = "Content-Type: application/octet-stream; name=winmail.dat\n{base64_header}\n"
  expect is_forward(carrying(header + "eJ8+IgEABwMCAAAAAADAAAAAAAAARnifPiI="))
}

table File       | file_name: Str | holds_mail: Bool {
  eml            | "offer.eml"    | true
  msg            | "OFFER.MSG"    | true
  packed_mail    | "WINMAIL.DAT"  | true
  packed_picture | "winmail.dat"  | false
  pdf            | "offer.pdf"    | false
}

type Naming = name | filename | in_sections | unknown_charset | uuencoded

fn File.part(self, naming: Naming) -> Text {
  (base64, uuencoded) = if self == :packed_mail {
    ("eJ8+IgEABwMCAAAAAADAAAAAAAAARnifPiI=", ":>)\\^(@$ !P,\"      #         1GB?/B( ")
  } else {
    ("eJ8+IgEA", "&>)\\^(@$ ")
  }

  name = @file_name
  naming_header = match naming {
    :name => "; name={name}"
    :filename => "\nContent-Disposition: inline; filename=\"{name}\""
    :in_sections => "; name*0={name[..name.size - 2]}; name*1={name[name.size - 2..]}"
    :unknown_charset => "\nContent-Disposition: attachment; filename*=x-unknown''{name}"
    :uuencoded => return "\nSee this\nbegin 644 {name}\n{uuencoded.replace(" ", "`")}\n`\nend\n"
  }

  "{base64_header}Content-Type: application/octet-stream{naming_header}\n\n{base64}"
}

test "a file makes a forward if it holds mail, however it's named" {
  file = each(File.all)
  part = file.part(each(Naming.all))
  expect is_forward(each(part, carrying(part), carrying(carrying(part, "c")))) == file.holds_mail
}

test "a redirected message is a forward" {
  expect is_forward("{each("Resent-From: b@x", "RESENT-Message-ID: <b@x>")}\n{original}")
}

test "Thunderbird's forward is known by its header, whatever its subject" {
  expect is_forward("X-Forwarded-Message-Id: <a@x>\nSubject: Look\n\nBuy now\n")
}

test "an inline forward needs both the subject and a quoted sender" {
  subject = each(
    "Fwd: Offer",
    "FW: Offer",
    "[SPAM] [list] fwd:Offer",
    "***SPAM*** Fw: Offer",
    "[Fwd: offer]",
    "[ann@example.org: Offer]",
    "=?utf-8?b?RndkOiBPZmZlcg==?=",
  )

  expect is_forward("Subject: {subject}\n\n--- Forwarded message ---\n{original}")
  expect not is_forward("Subject: {subject}\nFrom: a@x\n\nBuy now\n")
  expect not is_forward("Subject: Re: {subject}\n\n--- Original message ---\n{original}")
}

test "a sender in an attached file isn't quoted" {
  as_file = each("\nContent-Disposition: Attachment", "; name=a.txt")
  file = "Content-Type: text/{each("plain", "html")}{as_file}\n\nFrom: a@x\n"
  expect not is_forward("Subject: Fwd: Offer\n" + carrying(file))
  expect is_forward("Subject: Fwd: Offer\nContent-Type: text/plain; name=a.txt\n\nFrom: a@x\n")
}

test "tags before a subject neither hide a forward nor make one" {
  tags = [
    "",
    "[SPAM] ",
    "[[list]",
    "[EXTERNAL]: ",
    "[score: 7] ",
    `{Spam?} `,
    "(spam) ",
    "***SPAM***",
    "*** JUNK MAIL *** ",
    "SPAM: ",
    "External: ",
    "EXT:",
  ]

  before = each(tags) + each(tags)
  for subject in ["Fwd: Offer", "[Fwd: Offer]", "Offer (fwd)"] {
    expect is_forward("Subject: {before}{subject}\n\n{original}")
  }

  for subject in ["", "Offer", "Re: Fwd: Offer", "Fwd", "Fwds: Offer", "Part I: Offer", "a@x: Hi"] {
    expect not is_forward("Subject: {before}{subject}\n\n{original}")
  }
}

test "a tag needn't be closed by a star" {
  expect is_forward("Subject: {each("*", "**SPAM")} Fwd: Offer\n\n{original}")
}

test "an inline forward may be in another language" {
  (mark, sender) = each(
    ("WG:", "Von:"),
    ("Fwd:", "Von:"),
    ("TR :", "De :"),
    ("TR:", "De\u{a0}:"),
    ("RV:", "De:"),
    ("ENC:", "De:"),
    ("I:", "Da:"),
    ("Doorst:", "Van:"),
  )

  expect is_forward("Subject: {mark} Offer\n\n{sender} a@x\n")
  expect not is_forward("Subject: {mark} Offer\n\nBuy now\n")
}

test "a quoted sender is found in HTML and in encoded text" {
  expect is_forward("Subject: Fwd: Offer\nContent-Type: text/html\n\n<b>From:</b> a@x\n")
  expect is_forward("Subject: Fwd: Offer\nContent-Transfer-Encoding: base64\n\nRnJvbTogYUB4\n")
}

test "French Outlook's forward is known by its HTML" {
  expect is_forward("Subject: TR: Offre\nContent-Type: text/html\n\n<b>De&nbsp;:</b> a@x\n")
}

type Gap = nothing | space | no_break | narrow_no_break

table Gap.text(self) -> Str {
  :nothing         => ""
  :space           => " "
  :no_break        => "\u{a0}"
  :narrow_no_break => "\u{202f}"
}

type Sender = from | von | de | da | van
type Markup = plain | html | split_by_tag | references

fn Markup.part(self, word: Str, colon: Str) -> Text {
  body = match self {
    :plain => return "Content-Type: text/plain; charset=utf-8\n\n{word}{colon} a@x\n"
    :html => "<b>{word}{colon}</b>"
    :split_by_tag => "<b>{word}</b><span>{colon}</span>"
    :references => "{word}{colon}".char_list().map(char => "&#{Int(char)};").join("")
  }

  "Content-Type: text/html; charset=utf-8\n\n<p>{body} a@x</p>\n"
}

test "a quoted sender counts however it's spaced and marked up, in any version of the text" (
  sender: Sender,
  markup: Markup,
  gaps: (Gap, Gap, Gap),
  is_quoted: Bool,
) {
  word = if is_quoted { sender.name[..1].upper_ascii() + sender.name[1..] } else { "Price" }
  part = markup.part(word, "{gaps.0.text()}:")
  stub = "Content-Type: text/plain\n\nThis message is in HTML."
  versions = "Content-Type: multipart/alternative; boundary=c\n\n--c\n{stub}\n--c\n{part}\n--c--\n"
  body = if markup == :plain { part } else { each(part, versions) }
  subject = "Subject: [EXT]{gaps.1.text()}TR{gaps.2.text()}: Offre\n"
  expect is_forward(subject + each(body, carrying(body))) == is_quoted
}

test "a subject of half a million tags is read in one pass" {
  expect is_forward("Subject: {each("[]", "()", "*a* ").repeat(500_000)}Fwd: Offer\n\n{original}")
}
