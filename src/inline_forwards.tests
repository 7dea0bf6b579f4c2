import ./forwarding { is_forward }
import ./sample_mail { carrying, original }

test "an inline forward needs both the subject and a quoted sender" {
  subject = each(
    "Fwd: Offer",
    "FW: Offer",
    "[SPAM] [list] fwd:Offer",
    "***SPAM*** Fw: Offer",
    "[Fwd: offer]",
    "[ann@example.org: Offer]",
    "=?utf-8?b?RndkOiBPZmZlcg==?=",
  )

  expect is_forward("Subject: {subject}\n\n--- Forwarded message ---\n{original}")
  expect not is_forward("Subject: {subject}\nFrom: a@x\n\nBuy now\n")
  expect not is_forward("Subject: Re: {subject}\n\n--- Original message ---\n{original}")
}

test "a sender in an attached file isn't quoted" {
  as_file = each("\nContent-Disposition: Attachment", "; name=a.txt")
  file = "Content-Type: text/{each("plain", "html")}{as_file}\n\nFrom: a@x\n"
  expect not is_forward("Subject: Fwd: Offer\n" + carrying(file))
  expect is_forward("Subject: Fwd: Offer\nContent-Type: text/plain; name=a.txt\n\nFrom: a@x\n")
}

test "tags before a subject neither hide a forward nor make one" {
  tags = [
    "",
    "[SPAM] ",
    "[[list]",
    "[EXTERNAL]: ",
    "[score: 7] ",
    `{Spam?} `,
    "(spam) ",
    "***SPAM***",
    "*** JUNK MAIL *** ",
    "SPAM: ",
    "External: ",
    "EXT:",
  ]

  before = each(tags) + each(tags)
  for subject in ["Fwd: Offer", "[Fwd: Offer]", "Offer (fwd)"] {
    expect is_forward("Subject: {before}{subject}\n\n{original}")
  }

  for subject in ["", "Offer", "Re: Fwd: Offer", "Fwd", "Fwds: Offer", "Part I: Offer", "a@x: Hi"] {
    expect not is_forward("Subject: {before}{subject}\n\n{original}")
  }
}

test "a tag needn't be closed by a star" {
  expect is_forward("Subject: {each("*", "**SPAM")} Fwd: Offer\n\n{original}")
}

test "an inline forward may be in another language" {
  (mark, sender) = each(
    ("WG:", "Von:"),
    ("Fwd:", "Von:"),
    ("TR :", "De :"),
    ("TR:", "De\u{a0}:"),
    ("RV:", "De:"),
    ("ENC:", "De:"),
    ("I:", "Da:"),
    ("Doorst:", "Van:"),
  )

  expect is_forward("Subject: {mark} Offer\n\n{sender} a@x\n")
  expect not is_forward("Subject: {mark} Offer\n\nBuy now\n")
}

test "a quoted sender is found in HTML and in encoded text" {
  expect is_forward("Subject: Fwd: Offer\nContent-Type: text/html\n\n<b>From:</b> a@x\n")
  expect is_forward("Subject: Fwd: Offer\nContent-Transfer-Encoding: base64\n\nRnJvbTogYUB4\n")
}

test "French Outlook's forward is known by its HTML" {
  expect is_forward("Subject: TR: Offre\nContent-Type: text/html\n\n<b>De&nbsp;:</b> a@x\n")
}

type Gap = nothing | space | no_break | narrow_no_break

table Gap.text(self) -> Str {
  :nothing         => ""
  :space           => " "
  :no_break        => "\u{a0}"
  :narrow_no_break => "\u{202f}"
}

type Sender = from | von | de | da | van
type Markup = plain | html | split_by_tag | references

fn Markup.part(self, word: Str, colon: Str) -> Text {
  body = match self {
    :plain => return "Content-Type: text/plain; charset=utf-8\n\n{word}{colon} a@x\n"
    :html => "<b>{word}{colon}</b>"
    :split_by_tag => "<b>{word}</b><span>{colon}</span>"
    :references => "{word}{colon}".char_list().map(char => "&#{Int(char)};").join("")
  }

  "Content-Type: text/html; charset=utf-8\n\n<p>{body} a@x</p>\n"
}

test "a quoted sender counts however it's spaced and marked up, in any version of the text" (
  sender: Sender,
  markup: Markup,
  gaps: (Gap, Gap, Gap),
  is_quoted: Bool,
) {
  word = if is_quoted { sender.name[..1].upper_ascii() + sender.name[1..] } else { "Price" }
  part = markup.part(word, "{gaps.0.text()}:")
  stub = "Content-Type: text/plain\n\nThis message is in HTML."
  versions = "Content-Type: multipart/alternative; boundary=c\n\n--c\n{stub}\n--c\n{part}\n--c--\n"
  body = if markup == :plain { part } else { each(part, versions) }
  subject = "Subject: [EXT]{gaps.1.text()}TR{gaps.2.text()}: Offre\n"
  expect is_forward(subject + each(body, carrying(body))) == is_quoted
}

test "a subject of half a million tags is read in one pass" {
  expect is_forward("Subject: {each("[]", "()", "*a* ").repeat(500_000)}Fwd: Offer\n\n{original}")
}
