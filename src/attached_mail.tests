import ./forwarding { is_forward }
import ./sample_mail { base64_header, carrying, original }

test "a message with another attached is a forward, at any depth" {
  header = each(
    "Content-Type: message/rfc822",
    "Content-Type: Message/RFC822\nContent-Disposition: inline",
    "Content-Type: message/global",
    "Content-Type: message/rfc822\nContent-Transfer-Encoding: base64",
    "Content-Type: application/octet-stream; name=\"Offer.EML\"",
    "Content-Type: application/vnd.ms-outlook; name=\"offer.msg\"",
    "Content-Type: application/vnd.ms-outlook",
    "Content-Type: application/mbox",
    "Content-Type: application/octet-stream\nContent-Disposition: attachment; filename=Offer.MSG",
    "Content-Type: application/octet-stream; name=a.emlx\nContent-Disposition: inline; filename=ATT1",
    "Content-Type: application/octet-stream; name=\"=?utf-8?q?offer=01.eml?=\"",
    "Content-Type: text/plain; name=offers.mbox",
  )

  part = "{header}\n\n{original}"
  expect is_forward(part)
  expect is_forward(carrying(part))
  expect is_forward(carrying(carrying(part, "c")))
}

test "a digest's parts are messages" {
  expect is_forward("Content-Type: multipart/digest; boundary=b\n\n--b\n\n{original}\n--b--\n")
}

test "other attachments don't make a forward" {
  expect not is_forward(original)
  name = each("a.pdf", "a.msg.pdf", "msg", "a.xmsg")
  expect not is_forward(carrying("Content-Type: application/pdf; name={name}\n\n%PDF"))
  expect not is_forward(carrying("\nContent-Type: message/rfc822\n"))
}

test "winmail.dat makes a forward only if there's a message in it" {
  header = "Content-Type: application/ms-tnef; name=winmail.dat\n{base64_header}\n"
  expect not is_forward(carrying(header + "eJ8+IgEA"))
  expect is_forward(carrying(header + "eJ8+IgEABwMCAAAAAADAAAAAAAAARnifPiI="))
}

test "winmail.dat is opened even if it's sent as plain bytes" {
  header = "Content-Type: application/octet-stream; name=winmail.dat\n{base64_header}\n"
  expect is_forward(carrying(header + "eJ8+IgEABwMCAAAAAADAAAAAAAAARnifPiI="))
}

table File       | file_name: Str | holds_mail: Bool {
  eml            | "offer.eml"    | true
  msg            | "OFFER.MSG"    | true
  packed_mail    | "WINMAIL.DAT"  | true
  packed_picture | "winmail.dat"  | false
  pdf            | "offer.pdf"    | false
}

type Naming = name | filename | in_sections | unknown_charset | uuencoded

fn File.part(self, naming: Naming) -> Text {
  (base64, uuencoded) = if self == :packed_mail {
    ("eJ8+IgEABwMCAAAAAADAAAAAAAAARnifPiI=", ":>)\\^(@$ !P,\"      #         1GB?/B( ")
  } else {
    ("eJ8+IgEA", "&>)\\^(@$ ")
  }

  name = @file_name
  naming_header = match naming {
    :name => "; name={name}"
    :filename => "\nContent-Disposition: inline; filename=\"{name}\""
    :in_sections => "; name*0={name[..name.size - 2]}; name*1={name[name.size - 2..]}"
    :unknown_charset => "\nContent-Disposition: attachment; filename*=x-unknown''{name}"
    :uuencoded => return "\nSee this\nbegin 644 {name}\n{uuencoded.replace(" ", "`")}\n`\nend\n"
  }

  "{base64_header}Content-Type: application/octet-stream{naming_header}\n\n{base64}"
}

test "a file makes a forward if it holds mail, however it's named" {
  file = each(File.all)
  part = file.part(each(Naming.all))
  expect is_forward(each(part, carrying(part), carrying(carrying(part, "c")))) == file.holds_mail
}
