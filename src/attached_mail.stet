// Recognizes a part that holds another message.
import extra/mime
import ./part_trees

pub fn is_in(part: mime.Part) -> Bool { is_attached_mail(part) or has_uuencoded_mail(part) }

fn has_uuencoded_mail(part: mime.Part) -> Bool {
  if part.headers.content_type() != "text/plain" { return false }
  text = part.decoded_body_lossy()
  if not text.contains("begin") { return false }
  without_header = concat(["\n", text])
  part_trees.parse(without_header).root.attachments().any(file => is_attached_mail(file))
}

fn is_attached_mail(attachment: mime.Part) -> Bool {
  headers = attachment.headers
  kind = headers.content_type()
  names = [
    file_name(headers, "content-disposition", "filename"),
    file_name(headers, "content-type", "name"),
  ]

  is_tnef = kind is "application/ms-tnef" | "application/vnd.ms-tnef" or names.has("winmail.dat")
  kind is "message/rfc822" | "message/global" | "application/vnd.ms-outlook" | "application/mbox"
    or names.any(name => is_saved_mail(name))
    or (is_tnef and attachment.decoded_body_lossy().contains(tnef_message_mark))
}

// Returns the name in lower case, or "". One in an unknown charset is left undecoded, since its
// extension can still be read.
fn file_name(headers: mime.Headers, field: Str, param: Str) -> Text {
  sections = headers.params(field).filter(((key, _)) => key.cut('*').0 == param)
  sections.map(((_, value)) => value).join("").trim().lower_ascii()
}

// Outlook packs a rich-text message's attachments into winmail.dat, where each one that's a message
// starts with this ID, IID_IMessage (MS-OXTNEF).
const tnef_message_mark: [u8; 16] = [7, 3, 2, 0, 0, 0, 0, 0, 0xc0, 0, 0, 0, 0, 0, 0, 0x46]

// Mail programs often send a saved message as application/octet-stream, so only its name tells.
fn is_saved_mail(name: Str) -> Bool {
  extension = name.cut_last('.').1 else return false
  extension.trim() is "eml" | "emlx" | "msg" | "mbox"
}
