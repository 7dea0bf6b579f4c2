// Recognizes forwarded copies. The filter scored such a message when it was passed on, or on the
// original's way to someone else, so its score doesn't belong with the label.
import system
import extra/mime
import ./inline_forwards
import ./message_ids

// Returns the message, and whether all its parts were read. Spam is often malformed, so what can be
// read of a malformed message is used.
pub fn parse(bytes: [u8]) -> (mime.Part, Bool) {
  (message, problems) = mime.parse(bytes, mime.Limits { max_header_bytes: system.no_limit })
  (message, not problems.any(problem => problem is :too_deep | :too_many_parts | :header_too_long))
}

// Fails with TooDeep if SpamAssassin has wrapped a message that can't be read in full.
pub fn is_forwarded(message: mime.Part) -> Bool {
  parts = leaves(message)
  if has_forwarding_field(message.headers) or parts.any(part => carries_mail(part)) { return true }

  // A report has the flagged mail's subject, and its own text may well say "From:".
  flagged = parts.filter(part => is_flagged_mail(part))
  if flagged.is_empty() { return inline_forwards.has_signs(message.headers, parts) }
  id = message_ids.read(message.headers)
  flagged.any(part => unwraps_to_forward(part, id))
}

// Returns the parts that aren't multiparts. An attached message is one part.
//
// mime's `attachments` and `body_parts` won't do. They copy a text's header for each uuencoded file
// in it, so one message can take gigabytes.
fn leaves(part: mime.Part) -> List<mime.Part> {
  if part.is_multipart { part.parts.flat_map(inner => leaves(inner)) } else { [part] }
}

// SpamAssassin attaches the mail that it flags to its own report. That's still one delivery, and
// leaving it out would lose most of the high scores.
fn is_flagged_mail(part: mime.Part) -> Bool {
  part.headers.param_lossy("content-type", "x-spam-type") == "original"
}

fn unwraps_to_forward(flagged: mime.Part, report_id: Text?) -> Bool {
  headers = flagged.headers
  if headers.content_type() == "text/plain" or headers.transfer_encoding() != :identity {
    return decodes_to_forward(flagged, report_id)
  }

  flagged.parts.any(original => is_other_delivery(original, report_id))  // mime.Limits bounds this.
}

// This is for flagged mail whose parts haven't been read yet: it's encoded, or `report_safe 2` has
// sent it as text.
fn decodes_to_forward(flagged: mime.Part, report_id: Text?) -> Bool {
  max_depth 4  // Each level holds a copy of the mail.

  bytes = flagged.decoded_body_lossy()
  (original, is_whole) = parse(bytes)
  if not is_whole { fail TooDeep {} }
  is_other_delivery(original, report_id)
}

// A report has the flagged mail's Message-ID. Under another ID, someone has sent that mail on.
fn is_other_delivery(original: mime.Part, report_id: Text?) -> Bool {
  (report_id is some(outer) and message_ids.read(original.headers) is some(id) and id != outer)
    or is_forwarded(original)
}

fn carries_mail(part: mime.Part) -> Bool {
  not is_flagged_mail(part) and (is_attached_mail(part) or has_uuencoded_mail(part))
}

fn has_uuencoded_mail(part: mime.Part) -> Bool {
  if part.headers.content_type() != "text/plain" { return false }
  text = part.decoded_body_lossy()
  if not text.contains("begin") { return false }
  without_header = concat(["\n", text])
  parse(without_header).0.attachments().any(file => is_attached_mail(file))
}

fn is_attached_mail(attachment: mime.Part) -> Bool {
  headers = attachment.headers
  kind = headers.content_type()
  names = [
    file_name(headers, "content-disposition", "filename"),
    file_name(headers, "content-type", "name"),
  ]

  is_tnef = kind is "application/ms-tnef" | "application/vnd.ms-tnef" or names.has("winmail.dat")
  kind is "message/rfc822" | "message/global" | "application/vnd.ms-outlook" | "application/mbox"
    or names.any(name => is_saved_mail(name))
    or (is_tnef and attachment.decoded_body_lossy().contains(tnef_message_mark))
}

// Returns the name in lower case, or "". One in an unknown charset is left undecoded, since its
// extension can still be read.
fn file_name(headers: mime.Headers, field: Str, param: Str) -> Text {
  sections = headers.params(field).filter(((key, _)) => key.cut('*').0 == param)
  sections.map(((_, value)) => value).join("").trim().lower_ascii()
}

// Outlook packs a rich-text message's attachments into winmail.dat, where each one that's a message
// starts with this ID, IID_IMessage (MS-OXTNEF).
const tnef_message_mark: [u8; 16] = [7, 3, 2, 0, 0, 0, 0, 0, 0xc0, 0, 0, 0, 0, 0, 0, 0x46]

// Mail programs often send a saved message as application/octet-stream, so only its name tells.
fn is_saved_mail(name: Str) -> Bool {
  extension = name.cut_last('.').1 else return false
  extension.trim() is "eml" | "emlx" | "msg" | "mbox"
}

// Thunderbird adds X-Forwarded-Message-Id to a forward, whatever its subject has been changed to.
fn has_forwarding_field(headers: mime.Headers) -> Bool {
  headers.fields().any(field => {
    name = field.name.lower_ascii()
    name.starts_with("resent-") or name == "x-forwarded-message-id"
  })
}
