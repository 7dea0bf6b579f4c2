// Recognizes forwarded copies. The filter scored such a message when it was passed on, or on the
// original's way to someone else, so its score doesn't belong with the label.
import extra/mime
import ./attached_mail
import ./inline_forwards
import ./message_ids
import ./part_trees

// Fails with TooDeep if SpamAssassin has wrapped a message that can't be read in full.
pub fn is_forwarded(message: mime.Part) -> Bool {
  parts = part_trees.leaves(message)
  if has_forwarding_field(message.headers) or parts.any(part => carries_mail(part)) { return true }

  // A report has the flagged mail's subject, and its own text may well say "From:".
  flagged = parts.filter(part => is_flagged_mail(part))
  if flagged.is_empty() { return inline_forwards.has_signs(message.headers, parts) }
  id = message_ids.read(message.headers)
  flagged.any(part => unwraps_to_forward(part, id))
}

// SpamAssassin attaches the mail that it flags to its own report. That's still one delivery, and
// leaving it out would lose most of the high scores.
fn is_flagged_mail(part: mime.Part) -> Bool {
  part.headers.param_lossy("content-type", "x-spam-type") == "original"
}

fn unwraps_to_forward(flagged: mime.Part, report_id: Text?) -> Bool {
  headers = flagged.headers
  if headers.content_type() == "text/plain" or headers.transfer_encoding() != :identity {
    return decodes_to_forward(flagged, report_id)
  }

  flagged.parts.any(original => is_other_delivery(original, report_id))  // mime.Limits bounds this.
}

// This is for flagged mail whose parts haven't been read yet: it's encoded, or `report_safe 2` has
// sent it as text.
fn decodes_to_forward(flagged: mime.Part, report_id: Text?) -> Bool {
  max_depth 4  // Each level holds a copy of the mail.

  bytes = flagged.decoded_body_lossy()
  (original, is_whole) = part_trees.parse(bytes)
  if not is_whole { fail TooDeep {} }
  is_other_delivery(original, report_id)
}

// A report has the flagged mail's Message-ID. Under another ID, someone has sent that mail on.
fn is_other_delivery(original: mime.Part, report_id: Text?) -> Bool {
  (report_id is some(outer) and message_ids.read(original.headers) is some(id) and id != outer)
    or is_forwarded(original)
}

fn carries_mail(part: mime.Part) -> Bool { not is_flagged_mail(part) and attached_mail.is_in(part) }

// Thunderbird adds X-Forwarded-Message-Id to a forward, whatever its subject has been changed to.
fn has_forwarding_field(headers: mime.Headers) -> Bool {
  headers.fields().any(field => {
    name = field.name.lower_ascii()
    name.starts_with("resent-") or name == "x-forwarded-message-id"
  })
}
