// Recognizes forwarded copies. The filter scored such a message when it was passed on, or on the
// original's way to someone else, so its score doesn't belong with the label.
import extra/mime
import ./attached_mail
import ./inline_forwards
import ./message_ids
import ./part_trees { Tree }

// Mail that's too intricate to check in full may be a forward. Both fields are true if the parts
// that were read show that it is.
pub data Verdict { is_forwarded: Bool = false, is_too_intricate: Bool = false }

pub fn check(tree: Tree) -> Verdict {
  verdict = check_message(tree.root)
  Verdict { ..verdict, is_too_intricate: verdict.is_too_intricate or tree.is_too_intricate }
}

// The message may be one that's attached to another.
fn check_message(message: mime.Part) -> Verdict {
  parts = part_trees.leaves(message)
  if has_forwarding_field(message.headers) or parts.any(part => carries_mail(part)) {
    return Verdict { is_forwarded: true }
  }

  // A report has the flagged mail's subject, and its own text may well say "From:".
  flagged = parts.filter(part => is_flagged_mail(part))
  if not flagged.is_empty() { return check_report(message.headers, flagged) }
  Verdict { is_forwarded: inline_forwards.has_signs(message.headers, parts) }
}

// SpamAssassin attaches the mail that it flags to its own report. That's still one delivery, and
// leaving it out would lose most of the high scores.
fn is_flagged_mail(part: mime.Part) -> Bool {
  part.headers.param_lossy("content-type", "x-spam-type") == "original"
}

// The first flagged part that's a forward, or is too intricate, decides for the whole report.
fn check_report(headers: mime.Headers, flagged: [mime.Part]) -> Verdict {
  report_id = message_ids.read(headers)
  for part in flagged {
    verdict = unwrap(part, report_id)
    if verdict.is_forwarded or verdict.is_too_intricate { return verdict }
  }

  Verdict {}
}

fn unwrap(flagged: mime.Part, report_id: Text?) -> Verdict {
  headers = flagged.headers
  if headers.content_type() == "text/plain" or headers.transfer_encoding() != :identity {
    return decode(flagged, report_id) catch TooDeep(_) { Verdict { is_too_intricate: true } }
  }

  original = flagged.parts.first() else return Verdict {}
  check_original(original, report_id)  // mime.Limits bounds this recursion.
}

// This is for flagged mail whose parts haven't been read yet: it's encoded, or `report_safe 2` has
// sent it as text.
fn decode(flagged: mime.Part, report_id: Text?) -> Verdict {
  max_depth 4  // Each level holds a copy of the mail.

  bytes = flagged.decoded_body_lossy()
  tree = part_trees.parse(bytes)
  if tree.is_too_intricate { return Verdict { is_too_intricate: true } }
  check_original(tree.root, report_id)
}

// A report has the flagged mail's Message-ID. Under another ID, someone has sent that mail on.
fn check_original(original: mime.Part, report_id: Text?) -> Verdict {
  if report_id is some(outer) and message_ids.read(original.headers) is some(id) and id != outer {
    return Verdict { is_forwarded: true }
  }

  check_message(original)
}

fn carries_mail(part: mime.Part) -> Bool { not is_flagged_mail(part) and attached_mail.is_in(part) }

// Thunderbird adds X-Forwarded-Message-Id to a forward, whatever its subject has been changed to.
fn has_forwarding_field(headers: mime.Headers) -> Bool {
  headers.fields().any(field => {
    name = field.name.lower_ascii()
    name.starts_with("resent-") or name == "x-forwarded-message-id"
  })
}
