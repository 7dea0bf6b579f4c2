// Recognizes forwarded copies. The filter scored such a message when it was passed on, or on the
// original's way to someone else, so its score doesn't belong with the label.
import extra/mime
import ./attached_mail
import ./inline_forwards
import ./part_trees { Tree }
import ./spamassassin

// Mail that's too intricate to check in full may be a forward. Both fields are true if the parts
// that were read show that it is.
pub data Verdict { is_forwarded: Bool = false, is_too_intricate: Bool = false }

pub fn check(tree: Tree) -> Verdict {
  verdict = check_message(tree.root)
  Verdict { ..verdict, is_too_intricate: verdict.is_too_intricate or tree.is_too_intricate }
}

// The message may be one that's attached to another.
pub fn check_message(message: mime.Part) -> Verdict {
  parts = part_trees.leaves(message)
  if has_forwarding_field(message.headers) or parts.any(part => carries_mail(part)) {
    return Verdict { is_forwarded: true }
  }

  // SpamAssassin's report has the flagged mail's subject, and its own text may well say "From:".
  flagged = parts.filter(part => spamassassin.is_flagged_mail(part))
  if not flagged.is_empty() { return spamassassin.check_report(message.headers, flagged) }
  Verdict { is_forwarded: inline_forwards.has_signs(message.headers, parts) }
}

fn carries_mail(part: mime.Part) -> Bool {
  not spamassassin.is_flagged_mail(part) and attached_mail.is_in(part)
}

// Thunderbird adds X-Forwarded-Message-Id to a forward, whatever its subject has been changed to.
fn has_forwarding_field(headers: mime.Headers) -> Bool {
  headers.fields().any(field => {
    name = field.name.lower_ascii()
    name.starts_with("resent-") or name == "x-forwarded-message-id"
  })
}
