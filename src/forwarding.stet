// Recognizes forwarded copies. The filter scored such a message when it was passed on, or on the
// original's way to someone else, so its score doesn't belong with the label.
import extra/mime

pub fn is_forwarded(message: mime.Part) -> Bool {
  message.attachments().any(part => is_forwarded_attachment(part))
    or is_redirected(message.headers)
    or is_forwarded_inline(message)
}

fn is_forwarded_attachment(attachment: mime.Part) -> Bool {
  // SpamAssassin attaches the mail that it flags to its own report. That's still one delivery, and
  // leaving it out would lose most of the high scores. mime.Limits bounds this recursion.
  headers = attachment.headers
  if headers.param_lossy("content-type", "x-spam-type") == "original" {
    return attachment.parts.any(original => is_forwarded(original))
  }

  headers.content_type() is "message/rfc822" | "message/global" | "application/vnd.ms-outlook"
      | "application/mbox"
    or is_saved_mail(headers.param_lossy("content-disposition", "filename"))
    or is_saved_mail(headers.param_lossy("content-type", "name"))
}

// Mail programs often send a saved message as application/octet-stream, so only its name tells.
fn is_saved_mail(file_name: Text?) -> Bool {
  name = file_name else return false
  extension = name.cut_last('.').1 else return false
  extension.trim().lower_ascii() is "eml" | "emlx" | "msg" | "mbox"
}

fn is_redirected(headers: mime.Headers) -> Bool {
  headers.fields().any(field => field.name.lower_ascii().starts_with("resent-"))
}

// The subject isn't enough, since spam often puts "Fwd:" on a message of its own.
fn is_forwarded_inline(message: mime.Part) -> Bool {
  subject = message.headers.get_text("subject") else return false
  prefix = without_tags(subject).lower_ascii()
  (prefix.starts_with("fwd:") or prefix.starts_with("fw:"))
    and message.body_parts("text/plain").any(part => part.text_lossy().contains("From:"))
}

// Filters and mailing lists put tags such as "[SPAM]" and "***SPAM***" before a subject.
fn without_tags(subject: Str) -> Str {
  var rest = subject.trim()
  loop {
    if rest.starts_with("[") and rest.cut(']').1 is some(after) {
      rest = after.trim()
    } else if rest.starts_with("*") and rest.cut(' ').1 is some(after) {
      rest = after.trim()
    } else {
      return rest
    }
  }
}
