// SpamAssassin attaches the mail that it flags to a report of its own. That's still one delivery,
// and leaving it out would lose most of the high scores. So a report is a forward only if the mail
// inside it is, which is why this module and forwarding.stet call each other.
import extra/mime
import ./forwarding { Verdict }
import ./message_ids
import ./part_trees

pub fn is_flagged_mail(part: mime.Part) -> Bool {
  part.headers.param_lossy("content-type", "x-spam-type") == "original"
}

// The first flagged part that's a forward, or is too intricate, decides for the whole report.
pub fn check_report(headers: mime.Headers, flagged: [mime.Part]) -> Verdict {
  report_id = message_ids.read(headers)
  for part in flagged {
    verdict = unwrap(part, report_id)
    if verdict.is_forwarded or verdict.is_too_intricate { return verdict }
  }

  Verdict {}
}

fn unwrap(flagged: mime.Part, report_id: Text?) -> Verdict {
  headers = flagged.headers
  if headers.content_type() == "text/plain" or headers.transfer_encoding() != :identity {
    return decode(flagged, report_id) catch TooDeep(_) { Verdict { is_too_intricate: true } }
  }

  original = flagged.parts.first() else return Verdict {}
  check_original(original, report_id)  // mime.Limits bounds this recursion.
}

// This is for flagged mail whose parts haven't been read yet: it's encoded, or `report_safe 2` has
// sent it as text.
fn decode(flagged: mime.Part, report_id: Text?) -> Verdict {
  max_depth 4  // Each level holds a copy of the mail.

  bytes = flagged.decoded_body_lossy()
  tree = part_trees.parse(bytes)
  if tree.is_too_intricate { return Verdict { is_too_intricate: true } }
  check_original(tree.root, report_id)
}

// A report has the flagged mail's Message-ID. Under another ID, someone has sent that mail on.
fn check_original(original: mime.Part, report_id: Text?) -> Verdict {
  if report_id is some(outer) and message_ids.read(original.headers) is some(id) and id != outer {
    return Verdict { is_forwarded: true }
  }

  forwarding.check_message(original)
}
