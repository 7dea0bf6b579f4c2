// Recognizes a forward that only quotes the original, by its subject and the sender that it quotes.
import extra/mime
import ./html_text

// These are in English, German, French, Spanish, Portuguese, Italian and Dutch.
const forward_words: List<Text> = ["fwd", "fw", "wg", "tr", "rv", "enc", "i", "doorst"]
const sender_labels: List<Text> = ["From:", "Von:", "De:", "Da:", "Van:"]

// The subject isn't enough, since spam often puts "Fwd:" on a message of its own.
pub fn has_signs(headers: mime.Headers, parts: [mime.Part]) -> Bool {
  subject = headers.get_text("subject") else return false
  is_forward_subject(with_plain_spaces(subject).lower_ascii()) and any at in 0..parts.size {
    is_own_text(parts[at].headers, at) and quotes_sender(parts[at])
  }
}

// Text with a file name is a file, unless it comes first.
fn is_own_text(headers: mime.Headers, position: Size) -> Bool {
  disposition = headers.get("content-disposition") else []
  headers.content_type() is "text/plain" | "text/html"
    and not disposition.lower_ascii().starts_with("attachment")
    and (position == 0 or headers.file_name() is none)
}

fn quotes_sender(part: mime.Part) -> Bool {
  source = part.text_lossy()
  shown = if part.headers.content_type() == "text/html" { html_text.read(source) } else { source }
  text = with_plain_spaces(shown).replace(" :", ":")  // French puts a space before a colon.
  sender_labels.any(label => text.contains(label))
}

fn with_plain_spaces(text: Str) -> Text { text.replace("\u{a0}", " ").replace("\u{202f}", " ") }

fn is_forward_subject(subject: Str) -> Bool {
  var rest = subject.trim()
  if rest.ends_with("(fwd)") { return true }  // This is Alpine's mark.
  while not starts_with_forward_mark(rest) {
    after = after_tag(rest) else return false
    rest = after.trim_start().trim_prefix(":").trim_start()
  }

  true
}

// A mark is a word as in "fwd: offer", "tr : offer" and "[fwd: offer]", or the sender's address as
// in Mutt's "[ann@example.org: offer]".
fn starts_with_forward_mark(subject: Str) -> Bool {
  inside = subject.trim_prefix("[")
  (word, _) = inside.cut_in(word_end)
  inside[word.size..].trim_start().starts_with(":")
    and (forward_words.has(word) or (subject.starts_with("[") and word.has('@')))
}

const word_end = ascii_set(" :[]()*\{}")

// Filters and mailing lists put tags such as "[SPAM]" and "*** SPAM ***" before a subject.
fn after_tag(subject: Str) -> Str? {
  match try subject.get(0) {
    '[' => subject.cut(']').1
    '{' => subject.cut('}').1
    '(' => subject.cut(')').1
    '*' => {
      stars = subject[..subject.skip(0, "*")]
      subject[stars.size..].cut_text(stars).1 else subject.cut(' ').1
    }
    else => subject.strip_prefix("spam:")
      else subject.strip_prefix("external:")
      else subject.strip_prefix("ext:")
  }
}
