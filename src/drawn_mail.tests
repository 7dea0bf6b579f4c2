// Mail and options for tests to generate, and a slow model of what becomes of each message.
import ./sample_mail { entry, mail, resent }

// Generated mail has few IDs and scores, so that repeats, conflicts and ties are common.
pub type SmallId = Int where 0 <= it <= 11
pub type SmallScore = Int where -2 <= it <= 3
pub type Kind = plain | attached | outlook | quoted | redirected | no_score | bad_score | no_id
pub data Drawn { id: SmallId, score: SmallScore, kind: Kind }

pub fn Drawn.entry(self) -> Text {
  match @kind {
    :plain => mail("{@id}", "{@score}")
    :attached => mail(
      "{@id}",
      "{@score}",
      "Content-Type: message/rfc822\n\nMessage-ID: <0>\nX-Spam-Score: 9\n",
    )
    :outlook =>
      mail("{@id}", "{@score}", "Content-Type: application/vnd.ms-outlook; name=offer.msg\n")
    :quoted => mail("{@id}", "{@score}", "Subject: [Fwd: offer]\n\nFrom: a@x\n")
    :redirected => mail("{@id}", "{@score}", resent)
    :no_score => entry("Message-ID: <{@id}>\n")
    :bad_score => mail("{@id}", "{@score} stars")
    :no_id => entry("X-Spam-Score: {@score}\n")
  }
}

table Kind.row_title(self) -> Str? {
  :plain     => none
  :attached or :outlook or :quoted or :redirected => "forwarded copy"
  :no_score  => "no score"
  :bad_score => "unusable score"
  :no_id     => "no Message-ID"
}

pub data Filed { drawn: Drawn, is_spam: Bool, is_deleted: Bool }

fn Filed.has_id(self, id: Int) -> Bool {
  not @is_deleted and @drawn.kind != :no_id and @drawn.id == id
}

pub data Mailbox { junk: List<Filed>, inbox: List<Filed> }

pub fn Mailbox.of(generated: [Filed]) -> Mailbox {
  Mailbox {
    junk: generated.filter(filed => filed.is_spam),
    inbox: generated.filter(filed => not filed.is_spam),
  }
}

// Returns the messages in the order that they're read.
pub fn Mailbox.all(self) -> List<Filed> { @junk + @inbox }

// Returns the folder and number of the message at this position in that order.
pub fn Mailbox.place(self, at: Size) -> Text {
  if at < @junk.size { "junk #{at + 1}" } else { "inbox #{at + 1 - @junk.size}" }
}

// Returns the summary's row for the message at this position, in the order that they're read.
pub fn summary_row(all: [Filed], at: Size) -> Str {
  filed = all[at]
  id = filed.drawn.id
  if filed.is_deleted { return "marked as deleted" }
  if filed.drawn.kind.row_title() is some(title) { return title }
  if all.any(other => other.has_id(id) and other.is_spam != filed.is_spam) { return "conflicted" }
  if all[..at].any(other => other.has_id(id) and other.drawn.kind == :plain) {
    return "repeated Message-ID"
  }

  if filed.is_spam { "used as spam" } else { "used as wanted" }
}

pub fn folder_of(messages: [Filed]) -> Text {
  messages
    .map(filed => {
      text = filed.drawn.entry()
      if filed.is_deleted { text.replace_first("\n", "\nX-Status: D\n") } else { text }
    })
    .join("")
}

// A drawn option's value is a count of quarters, so it can fall between scores, or make a tie.
pub type QuarterScore = Int where -10 <= it <= 14
pub type QuarterShare = Int where 0 <= it <= 4
pub type QuarterCost = Int where 1 <= it <= 12
pub type Asked = threshold(QuarterScore) | max_lost(QuarterShare) | cost(QuarterCost)

pub const above_all = 99  // This stands for the threshold none.

pub fn quarters(count: Int) -> Text {
  if count == above_all { "none" } else { "{F64(count) / 4.0}" }
}

pub fn Asked.text(self) -> Text {
  match self {
    :threshold(value) => "threshold {quarters(value)}"
    :max_lost(value) => "max-lost {quarters(value)}"
    :cost(value) => "cost {quarters(value)}"
  }
}
