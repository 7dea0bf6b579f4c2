# Notes

## Open questions
- **What is a forwarded copy?** The spec doesn't define one. Here it's a message that carries
  another message, attached or quoted in its text, or that was redirected. The whole message is left
  out, and what it carries is never read as an example. The original still counts if it's in a
  folder itself. A quoted forward is missed if its subject has no mark that's listed below and it
  has no forwarding header. So `Fwd[2]: x`, `[Fwd] x` and `POSSIBLE SPAM: Fwd: x` are missed. Going
  by "From:" alone would catch them, but would drop many replies too.
- **Is mail that a list or a rule passed on a forward?** A list that adds Resent- headers has all its
  posts left out, which thins the wanted mail. Mail that a rule passed on with only X-Forwarded-To or
  X-Forwarded-For is used. Either could go the other way.
- **Should a redirected copy make a conflict?** It keeps the original's Message-ID, so spam that a
  user redirects to the administrator's inbox is a conflict, and gives no example. The alternative is
  to drop forwards before looking for conflicts.
- **Should a mark of deletion be trusted?** A sender can write `X-Status: D` too, and if the mail
  program keeps it, that message is only counted as deleted. Ignoring the mark would turn each moved
  message into a conflict, so it's trusted. So is an X-IMAP header on a file's first message, if that
  has no score.
- **Which of two score headers is the filter's?** The top one is taken. If the filter adds its own at
  the bottom and doesn't remove a sender's, the sender chooses the score. Such messages could be
  reported and left out, but so would all mail that has passed two filters.
- **Should a score be read out of a longer value?** `Yes, score=7.3` and `5.2 (*****) RULE_A` are
  reported as not numbers, so a filter that only writes those can't be calibrated.
- **Should Content-Length be trusted?** Mutt and Dovecot need it to mark where a message ends. But if
  a mail program keeps a sender's own, and that ends just where a later message does, the messages
  between are lost without a word. Ignoring it would split Mutt's and Dovecot's messages at any
  quoted separator line. It's trusted, and an option could turn that off.
- **Should a damaged folder be refused?** It's read as far as it goes, with no warning. A file that's
  cut off inside the score `15.5` gives the score 1 or 15, and a message after a separator with no
  date or address, such as `From root`, becomes part of the one before it.
- **What about a message with no Message-ID?** It can't be checked for repeats or conflicts, so it's
  reported and left out.
- **Which score counts when copies of one Message-ID differ?** That of the first usable copy, in the
  order of the command line.
- **What is a band's reliability?** Here bands have one fixed width, and each shows its observed
  spam rate, with a 95% interval, beside its mean fitted probability.

## Rules that must always hold
1. A higher score never gets a lower probability, and every probability is between 0 and 1.
2. The fitted probabilities, weighted by their examples, average to the examples' spam fraction.
3. No Message-ID is counted twice.
4. A Message-ID that sits in both a spam folder and a wanted folder is never counted, and is listed.
5. A forwarded copy's score never reaches the fit.
6. A message whose score is missing or isn't a number is reported, and never reaches the fit.
7. No usable message is lost: each other Message-ID is counted, with its folder's label.

## Other rules
- A score is the header's whole value, such as `7`, `-0.25` or `1.5e-7`, with at most a comment in
  parentheses after it. If the header is repeated, the top one counts.
- A score's digits past the 18th decimal place are dropped, and one with more than 19 digits before
  the point is reported as too large.
- Message-IDs are compared with their case, and without their angle brackets, spaces or comments.
- A copy that's forwarded or has no usable score still makes a conflict.
- A message is a forward if it has an attached message (so bounces and digests are too), including
  one in Outlook's formats or a file named .eml, .emlx, .msg or .mbox.
- So is one with a Resent- or X-Forwarded-Message-Id header, or with both a forward's subject and
  "From:" in its text. That's a subject such as `Fwd: x`, `Fw: x`, `[Fwd: x]`, `x (fwd)` or
  `[ann@example.org: x]`. Tags before it, such as `[SPAM]`, `*** SPAM ***` or `EXT:`, are ignored.
  The German, French, Spanish, Portuguese, Italian and Dutch for Fwd: and From: count too, and so
  does any version of the text, with HTML read as it's shown.
- SpamAssassin's report, which has the flagged mail attached, is a forward only if that mail is,
  whatever its own text says. But flagged mail that's attached under another Message-ID has been
  sent on, so that's a forward.
- A message with over 10,000 parts, over 100 levels of them or a boundary too long for a line can't
  be checked for a forward, so it's reported and left out. So is one inside more than 4 SpamAssassin
  reports that encode it or hold it as text. Other malformed mail is read leniently.
- A message that's marked as deleted is counted in the summary and otherwise ignored. The mark is a
  D in an X-Status that has only the flags A, D, F and T, or the bit 0008 in the top
  X-Mozilla-Status.
- A mail program's own folder-data message, which comes first in its file and has no score, isn't
  counted or numbered.
- The summary counts a message under the first of its rows that applies. Left out gives every reason.
- Probabilities are printed to four places, with halves rounded up.
- Bands start at multiples of their width. A section with nothing in it isn't printed.
