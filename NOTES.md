# Notes

## Open questions
- **What is a forwarded copy?** The spec doesn't define one. Here it's a message that carries
  another message, attached or quoted in its text, or that was redirected. The whole message is left
  out, and what it carries is never read as an example. The original still counts if it's in a
  folder itself. A quoted forward is missed if its subject has no mark that's listed below and it
  has no forwarding header.
- **Should a mark of deletion be trusted?** A sender can write `X-Status: D` too, and if the mail
  program keeps it, that message is only counted as deleted. Ignoring the mark would turn each moved
  message into a conflict, so it's trusted.
- **What about a message with no Message-ID?** It can't be checked for repeats or conflicts, so it's
  reported and left out.
- **Which score counts when copies of one Message-ID differ?** That of the first usable copy, in the
  order of the command line.
- **What is a band's reliability?** Here bands have one fixed width, and each shows its observed
  spam rate, with a 95% interval, beside its mean fitted probability.

## Rules that must always hold
1. A higher score never gets a lower probability, and every probability is between 0 and 1.
2. The fitted probabilities, weighted by their examples, average to the examples' spam fraction.
3. No Message-ID is counted twice.
4. A Message-ID that sits in both a spam folder and a wanted folder is never counted, and is listed.
5. A forwarded copy's score never reaches the fit.
6. A message whose score is missing or isn't a number is reported, and never reaches the fit.
7. No usable message is lost: each other Message-ID is counted, with its folder's label.

## Other rules
- A score is the header's whole value, such as `7`, `-0.25` or `1.5e-7`, with at most a comment in
  parentheses after it. So `Yes, score=7.3` isn't a number. If the header is repeated, the top one
  counts.
- A score's digits past the 18th decimal place are dropped, and one with more than 19 digits before
  the point is reported as too large.
- Message-IDs are compared with their case, and without their angle brackets or comments.
- A copy that's forwarded or has no usable score still makes a conflict.
- A message is a forward if it has an attached message (so bounces and digests are too), including
  one in Outlook's formats or a file named .eml, .emlx, .msg or .mbox.
- So is one with a Resent- or X-Forwarded-Message-Id header, or with both a forward's subject and
  "From:" in its text. That's a subject such as `Fwd: x`, `Fw: x`, `[Fwd: x]`, `x (fwd)` or
  `[ann@example.org: x]`. Tags before it, such as `[SPAM]`, `*** SPAM ***` or `EXT:`, are ignored.
  The German, French, Spanish, Portuguese, Italian and Dutch for Fwd: and From: count too, and so
  does any version of the text, with HTML read as it's shown.
- SpamAssassin's report, which has the flagged mail attached, is a forward only if that mail is,
  whatever its own text says. But flagged mail that's attached under another Message-ID has been
  sent on, so that's a forward.
- A message with over 10,000 parts, over 100 levels of them or a boundary too long for a line can't
  be checked for a forward, so it's reported and left out. So is one inside more than 4 SpamAssassin
  reports that encode it or hold it as text. Other malformed mail is read leniently.
- A message that's marked as deleted is counted in the summary and otherwise ignored. The mark is a
  D in an X-Status that has only the flags A, D, F and T, or the bit 0008 in the top
  X-Mozilla-Status.
- A mail program's own folder-data message, which comes first in its file and has no score, isn't
  counted or numbered.
- The summary counts a message under the first of its rows that applies. Left out gives every reason.
- Probabilities are printed to four places, with halves rounded up.
- Bands start at multiples of their width. A section with nothing in it isn't printed.
