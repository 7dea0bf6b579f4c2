# Notes

## Open questions
- Should a damaged encoded word before TEXT leave a message out if TEXT isn't ASCII? It does for any
  other TEXT. But `--score-after é=` reads 9 from `=?utf-8?q?=C3=A9=3D17=2?= old_é=9`, where the
  filter wrote 17, which goes against rule 6. Mending that changes an answer, so it waits for a
  ticket.

## Rules that must always hold
1. A higher score never gets a lower probability, and every probability is between 0 and 1.
2. The fitted probabilities, weighted by their examples, average to the examples' spam fraction.
3. Whether two messages count as one depends only on their Message-ID headers, and different IDs are
   never merged.
4. A Message-ID that sits in both a spam folder and a wanted folder is listed, and never counted.
   Any other that has a usable copy is counted exactly once, with its folder's label.
5. A forwarded copy's score never reaches the fit.
6. A score that's used is the one that the filter wrote, however its header is encoded. A message
   whose score is missing or isn't a number is reported, and never reaches the fit.
7. A score that `--score-after` finds gives the same report as that score alone in the header would,
   and a run without that option never looks for a score inside a longer value.
8. A correct Content-Length never hides any of a message's headers.
9. A threshold's lost and missed counts are exactly those of the fit's examples, and Lost names each
   lost one once.
10. A chosen threshold never loses more than `--max-lost` allows, and no other threshold, at any
    score, serves its option better.
11. Asking about thresholds adds Thresholds and Lost, which no other run has, and changes no other
    section.

## Other rules

### Scores
- A bare score is the header's whole value, such as `7`, `-0.25` or `1.5e-7`, with at most one
  comment in parentheses after it. So `Yes, score=7.3` and `5.2 (*****) RULE_A` aren't numbers.
- With `--score-after`, the score is the longest number after TEXT, so `4.5.`, `4.5/15`, `4.5,6` and
  `4.5pts` all give 4.5. It can't be a whole number with a comma and a digit after it, a number with
  a further point and a digit, or the start of hex. If no number is there, neither a later TEXT nor
  the whole value is tried.
- TEXT is looked for in the unfolded and decoded value, even inside a comment. If `--score-after` is
  repeated, the last one counts.
- An encoded word (RFC 2047) stays encoded if it's damaged, is encoded twice or has an unknown
  charset. The score is then not a number if it's in that word or runs into it, or if the word may
  hide the first TEXT. A damaged word may hide any ASCII TEXT, and another word may if it has TEXT
  when read as ASCII.
- A score's digits past the 18th decimal place are dropped, and one with more than 19 digits before
  the point is reported as too large.

### Message-IDs
- Message-IDs are compared byte for byte, whatever charset a message names. Encoded words are
  decoded first, if all of the header can be read without loss, and these are ignored:
  - comments, spaces and the outer angle brackets. Inner brackets count, as in `<1.Shop <a@x>>`, and
    so does text before the brackets, so `Shop <a@x>` doesn't match `<a@x>`;
  - whatever follows an ID that starts with a bracket, once all its brackets have closed. So
    `<a@x> 1`, `<a@x> <b@x>` and `<a@x>;` match `<a@x>`, but `<a@x>.1@mta`, which runs straight on,
    doesn't.
- An ID is printed with its brackets in pairs, and with `�` for each byte that isn't UTF-8.
- A message's copies are read in the order of the command line, which decides the first usable one.
  A copy that's forwarded, redirected or has no usable score still makes a conflict.

### Forwards
- A forward is left out whole, and what it carries is never read as an example. The original still
  counts if it's in a folder itself.
- A message is a forward if it has an attached message (so bounces and digests are too), including
  one in Outlook's formats or a file named .eml, .emlx, .msg or .mbox.
- So is one with a Resent- or X-Forwarded-Message-Id header, so a list that adds Resent- headers has
  all its posts left out. X-Forwarded-For makes no forward.
- So is one that has both a forward's subject and a sender's label in any version of its text.
  - The subjects are like `Fwd: x`, `[Fwd: x]`, `x (fwd)` and `[ann@example.org: x]`. The words that
    count for Fwd are Fwd, Fw, WG, TR, RV, ENC, I and Doorst, in any case. Tags before them, such as
    `[SPAM]`, `*** SPAM ***` or `EXT:`, are ignored. `Fwd[2]: x` and `POSSIBLE SPAM: Fwd: x` don't
    count.
  - The labels are `From:`, `Von:`, `De:`, `Da:` and `Van:`, in just that case, and may have a space
    before the colon. No other counts, such as `Absender:` or `Expéditeur:`.
- HTML is read as it's shown. A run of spaces and line breaks is one space unless it's preformatted,
  blocks and `<br>` start a line, and a row's cells share one. Scripts, style sheets and the title
  aren't shown, nor is an element that has `hidden` or `display: none` and an end tag. A style
  sheet's rules are ignored.
- SpamAssassin's report, which has the flagged mail attached, is a forward only if that mail is,
  whatever its own text says. But flagged mail that's attached under another Message-ID has been
  sent on, so that's a forward.
- A message is too intricate to check for a forward if it has over 10,000 parts, over 100 levels of
  them or a boundary too long for a line, or is inside more than 4 SpamAssassin reports that encode
  it or hold it as text. It's reported and left out, and the summary counts it as an unusable score,
  whatever its score header says. Other malformed mail is read leniently.

### Folders
- A message that's marked as deleted is counted in the summary and otherwise ignored. The mark is a
  D in an X-Status that has only the flags A, D, F and T, or the bit 0008 in the top
  X-Mozilla-Status.
- A mail program's own folder-data message, which comes first in its file and has no score, isn't
  counted or numbered. An X-IMAP header marks it, even if a sender wrote that.
- A Content-Length marks where a message ends. If a false one ends just where a later message does,
  the messages between aren't read.
- A line that starts with `>From `, `>>From ` and so on loses one `>`. A message that's saved with
  `>>From ` as its first line loses its header, and is listed as having no score or Message-ID.
- A message after a separator with no date or address, such as `From root`, becomes part of the one
  before it.

### The report
- The summary counts a message under the first of its rows that applies. Left out gives every
  reason.
- Left out quotes a score header's value as it's written, without decoding it. Each tab there is
  shown as one space, and any other control character as `�`.
- Probabilities and shares are rounded with halves going up.
- A section with nothing in it isn't printed.

### Thresholds
- The values of `--threshold`, `--max-lost` and `--cost` are numbers with a score's forms and
  limits, and no comment. Their ranges apply after digits are dropped, so `--cost 1e-19` is refused
  as 0. They're printed as scores are, and compared exactly, never as printed.
- A threshold's probability is `-` for `none`. Outside the Calibration rows, it's a range between
  the rows on each side, which starts at 0.0000 below the first row and ends at 1.0000 above the
  last, even if both ends are equal.
- `--list-lost` with none of those three options is a wrong command line.
- If a threshold is asked for and the examples all have one label, the report has neither Thresholds
  nor Lost, and standard error says why. With no examples, the options change nothing.
