# Notes

## Open questions
- Is text outside a Message-ID's brackets part of it? Text before them is taken to be, since
  `1.Shop <a@x>` and `2.Shop <a@x>` would otherwise be merged (rule 13), so `Shop <a@x>` doesn't match
  `<a@x>`. Words after them are taken for a remark, so `<a@x> 1` and `<a@x> 2` both match `<a@x>`.
- Should a message that's saved with `>>From ` as its first line have its header read? It's listed as
  having no score or Message-ID, with or without a Content-Length, and the ticket names only `>From `.

## Rules that must always hold
1. A higher score never gets a lower probability, and every probability is between 0 and 1.
2. The fitted probabilities, weighted by their examples, average to the examples' spam fraction.
3. No Message-ID is counted twice.
4. A Message-ID that sits in both a spam folder and a wanted folder is never counted, and is listed.
5. A forwarded copy's score never reaches the fit.
6. A message whose score is missing or isn't a number is reported, and never reaches the fit.
7. No usable message is lost: each other Message-ID is counted, with its folder's label.
8. A threshold's lost and missed counts are exactly those of the fit's examples, and Lost names each
   lost one once.
9. A chosen threshold never loses more than `--max-lost` allows, and no other threshold, at any
   score, serves its option better.
10. Asking about thresholds changes no other section, and a run without those options has neither
    Thresholds nor Lost.
11. A score that `--score-after` finds gives the same report as that score alone in the header would,
    and a run without that option never looks for a score inside a longer value.
12. A score that's used is the one that the filter wrote, however its header is encoded.
13. Whether two messages count as one depends only on their Message-ID headers, and different IDs
    are never merged.
14. A correct Content-Length never hides any of a message's headers.

## Other rules
- Without `--score-after`, or if the value doesn't have its TEXT, a score is the header's whole value,
  such as `7`, `-0.25` or `1.5e-7`, with at most a comment in parentheses after it. So
  `Yes, score=7.3` and `5.2 (*****) RULE_A` are then reported as not numbers.
- Otherwise it's the longest number after the first TEXT and any spaces, tabs or folds. So `4.5.`,
  `4.5/15`, `4.5,6` and `4.5pts` all give 4.5. If no number is there, the message is left out, and
  neither a later TEXT nor the whole value is tried.
- That number can't be the start of one in a form that scores don't have: a whole number with a comma
  and a digit after it (`7,3`), a number with a further point and a digit (`7.5.1`), or hex (`0x1F`).
- TEXT is looked for in the unfolded and decoded value, even inside a word or a comment. If
  `--score-after` is repeated, the last one counts.
- An encoded word (RFC 2047) stays encoded if it's damaged, is encoded twice or has an unknown
  charset. The score is then not a number if it's in that word or runs into it, or if the word may
  hide the first TEXT. A damaged word always may, and another does if it has TEXT when read as ASCII.
- If the score header is repeated, the top one counts, even if a sender wrote it.
- A score's digits past the 18th decimal place are dropped, and one with more than 19 digits before
  the point is reported as too large.
- Message-IDs are compared with their case, and without their outer angle brackets, spaces or
  comments. Brackets inside one count, as in `<1.Shop <a@x>>`, and are printed in pairs.
- An ID that starts with a bracket ends where all its brackets have closed, unless it runs straight
  on, as `<a@x>.1@mta` does. So `<a@x> <b@x>` and `<a@x>;` match `<a@x>`.
- A Message-ID's bytes that aren't UTF-8 are compared as they are, and each is printed as `�`. Its
  encoded words are decoded first, if all of the header can be read without loss.
- A message with no Message-ID is reported and left out.
- If copies of one Message-ID differ, the first usable one counts, in the order of the command line.
- A copy that's forwarded, redirected or has no usable score still makes a conflict.
- A forward is left out whole, and what it carries is never read as an example. The original still
  counts if it's in a folder itself.
- A message is a forward if it has an attached message (so bounces and digests are too), including
  one in Outlook's formats or a file named .eml, .emlx, .msg or .mbox.
- So is one with a Resent- or X-Forwarded-Message-Id header, or with both a forward's subject and
  "From:" in its text. That's a subject such as `Fwd: x`, `Fw: x`, `[Fwd: x]`, `x (fwd)` or
  `[ann@example.org: x]`. Tags before it, such as `[SPAM]`, `*** SPAM ***` or `EXT:`, are ignored.
  The German, French, Spanish, Portuguese, Italian and Dutch for Fwd: and From: count too, and so
  does any version of the text, with HTML read as it's shown.
- In HTML, a run of spaces and line breaks is one space unless it's preformatted, blocks and `<br>`
  start a line, and a row's cells share one. Scripts, style sheets and the title aren't shown, nor is
  an element that has `hidden` or `display: none` and an end tag. A style sheet's rules are ignored.
- "From:" alone makes no forward, so one that's quoted under `Fwd[2]: x`, `[Fwd] x` or
  `POSSIBLE SPAM: Fwd: x`, with no forwarding header, is used.
- A list that adds Resent- headers has all its posts left out. Mail that a rule passed on with only
  X-Forwarded-To or X-Forwarded-For is used.
- SpamAssassin's report, which has the flagged mail attached, is a forward only if that mail is,
  whatever its own text says. But flagged mail that's attached under another Message-ID has been
  sent on, so that's a forward.
- A message with over 10,000 parts, over 100 levels of them or a boundary too long for a line can't
  be checked for a forward, so it's reported and left out. So is one inside more than 4 SpamAssassin
  reports that encode it or hold it as text. Other malformed mail is read leniently.
- A message that's marked as deleted is counted in the summary and otherwise ignored. The mark is a
  D in an X-Status that has only the flags A, D, F and T, or the bit 0008 in the top
  X-Mozilla-Status. It's trusted, even if a sender wrote it.
- A mail program's own folder-data message, which comes first in its file and has no score, isn't
  counted or numbered. An X-IMAP header marks it, and is trusted too.
- A Content-Length is trusted to mark where a message ends. If a sender's own ends just where a later
  message does, the messages between aren't read. With or without one, a line that starts with
  `>From `, `>>From ` and so on loses one `>`.
- A damaged folder is read as far as it goes, with no warning. A file that's cut off inside the score
  `15.5` gives the score 1 or 15, and a message after a separator with no date or address, such as
  `From root`, becomes part of the one before it.
- The summary counts a message under the first of its rows that applies. Left out gives every reason.
- Left out quotes a score header's value as it's written, without decoding it. Each tab there is shown
  as one space, and any other control character as `�`.
- Probabilities and shares are printed to four places, with halves rounded up.
- Bands have one fixed width, and start at multiples of it. A band's reliability is its observed spam
  rate, with a 95% interval, beside its mean fitted probability.
- A section with nothing in it isn't printed.
- The values of `--threshold`, `--max-lost` and `--cost` are numbers with a score's forms and limits,
  and no comment. Their ranges apply after digits are dropped, so `--cost 1e-19` is refused as 0.
  They're printed as scores are, and compared exactly, never as printed.
- A threshold's probability is that of the Calibration row that covers it, or `-` for `none`.
  Otherwise it's a range between the rows on each side, which starts at 0.0000 below the first row
  and ends at 1.0000 above the last, even if both ends are equal.
- Lost names the copy that the fit used. The highest score comes first, and equal scores keep their
  reading order.
- `--list-lost` with none of those three options is a wrong command line.
- If a threshold is asked for and the examples all have one label, the report has neither Thresholds
  nor Lost, standard error says why, and the exit code is 1. With no examples, the options change
  nothing.
