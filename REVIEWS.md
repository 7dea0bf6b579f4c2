# Reviews

## 2027-01-07, of efc8ec7
What I tried, on the built program:
- 1,500 drawn runs against a separate model in exact fractions. Calibration, Reliability, Thresholds
  and Lost all agreed, and scores found by `--score-after` gave the same report as bare ones.
- The edges of numbers, options, Message-IDs, separators, charsets and the signs of a forward, and
  200,000 damaged messages. Nothing crashed.
- Folders that were cut short, linked, piped, given twice or attached to a message.
- A million messages, with a band each (8 s) or all conflicted (13 s), 337 MB of attachments, and
  enormous headers and deep nesting (under 3 s each).

I found three bugs, and none is in `--score-after` or the arithmetic. Each message below follows the
line `From a@x Thu Jan  7 08:00:00 2027` in the file Junk, and the command is
`calibrate --spam Junk --wanted Inbox`. Inbox is empty unless it says otherwise.

### Bug 1: different Message-IDs with a bracketed address inside are taken for one
**Input:** three messages with the scores 7, 8 and 9, and these IDs. They're malformed, but they're
what a script writes if it makes an ID from the time and its From line.

    Message-ID: <1799308800.Shop <news@shop.example>>
    Message-ID: <1799308801.Shop <news@shop.example>>
    Message-ID: <1799308802.Shop <news@shop.example>>

**Right answer:** three spam examples. The IDs differ even without their angle brackets, spaces and
comments, which is how NOTES.md compares them, and its rule 7 says that no usable message is lost.

**What it did:** `used as spam 1` and `repeated Message-ID 2`, with exit code 0. The scores 8 and 9
are missing from the fit, and no line names those messages. If Inbox has
`<1799400000.Shop <news@shop.example>>`, all four are listed as conflicts of `<news@shop.example>`,
and none is used. `<<news@shop.example>.1@mta>` and `<<news@shop.example>.2@mta>` are merged too.

### Bug 2: a forward in HTML is used if its source wraps, or has two spaces, before the colon
**Input:**

    Message-ID: <a@x>
    X-Spam-Score: 7
    Subject: TR: offre
    Content-Type: text/html

    <b>De
    :</b> ann@example.org

**Right answer:** left out as a forwarded copy. NOTES.md says that HTML is read as it's shown, and
this shows `De : ann@example.org`. With `<b>De :</b>` on one line, the program does leave it out.

**What it did:** `used as spam 1` and `forwarded copy 0`, so a forward's score reached the fit with
no warning (rule 5). `<b>De </b> : ann@example.org` does the same.

### Bug 3: "From:" in HTML that's never shown makes a forward
**Input:**

    Message-ID: <a@x>
    X-Spam-Score: 7
    Subject: Fwd: offer
    Content-Type: text/html

    <style>/* From: template 3 */</style><p>Buy now</p>

**Right answer:** one spam example. It shows only "Buy now", and by NOTES.md a forward's subject isn't
enough. Without the style sheet, the program does use it.

**What it did:** listed it under Left out as `forwarded copy`, against rule 7. `From:` in a
`<script>` or a `<title>` does the same.

### For the owner to decide
I saw each of these, and don't count them as bugs. These give a wrong score with no warning:
- **TEXT that matches the wrong thing.** `--score-after score=` reads 5 from
  `required_score=5 score=7.3`, as README.md warns. It also reads 0.99 from
  `hits=7.3 bayes_score=0.99`, and `--score-after '['` reads 3 from `5.2 (*****) [3 rules]`, so one
  filter's mail can spoil a run that's meant for another's.
- **Other ways to write a number.** After TEXT, `1.234,5` gives 1.234, and `1'000` and `1_000` give 1.
- **Forwards that no rule covers.** These are used: a forward of SpamAssassin's report whose flagged
  mail has no Message-ID, even with `Fwd:` and "From:"; a quoted forward inside opaque S/MIME, or in
  a multipart whose boundary never appears; and a bounce that only quotes the mail or its headers.

These leave out good mail, and say so:
- **A tab where TEXT has a space.** README.md suggests `' score='`, but that misses a `score=` that
  starts the value or follows a fold with a tab. Left out prints such a tab as `�`.
- **`score=7,5`,** which is the open question in NOTES.md.
- **Other marks of deletion.** A moved message whose old copy has only
  `X-Mozilla-Status2: 00200000` or `X-Evolution: 00000001-0012` becomes a conflict.

The owner has already settled these, and they behave as NOTES.md says:
- Forwards under `[Fwd] x` or `POSSIBLE SPAM: Fwd: x`, or with only X-Forwarded-To, are used.
- A list's Resent- header leaves its post out, and a redirected copy makes a conflict.
- A sender's score above the filter's counts. A sender's `X-Status: D` hides the message, X-IMAP hides
  a first message with no score, and a false Content-Length hides the next message.
- A file that's cut inside `15.5` gives the score 1, and a message after `From root` is lost.
