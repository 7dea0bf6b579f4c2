# Reviews

## 2027-01-07, of efc8ec7
What I tried, on the built program:
- 1,500 drawn runs against a separate model in exact fractions. Calibration, Reliability, Thresholds
  and Lost all agreed, and scores found by `--score-after` gave the same report as bare ones.
- The edges of numbers, options, Message-IDs, separators, charsets and the signs of a forward, and
  200,000 damaged messages. Nothing crashed.
- Folders that were cut short, linked, piped, given twice or attached to a message.
- A million messages, with a band each (8 s) or all conflicted (13 s), 337 MB of attachments, and
  enormous headers and deep nesting (under 3 s each).

I found three bugs, and none is in `--score-after` or the arithmetic. Each message below follows the
line `From a@x Thu Jan  7 08:00:00 2027` in the file Junk, and the command is
`calibrate --spam Junk --wanted Inbox`. Inbox is empty unless it says otherwise.

### Bug 1: different Message-IDs with a bracketed address inside are taken for one
**Input:** three messages with the scores 7, 8 and 9, and these IDs. They're malformed, but they're
what a script writes if it makes an ID from the time and its From line.

    Message-ID: <1799308800.Shop <news@shop.example>>
    Message-ID: <1799308801.Shop <news@shop.example>>
    Message-ID: <1799308802.Shop <news@shop.example>>

**Right answer:** three spam examples. The IDs differ even without their angle brackets, spaces and
comments, which is how NOTES.md compares them, and its rule 7 says that no usable message is lost.

**What it did:** `used as spam 1` and `repeated Message-ID 2`, with exit code 0. The scores 8 and 9
are missing from the fit, and no line names those messages. If Inbox has
`<1799400000.Shop <news@shop.example>>`, all four are listed as conflicts of `<news@shop.example>`,
and none is used. `<<news@shop.example>.1@mta>` and `<<news@shop.example>.2@mta>` are merged too.

### Bug 2: a forward in HTML is used if its source wraps, or has two spaces, before the colon
**Input:**

    Message-ID: <a@x>
    X-Spam-Score: 7
    Subject: TR: offre
    Content-Type: text/html

    <b>De
    :</b> ann@example.org

**Right answer:** left out as a forwarded copy. NOTES.md says that HTML is read as it's shown, and
this shows `De : ann@example.org`. With `<b>De :</b>` on one line, the program does leave it out.

**What it did:** `used as spam 1` and `forwarded copy 0`, so a forward's score reached the fit with
no warning (rule 5). `<b>De </b> : ann@example.org` does the same.

### Bug 3: "From:" in HTML that's never shown makes a forward
**Input:**

    Message-ID: <a@x>
    X-Spam-Score: 7
    Subject: Fwd: offer
    Content-Type: text/html

    <style>/* From: template 3 */</style><p>Buy now</p>

**Right answer:** one spam example. It shows only "Buy now", and by NOTES.md a forward's subject isn't
enough. Without the style sheet, the program does use it.

**What it did:** listed it under Left out as `forwarded copy`, against rule 7. `From:` in a
`<script>` or a `<title>` does the same.

### For the owner to decide
I saw each of these, and don't count them as bugs. These give a wrong score with no warning:
- **TEXT that matches the wrong thing.** `--score-after score=` reads 5 from
  `required_score=5 score=7.3`, as README.md warns. It also reads 0.99 from
  `hits=7.3 bayes_score=0.99`, and `--score-after '['` reads 3 from `5.2 (*****) [3 rules]`, so one
  filter's mail can spoil a run that's meant for another's.
- **Other ways to write a number.** After TEXT, `1.234,5` gives 1.234, and `1'000` and `1_000` give 1.
- **Forwards that no rule covers.** These are used: a forward of SpamAssassin's report whose flagged
  mail has no Message-ID, even with `Fwd:` and "From:"; a quoted forward inside opaque S/MIME, or in
  a multipart whose boundary never appears; and a bounce that only quotes the mail or its headers.

These leave out good mail, and say so:
- **A tab where TEXT has a space.** README.md suggests `' score='`, but that misses a `score=` that
  starts the value or follows a fold with a tab. Left out prints such a tab as `�`.
- **`score=7,5`,** which is the open question in NOTES.md.
- **Other marks of deletion.** A moved message whose old copy has only
  `X-Mozilla-Status2: 00200000` or `X-Evolution: 00000001-0012` becomes a conflict.

The owner has already settled these, and they behave as NOTES.md says:
- Forwards under `[Fwd] x` or `POSSIBLE SPAM: Fwd: x`, or with only X-Forwarded-To, are used.
- A list's Resent- header leaves its post out, and a redirected copy makes a conflict.
- A sender's score above the filter's counts. A sender's `X-Status: D` hides the message, X-IMAP hides
  a first message with no score, and a false Content-Length hides the next message.
- A file that's cut inside `15.5` gives the score 1, and a message after `From root` is lost.

## 2027-01-07, of c7f982b
The code is the same as in the review above, so its three bugs are still open. I looked elsewhere,
on the built program:
- Headers that are encoded, aren't UTF-8 or have stray lines, 24 forms of separator, and odd subjects
  and names of attachments.
- 3,600 drawn messages from Python's mail library, with known answers. Each was saved in three kinds
  of mbox with both line endings, and piped in uneven pieces. All were read rightly.
- 20,000 folders with 64 file handles, a 5 GB folder, a 2.3 GB message, pipes that stall for two
  minutes on either side, and 3,000 threshold options on 300,000 messages (8 s). All worked.
- Megabytes of unclosed HTML, parameters, stray lines and `begin` lines (under 2 s each).

I found three more bugs, all in reading headers. As above, each message follows the line
`From a@x Thu Jan  7 08:00:00 2027`, and the command is `calibrate --spam Junk --wanted Inbox`.

### Bug 4: `--score-after score=` reads 3 from a Q-encoded header, whatever its score
**Input:** add `--header X-Spam-Status --score-after score=`, as README.md shows. Junk has the first
message, and Inbox the second.

    Message-ID: <1@x>
    X-Spam-Status: =?utf-8?q?Yes=2C_score=3D17=2E3_required=3D5=2E0?=

    Message-ID: <2@x>
    X-Spam-Status: =?utf-8?q?No=2C_score=3D-1=2E9_required=3D5=2E0?=

These are `Yes, score=17.3 required=5.0` and `No, score=-1.9 required=5.0` as RFC 2047 encodes them.
Python's EmailMessage encodes the score like this by itself, given
`Oui (indésirable), score=17.3 requis=5.0 règles=BAYES_99` or a long value with no spaces.

**Right answer:** the scores 17.3 and -1.9, or else both messages listed under Left out, as they are
if the encoding is Base64 (rule 6). Neither message has a score of 3.

**What it did:** used both with the score 3, and printed one Calibration row, `3  3  2  1  0.5000`.
Nothing was left out, and the exit code was 0.

### Bug 5: one Message-ID is taken for two if it isn't UTF-8 and its copies name different charsets
**Input:** this message in Junk, where `\xE4\xEE\xEC` stands for three bytes, a host's name in
Windows-1251. Inbox has the same with `charset=utf-8`, as after a list has converted the body.

    Message-ID: <0008$1@\xE4\xEE\xEC>
    X-Spam-Score: 7
    Content-Type: text/plain; charset=windows-1251

    hi

**Right answer:** a conflict, and no example (rule 4). The two Message-ID lines are the same, byte
for byte. If both copies name one charset, the program does list the conflict.

**What it did:** `used as spam 1`, `used as wanted 1` and `conflicted 0`, with no warning. With both
copies in Junk, it gave `used as spam 2`, against rule 3.

SpamAssassin's report is enough to bring this about. Put that message, unchanged, in a report with
the same Message-ID line and its own text in ISO-8859-1 or UTF-8. The report was left out as
`forwarded copy`, and the plain copy in Inbox was used as wanted. With an ASCII ID they conflict.

### Bug 6: a correct Content-Length hides the whole header if that starts with `>From `
**Input:** this in Junk. Its first line is an earlier delivery's separator, which has been quoted.
Inbox has the same message without the `>From` and Content-Length lines.

    >From b@x Thu Jan  7 08:00:00 2027
    Message-ID: <a@x>
    X-Spam-Score: 7
    Content-Length: 3

    hi

**Right answer:** a conflict, and no example (rule 4). NOTES.md says that malformed mail is read
leniently, and the program does list the conflict if the Content-Length is absent or wrong.

**What it did:** listed `Junk #1: no score; no Message-ID`, though it has both, and used Inbox's copy
as wanted. With Inbox empty, the spam example is lost (rule 7).

### For the owner to decide
I saw each of these too, and don't count them as bugs.
- **One false Content-Length can take as much memory as the folder's size.** With
  `Content-Length: 99999999999` on its first message, a 5 GB folder took 5 GB in place of 17 MB. A
  false length of 30 MB on each of 100,000 messages took 22 s in place of 0.6 s.
- **More forwards that are used with no warning:**
  - one under `Fwd:` whose quoted sender is labeled `Expéditeur:`, `Mittente:` or `Absender:`.
    NOTES.md says that the French, Italian and German for From: count, but not which words;
  - one under `(Fwd) x`, `[SPAM [7.3]] Fwd: x`, `[EXT] - Fwd: x` or `x (fwd) [SPAM]`;
  - a saved message whose name is badly quoted, as in `name="a "b" c.eml"` or `name='offer.eml'`,
    and one of the type message/news.
- **A reply can be left out as a forward,** if its subject is `Re: offer (fwd)` and it quotes "From:".
  A forward of a reply has that subject too.
- **Two lines that are wrapped with no indent can end a header early,** if one is its last line. A
  score after the first is then reported as missing, and a Resent-From there is missed silently.
- **An unquoted line such as `From 9:00 to 17:00 on 7 January 2027` splits a message,** if it has no
  Content-Length. The rest is listed as a message with no score, and if that part had the attached
  mail, the forward is used.
- **Joining folders with `cat` loses a message silently** if the first has no final line ending.
