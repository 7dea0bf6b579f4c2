# calibrate

Works out what a mail filter's scores mean. It reads saved folders of spam and wanted mail, as mbox
files, and fits a rising (isotonic) calibration from score to the probability of spam.

Build it with `stet release -o out/calibrate`, and try it on the sample folders:

    out/calibrate --spam example/*/Junk --wanted example/*/Inbox --band-width 5

It prints:

    Summary
    messages read              15
      marked as deleted         0
      forwarded copy            1
      no score                  0
      unusable score            1
      no Message-ID             0
      conflicted                2
      repeated Message-ID       1
      used as spam              5
      used as wanted            5
    spam fraction          0.5000

    Calibration
    from   to  examples  spam  probability
    -1.2  1.8         3     0       0.0000
     4.1  4.6         2     1       0.5000
     6.3  7.5         3     2       0.6667
     9.4   12         2     2       1.0000

    Reliability
    from  below  examples  spam  fitted  observed      95% interval
      -5      0         1     0  0.0000    0.0000  0.0000 to 0.7935
       0      5         4     1  0.2500    0.2500  0.0456 to 0.6994
       5     10         4     3  0.7500    0.7500  0.3006 to 0.9544
      10     15         1     1  1.0000    1.0000  0.2065 to 1.0000

    Conflicts
    example/ann/Junk #4 <offer@example.org>: filed as spam
    example/bob/Inbox #1 <offer@example.org>: filed as wanted

    Left out
    example/bob/Junk #4 <crypto@example.org>: the score "n/a" isn't a number
    example/bob/Inbox #4 <look@example.org>: forwarded copy

- **Calibration** is the fitted table. A row covers the scores `from` to `to`, both included. No
  example scored between two rows, so the fit only places such a score between their probabilities.
- **Reliability** has a row for each band that has examples: the mean fitted probability, the share
  that really was spam, and a 95% Wilson interval for that share. A wide interval means that the
  band needs more mail. These are the examples that were fitted, so `fitted` and `observed` agree
  better than they would on new mail.
- **Conflicts** lists each copy of a Message-ID that's filed as both spam and wanted, and **Left out**
  each message that can't be used. `#4` is the fourth message in that file.

The probabilities reflect the mix of spam and wanted mail in the folders that you give it.

`--header NAME` names the score header, which is X-Spam-Score by default. `--band-width` is 1 by
default. The exit code is 0 after a fit, 1 if no message could be used or a threshold is asked for
without both kinds of mail, 2 for a wrong command line or a folder that can't be read, and 3 if the
output couldn't be written.

A score header that's encoded, as in `=?utf-8?q?17=2E3?=`, is read as the text that it stands for.
If the score is in a part that can't be decoded, the message is listed under Left out.

## A score inside a longer header
With `--score-after TEXT`, the score is the number that follows TEXT in the header's value, and the
rest is ignored. For SpamAssassin:

    X-Spam-Status: Yes, score=7.3 required=5.0 tests=BAYES_99
    out/calibrate --spam Junk --wanted Inbox --header X-Spam-Status --score-after score=

For Rspamd, with either of its headers. An empty TEXT stands for the start of the value:

    X-Spamd-Result: default: False [7.30 / 15.00]; ARC_NA(0.00)[]
    out/calibrate --spam Junk --wanted Inbox --header X-Spamd-Result --score-after '['

    X-Rspamd-Score: 7.3 / 15.0
    out/calibrate --spam Junk --wanted Inbox --header X-Rspamd-Score --score-after ''

- TEXT is plain text, matched with its case. Spaces, tabs or a folded line may follow it. If it
  starts with a dash, join it to the option, as in `'--score-after=->'`.
- A value that doesn't have TEXT is read as it is without the option, so a bare number still counts.
- If no number follows TEXT, the message is listed under Left out, with its whole value. So is one
  with `7,3`, `7.5.1` or `0x1F` there, which aren't read as 7, 7.5 and 0.

## Choosing a threshold
A threshold flags every score at or above it. Among the fit's examples, flagged wanted mail is
*lost*, and unflagged spam is *missed*. These three options can be mixed and repeated:
- `--threshold SCORE` tries that threshold.
- `--max-lost SHARE`, from 0 to 1, chooses the threshold that misses the least spam while losing at
  most that share of the wanted examples.
- `--cost N`, above 0 and at most 1000000, says that one lost message is as bad as N missed. It
  chooses the threshold with the smallest N × lost + missed.

The choice is among the examples' scores and `none`, which flags nothing. A tie goes to the highest,
and `none` is highest of all. With any of the three, `--list-lost` names the messages that are lost
at the table's lowest threshold, since high-scoring wanted mail is often misfiled spam.

    out/calibrate --spam example/*/Junk --wanted example/*/Inbox \
      --threshold 5 --max-lost 0.2 --cost 10 --list-lost

That adds these sections after Reliability:

    Thresholds
           asked  threshold       probability  lost  lost share      95% interval  missed  missed share
     threshold 5          5  0.5000 to 0.6667     1      0.2000  0.0362 to 0.6245       1        0.2000
    max-lost 0.2        6.3            0.6667     1      0.2000  0.0362 to 0.6245       1        0.2000
         cost 10        9.4            1.0000     0      0.0000  0.0000 to 0.4345       3        0.6000

    Lost
    example/bob/Inbox #3 <news@example.org>: score 7.5

`probability` is what the threshold's score means, which is a range if no Calibration row covers it.
`lost share` is of the wanted examples, and the 95% interval is for that share. `missed share` is of
the spam.

- **These counts come from the mail that chose the threshold,** so expect it to do worse on new mail.
  Above, `cost 10` loses nothing, but with five wanted examples the true share could be 0.43.
- **`--cost` depends on the folders' mix.** It weighs counts and not shares, so if the folders have
  more spam for each wanted message than your real mail does, it can choose too low a threshold, and
  with less, too high a one.

## What could mislead you
- **Missed forwards.** A forward that only quotes the original is known by its subject, such as
  `Fwd: x`. With another mark, such as `[Fwd] x`, it's used as an example, and so is mail that a rule
  passed on with only X-Forwarded-To. Their scores belong to a different delivery.
- **Forged headers.** The top score header counts, so a sender chooses the score if your filter adds
  its own below theirs. If your mail program keeps a sender's headers, `X-Status: D` gets that
  message counted as deleted, and a false Content-Length can hide the messages after it.
- **TEXT that matches too early.** The first match counts, even inside a word, so `score=` finds 5 in
  `required_score=5 score=7.3`. Give more of the text, such as `' score='`.
- **Damaged folders.** A folder that's cut off or damaged is read as far as it goes, with no warning.
  Messages can go missing, and a score of `15.5` can be cut to 1. Compare `messages read` with your
  mail program's count.

## What's proved
The proofs cover the work between reading the mail and printing the report. They take each message's
Message-ID, score and label, and whether it's a forward or deleted, as they were read. So they can't
tell if a score was misread, a forward was missed or two Message-IDs were taken for one. They rule
out a crash only in the fit and in rounding a probability.

Of the choice of examples:
- A Message-ID is a conflict exactly when it's filed as both spam and wanted, and then it gives no
  example.
- Any other Message-ID gives one example, with the score and label of its first usable copy, or none
  if it has no such copy. A copy is usable if it has a score and isn't a forward.

Of the fit, which uses just those examples:
- The probability never falls as the score rises, and lies from 0 to 1.
- Each row's counts are exactly those of the examples in its range, and every example is in one row.
- It's the isotonic fit: no other fit that never falls has a smaller squared error.
- Before they're rounded, the examples' probabilities average to exactly their spam fraction.

Of the bands:
- Each has the given width and starts at a multiple of it, and every example is in exactly one.
- A band's counts are exactly those of the examples in it. Its `fitted` is the mean of their
  probabilities, taken to 15 places and then rounded to four.

Of the thresholds:
- If there's both spam and wanted mail among the examples, each option gets an answer, in order. Its
  lost and missed counts are exactly those of the examples.
- A chosen threshold is an example's score or `none`, and one that `--max-lost` chooses never loses
  more than it allows. No other threshold serves the option better, and a tie goes to the highest.
- The examples picked for Lost are exactly those that a threshold loses, each once, with the highest
  score first and ties in reading order. Each is traced to the copy that the fit used.

Of the report:
- In Calibration and Reliability, `examples` and `spam` show those counts. Calibration's
  `probability` and Reliability's `observed` show the share that's spam, to four places.
- Calibration's `probability` and Reliability's `fitted` stay from 0 to 1 after rounding, and never
  fall from one row to the next.
- In Thresholds, `lost` and `missed` show those counts, and the shares are right to four places.
- The summary's counts add up to the number of messages read.
- Each message that's a forward, or has no Message-ID or no usable score, gets a line. So does
  each copy of a conflicted Message-ID.

These proofs don't cover the tables' layout, what a listed message's line says, or how a score is
printed. So choosing the `threshold` that you'd copy into your filter is proved, but printing it is
only tested.

## What's only tested
- Reading the command line, the folders, the Message-IDs, the scores and the marks of deletion.
- Decoding a score header, finding a score with `--score-after`, and that it gives the same report as
  the bare score would.
- Recognizing forwards. A forward's score is kept out of the fit only if it's recognized, by the
  signs that NOTES.md lists. All the mail in the tests is made up.
- The 95% intervals, and the scores that are printed as the ends of rows and bands.
- The `asked`, `threshold` and `probability` cells of Thresholds, that Lost is for the table's lowest
  threshold, and that asking about thresholds changes no other section.
- That each of the summary's counts is beside the right title, its spam fraction, and that nothing
  else is listed as a conflict or as left out.
- That each line of Lost, Conflicts and Left out names its message, with the right score or reason.
- Laying out the tables, writing the report, and the exit codes.

One test runs a million small messages, which take about 3 seconds and 290 MB. Ten threshold
options add a few tenths of a second and 40 MB.
