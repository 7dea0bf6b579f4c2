# calibrate

Works out what a mail filter's scores mean. It reads saved folders of spam and wanted mail, as mbox
files, and fits a rising (isotonic) calibration from score to the probability of spam.

Build it with `stet release -o out/calibrate`, and try it on the sample folders:

    out/calibrate --spam example/*/Junk --wanted example/*/Inbox --band-width 5

It prints:

    Summary
    messages read              15
      marked as deleted         0
      forwarded copy            1
      no score                  0
      unusable score            1
      no Message-ID             0
      conflicted                2
      repeated Message-ID       1
      used as spam              5
      used as wanted            5
    spam fraction          0.5000

    Calibration
    from   to  examples  spam  probability
    -1.2  1.8         3     0       0.0000
     4.1  4.6         2     1       0.5000
     6.3  7.5         3     2       0.6667
     9.4   12         2     2       1.0000

    Reliability
    from  below  examples  spam  fitted  observed      95% interval
      -5      0         1     0  0.0000    0.0000  0.0000 to 0.7935
       0      5         4     1  0.2500    0.2500  0.0456 to 0.6994
       5     10         4     3  0.7500    0.7500  0.3006 to 0.9544
      10     15         1     1  1.0000    1.0000  0.2065 to 1.0000

    Conflicts
    example/ann/Junk #4 <offer@example.org>: filed as spam
    example/bob/Inbox #1 <offer@example.org>: filed as wanted

    Left out
    example/bob/Junk #4 <crypto@example.org>: the score "n/a" isn't a number
    example/bob/Inbox #4 <look@example.org>: forwarded copy

- **Calibration** is the fitted table. A row covers the scores `from` to `to`, both included. No
  example scored between two rows, so the fit only places such a score between their probabilities.
- **Reliability** has a row for each band that has examples: the mean fitted probability, the share
  that really was spam, and a 95% Wilson interval for that share. A wide interval means that the
  band needs more mail. These are the examples that were fitted, so `fitted` and `observed` agree
  better than they would on new mail.
- **Conflicts** lists each copy of a Message-ID that's filed as both spam and wanted, and **Left out**
  each message that can't be used. `#4` is the fourth message in that file.

The probabilities reflect the mix of spam and wanted mail in the folders that you give it.

`--header NAME` names the score header, which is X-Spam-Score by default. `--band-width` is 1 by
default. The exit code is 0 after a fit, 1 if no message could be used, 2 for a wrong command line
or a folder that can't be read, and 3 if the output couldn't be written.

## What could mislead you
- **Missed forwards.** A forward that only quotes the original is known by its subject, such as
  `Fwd: x`. With another mark, such as `[Fwd] x`, it's used as an example, and so is mail that a rule
  passed on with only X-Forwarded-To. Their scores belong to a different delivery.
- **Forged headers.** The top score header counts, so a sender chooses the score if your filter adds
  its own below theirs. If your mail program keeps a sender's headers, `X-Status: D` gets that
  message counted as deleted, and a false Content-Length can hide the messages after it.
- **Damaged folders.** A folder that's cut off or damaged is read as far as it goes, with no warning.
  Messages can go missing, and a score of `15.5` can be cut to 1. Compare `messages read` with your
  mail program's count.

## What's proved
The proofs start from what was read of each message that isn't marked as deleted: its Message-ID,
its score, its label and whether it's a forward. Apart from the fit's and the rounding's, they don't
rule out a crash.

Of the choice of examples:
- A Message-ID is a conflict exactly when it has both labels, and then it gives no example.
- Any other gives one example if it has a copy with a score that isn't a forward, and otherwise none.
  The example has the score and label of the first such copy.

Of the fit, which is of just those examples:
- The probability rises with the score, and lies from 0 to 1.
- Each row's counts are exactly those of the examples in its range, and every example is in one row.
- No row could be split into two whose probabilities rise, and no other fit that never falls has a
  smaller squared error on any row's examples. So it's the isotonic fit.
- The weighted mean of the probabilities, as exact fractions, is the examples' spam fraction.

Of the bands:
- Each has the given width and starts at a multiple of it, and every example is in exactly one.
- A band's counts are exactly those of the examples in it. Its `fitted` is the mean of their
  probabilities, taken to 15 places and then rounded to four.

Of the report:
- The cells under `examples` and `spam` spell those counts, and those under `probability` and
  `observed` spell their ratio to four places. The cells under `probability` and `fitted` spell
  numbers from 0 to 1 that never fall from one row to the next. These proofs stop at the cells,
  before they're laid out as tables.
- The counts for the summary's rows add up to the number of messages read.
- The report's text has a line for each message that's a forward, has no Message-ID, or has a score
  that's missing or unusable, and for each copy of a conflicted Message-ID. The proof stops at the
  function that words a line, so that the line names the message and its reason is only tested.

## What's only tested
- Reading the command line, the folders, the headers, the scores and the marks of deletion.
- Recognizing forwards. A forward's score is kept out of the fit only if it's recognized, by the
  signs that NOTES.md lists. All the mail in the tests is made up.
- The 95% intervals, and the scores that are printed as the ends of rows and bands.
- That each of the summary's counts is beside the right title, its spam fraction, and that nothing
  else is listed as a conflict or as left out.
- Laying out the tables, writing the report, and the exit codes.

One test runs a million small messages, which take about 3 seconds and 270 MB.
