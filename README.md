# calibrate

Works out what a mail filter's scores mean. It reads saved folders of spam and wanted mail, as mbox
files, and fits a rising (isotonic) calibration from score to the probability of spam.

Build it with `stet release -o out/calibrate`, and try it on the sample folders:

    out/calibrate --spam example/*/Junk --wanted example/*/Inbox --band-width 5

It prints:

    Summary
    messages read              15
      marked as deleted         0
      forwarded copy            1
      no score                  0
      unusable score            1
      no Message-ID             0
      conflicted                2
      repeated Message-ID       1
      used as spam              5
      used as wanted            5
    spam fraction          0.5000

    Calibration
    from   to  examples  spam  probability
    -1.2  1.8         3     0       0.0000
     4.1  4.6         2     1       0.5000
     6.3  7.5         3     2       0.6667
     9.4   12         2     2       1.0000

    Reliability
    from  below  examples  spam  fitted  observed      95% interval
      -5      0         1     0  0.0000    0.0000  0.0000 to 0.7935
       0      5         4     1  0.2500    0.2500  0.0456 to 0.6994
       5     10         4     3  0.7500    0.7500  0.3006 to 0.9544
      10     15         1     1  1.0000    1.0000  0.2065 to 1.0000

    Conflicts
    example/ann/Junk #4 <offer@example.org>: filed as spam
    example/bob/Inbox #1 <offer@example.org>: filed as wanted

    Left out
    example/bob/Junk #4 <crypto@example.org>: the score "n/a" isn't a number
    example/bob/Inbox #4 <look@example.org>: forwarded copy

- **Calibration** is the fitted table. A row covers the scores `from` to `to`, both included. No
  example scored between two rows, so the fit only places such a score between their probabilities.
- **Reliability** has a row for each band that has examples: the mean fitted probability, the share
  that really was spam, and a 95% Wilson interval for that share. A wide interval means that the
  band needs more mail. These are the examples that were fitted, so `fitted` and `observed` agree
  better than they would on new mail.
- **Conflicts** lists each copy of a Message-ID that's filed as both spam and wanted, and **Left out**
  each message that can't be used. `#4` is the fourth message in that file.

The probabilities reflect the mix of spam and wanted mail in the folders that you give it.

`--header NAME` names the score header, which is X-Spam-Score by default. `--band-width` is 1 by
default. The exit code is 0 after a fit, 1 if no message could be used, 2 for a wrong command line
or a folder that can't be read, and 3 if the output couldn't be written.

## What's proved
Of the fit, for any examples:
- The probability rises with the score, and lies from 0 to 1.
- Each row's counts are exactly those of the examples in its range, and every example is in one row.
- The weighted mean of the probabilities, as exact fractions, is the examples' spam fraction.

Of the choice of examples, given each message's Message-ID, score, label and whether it's a forward:
- A Message-ID is a conflict exactly when it has both labels, and then it gives no example.
- Any other gives one example if it has a copy with a score that isn't a forward, and otherwise none.
  The example has the score and label of such a copy.

## What's only tested
Reading the folders and headers, recognizing forwards, that the first usable copy is the one chosen,
that the fit has the least squared error, the bands, and the printed report, which rounds to four
places. One test runs a million small messages, which take about 4 seconds and 260 MB.
