# calibrate

A spam filter stamps each message with a score, but it doesn't say what a score of 7 means. This
command is for a mail administrator who wants to know. You give it your users' saved folders of spam
and of wanted mail, and it prints how likely a message with each score is to be spam. It can also
help you choose the score at which the filter should flag mail.

## Running it
Save each folder as an mbox file. Name the folders of spam after `--spam`, and those of wanted mail
after `--wanted`. From the top of this project, these commands build the program and run it on the
sample folders:

    stet release -o out/calibrate
    out/calibrate --spam example/*/Junk --wanted example/*/Inbox --band-width 5

It prints:

    Summary
    messages read              15
      marked as deleted         0
      forwarded copy            1
      no score                  0
      unusable score            1
      no Message-ID             0
      conflicted                2
      repeated Message-ID       1
      used as spam              5
      used as wanted            5
    spam fraction          0.5000

    Calibration
    from   to  examples  spam  probability
    -1.2  1.8         3     0       0.0000
     4.1  4.6         2     1       0.5000
     6.3  7.5         3     2       0.6667
     9.4   12         2     2       1.0000

    Reliability
    from  below  examples  spam  fitted  observed      95% interval
      -5      0         1     0  0.0000    0.0000  0.0000 to 0.7935
       0      5         4     1  0.2500    0.2500  0.0456 to 0.6994
       5     10         4     3  0.7500    0.7500  0.3006 to 0.9544
      10     15         1     1  1.0000    1.0000  0.2065 to 1.0000

    Conflicts
    example/ann/Junk #4 <offer@example.org>: filed as spam
    example/bob/Inbox #1 <offer@example.org>: filed as wanted

    Left out
    example/bob/Junk #4 <crypto@example.org>: the score "n/a" isn't a number
    example/bob/Inbox #4 <look@example.org>: forwarded copy

- **Summary** says what became of each message. One that's used is called an *example*. Copies with
  the same Message-ID count once, and a forwarded copy isn't used, since its score belongs to a
  different delivery.
- **Calibration** is the answer. Here, a message that scores from 6.3 to 7.5, both included, is spam
  two times in three. The table is the closest fit to the examples in which a higher score never
  gets a lower probability, which is known as an isotonic fit. No example scored between two rows,
  so the fit only places such a score between their probabilities.
- **Reliability** shows how far to trust that answer. It divides the scores into bands, which are 1
  wide unless you give `--band-width`. Each band that has examples gets a row, with their mean
  fitted probability, the share that really was spam, and a 95% Wilson interval for that share. A
  wide interval means that the band needs more mail. These are the examples that were fitted, so
  `fitted` and `observed` agree better than they would on new mail.
- **Conflicts** lists each copy of a Message-ID that's filed as both spam and wanted. None of them
  is used. `#4` means the fourth message in that file.
- **Left out** lists each message that can't be used, and says why.

The probabilities reflect the mix of spam and wanted mail in the folders that you give it.

The exit code is 0 after a fit. It's 1 if no message could be used, or if you ask about a threshold
without both kinds of mail. It's 2 for a wrong command line or a folder that can't be read, and 3 if
the output couldn't be written.

## Telling it where the score is
The score is read from the header X-Spam-Score, unless you name another with `--header NAME`. A
header that's encoded, as in `=?utf-8?q?17=2E3?=`, is read as the text that it stands for. If the
score is in a part that can't be decoded, the message is listed under Left out.

Many filters put the score inside a longer value. With `--score-after TEXT`, the score is the number
that follows TEXT, and the rest is ignored. Here is SpamAssassin's header, and the command that
reads it from your own folders Junk and Inbox:

    X-Spam-Status: Yes, score=7.3 required=5.0 tests=BAYES_99
    out/calibrate --spam Junk --wanted Inbox --header X-Spam-Status --score-after score=

Rspamd has two headers, and either will do. An empty TEXT stands for the start of the value:

    X-Spamd-Result: default: False [7.30 / 15.00]; ARC_NA(0.00)[]
    out/calibrate --spam Junk --wanted Inbox --header X-Spamd-Result --score-after '['

    X-Rspamd-Score: 7.3 / 15.0
    out/calibrate --spam Junk --wanted Inbox --header X-Rspamd-Score --score-after ''

- TEXT is plain text, matched with its case. Spaces, tabs or a folded line may follow it. If it
  starts with a dash, join it to the option, as in `'--score-after=->'`.
- A value that doesn't have TEXT is read as it is without the option, so a bare number still counts.
- If no number follows TEXT, the message is listed under Left out, with its whole value. So is one
  with `7,3`, `7.5.1` or `0x1F` there, which aren't read as 7, 7.5 and 0.

## Choosing a threshold
A threshold flags every score at or above it. Among the fit's examples, flagged wanted mail is
*lost*, and unflagged spam is *missed*. These three options can be mixed and repeated:
- `--threshold SCORE` tries that threshold.
- `--max-lost SHARE`, from 0 to 1, chooses the threshold that misses the least spam while losing at
  most that share of the wanted examples.
- `--cost N`, above 0 and at most 1000000, says that one lost message is as bad as N missed. It
  chooses the threshold with the smallest N × lost + missed.

The choice is among the examples' scores and `none`, which flags nothing. A tie goes to the highest,
and `none` is highest of all. With any of the three, `--list-lost` names the messages that are lost
at the table's lowest threshold, since high-scoring wanted mail is often misfiled spam.

    out/calibrate --spam example/*/Junk --wanted example/*/Inbox \
      --threshold 5 --max-lost 0.2 --cost 10 --list-lost

That adds these sections after Reliability:

    Thresholds
           asked  threshold       probability  lost  lost share      95% interval  missed  missed share
     threshold 5          5  0.5000 to 0.6667     1      0.2000  0.0362 to 0.6245       1        0.2000
    max-lost 0.2        6.3            0.6667     1      0.2000  0.0362 to 0.6245       1        0.2000
         cost 10        9.4            1.0000     0      0.0000  0.0000 to 0.4345       3        0.6000

    Lost
    example/bob/Inbox #3 <news@example.org>: score 7.5

`probability` is what the threshold's score means, which is a range if no Calibration row covers it.
`lost share` is of the wanted examples, and the 95% interval is for that share. `missed share` is of
the spam.

- **These counts come from the mail that chose the threshold,** so expect it to do worse on new
  mail. Above, `cost 10` loses nothing, but with five wanted examples the true share could be 0.43.
- **`--cost` depends on the folders' mix.** It weighs counts and not shares, so if the folders have
  more spam for each wanted message than your real mail does, it can choose too low a threshold, and
  with less, too high a one.

## What could mislead you
- **Missed forwards.** A forward that only quotes the original is known by its subject, such as
  `Fwd: x`. With another mark, such as `[Fwd] x`, it's used as an example, and so is mail that a
  rule passed on with only X-Forwarded-To. Their scores belong to a different delivery.
- **Forged headers.** The top score header counts, so a sender chooses the score if your filter adds
  its own below theirs. If your mail program keeps a sender's headers, `X-Status: D` gets that
  message counted as deleted, and a false Content-Length can hide the messages after it.
- **TEXT that matches too early.** The first match counts, even inside a word, so `score=` finds 5
  in `required_score=5 score=7.3`. You can give more of the text, such as `' score='`, but that
  misses a `score=` at the value's start or after a tab.
- **Numbers in other forms.** After TEXT, `3e4f1a` gives 30000, `1.234,5` gives 1.234 and `1'000`
  gives 1.
- **Damaged folders.** A folder that's cut off or damaged is read as far as it goes, with no
  warning. Messages can go missing, and a score of `15.5` can be cut to 1. Compare `messages read`
  with your mail program's count.
- **Messages that split or join.** An unquoted line like `From 9:00 to 17:00 on 7 January 2027`
  splits a message in two. If you join folders with no line ending between them, one message is
  lost.

## Time and memory
A million small messages take about 3 seconds and 290 MB. Ten threshold options add a few tenths of
a second and 40 MB. One false Content-Length can take as much memory as the folder's size, which was
510 MB in place of 16 MB in one run.

## What's proved
The compiler proves the rules below for every input, where a test only tries some. The proofs cover
the work between reading the mail and printing the report. They take what was read from each message
as given, so they can't tell if a score was misread, a forward was missed or two Message-IDs were
taken for one. They rule out a crash only in the fit and in rounding a probability.

These rules are about the choice of examples:
- A Message-ID is a conflict exactly when it's filed as both spam and wanted, and then it gives no
  example.
- Any other Message-ID gives one example, with the score and label of its first usable copy, or none
  if it has no such copy. A copy is usable if it has a score, and is neither a forward nor too
  intricate to check for one.

These are about the fit, which uses just those examples:
- The probability never falls as the score rises, and lies from 0 to 1.
- Each row's counts are exactly those of the examples in its range, and every example is in one row.
- It's the isotonic fit: no other fit that never falls has a smaller squared error.
- Before they're rounded, the examples' probabilities average to exactly their spam fraction.

These are about the bands:
- Each has the given width and starts at a multiple of it, and every example is in exactly one.
- A band's counts are exactly those of the examples in it. Its `fitted` is the mean of their
  probabilities, taken to 15 places and then rounded to four.

These are about the thresholds:
- If there's both spam and wanted mail among the examples, each option gets an answer, in order. Its
  lost and missed counts are exactly those of the examples.
- A chosen threshold is an example's score or `none`, and one that `--max-lost` chooses never loses
  more than it allows. No other threshold serves the option better, and a tie goes to the highest.
- The examples picked for Lost are exactly those that a threshold loses, each once, with the highest
  score first and ties in reading order. Each example keeps track of the copy that it came from.

These are about the report:
- In Calibration and Reliability, `examples` and `spam` show those counts. Calibration's
  `probability` and Reliability's `observed` show the share that's spam, to four places.
- Calibration's `probability` and Reliability's `fitted` stay from 0 to 1 after rounding, and never
  fall from one row to the next.
- In Thresholds, `lost` and `missed` show those counts, and the shares are right to four places.
- The summary's counts add up to the number of messages read.
- Each message that isn't usable, or has no Message-ID, gets a line. So does each copy of a
  conflicted Message-ID.

These proofs don't cover the tables' layout, what a listed message's line says, or how a score is
printed. So choosing the `threshold` that you'd copy into your filter is proved, but printing it is
only tested.

## What's only tested
The rest is only tested, and all the mail in the tests is made up. The tests check that:
- The command line, the folders, the Message-IDs, the scores and the marks of deletion are read
  correctly.
- An encoded score header is decoded, and a score that `--score-after` finds gives the same report
  as the bare score would.
- Forwards are recognized by the signs that NOTES.md lists, and so is mail that's too intricate to
  check for them. A forward's score is kept out of the fit only if it's recognized.
- The 95% intervals are right, and so are the scores that are printed as the ends of rows and bands.
- The `asked`, `threshold` and `probability` cells of Thresholds are right, Lost is for the table's
  lowest threshold, and asking about thresholds changes no other section.
- Each of the summary's counts is beside the right title, its spam fraction is right, and nothing
  else is listed as a conflict or as left out.
- Each line of Lost, Conflicts and Left out names its message, with the right score or reason.
- The tables are laid out as above, the report is written, and the exit codes are right.

## Working on it
`stet prove` checks the proofs, and `stet test --scripts` runs the tests. NOTES.md has the rules
that this page leaves out.

Start reading at src/main.stet, which calls each stage in turn. Each subject's tests are beside its
module, in a .tests file of the same name. The helpers that run the command and make up mail for
them are in commands.tests, sample_mail.tests and drawn_mail.tests.
