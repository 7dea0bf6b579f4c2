#!/bin/sh
# Runs the built program, $PROGRAM, on a million messages, and on one message of 300 MB.
set -eu

# Every score is different. The first 1,000 Message-IDs are in both folders, and each tenth score
# is spam below 500 and wanted from there up.
folder() {
  awk -v is_spam="$1" 'BEGIN {
    for (i = 0; i < 1000000; i++)
      if (i < 1000 || ((i % 10 == 0) != (i >= 500000)) == is_spam)
        printf "From a@x Thu Jan  7 08:00:00 2027\nMessage-ID: <%d@x>\nX-Spam-Score: %.3f\n\nbody\n\n", i, i / 1000
  }'
}

expect_row() {
  tr -s ' ' < out | sed 's/^ //' | grep -qxF -- "$1" || { echo "expected the row '$1'"; head -n 30 out; exit 1; }
}

folder 1 > junk
folder 0 > inbox
"$PROGRAM" --spam junk --wanted inbox > out
expect_row 'messages read 1001000'
expect_row 'conflicted 2000'
expect_row '1 500 499001 49900 0.1000'
expect_row '500.001 999.99 499990 449991 0.9000'
expect_row '999.991 999.999 9 9 1.0000'
mv out bare

# Ten options on the same mail. 499,100 examples are wanted, so 0.01 of them is just 4,991.
timeout 120 "$PROGRAM" --spam junk --wanted inbox --list-lost --threshold 0 --threshold 500.0005 \
  --max-lost 0 --max-lost 0.01 --max-lost 0.5 --max-lost 1 --cost 1e-18 --cost 1 --cost 10 \
  --cost 1000000 > out
expect_row 'threshold 500.0005 500.0005 0.1000 to 0.9000 49999 0.1002 0.0993 to 0.1010 49900 0.0998'
expect_row 'max-lost 0.01 950.081 0.9000 4991 0.0100 0.0097 to 0.0103 454972 0.9101'
expect_row 'cost 1 500.001 0.9000 49999 0.1002 0.0993 to 0.1010 49900 0.0998'
expect_row 'cost 1000000 999.991 1.0000 0 0.0000 0.0000 to 0.0000 499891 1.0000'
expect_row 'inbox #500100 <999990@x>: score 999.99'
[ "$(grep -c '>: score ' out)" = 499100 ] || { echo "expected 499,100 lines under Lost"; exit 1; }

# The same scores inside longer values give the same report.
for name in junk inbox; do
  sed 's/^X-Spam-Score: \(.*\)/X-Spam-Status: No, score=\1 required=5.0/' $name > longer
  mv longer $name
done
timeout 120 "$PROGRAM" --spam junk --wanted inbox --header X-Spam-Status --score-after score= > out
cmp bare out

# A sender can write any number of keywords, and they mustn't take minutes to read.
{
  printf 'From a@x Thu Jan  7 08:00:00 2027\nMessage-ID: <k@x>\nX-Spam-Score: 7\nX-Keywords:'
  awk 'BEGIN { for (i = 0; i < 1000000; i++) printf " k%d", i; print "\n" }'
} > junk
: > empty
timeout 30 "$PROGRAM" --spam junk --wanted empty > out
expect_row '7 7 1 1 1.0000'

# Nor may a value with millions of near misses for the text, and of digits in its score.
{
  printf 'From a@x Thu Jan  7 08:00:00 2027\nMessage-ID: <s@x>\nX-Spam-Score:'
  yes ' score' | head -n 2000000
  printf ' score=7.'
  yes 0 | head -n 10000000 | tr -d '\n'
  printf ', required 5\n\n'
} > junk
timeout 30 "$PROGRAM" --spam junk --wanted empty --score-after score= > out
expect_row '7 7 1 1 1.0000'

# Nor may a message with a million brackets, encoded words, open tags and quoted lines.
{
  printf 'From a@x Thu Jan  7 08:00:00 2027\nSubject: Fwd: x\nContent-Type: text/html\nMessage-ID: <'
  yes ' a>b<(c' | head -n 1000000
  printf 'X-Spam-Score: =?utf-8?q?score=3D7_?=\n'
  yes ' =?utf-8?q?a?= =?made-up?q?b?= =?utf-8?b?!?= =?c' | head -n 250000
  printf '\n'
  yes '>From <b>a</i><p hidden>From:</p>' | head -n 1000000
} > junk
timeout 30 "$PROGRAM" --spam junk --wanted empty --score-after score= > out
expect_row '7 7 1 1 1.0000'

# This folder comes through a pipe, as one that's being decompressed would.
{
  printf 'From a@x Thu Jan  7 08:00:00 2027\nMessage-ID: <big@x>\nX-Spam-Score: 7\n\n'
  yes 'a line of a very large attachment' | head -c 300000000
} | "$PROGRAM" --spam /dev/stdin --wanted empty > out
expect_row '7 7 1 1 1.0000'
