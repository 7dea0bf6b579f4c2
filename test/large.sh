#!/bin/sh
# Runs the built program, $PROGRAM, on a million messages, and on one message of 300 MB.
set -eu

# Every score is different. The first 1,000 Message-IDs are in both folders, and each tenth score
# is spam below 500 and wanted from there up.
folder() {
  awk -v is_spam="$1" 'BEGIN {
    for (i = 0; i < 1000000; i++)
      if (i < 1000 || ((i % 10 == 0) != (i >= 500000)) == is_spam)
        printf "From a@x Thu Jan  7 08:00:00 2027\nMessage-ID: <%d@x>\nX-Spam-Score: %.3f\n\nbody\n\n", i, i / 1000
  }'
}

expect_row() {
  tr -s ' ' < out | sed 's/^ //' | grep -qxF -- "$1" || { echo "expected the row '$1'"; head -n 30 out; exit 1; }
}

folder 1 > junk
folder 0 > inbox
"$PROGRAM" --spam junk --wanted inbox > out
expect_row 'messages read 1001000'
expect_row 'conflicted 2000'
expect_row '1 500 499001 49900 0.1000'
expect_row '500.001 999.99 499990 449991 0.9000'
expect_row '999.991 999.999 9 9 1.0000'

# A sender can write any number of keywords, and they mustn't take minutes to read.
{
  printf 'From a@x Thu Jan  7 08:00:00 2027\nMessage-ID: <k@x>\nX-Spam-Score: 7\nX-Keywords:'
  awk 'BEGIN { for (i = 0; i < 1000000; i++) printf " k%d", i; print "\n" }'
} > junk
: > empty
timeout 30 "$PROGRAM" --spam junk --wanted empty > out
expect_row '7 7 1 1 1.0000'

# This folder comes through a pipe, as one that's being decompressed would.
{
  printf 'From a@x Thu Jan  7 08:00:00 2027\nMessage-ID: <big@x>\nX-Spam-Score: 7\n\n'
  yes 'a line of a very large attachment' | head -c 300000000
} | "$PROGRAM" --spam /dev/stdin --wanted empty > out
expect_row '7 7 1 1 1.0000'
