# Notes

## Open questions
- **What is a forwarded copy?** The spec doesn't define one. Here it's a message that carries
  another message, attached or quoted in its text, or that was redirected. The whole message is left
  out, and what it carries is never read as an example. The original still counts if it's in a
  folder itself.
- **What about a message with no Message-ID?** It can't be checked for repeats or conflicts, so it's
  reported and left out.
- **Which score counts when copies of one Message-ID differ?** That of the first usable copy, in the
  order of the command line.
- **What is a band's reliability?** Here bands have one fixed width, and each shows its observed
  spam rate, with a 95% interval, beside its mean fitted probability.

## Rules that must always hold
1. A higher score never gets a lower probability, and every probability is between 0 and 1.
2. The fitted probabilities, weighted by their examples, average to the examples' spam fraction.
3. No Message-ID is counted twice.
4. A Message-ID that sits in both a spam folder and a wanted folder is never counted, and is listed.
5. A forwarded copy's score never reaches the fit.
6. A message whose score is missing or isn't a number is reported, and never reaches the fit.
7. No usable message is lost: each other Message-ID is counted, with its folder's label.
