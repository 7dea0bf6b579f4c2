// Fits the rising step function from score to spam probability that has the least squared error,
// by pooling adjacent violators. It only counts, so nothing is rounded.
import ./scores { Score }

pub data Example { score: Score, is_spam: Bool }

// The examples that score from `low` to `high`. Their fitted probability is `spam / size`.
pub data Step { low: Score, high: Score, size: Size, spam: Size }
  where low <= high, size >= 1, spam <= size

pub fn Step.covers(self, score: Score) -> Bool { @low <= score <= @high }

// Whether both the scores and the probability are below those of `next`.
fn Step.is_below(self, next: Step) -> Bool {
  @high < next.low and i128(@spam) * next.size < i128(next.spam) * @size
}

fn Step.of(example: Example) -> Step {
  Step {
    low: example.score,
    high: example.score,
    size: 1,
    spam: if example.is_spam { 1 } else { 0 },
  }
}

fn Step.pooled_with(self, next: Step) -> Step {
  Step { low: @low, high: next.high, size: @size + next.size, spam: @spam + next.spam }
}

// Returns the steps in rising order.
pub fn fit(examples: [Example]) -> List<Step> {
  // Among equal scores spam has to come first. Otherwise a wanted message could be pooled with the
  // steps below it before the spam that lifts its score clear of them has been seen.
  sorted = examples.sorted_by(example => (example.score, not example.is_spam))
  var steps = List<Step>()
  for example in sorted {
    var top = Step.of(example)
    while steps.last() is some(previous) and not previous.is_below(top) {
      top = previous.pooled_with(top)
      _ = steps.pop()
    }

    steps.push(top)
  }

  steps
}
