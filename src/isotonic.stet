// Fits the rising step function from score to spam probability that has the least squared error,
// by pooling adjacent violators. It only counts, so nothing is rounded.
import ./scores { Score }

part proofs/fitting, proofs/least_squares

pub data Example { score: Score, is_spam: Bool }

// How many of the examples have each label.
pub data Mix { spam: Size, wanted: Size }

pub spec fn is_mix_of(mix: Mix, examples: [Example]) -> Bool {
  mix.spam == examples.count(example => example.is_spam)
    and mix.wanted == examples.count(example => not example.is_spam)
}

pub fn Mix.of(examples: [Example]) -> Mix {
  claim is_mix_of(result, examples)

  spam = examples.count(example => example.is_spam)
  Mix { spam, wanted: examples.size - spam }
}

pub fn Mix.has_both_kinds(self) -> Bool { @spam > 0 and @wanted > 0 }

// The examples that score from `low` to `high`. Their fitted probability is `spam / size`.
pub data Step { low: Score, high: Score, size: Size, spam: Size }
  where low <= high, size >= 1, spam <= size

pub fn Step.covers(self, score: Score) -> Bool { @low <= score <= @high }

// Whether both the scores and the probability are below those of `next`.
fn Step.is_below(self, next: Step) -> Bool {
  @high < next.low and i128(@spam) * next.size < i128(next.spam) * @size
}

fn Step.of(example: Example) -> Step {
  Step {
    low: example.score,
    high: example.score,
    size: 1,
    spam: if example.is_spam { 1 } else { 0 },
  }
}

fn Step.pooled_with(self, next: Step) -> Step {
  Step { low: @low, high: next.high, size: @size + next.size, spam: @spam + next.spam }
}

// Both the scores and the probability rise from each step to every later one.
pub spec fn rises(steps: [Step]) -> Bool {
  every j in 0..steps.size {
    every i in 0..j {
      steps[i].high < steps[j].low and steps[i].spam * steps[j].size < steps[j].spam * steps[i].size
    }
  }
}

// The step's counts are those of the examples in its range of scores.
spec fn describes(step: Step, examples: [Example]) -> Bool {
  step.size == examples.count(example => step.low <= example.score <= step.high)
    and step.spam
      == examples.count(example => step.low <= example.score <= step.high and example.is_spam)
}

// Wherever the step is cut, the examples up to the cut have at least the step's share of spam, so
// two steps in its place wouldn't rise.
spec fn cannot_be_split(step: Step, examples: [Example]) -> Bool {
  every cut: Score {
    if cut <= step.high { surplus(step, examples, cut) >= 0 }
  }
}

// How much more spam the step's examples up to `cut` have than it predicts, times its size.
spec fn surplus(step: Step, examples: [Example], cut: Score) -> Int {
  examples.count(example => step.low <= example.score <= cut and example.is_spam) * step.size
    - examples.count(example => step.low <= example.score <= cut) * step.spam
}

pub spec fn covers_all(steps: [Step], examples: [Example]) -> Bool {
  every example in examples {
    any step in steps { step.low <= example.score <= step.high }
  }
}

pub spec fn is_fit_of(steps: [Step], examples: [Example]) -> Bool {
  rises(steps) and covers_all(steps, examples) and every step in steps {
    describes(step, examples) and cannot_be_split(step, examples)
  }
}

// Returns the steps in rising order.
pub fn fit(examples: [Example]) -> List<Step> {
  claim never panics  // So Step's rule, which keeps a probability from 0 to 1, is never broken.
  claim rises(result) and covers_all(result, examples)
  claim every step in result {
    describes(step, examples) and cannot_be_split(step, examples)
  }

  // A step's probability times its size is its `spam`, so these two say that the weighted mean of
  // the probabilities is the examples' spam fraction.
  claim result.sum(step => step.size) == examples.size
  claim result.sum(step => step.spam) == examples.count(example => example.is_spam)

  // Among equal scores spam has to come first. Otherwise a wanted message could be pooled with the
  // steps below it before the spam that lifts its score clear of them has been seen.
  sorted = examples.sorted_by(example => (example.score, not example.is_spam))
  prove is_in_order(sorted)
  var steps = List<Step>()
  for at, example in sorted {
    invariant rises(steps) and divides(steps, sorted[..at])
    invariant steps.sum(step => step.size) == at
    invariant steps.sum(step => step.spam) == sorted[..at].count(each => each.is_spam)

    var top = Step.of(example)
    while steps.last() is some(previous) and not previous.is_below(top) {
      invariant top.high == example.score and top.size <= at + 1
      invariant rises(steps) and divides(steps, sorted[..at + 1 - top.size])
      invariant pools(top, sorted[at + 1 - top.size..at + 1])
      invariant every step in steps { step.high <= top.low }
      invariant steps.sum(step => step.size) + top.size == at + 1
      invariant steps.sum(step => step.spam) + top.spam
        == sorted[..at + 1].count(each => each.is_spam)

      spec middle = at + 1 - top.size
      proof violators_pool(previous, top, sorted, middle)
      top = previous.pooled_with(top)
      _ = steps.pop()
    }

    steps.push(top)
  }

  proof rising_runs_are_ranges(steps, sorted)
  prove every step in steps {
    describes(step, examples) and cannot_be_split(step, examples)
  } by {
    order_is_ignored(step, sorted, examples)
  }

  steps
}

// Where a score lies in the fit. Below the first step or above the last, it has one neighbor.
pub type Place = within(Step) | between(below: Step?, above: Step?)

pub fn place_of(score: Score, steps: [Step]) -> Place {
  at = find_step(score, steps)
  if steps.get(at) is some(step) and step.covers(score) { return :within(step) }
  :between(steps.get(at - 1), steps.get(at))
}

// Returns the position of the step that covers the score, or else of where such a step would go.
pub fn find_step(score: Score, steps: [Step]) -> Size {
  steps.partition_point(step => step.high < score)
}

// The squared error, times `scale` squared, of giving each of the step's examples the probability
// `guess(score) / scale`.
spec fn squared_error(step: Step, examples: [Example], guess: fn(Score) -> Int, scale: Int) -> Int {
  examples.sum(example => {
    miss = scale * Int(example.is_spam) - guess(example.score)
    if step.low <= example.score <= step.high { miss * miss } else { 0 }
  })
}

// No rival that rises with the score does better on the examples of any step, and so none does
// better on all of them. The two errors have different scales, so they're cross-multiplied.
pub proof fn fit_has_least_squared_error(examples: [Example], rival: fn(Score) -> Int, scale: Int) {
  require never_falls(rival), scale > 0
  claim every step in fit(examples) {
    squared_error(step, examples, _ => step.spam, step.size) * (scale * scale)
      <= squared_error(step, examples, rival, scale) * (step.size * step.size)
  } by {
    step_is_best(step, examples, rival, scale)
  }
}

spec fn never_falls(guess: fn(Score) -> Int) -> Bool {
  every a: Score {
    every b: Score {
      if a <= b { guess(a) <= guess(b) }
    }
  }
}
