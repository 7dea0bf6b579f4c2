// The proof that a step which can't be split has the least squared error.
part of isotonic

// How far the example's label is above the step's probability, times the step's size.
spec fn residual(step: Step, example: Example) -> Int {
  step.size * Int(example.is_spam) - step.spam
}

// The residuals of the step's examples up to `cut`, each weighted by the rival's guess.
spec fn weighted(step: Step, examples: [Example], rival: fn(Score) -> Int, cut: Score) -> Int {
  examples.sum(example => {
    if step.low <= example.score <= cut {
      residual(step, example) * rival(example.score)
    } else {
      0
    }
  })
}

proof fn step_is_best(step: Step, examples: [Example], rival: fn(Score) -> Int, scale: Int) {
  require describes(step, examples), cannot_be_split(step, examples), never_falls(rival), scale > 0
  claim squared_error(step, examples, _ => step.spam, step.size) * (scale * scale)
    <= squared_error(step, examples, rival, scale) * (step.size * step.size)

  sum_by_parts(step, examples, rival, step.high)
  prove weighted(step, examples, rival, step.high) <= 0
  errors_differ(step, examples, rival, scale)
}

// Raising a guess from some score on only adds weight where there's too little spam for it.
proof fn sum_by_parts(step: Step, examples: [Example], rival: fn(Score) -> Int, cut: Score) {
  decreases i128(cut) - i128(step.low)
  require cannot_be_split(step, examples), never_falls(rival), step.low <= cut <= step.high
  claim weighted(step, examples, rival, cut) <= surplus(step, examples, cut) * rival(cut)

  if cut == step.low {
    first_score(step, examples, rival)
  } else {
    below = cut - Score(1)
    sum_by_parts(step, examples, rival, below)
    next_score(step, examples, rival, below, cut)
  }
}

proof fn first_score(step: Step, examples: [Example], rival: fn(Score) -> Int) {
  claim weighted(step, examples, rival, step.low)
    == surplus(step, examples, step.low) * rival(step.low)

  if examples.size > 0 { first_score(step, examples[..examples.size - 1], rival) }
}

proof fn next_score(
  step: Step,
  examples: [Example],
  rival: fn(Score) -> Int,
  below: Score,
  cut: Score,
) {
  require i128(below) + 1 == i128(cut)
  claim weighted(step, examples, rival, cut) - weighted(step, examples, rival, below)
    == (surplus(step, examples, cut) - surplus(step, examples, below)) * rival(cut)

  if examples.size > 0 {
    next_score(step, examples[..examples.size - 1], rival, below, cut)
  }
}

// The two errors differ by the terms below, and by the squared distance between the two guesses.
proof fn errors_differ(step: Step, examples: [Example], rival: fn(Score) -> Int, scale: Int) {
  claim squared_error(step, examples, _ => step.spam, step.size) * (scale * scale)
    <= squared_error(step, examples, rival, scale) * (step.size * step.size)
      + 2 * scale * step.size * weighted(step, examples, rival, step.high)
      - 2 * scale * scale * step.spam * surplus(step, examples, step.high)

  last = examples.last() else return
  earlier = examples[..examples.size - 1]
  errors_differ(step, earlier, rival, scale)
  inside = Int(step.low <= last.score <= step.high)
  label = Int(last.is_spam)
  guess = rival(last.score)
  own_miss = step.size * label - step.spam
  rival_miss = scale * label - guess
  prove squared_error(step, examples, _ => step.spam, step.size)
    == squared_error(step, earlier, _ => step.spam, step.size) + inside * own_miss * own_miss
  prove squared_error(step, examples, rival, scale)
    == squared_error(step, earlier, rival, scale) + inside * rival_miss * rival_miss
  prove weighted(step, examples, rival, step.high)
    == weighted(step, earlier, rival, step.high) + inside * own_miss * guess
  prove surplus(step, examples, step.high) == surplus(step, earlier, step.high) + inside * own_miss
  square_is_not_negative(step.size * guess - scale * step.spam)
}

proof fn square_is_not_negative(n: Int) { claim n * n >= 0 }
