// The proof that each step describes its range of scores, and can't be split.
part of isotonic

// The scores rise, and spam comes first among equal ones.
spec fn is_in_order(examples: [Example]) -> Bool {
  every j in 0..examples.size {
    every i in 0..j {
      examples[i].score < examples[j].score
        or (examples[i].score == examples[j].score
          and (examples[i].is_spam or not examples[j].is_spam))
    }
  }
}

spec fn spam_in(run: [Example]) -> Int { run.count(example => example.is_spam) }

// The first `size` examples of the run have at least the step's share of spam.
spec fn leads(step: Step, run: [Example], size: Int) -> Bool {
  0 <= size <= run.size and spam_in(run[..size]) * step.size >= size * step.spam
}

// The step was made from exactly these examples, and their spam comes early.
spec fn pools(step: Step, run: [Example]) -> Bool {
  step.size == run.size
    and step.spam == spam_in(run)
    and step.low == run[0].score
    and step.high == run[run.size - 1].score
    and (every example in run { step.low <= example.score <= step.high })
    and every size in 0..=run.size { leads(step, run, size) }
}

// The steps were made from consecutive runs of the examples, which leave none out.
spec fn divides(steps: [Step], examples: [Example]) -> Bool {
  last = steps.last() else return examples.size == 0
  start = examples.size - last.size
  start >= 0
    and pools(last, examples[start..])
    and divides(steps[..steps.size - 1], examples[..start])
}

proof fn violators_pool(left: Step, right: Step, sorted: [Example], middle: Int) {
  require is_in_order(sorted), left.size <= middle, middle + right.size <= sorted.size
  require left.size + right.size <= 1 << 56, left.high <= right.low, not left.is_below(right)
  require pools(left, sorted[middle - left.size..middle])
  require pools(right, sorted[middle..middle + right.size])
  claim pools(left.pooled_with(right), sorted[middle - left.size..middle + right.size])

  first = sorted[middle - left.size..middle]
  second = sorted[middle..middle + right.size]
  both = sorted[middle - left.size..middle + right.size]
  pooled = left.pooled_with(right)
  if left.high == right.low { ties_do_not_rise(left, right, first, second) }
  prove every size in 0..=both.size { leads(pooled, both, size) } by {
    pooled_run_leads(left, right, pooled, first, second, size)
  }
}

// Steps that share a score are always pooled. As its spam comes first, either the left step is all
// spam or the right one has none.
proof fn ties_do_not_rise(left: Step, right: Step, first: [Example], second: [Example]) {
  require pools(left, first), pools(right, second)
  require first[first.size - 1].is_spam or not second[0].is_spam
  claim left.spam * right.size >= right.spam * left.size

  if second[0].is_spam {
    prove leads(left, first, first.size - 1)
  } else {
    prove leads(right, second, 1)
  }
}

proof fn pooled_run_leads(
  left: Step,
  right: Step,
  pooled: Step,
  first: [Example],
  second: [Example],
  size: Int,
) {
  require pools(left, first), pools(right, second), 0 <= size <= pooled.size
  require left.spam * right.size >= right.spam * left.size
  require pooled.size == left.size + right.size, pooled.spam == left.spam + right.spam
  claim leads(pooled, first + second, size)

  if size <= first.size {
    prove leads(left, first, size)
  } else {
    // The examples that come after these have at most the right step's share.
    taken = size - first.size
    prove leads(right, second, taken)
    rest_spam = right.spam - spam_in(second[..taken])
    shares_chain(pooled.spam, pooled.size, right.spam, right.size, rest_spam, right.size - taken)
  }
}

// If a/b >= c/d >= e/f, then a/b >= e/f.
proof fn shares_chain(a: Int, b: Int, c: Int, d: Int, e: Int, f: Int) {
  require b >= 0, d > 0, f >= 0, a * d >= c * b, c * f >= e * d
  claim a * f >= e * b
}

proof fn rising_runs_are_ranges(steps: [Step], examples: [Example]) {
  require rises(steps), divides(steps, examples), is_in_order(examples)
  claim every step in steps { describes(step, examples) }
  claim every step in steps { cannot_be_split(step, examples) }
  claim covers_all(steps, examples)
  claim every example in examples {
    steps.size > 0 and example.score <= steps[steps.size - 1].high
  }

  if steps.last() is some(last) {
    start = examples.size - last.size
    earlier = steps[..steps.size - 1]
    rising_runs_are_ranges(earlier, examples[..start])
    prove examples == examples[..start] + examples[start..]

    run_is_described(last, examples[start..])
    run_cannot_be_split(last, examples[start..])
    others_are_ignored(last, examples[..start], examples[start..], [])
    prove every step in earlier { cannot_be_split(step, examples) } by {
      others_are_ignored(step, [], examples[..start], examples[start..])
    }
  }
}

proof fn run_is_described(step: Step, run: [Example]) {
  require pools(step, run)
  claim describes(step, run)
}

proof fn run_cannot_be_split(step: Step, run: [Example]) {
  require pools(step, run), is_in_order(run)
  claim cannot_be_split(step, run)

  prove every cut: Score { surplus(step, run, cut) >= 0 } by {
    size = run.find_where(example => example.score > cut) else run.size
    prove run == run[..size] + run[size..]
    prove every example in run[..size] { step.low <= example.score <= cut }
    prove every example in run[size..] { example.score > cut }
    prove run.count(example => step.low <= example.score <= cut) == size
    prove run.count(example => step.low <= example.score <= cut and example.is_spam)
      == spam_in(run[..size])
  }
}

proof fn others_are_ignored(step: Step, before: [Example], run: [Example], after: [Example]) {
  require cannot_be_split(step, run)
  require every example in before { example.score < step.low }
  require every example in after { example.score > step.high }
  claim cannot_be_split(step, before + run + after)
}

proof fn order_is_ignored(step: Step, a: [Example], b: [Example]) {
  require describes(step, a), cannot_be_split(step, a), is_permutation(a, b)
  claim describes(step, b) and cannot_be_split(step, b)
}
