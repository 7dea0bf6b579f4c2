// With so few scores, most generated lists have ties.
type SmallScore = Int where -3 <= it <= 3

fn spam(score: Int) -> Example { Example { score: Score(score), is_spam: true } }
fn wanted(score: Int) -> Example { Example { score: Score(score), is_spam: false } }

fn step(low: Int, high: Int, size: Size, spam_count: Size) -> Step {
  Step { low: Score(low), high: Score(high), size, spam: spam_count }
}

expect fit([]).is_empty()

test "scores that are out of order are pooled" {
  expect fit([spam(4), wanted(3), spam(2), wanted(1)])
    == [step(1, 1, 1, 0), step(2, 3, 2, 1), step(4, 4, 1, 1)]
  expect fit([spam(1), spam(2), wanted(3), wanted(4)]) == [step(1, 4, 4, 2)]
}

test "neighbors with the same probability make one step" {
  expect fit([wanted(1), wanted(2), spam(3), spam(4)]) == [step(1, 2, 2, 0), step(3, 4, 2, 2)]
}

test "equal scores are weighed together before they're compared with lower ones" {
  expect fit([spam(1), wanted(1), wanted(2), spam(2), spam(2)])
    == [step(1, 1, 2, 1), step(2, 2, 3, 2)]
}

test "a score lies within a step, or between its neighbors" {
  (low, high) = (step(1, 2, 2, 0), step(4, 5, 2, 2))
  expect place_of(Score(each(1, 2)), [low, high]) == :within(low)
  expect place_of(Score(3), [low, high]) == :between(low, high)
  expect place_of(Score(0), [low, high]) == :between(none, low)
  expect place_of(Score(6), [low, high]) == :between(high, none)
}

fn spam_rate(examples: [Example], low: Score, high: Score) -> F64 {
  inside = examples.filter(example => low <= example.score <= high)
  F64(inside.count(example => example.is_spam)) / F64(inside.size)
}

// The textbook formula for isotonic regression: the largest, over the ranges' starts, of the
// smallest, over their ends, of the mean of a range that has this score.
fn best_probability(examples: [Example], score: Score) -> F64 {
  var largest = 0.0
  for start in examples.filter(example => example.score <= score) {
    var smallest = 1.0
    for end in examples.filter(example => example.score >= score) {
      smallest = min(smallest, spam_rate(examples, start.score, end.score))
    }

    largest = max(largest, smallest)
  }

  largest
}

test "the fit has the least squared error" (drawn: List<(SmallScore, Bool)>) {
  examples = drawn.map(((score, is_spam)) => Example { score: Score(score), is_spam })
  steps = fit(examples)
  for score in Set.of(examples.map(example => example.score)) {
    fitted =
      steps.filter(found => found.covers(score)).map(found => F64(found.spam) / F64(found.size))
    expect fitted == [best_probability(examples, score)]
  }
}
