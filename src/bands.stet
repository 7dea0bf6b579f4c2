// How well the fit is supported in each band of scores.
import ./isotonic { Example, Step }
import ./probabilities { Probability }
import ./scores { Score }

part proofs/banding

pub type Width = Score where it > 0, "has to be above 0"

// The examples that score at least `low` and below `high`. `mean_fitted` is the mean of the
// probabilities that the fit gives them.
pub data Band { low: Score, high: Score, size: Size, spam: Size, mean_fitted: Probability }
  where size >= 1, spam <= size

// The band's counts and mean are those of the examples in its range of scores.
spec fn describes(band: Band, examples: [Example], steps: [Step]) -> Bool {
  band.size == examples.count(example => band.low <= example.score < band.high)
    and band.spam
      == examples.count(example => band.low <= example.score < band.high and example.is_spam)
    and probabilities.is_nearest(
      band.mean_fitted,
      total_fitted(band, examples, steps),
      fitted_scale * band.size,
    )
}

spec fn total_fitted(band: Band, examples: [Example], steps: [Step]) -> Int {
  examples.sum(example => {
    if band.low <= example.score < band.high { scaled_fit(steps, example.score) } else { 0 }
  })
}

// The probability of the step that has this score, on `fitted_scale`.
spec fn scaled_fit(steps: [Step], score: Score) -> Int {
  step = steps.first_where(each => each.low <= score <= each.high) else return 0
  rounded_up(fitted_scale * step.spam, step.size)
}

spec fn rounded_up(part: Int, whole: Int) -> Int {
  if whole > 0 { part.ceil_div(whole) } else { 0 }
}

spec fn is_aligned(band: Band, width: Width) -> Bool {
  i128(band.low).floor_mod(i128(width)) == 0 and i128(band.high) == i128(band.low) + i128(width)
}

// The bands don't overlap, and no band has a lower mean than one below it.
pub spec fn rises(measured: [Band]) -> Bool {
  every j in 0..measured.size {
    every i in 0..j {
      measured[i].high <= measured[j].low and measured[i].mean_fitted <= measured[j].mean_fitted
    }
  }
}

pub spec fn are_bands_of(measured: [Band], examples: [Example], steps: [Step]) -> Bool {
  rises(measured)
    and (every band in measured { describes(band, examples, steps) })
    and every example in examples {
      any band in measured { band.low <= example.score < band.high }
    }
}

// Returns the bands that have examples, in rising order. `steps` is the fit of those examples.
pub fn measure(examples: [Example], steps: [Step], width: Width) -> List<Band> {
  proved require isotonic.rises(steps), isotonic.covers_all(steps, examples)
  claim are_bands_of(result, examples, steps)
  claim every band in result { is_aligned(band, width) }

  sorted = examples.sorted_by(example => example.score)
  runs = sorted.chunks_by(example => band_number(example.score, width))
  prove every run in runs { isotonic.covers_all(steps, run) }
  measured = runs.map(members => Band.of(members, steps, width))
  proof bands_are_right(measured, sorted, examples, steps, width)
  measured
}

fn Band.of(members: [Example], steps: [Step], width: Width) -> Band {
  proved require isotonic.rises(steps), isotonic.covers_all(steps, members), members.size > 0
  claim pools(result, members, steps, width)

  var total: i128 = 0
  for at, example in members {
    invariant total == members[..at].sum(each => scaled_fit(steps, each.score))
    invariant 0 <= total <= fitted_scale * at

    total += fitted_probability(steps, example.score)
  }

  low = Score(band_number(members[0].score, width) * i128(width))
  Band {
    low,
    high: low + width,
    size: members.size,
    spam: members.count(example => example.is_spam),
    mean_fitted: probabilities.nearest(total, fitted_scale * members.size),
  }
}

fn band_number(score: Score, width: Width) -> i128 { i128(score).floor_div(i128(width)) }

// Probabilities are added up as whole numbers on this scale. A sum of floats drifts with the number
// of its terms, so bands within one step could be printed with different probabilities.
const fitted_scale: i128 = 1_000_000_000_000_000

// This rounds up, so that a mean that's exactly half way between two printed values goes up too.
fn fitted_probability(steps: [Step], score: Score) -> i128 {
  proved require isotonic.rises(steps), any step in steps { step.low <= score <= step.high }
  claim result == scaled_fit(steps, score) and 0 <= result <= fitted_scale

  step = steps[isotonic.find_step(score, steps)]
  (fitted_scale * step.spam + step.size - 1) / step.size
}
