// How well the fit is supported in each band of scores.
import ./isotonic { Example, Step }
import ./probabilities { Probability }
import ./scores { Score }

pub type Width = Score where it > 0, "has to be above 0"

// The examples that score at least `low` and below `high`. `mean_fitted` is the mean of the
// probabilities that the fit gives them.
pub data Band { low: Score, high: Score, size: Size, spam: Size, mean_fitted: Probability }
  where size >= 1, spam <= size

// Returns the bands that have examples, in rising order. `steps` is the fit of those examples.
pub fn measure(examples: [Example], steps: [Step], width: Width) -> List<Band> {
  sorted = examples.sorted_by(example => example.score)
  sorted.chunks_by(example => band_start(example.score, width)).map(members => {
    low = band_start(members[0].score, width)
    total_fitted = members.sum(example => fitted_probability(steps, example.score))
    Band {
      low,
      high: low + width,
      size: members.size,
      spam: members.count(example => example.is_spam),
      mean_fitted: probabilities.nearest(total_fitted, fitted_scale * members.size),
    }
  })
}

fn band_start(score: Score, width: Width) -> Score {
  score - Score(i128(score).floor_mod(i128(width)))
}

// Probabilities are added up as whole numbers on this scale. A sum of floats drifts with the number
// of its terms, so bands within one step could be printed with different probabilities.
const fitted_scale: i128 = 1_000_000_000_000_000

// This rounds up, so that a mean that's exactly half way between two printed values goes up too.
fn fitted_probability(steps: [Step], score: Score) -> i128 {
  step = steps[steps.partition_point(each => each.high < score)]
  (fitted_scale * step.spam + step.size - 1) / step.size
}

const z = 1.959963984540054  // 95% of a normal distribution is within this many deviations.

// Returns Wilson's 95% interval for the band's true spam rate. Unlike the normal approximation, it
// stays honest for a band that has few examples, or only one label.
pub fn Band.interval(self) -> (F64, F64) {
  (lower_bound(@spam, @size), 1.0 - lower_bound(@size - @spam, @size))
}

fn lower_bound(count: Size, size: Size) -> F64 {
  if count == 0 { return 0.0 }  // The formula could round to just below 0.
  hits = F64(count)
  trials = F64(size)
  spread = z * (hits * (trials - hits) / trials + z * z / 4.0).sqrt()
  (hits + z * z / 2.0 - spread) / (trials + z * z)
}
