// The proof that each band describes its range of scores, and that the means rise.
part of bands

spec fn runs_of(sorted: [Example], width: Width) -> List<List<Example>> {
  sorted.chunks_by(example => band_number(example.score, width))
}

// The band was made from exactly these examples.
spec fn pools(band: Band, run: [Example], steps: [Step], width: Width) -> Bool {
  band.size == run.size
    and i128(band.low) == band_number(run[0].score, width) * i128(width)
    and i128(band.high) == i128(band.low) + i128(width)
    and band.spam == run.count(example => example.is_spam)
    and probabilities.is_nearest(
      band.mean_fitted,
      run.sum(example => scaled_fit(steps, example.score)),
      fitted_scale * band.size,
    )
}

spec fn is_whole_band(run: [Example], examples: [Example], width: Width) -> Bool {
  run.size > 0
    and run == examples.filter(
      example => band_number(example.score, width) == band_number(run[0].score, width)
    )
}

proof fn numbers_keep_order(a: Score, b: Score, width: Width) {
  claim if a <= b { band_number(a, width) <= band_number(b, width) }
  claim if band_number(a, width) < band_number(b, width) {
    band_number(a, width) * i128(width) + i128(width) <= band_number(b, width) * i128(width)
  }
}

proof fn bands_are_right(
  measured: [Band],
  sorted: [Example],
  examples: [Example],
  steps: [Step],
  width: Width,
) {
  require isotonic.rises(steps),
    isotonic.covers_all(steps, examples),
    is_permutation(sorted, examples)
  require every j in 0..sorted.size {
    every i in 0..j { sorted[i].score <= sorted[j].score }
  }

  spec runs = runs_of(sorted, width)

  require measured.size == runs.size
  require every at, band in measured { pools(band, runs[at], steps, width) }

  claim rises(measured)
  claim every band in measured { is_aligned(band, width) and describes(band, examples, steps) }
  claim every example in examples {
    any band in measured { band.low <= example.score < band.high }
  }

  runs_are_bands(sorted, width)
  prove every at, band in measured {
    is_aligned(band, width) and describes(band, examples, steps)
  } by {
    run_is_described(band, runs[at], sorted, steps, width)
    order_is_ignored(band, sorted, examples, steps)
  }

  prove every j in 0..measured.size {
    every i in 0..j { measured[i].mean_fitted <= measured[j].mean_fitted }
  } by {
    means_rise(measured[i], measured[j], examples, steps)
  }
}

proof fn runs_are_bands(sorted: [Example], width: Width) {
  decreases sorted.size
  require every j in 0..sorted.size {
    every i in 0..j { sorted[i].score <= sorted[j].score }
  }

  spec runs = runs_of(sorted, width)
  claim every run in runs { is_whole_band(run, sorted, width) }
  claim every run in runs {
    every example in run { sorted.has(example) }
  }

  claim every example in sorted {
    any run in runs {
      band_number(run[0].score, width) == band_number(example.score, width)
    }
  }

  claim every j in 0..runs.size {
    every i in 0..j {
      band_number(runs[i][0].score, width) < band_number(runs[j][0].score, width)
    }
  }

  first = runs.first() else return
  rest = sorted[first.size..]
  number = band_number(sorted[0].score, width)
  runs_are_bands(rest, width)
  prove sorted == first + rest
  prove runs == [first] + runs_of(rest, width)
  prove every example in first { band_number(example.score, width) == number }
  prove if rest.size > 0 { band_number(rest[0].score, width) != number }
  prove every example in rest { number < band_number(example.score, width) } by {
    numbers_keep_order(sorted[0].score, rest[0].score, width)
    numbers_keep_order(rest[0].score, example.score, width)
  }

  prove is_whole_band(first, first, width)
  others_are_ignored(first, [], first, rest, width)
  prove is_whole_band(first, sorted, width)
  prove every run in runs_of(rest, width) { number < band_number(run[0].score, width) }
  prove every run in runs_of(rest, width) { is_whole_band(run, sorted, width) } by {
    others_are_ignored(run, first, rest, [], width)
  }
}

proof fn others_are_ignored(
  run: [Example],
  before: [Example],
  examples: [Example],
  after: [Example],
  width: Width,
) {
  require is_whole_band(run, examples, width)
  require every example in before {
    band_number(example.score, width) != band_number(run[0].score, width)
  }

  require every example in after {
    band_number(example.score, width) != band_number(run[0].score, width)
  }

  claim is_whole_band(run, before + examples + after, width)
}

proof fn run_is_described(
  band: Band,
  run: [Example],
  examples: [Example],
  steps: [Step],
  width: Width,
) {
  require pools(band, run, steps, width), is_whole_band(run, examples, width)
  claim is_aligned(band, width) and describes(band, examples, steps)

  prove every example in examples {
    (band_number(example.score, width) == band_number(run[0].score, width))
      == (band.low <= example.score < band.high)
  }

  prove run == examples.filter(example => band.low <= example.score < band.high)

  filter_sum(
    examples,
    example => band.low <= example.score < band.high,
    example => scaled_fit(steps, example.score),
  )
  prove total_fitted(band, examples, steps) == run.sum(example => scaled_fit(steps, example.score))
}

proof fn order_is_ignored(band: Band, a: [Example], b: [Example], steps: [Step]) {
  require describes(band, a, steps), is_permutation(a, b)
  claim describes(band, b, steps)
}

proof fn fit_rises(steps: [Step], low: Score, high: Score) {
  require isotonic.rises(steps), low <= high, any step in steps { step.low <= high <= step.high }
  claim scaled_fit(steps, low) <= scaled_fit(steps, high)

  if steps.find_where(each => each.low <= low <= each.high) is some(i)
      and steps.find_where(each => each.low <= high <= each.high) is some(j) {
    ceiling_keeps_order(
      fitted_scale * steps[i].spam,
      steps[i].size,
      fitted_scale * steps[j].spam,
      steps[j].size,
    )
  }
}

proof fn ceiling_keeps_order(a: Int, b: Int, c: Int, d: Int) {
  require b > 0, d > 0, a * d <= c * b
  claim a.ceil_div(b) <= c.ceil_div(d)

  mul_monotonic(c, c.ceil_div(d) * d, b)
}

spec fn lowest(examples: [Example]) -> Example? {
  claim if result is some(least) {
    examples.has(least) and every example in examples { least.score <= example.score }
  } else {
    examples.size == 0
  }

  last = try examples.last()
  least = lowest(examples[..examples.size - 1]) else last
  if least.score < last.score { least } else { last }
}

// The lowest probability in the upper band lies between the two means.
proof fn means_rise(lower: Band, upper: Band, examples: [Example], steps: [Step]) {
  require isotonic.rises(steps), isotonic.covers_all(steps, examples), lower.high <= upper.low
  require describes(lower, examples, steps), describes(upper, examples, steps)
  claim lower.mean_fitted <= upper.mean_fitted

  members = examples.filter(example => upper.low <= example.score < upper.high)
  if lowest(members) is some(least) {
    between = scaled_fit(steps, least.score)
    prove every example in examples {
      if example.score < lower.high { scaled_fit(steps, example.score) <= between }
    } by {
      if example.score < lower.high { fit_rises(steps, example.score, least.score) }
    }

    prove every example in examples {
      if upper.low <= example.score < upper.high { between <= scaled_fit(steps, example.score) }
    } by {
      if upper.low <= example.score < upper.high { fit_rises(steps, least.score, example.score) }
    }

    totals_are_bounded(lower, upper, examples, steps, between)
    lower_total = total_fitted(lower, examples, steps)
    upper_total = total_fitted(upper, examples, steps)
    mul_monotonic(lower_total, between * lower.size, upper.size)
    mul_monotonic(between * upper.size, upper_total, lower.size)

    // So the exact means are in order, and rounding keeps that.
    probabilities.rounding_keeps_order(
      lower.mean_fitted,
      lower_total,
      fitted_scale * lower.size,
      upper.mean_fitted,
      upper_total,
      fitted_scale * upper.size,
    )
  }
}

proof fn totals_are_bounded(
  lower: Band,
  upper: Band,
  examples: [Example],
  steps: [Step],
  between: Int,
) {
  require every example in examples {
    if example.score < lower.high { scaled_fit(steps, example.score) <= between }
  }

  require every example in examples {
    if upper.low <= example.score < upper.high { between <= scaled_fit(steps, example.score) }
  }

  claim total_fitted(lower, examples, steps)
    <= between * examples.count(example => lower.low <= example.score < lower.high)
  claim total_fitted(upper, examples, steps)
    >= between * examples.count(example => upper.low <= example.score < upper.high)

  if examples.size > 0 {
    totals_are_bounded(lower, upper, examples[..examples.size - 1], steps, between)
  }
}
