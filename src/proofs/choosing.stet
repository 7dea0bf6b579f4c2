// The proof that the candidates' counts are right, and that no other threshold needs to be tried.
part of thresholds

// The running counts are a threshold's own once every example with its score has been passed.
proof fn counts_are_complete(trial: Trial, sorted: [Example], at: Int, examples: [Example]) {
  require 0 <= at <= sorted.size, is_permutation(sorted, examples)
  require every j in 0..sorted.size {
    every i in 0..j { sorted[i].score <= sorted[j].score }
  }

  require trial.threshold == if at < sorted.size { some(sorted[at].score) } else { none }
  require trial.lost == sorted[at..].count(each => not each.is_spam)
  require trial.missed == sorted[..at].count(each => each.is_spam)
  claim is_candidate(trial.threshold, examples)
  claim if at == 0 or trial.threshold != sorted[at - 1].score { describes(trial, examples) }

  if at == 0 or trial.threshold != sorted[at - 1].score {
    prove sorted == sorted[..at] + sorted[at..]
    prove every each in sorted[..at] { is_above(trial.threshold, each.score) }
    prove every each in sorted[at..] { not is_above(trial.threshold, each.score) }
    prove describes(trial, sorted)
  }
}

// The trial flags the same examples as the rival does, and isn't below it.
spec fn stands_for(trial: Trial, rival: Threshold, examples: [Example]) -> Bool {
  not is_above(rival, trial.threshold)
    and trial.lost == count_lost(examples, rival)
    and trial.missed == count_missed(examples, rival)
}

proof fn candidates_suffice(trials: [Trial], examples: [Example]) {
  require are_candidates(trials, examples)
  claim every rival: Threshold {
    any trial in trials { stands_for(trial, rival, examples) }
  } by {
    next_candidate_stands_for(rival, trials, examples)
  }
}

proof fn next_candidate_stands_for(rival: Threshold, trials: [Trial], examples: [Example]) {
  require are_candidates(trials, examples)
  claim any trial in trials { stands_for(trial, rival, examples) }

  // The lowest candidate that isn't below the rival will do, as no example scores between the two.
  below = trials.find_where(trial => is_above(rival, trial.threshold)) else trials.size
  next = trials[below - 1]

  prove every example in examples {
    is_above(rival, example.score) == is_above(next.threshold, example.score)
  }

  prove stands_for(next, rival, examples)
}
