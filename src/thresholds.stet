// What a threshold would lose and miss among the fit's examples, and which threshold is best.
import cli
import ./isotonic { Example, Mix }
import ./scores { Score }

part proofs/choosing

// A threshold flags every score at or above it, and none flags nothing.
pub type Threshold = Score?

pub type Share = Score where 0 <= it <= scores.one, "has to be from 0 to 1"
pub type Cost = Score where 0 < it <= max_cost, "has to be above 0 and at most 1000000"

const max_cost = Score(1_000_000 * i128(scores.one))

// What one option on the command line asks.
pub type Question =
  | threshold(Score)  // count what's lost and missed by flagging this score and above
  | max_lost(Share)   // choose a threshold that loses at most this share of the wanted mail
  | cost(Cost)        // choose a threshold, given that one lost message is as bad as N missed

pub Question is cli.Cli {
  threshold as "--threshold SCORE", max_lost as "--max-lost SHARE", cost as "--cost N"
}

// A threshold, with the wanted examples that it flags and the spam that it doesn't.
pub data Trial { threshold: Threshold, lost: Size, missed: Size }

pub data Answer { question: Question, trial: Trial }

// Whether the first threshold is above the second. None is the highest of all.
spec fn is_above(first: Threshold, second: Threshold) -> Bool {
  second is some(lower) and (first is not some(higher) or higher > lower)
}

pub spec fn is_lost(example: Example, threshold: Threshold) -> Bool {
  not example.is_spam and not is_above(threshold, example.score)
}

pub spec fn count_lost(examples: [Example], threshold: Threshold) -> Int {
  examples.count(example => is_lost(example, threshold))
}

pub spec fn count_missed(examples: [Example], threshold: Threshold) -> Int {
  examples.count(example => example.is_spam and is_above(threshold, example.score))
}

spec fn describes(trial: Trial, examples: [Example]) -> Bool {
  trial.lost == count_lost(examples, trial.threshold)
    and trial.missed == count_missed(examples, trial.threshold)
}

spec fn is_candidate(threshold: Threshold, examples: [Example]) -> Bool {
  threshold is none or any example in examples { threshold == example.score }
}

spec fn is_within(share: Share, examples: [Example], threshold: Threshold) -> Bool {
  count_lost(examples, threshold) * i128(scores.one)
    <= i128(share) * examples.count(example => not example.is_spam)
}

// This is N × lost + missed, in units of a score's last place.
spec fn harm(cost: Cost, examples: [Example], threshold: Threshold) -> Int {
  i128(cost) * count_lost(examples, threshold)
    + i128(scores.one) * count_missed(examples, threshold)
}

// The threshold is what the question asks for. Against a chosen one, no rival at any score does
// better, and a higher one does worse.
spec fn serves(threshold: Threshold, question: Question, examples: [Example]) -> Bool {
  match question {
    :threshold(score) => threshold == score
    :max_lost(share) => is_candidate(threshold, examples)
      and is_within(share, examples, threshold)
      and every rival: Threshold {
        if is_within(share, examples, rival) {
          count_missed(examples, threshold) + Int(is_above(rival, threshold))
            <= count_missed(examples, rival)
        }
      }
    :cost(cost) => is_candidate(threshold, examples) and every rival: Threshold {
      harm(cost, examples, threshold) + Int(is_above(rival, threshold))
        <= harm(cost, examples, rival)
    }
  }
}

fn flags(threshold: Threshold, score: Score) -> Bool { threshold is some(least) and score >= least }

fn loses(threshold: Threshold, example: Example) -> Bool {
  not example.is_spam and flags(threshold, example.score)
}

fn Trial.of(threshold: Threshold, examples: [Example]) -> Trial {
  claim result.threshold == threshold and describes(result, examples)

  Trial {
    threshold,
    lost: examples.count(example => loses(threshold, example)),
    missed: examples.count(example => example.is_spam and not flags(threshold, example.score)),
  }
}

spec fn falls(trials: [Trial]) -> Bool {
  every j in 0..trials.size {
    every i in 0..j { is_above(trials[i].threshold, trials[j].threshold) }
  }
}

spec fn are_candidates(trials: [Trial], examples: [Example]) -> Bool {
  trials.size > 0
    and trials[0].threshold is none
    and falls(trials)
    and (every trial in trials {
      describes(trial, examples) and is_candidate(trial.threshold, examples)
    })
    and every example in examples {
      any trial in trials { trial.threshold == example.score }
    }
}

// Tries none and then each score that an example has, from the highest down.
fn candidates(examples: [Example]) -> List<Trial> {
  claim are_candidates(result, examples)

  sorted = examples.sorted_by(example => example.score)
  var trials = List<Trial>(), trial = Trial.of(none, examples)
  for at, example in reverse sorted {
    invariant trial.threshold == if at < sorted.size { some(sorted[at].score) } else { none }
    invariant trial.lost == sorted[at..].count(each => not each.is_spam)
    invariant trial.missed == sorted[..at].count(each => each.is_spam)
    invariant if at < sorted.size {
      trials.size > 0 and trials[0].threshold is none
    } else {
      trials.size == 0
    }

    invariant falls(trials) and every done in trials { is_above(done.threshold, trial.threshold) }
    invariant every done in trials {
      describes(done, examples) and is_candidate(done.threshold, examples)
    }

    invariant every each in sorted[at..] {
      trial.threshold == each.score or any done in trials { done.threshold == each.score }
    }

    proof counts_are_complete(trial, sorted, at + 1, examples)
    if trial.threshold != example.score { trials.push(trial) }
    trial.threshold = example.score
    if example.is_spam { trial.missed -= 1 } else { trial.lost += 1 }
  }

  proof counts_are_complete(trial, sorted, 0, examples)
  trials.push(trial)
  trials
}

// Returns the allowed trial with the least penalty. Of those that tie, it's the first.
fn best(trials: [Trial], is_allowed: fn(Trial) -> Bool, penalty: fn(Trial) -> i128) -> Trial {
  proved require trials.size > 0, is_allowed(trials[0]), falls(trials)
  claim trials.has(result) and is_allowed(result)
  claim every trial in trials {
    if is_allowed(trial) {
      penalty(result) + Int(is_above(trial.threshold, result.threshold)) <= penalty(trial)
    }
  }

  var chosen = trials[0]  // This flags nothing, which is always allowed.
  for at, trial in trials {
    invariant every later in trials[at..] { not is_above(later.threshold, chosen.threshold) }
    invariant every done in trials[..at] {
      if is_allowed(done) {
        penalty(chosen) + Int(is_above(done.threshold, chosen.threshold)) <= penalty(done)
      }
    }

    if is_allowed(trial) and penalty(trial) < penalty(chosen) { chosen = trial }
  }

  chosen
}

fn choose(question: Question, trials: [Trial], examples: [Example], wanted: Size) -> Trial {
  proved require are_candidates(trials, examples),
    wanted == examples.count(example => not example.is_spam)
  claim describes(result, examples) and serves(result.threshold, question, examples)

  proof candidates_suffice(trials, examples)
  match question {
    :threshold(score) => Trial.of(score, examples)
    :max_lost(share) => best(
      trials,
      each => each.lost * i128(scores.one) <= i128(share) * wanted,
      each => each.missed,
    )
    :cost(cost) =>
      best(trials, _ => true, each => i128(cost) * each.lost + i128(scores.one) * each.missed)
  }
}

spec fn has_both_kinds(examples: [Example]) -> Bool {
  examples.any(example => example.is_spam) and examples.any(example => not example.is_spam)
}

pub spec fn are_counts_of(answers: [Answer], examples: [Example]) -> Bool {
  every each in answers { has_both_kinds(examples) and describes(each.trial, examples) }
}

// Returns an answer to each question, in order, or none at all unless there are both kinds of mail.
pub fn answer(questions: [Question], examples: [Example], mix: Mix) -> List<Answer> {
  proved require isotonic.is_mix_of(mix, examples)
  claim result.size == if has_both_kinds(examples) { questions.size } else { 0 }
  claim are_counts_of(result, examples)
  claim every at, each in result {
    each.question == questions[at] and serves(each.trial.threshold, each.question, examples)
  }

  if questions.is_empty() or not mix.has_both_kinds() { return [] }

  trials = candidates(examples)
  questions.map(question => Answer {
    question,
    trial: choose(question, trials, examples, mix.wanted),
  })
}

pub fn lowest(answers: [Answer]) -> Threshold {
  claim every each in answers { not is_above(result, each.trial.threshold) }
  claim result is none or any each in answers { each.trial.threshold == result }

  answers.filter_map(each => each.trial.threshold).min()
}

// Returns the positions of the lost examples, from the highest score down. Ties keep their order.
pub fn lost_at(threshold: Threshold, examples: [Example]) -> List<Size> {
  claim result.size == count_lost(examples, threshold)
  claim every at in result { at < examples.size and is_lost(examples[at], threshold) }
  claim every at, example in examples {
    if is_lost(example, threshold) { result.has(at) }
  }

  // The order is strict, so no position is there twice.
  claim every j in 0..result.size {
    every i in 0..j {
      examples[result[i]].score > examples[result[j]].score
        or (examples[result[i]].score == examples[result[j]].score and result[i] < result[j])
    }
  }

  var lost = List<Size>()
  for at, example in examples {
    invariant every j in 0..lost.size {
      every i in 0..j { lost[i] < lost[j] }
    }

    if loses(threshold, example) { lost.push(at) }
  }

  lost.sorted_by(at => -examples[at].score)
}
