// What a threshold would lose and miss among the fit's examples, and which threshold is best.
import cli
import ./isotonic { Example }
import ./scores { Score }

// A threshold flags every score at or above it, and none flags nothing.
pub type Threshold = Score?

pub type Share = Score where 0 <= it <= scores.one, "has to be from 0 to 1"
pub type Cost = Score where 0 < it <= max_cost, "has to be above 0 and at most 1000000"

const max_cost = Score(1_000_000 * i128(scores.one))

// What one option on the command line asks.
pub type Question =
  | threshold(Score)  // count what's lost and missed by flagging this score and above
  | max_lost(Share)   // choose a threshold that loses at most this share of the wanted mail
  | cost(Cost)        // choose a threshold, given that one lost message is as bad as N missed

pub Question is cli.Cli {
  threshold as "--threshold SCORE", max_lost as "--max-lost SHARE", cost as "--cost N"
}

// A threshold, with the wanted examples that it flags and the spam that it doesn't.
pub data Trial { threshold: Threshold, lost: Size, missed: Size }

pub data Answer { question: Question, trial: Trial }

fn flags(threshold: Threshold, score: Score) -> Bool { threshold is some(least) and score >= least }

fn loses(threshold: Threshold, example: Example) -> Bool {
  not example.is_spam and flags(threshold, example.score)
}

fn Trial.of(threshold: Threshold, examples: [Example]) -> Trial {
  Trial {
    threshold,
    lost: examples.count(example => loses(threshold, example)),
    missed: examples.count(example => example.is_spam and not flags(threshold, example.score)),
  }
}

// Tries none and then each score that an example has, from the highest down.
fn candidates(examples: [Example]) -> List<Trial> {
  sorted = examples.sorted_by(example => example.score)
  var trials = List<Trial>(), trial = Trial.of(none, examples)
  for example in reverse sorted {
    if trial.threshold != example.score { trials.push(trial) }
    trial.threshold = example.score
    if example.is_spam { trial.missed -= 1 } else { trial.lost += 1 }
  }

  trials.push(trial)
  trials
}

// Returns the allowed trial with the least penalty. Of those that tie, it's the first.
fn best(trials: [Trial], is_allowed: fn(Trial) -> Bool, penalty: fn(Trial) -> i128) -> Trial {
  var chosen = trials[0]  // This flags nothing, which is always allowed.
  for trial in trials {
    if is_allowed(trial) and penalty(trial) < penalty(chosen) { chosen = trial }
  }

  chosen
}

// Returns an answer to each question, in order, or none at all unless there are both kinds of mail.
pub fn answer(questions: [Question], examples: [Example]) -> List<Answer> {
  wanted = examples.count(example => not example.is_spam)
  if questions.is_empty() or wanted == 0 or wanted == examples.size { return [] }

  trials = candidates(examples)
  questions.map(question => {
    trial = match question {
      :threshold(score) => Trial.of(score, examples)
      :max_lost(share) => best(
        trials,
        each => each.lost * i128(scores.one) <= i128(share) * wanted,
        each => each.missed,
      )
      :cost(cost) =>
        best(trials, _ => true, each => i128(cost) * each.lost + i128(scores.one) * each.missed)
    }

    Answer { question, trial }
  })
}

pub fn lowest(answers: [Answer]) -> Threshold {
  answers.filter_map(each => each.trial.threshold).min()
}

// Returns the positions of the lost examples, from the highest score down. Ties keep their order.
pub fn lost_at(threshold: Threshold, examples: [Example]) -> List<Size> {
  var lost = List<Size>()
  for at, example in examples {
    if loses(threshold, example) { lost.push(at) }
  }

  lost.sorted_by(at => -examples[at].score)
}
