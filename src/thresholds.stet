// What a threshold would lose and miss among the fit's examples.
import cli
import ./isotonic { Example }
import ./scores { Score }

// What one option on the command line asks.
pub type Question =
  | threshold(Score)  // count what's lost and missed by flagging this score and above

pub Question is cli.Cli { threshold as "--threshold SCORE" }

// A threshold, with the wanted examples that it flags and the spam that it doesn't.
pub data Trial { threshold: Score, lost: Size, missed: Size }

pub data Answer { question: Question, trial: Trial }

fn flags(threshold: Score, score: Score) -> Bool { score >= threshold }

fn Trial.of(threshold: Score, examples: [Example]) -> Trial {
  Trial {
    threshold,
    lost: examples.count(example => not example.is_spam and flags(threshold, example.score)),
    missed: examples.count(example => example.is_spam and not flags(threshold, example.score)),
  }
}

// Returns an answer to each question, in order, or none at all unless there are both kinds of mail.
pub fn answer(questions: [Question], examples: [Example]) -> List<Answer> {
  spam = examples.count(example => example.is_spam)
  if spam == 0 or spam == examples.size { return [] }

  questions.map(question => {
    trial = match question {
      :threshold(score) => Trial.of(score, examples)
    }

    Answer { question, trial }
  })
}
