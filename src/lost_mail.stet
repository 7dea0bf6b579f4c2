// Finds the messages that a threshold loses, for --list-lost.
import ./scores { Score }
import ./selection { Message, Selection }
import ./thresholds { Threshold }

// The copy that the fit used, and its score.
pub data Lost { message: read Message, score: Score }

// Returns the messages from the highest score down. Ties keep their reading order.
pub fn find(threshold: Threshold, chosen: Selection, mail: [Message]) -> List<Lost> {
  from mail

  examples = chosen.examples.values()
  thresholds.lost_at(threshold, examples)
    .map(at => Lost { message: mail[chosen.sources[at]], score: examples[at].score })
}
