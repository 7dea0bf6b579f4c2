// Decides which messages become examples.
import ./isotonic { Example }
import ./messages { Facts }

pub type Label = spam | wanted

// One message in one folder. `number` counts from 1 within that folder.
pub data Message { folder: Text, number: Size, label: Label, facts: Facts }

// Why a message can't be an example, whatever else is in the folders.
pub table Flaw  | title: Str {
  forwarded     | "forwarded copy"
  too_intricate | "its parts are too intricate to rule out a forward"
  no_score      | "no score"
  bad_score     | "unusable score"
  no_id         | "no Message-ID"
}

// What became of a message. It's the first of these that applies.
pub type Outcome = flawed(Flaw) | conflicted | repeated | used

// What was made of the mail.
pub data Selection {
  examples: Map<Text, Example>,  // by Message-ID, so that no ID can have two
  conflicts: Set<Text>,          // the Message-IDs that are filed under both labels
  outcomes: List<Outcome>,       // one for each message, in the mail's order
  sources: List<Size>,           // for each example in order, its message's position in the mail
}

pub fn Selection.count(self, outcome: Outcome) -> Size { @outcomes.count(each => each == outcome) }

pub spec fn is_usable(message: Message) -> Bool {
  message.facts.id is not none
    and message.facts.score is :scored(_)
    and not message.facts.is_forwarded
    and not message.facts.is_too_intricate
}

spec fn has_flaw(facts: Facts, flaw: Flaw) -> Bool {
  match flaw {
    :forwarded => facts.is_forwarded
    :too_intricate => facts.is_too_intricate
    :no_score => not facts.is_too_intricate and facts.score is :missing
    :bad_score => not facts.is_too_intricate and facts.score is not :scored(_) | :missing
    :no_id => facts.id is none
  }
}

// Returns the flaws in the order of their table.
pub fn flaws_of(facts: Facts) -> List<Flaw> {
  claim every flaw: Flaw { result.has(flaw) == has_flaw(facts, flaw) }

  var flaws = List<Flaw>()
  if facts.is_forwarded { flaws.push(:forwarded) }
  match facts.score {
    _ if facts.is_too_intricate => flaws.push(:too_intricate)  // Its score doesn't matter then.
    :scored(_) => {}
    :missing => flaws.push(:no_score)
    :not_a_number(_) | :too_large(_) => flaws.push(:bad_score)
  }

  if facts.id is none { flaws.push(:no_id) }
  flaws
}

spec fn sits_in(label: Label, id: Text, mail: [Message]) -> Bool {
  any message in mail { message.label == label and message.facts.id == id }
}

spec fn is_source(message: Message, id: Text, example: Example) -> Bool {
  message.facts.id == id
    and not message.facts.is_forwarded
    and not message.facts.is_too_intricate
    and message.facts.score == :scored(example.score)
    and example.is_spam == (message.label == :spam)
}

spec fn has_usable_copy(id: Text, mail: [Message]) -> Bool {
  any message in mail { message.facts.id == id and is_usable(message) }
}

// The outcome is true of the message, which comes after the `earlier` ones.
spec fn is_outcome_of(
  outcome: Outcome,
  message: Message,
  earlier: [Message],
  conflicts: Set<Text>,
) -> Bool {
  if outcome is :flawed(flaw) {
    return has_flaw(message.facts, flaw) and not is_usable(message)
  }

  id = message.facts.id else return false
  is_usable(message)
    and outcome
      == if conflicts.has(id) {
        Outcome.conflicted
      } else if has_usable_copy(id, earlier) {
        Outcome.repeated
      } else {
        Outcome.used
      }
}

// The conflicts are the Message-IDs that have both labels, each message has its true outcome, and
// there are as many examples as messages that were used.
pub spec fn accounts_for(chosen: Selection, mail: [Message]) -> Bool {
  (every id: Text {
    chosen.conflicts.has(id) == (sits_in(:spam, id, mail) and sits_in(:wanted, id, mail))
  })
    and chosen.outcomes.size == mail.size
    and chosen.outcomes.count(outcome => outcome is :used) == chosen.examples.size
    and every at, message in mail {
      is_outcome_of(chosen.outcomes[at], message, mail[..at], chosen.conflicts)
    }
}

// Every copy counts here, even one whose score can't be used, since someone still gave it a label.
fn ids_in(label: Label, mail: [Message]) -> Set<Text> {
  claim every id: Text { result.has(id) == sits_in(label, id, mail) }

  var ids = Set<Text>()
  for message in mail {
    if message.label == label and message.facts.id is some(id) { ids.add(id) }
  }

  ids
}

// Each Message-ID's example comes from its first usable copy.
pub fn select(mail: [Message]) -> Selection {
  claim accounts_for(result, mail)

  // Nobody filed a copy of an example under the other label.
  claim every message in mail {
    if message.facts.id is some(id) and result.examples.get(id) is some(example) {
      example.is_spam == (message.label == :spam)
    }
  }

  // No usable message is lost.
  claim every message in mail {
    if message.facts.id is some(id)
        and message.facts.score is :scored(_)
        and not message.facts.is_forwarded
        and not message.facts.is_too_intricate {
      result.examples.has(id) != result.conflicts.has(id)
    }
  }

  // An example has the score and label of the very copy that's said to be used.
  claim every at, message in mail {
    if result.outcomes[at] is :used {
      message.facts.id is some(id)
        and result.examples.get(id) is some(example)
        and is_source(message, id, example)
    }
  }

  // Every example has a source, which is the usable copy that gave its score and label. The
  // examples are in reading order.
  claim result.sources.size == result.examples.size
  claim every i, at in result.sources {
    at < mail.size
      and result.outcomes[at] is :used
      and is_source(mail[at], result.examples.keys()[i], result.examples.values()[i])
  }

  claim every j in 0..result.sources.size {
    every i in 0..j { result.sources[i] < result.sources[j] }
  }

  conflicts = ids_in(:spam, mail).intersection(ids_in(:wanted, mail))
  var examples = Map<Text, Example>(), outcomes = List<Outcome>(), sources = List<Size>()
  for at, message in mail {
    invariant outcomes.size == at and outcomes.count(outcome => outcome is :used) == examples.size
    invariant every id: Text {
      examples.has(id) == (has_usable_copy(id, mail[..at]) and not conflicts.has(id))
    }

    invariant every i in 0..at { is_outcome_of(outcomes[i], mail[i], mail[..i], conflicts) }
    invariant every i in 0..at {
      if outcomes[i] is :used {
        mail[i].facts.id is some(id)
          and examples.get(id) is some(example)
          and is_source(mail[i], id, example)
      }
    }

    invariant sources.size == examples.size
    invariant every i, source in sources {
      source < at
        and outcomes[source] is :used
        and is_source(mail[source], examples.keys()[i], examples.values()[i])
    }

    invariant every j in 0..sources.size {
      every i in 0..j { sources[i] < sources[j] }
    }

    if flaws_of(message.facts).first() is some(flaw) {
      outcomes.push(:flawed(flaw))
      continue
    }

    id = message.facts.id else never
    :scored(score) = message.facts.score else never
    if conflicts.has(id) {
      outcomes.push(:conflicted)
    } else if examples.has(id) {
      outcomes.push(:repeated)
    } else {
      outcomes.push(:used)
      sources.push(at)
      examples[id] = Example { score, is_spam: message.label == :spam }
    }
  }

  Selection { examples, conflicts, outcomes, sources }
}
