// Decides which messages become examples.
import ./isotonic { Example }
import ./messages { Facts }

pub type Label = spam | wanted

// One message in one folder. `number` counts from 1 within that folder.
pub data Message { folder: Text, number: Size, label: Label, facts: Facts }

// Both are by Message-ID, so no ID can have two examples.
pub data Selection { examples: Map<Text, Example>, conflicts: Set<Text> }

spec fn sits_in(label: Label, id: Text, mail: [Message]) -> Bool {
  any message in mail { message.label == label and message.facts.id == id }
}

spec fn is_source(message: Message, id: Text, example: Example) -> Bool {
  message.facts.id == id
    and not message.facts.is_forwarded
    and message.facts.score == :scored(example.score)
    and example.is_spam == (message.label == :spam)
}

// Every copy counts here, even one whose score can't be used, since someone still gave it a label.
fn ids_in(label: Label, mail: [Message]) -> Set<Text> {
  claim every id: Text { result.has(id) == sits_in(label, id, mail) }

  var ids = Set<Text>()
  for message in mail {
    if message.label == label and message.facts.id is some(id) { ids.add(id) }
  }

  ids
}

// Each Message-ID's example comes from its first usable copy.
pub fn select(mail: [Message]) -> Selection {
  claim every id: Text {
    result.conflicts.has(id) == (sits_in(:spam, id, mail) and sits_in(:wanted, id, mail))
  }

  // Every example has the score and label of a message that wasn't forwarded.
  claim every id, example in result.examples {
    any message in mail { is_source(message, id, example) }
  }

  // Nobody filed a copy of an example under the other label.
  claim every message in mail {
    if message.facts.id is some(id) and result.examples.get(id) is some(example) {
      example.is_spam == (message.label == :spam)
    }
  }

  // No usable message is lost.
  claim every message in mail {
    if message.facts.id is some(id)
        and message.facts.score is :scored(_)
        and not message.facts.is_forwarded {
      result.examples.has(id) != result.conflicts.has(id)
    }
  }

  conflicts = ids_in(:spam, mail).intersection(ids_in(:wanted, mail))
  var examples = Map<Text, Example>()
  for message in mail {
    id = message.facts.id else continue
    :scored(score) = message.facts.score else continue
    if message.facts.is_forwarded or conflicts.has(id) or examples.has(id) { continue }
    examples[id] = Example { score, is_spam: message.label == :spam }
  }

  Selection { examples, conflicts }
}
