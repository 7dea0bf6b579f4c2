import ./messages { scored }
import ./score_headers { Reading }
import ./scores

fn filed(label: Label, id: Text?, score: Reading, is_forwarded: Bool = false) -> Message {
  Message { folder: "folder", number: 1, label, facts: Facts { id, score, is_forwarded } }
}

test "a Message-ID is counted once, by its first usable copy" {
  chosen = select([
    filed(:spam, "a", :missing),
    filed(:spam, "a", scored("1"), is_forwarded: true),
    filed(:spam, "a", scored("2")),
    filed(:spam, "a", scored("3")),
  ])

  expect chosen.examples.values() == [Example { score: scores.parse("2"), is_spam: true }]
  expect chosen.conflicts.is_empty()
  expect chosen.outcomes == [:flawed(:no_score), :flawed(:forwarded), :used, :repeated]
  expect chosen.sources == [2]
}

test "mail that's too intricate is never an example, and its score is no further flaw" {
  score = each(scored("1"), Reading.missing, Reading.not_a_number("high"))
  facts = Facts { id: "a", score, is_too_intricate: true }
  chosen = select([Message { folder: "folder", number: 1, label: :spam, facts }])
  expect chosen.examples.is_empty()
  expect flaws_of(facts) == [:too_intricate]
}

test "any copy under the other label makes a conflict" {
  other = filed(:wanted, "a", each(scored("1"), Reading.missing), is_forwarded: each(false, true))
  chosen = select([
    filed(:spam, "a", scored("1")),
    filed(:spam, "a", scored("1")),
    other,
    filed(:wanted, "b", scored("0")),
  ])
  expect chosen.examples.keys() == ["b"]
  expect chosen.conflicts.keys() == ["a"]
}

test "messages with no Message-ID are neither examples nor conflicts" {
  chosen = select([filed(:spam, none, scored("1")), filed(:wanted, none, scored("2"))])
  expect chosen.examples.is_empty() and chosen.conflicts.is_empty()
}
