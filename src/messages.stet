// What the calibration needs to know about one message, read from its bytes.
import ./forwarding
import ./message_ids
import ./part_trees
import ./score_headers { Reading, ScoreHeader }

pub data Facts { id: Text?, score: Reading, is_forwarded: Bool }

pub fn inspect(bytes: [u8], score_header: ScoreHeader) -> Facts {
  (message, is_whole) = part_trees.parse(bytes)
  id = message_ids.read(message.headers)
  is_forwarded = forwarding.is_forwarded(message) catch TooDeep(_) {
    return Facts { id, score: :unchecked, is_forwarded: false }
  }

  score = if is_whole { score_header.read(message.headers) } else { Reading.unchecked }
  Facts { id, score, is_forwarded }
}
