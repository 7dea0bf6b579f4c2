// What the calibration needs to know about one message, read from its bytes.
import ./forwarding
import ./message_ids
import ./part_trees
import ./score_headers { Reading, ScoreHeader }

pub data Facts {
  id: Text?,
  score: Reading,
  is_forwarded: Bool = false,
  is_too_intricate: Bool = false,  // It couldn't be checked in full, so it may be a forward.
}

pub fn inspect(bytes: [u8], score_header: ScoreHeader) -> Facts {
  tree = part_trees.parse(bytes)
  verdict = forwarding.check(tree)
  Facts {
    id: message_ids.read(tree.root.headers),
    score: score_header.read(tree.root.headers),
    is_forwarded: verdict.is_forwarded,
    is_too_intricate: verdict.is_too_intricate,
  }
}
