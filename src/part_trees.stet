// Parses a message into its tree of parts.
import system
import extra/mime

// A message that's too intricate is past one of mime's limits, so some of its parts are missing.
pub data Tree { root: mime.Part, is_too_intricate: Bool }

// Spam is often malformed, so what can be read of a malformed message is used.
pub fn parse(bytes: [u8]) -> Tree {
  (root, problems) = mime.parse(bytes, mime.Limits { max_header_bytes: system.no_limit })
  is_too_intricate =
    problems.any(problem => problem is :too_deep | :too_many_parts | :header_too_long)
  Tree { root, is_too_intricate }
}

// Returns the parts that aren't multiparts. An attached message is one part.
//
// mime's `attachments` and `body_parts` won't do. They copy a text's header for each uuencoded file
// in it, so one message can take gigabytes.
pub fn leaves(part: mime.Part) -> List<mime.Part> {
  if part.is_multipart { part.parts.flat_map(inner => leaves(inner)) } else { [part] }
}
