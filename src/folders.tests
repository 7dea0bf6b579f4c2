table Piece | text: Str {
  mark      | ">"
  from      | "From "
  line_end  | "\n"
  word      | "From"
}

test "unquoting gives back the message that was saved" (pieces: List<Piece>) {
  stored = pieces.map(piece => piece.text).join("") + "\n"
  var quoted = List<u8>()
  mbox.write(mbox.Message { bytes: copy stored.bytes }, edit quoted)
  var reader = mbox.Reader.new(), chunks = [quoted].list()
  reader.keeps_quoting = true
  var message = reader.next(() => chunks.pop()) else panic("a message was written")
  unquote(edit message.bytes)
  expect message.bytes.utf8() == stored
}
