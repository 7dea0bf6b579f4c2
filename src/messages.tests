import tasks
import ./scores

pub fn facts(bytes: [u8]) -> Facts { inspect(bytes, ScoreHeader { name: "X-Spam-Score" }) }
pub fn scored(text: Str) -> Reading { :scored(scores.parse(text)) }

const sample = """
  Message-ID: <a@x>
  X-Spam-Score: -7.3e1 (--)
  Subject: Fwd: =?utf-8?Q?caf=C3=A9?=
  Content-Type: multipart/mixed; boundary=b

  --b

  text
  --b
  Content-Type: message/rfc822

  Message-ID: <b@x>

  --b--
  """

test "a forward has its own ID and score, and not those of what it carries" {
  expect facts(sample) == Facts { id: "a@x", score: scored("-73"), is_forwarded: true }
}

test "damaged mail doesn't crash or hang the program" (position: u16, new_byte: u8?) {
  var input = copy sample.bytes
  index = Int(position) % input.size
  if new_byte is some(byte) { input[index] = byte } else { input.truncate(index) }
  _ = tasks.isolated(limits: tasks.Limits { cpu: :total(1s), memory: 1 << 28 }, () => facts(input))
}

fn facts_within(text: Str, memory: Size) -> Facts {
  tasks.isolated(limits: tasks.Limits { cpu: :total(30s), memory }, () => facts(text))
}

const uuencoded_file = "text\nbegin 644 a.zip\n#86)C\n`\nend\n"

test "a long header isn't copied for each uuencoded file" {
  mail = "X-Spam-Score: 7\nTo: {"a@x,".repeat(12_000)}\n\n{uuencoded_file.repeat(10_000)}"
  expect facts_within(mail, 100 << 20) == Facts { id: none, score: scored("7") }
}

test "a message takes memory in proportion to its size, whatever it repeats" {
  long_field = "To: {"a@x,".repeat(12_000)}\n"
  layout = each(
    "\n",
    "Content-Type: text/html\n\n",
    "Content-Type: multipart/alternative; boundary=b\n\n--b\n{long_field}\n",
    "Content-Type: message/rfc822; x-spam-type=original\n\n{long_field}\n",
    "Content-Type: text/plain; x-spam-type=original\n\n{long_field}\n",
  )

  piece = each(uuencoded_file, "begin 644 a\n", "--b\n\ntext\n", "<b>&amp;</b>\n")
  mail = "X-Spam-Score: 7\nSubject: Fwd: Offer\n{long_field}{layout}{piece.repeat(5_000)}"
  expect facts_within(mail, 200 * mail.size)
    == Facts { id: none, score: scored("7"), is_forwarded: false }
}
