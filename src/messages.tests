import tasks
import server/scenarios { run_command }
import ./commands { both, counts, rows, steps, with_folders }
import ./sample_mail { entry, mail, resent }
import ./scores

pub fn facts(bytes: [u8]) -> Facts { inspect(bytes, ScoreHeader { name: "X-Spam-Score" }) }
pub fn scored(text: Str) -> Reading { :scored(scores.parse(text)) }

// Returns SpamAssassin's reports within reports, each of which has the next one as text.
fn wrapped(flagged: Str, levels: Size) -> Text {
  var text = ""
  for level in 0..levels {
    text.add("Content-Type: multipart/mixed; boundary={level}\n\n--{level}\n")
    text.add("Content-Type: text/plain; x-spam-type=original\n\n")
  }

  text + flagged
}

test "a score isn't used if the mail inside a report can't be read in full" {
  expect facts("X-Spam-Score: 7\n" + wrapped("To: a@x\n\n", 4))
    == Facts { id: none, score: scored("7") }
  expect facts("X-Spam-Score: 7\n" + wrapped("To: a@x\n\n", 5)).is_too_intricate
  many_parts = "Content-Type: multipart/mixed; boundary=b\n\n" + "--b\n\n".repeat(10_001)
  expect facts("X-Spam-Score: 7\n" + wrapped(many_parts, 1)).is_too_intricate
}

test "a forward that's hidden past the limits on parts isn't used" with scenarios {
  cover = each(
    "Content-Type: multipart/mixed; boundary=b\n\n" + "--b\n\n".repeat(10_001) + "--b\n",
    "Content-Type: message/rfc822; x-spam-type=original\n\n".repeat(200),
  )

  with_folders(mail("a", "5", cover + "Content-Type: message/rfc822\n\nTo: a@x\n"), "", () => {
    result = run_command(both)
    expect result.exit_code == 1
    expect rows(result, "Left out")
      == ["junk #1 <a>: its parts are too intricate to rule out a forward"]
  })
}

test "intricate mail has an unusable score, and can still be a forward or make a conflict"
    with scenarios {
  plain = "To: a@x\n"
  attached_reports = "Content-Type: message/rfc822; x-spam-type=original\n\n".repeat(120)
  junk = mail("1@x", "7", wrapped(plain, 4))
    + mail("2@x", "8", wrapped(plain, 5))
    + mail("3@x", "9", resent + attached_reports + plain)
    + mail("4@x", "6", wrapped(plain, 5))

  // Though it has no score, this first message isn't taken for the folder's own data.
  inbox = entry("Message-ID: <5@x>\nX-IMAP: 1 2\n{wrapped(plain, 5)}")
    + mail("6@x", "1")
    + mail("4@x", "6")
  with_folders(junk, inbox, () => {
    result = run_command(both)
    expect counts(result) == [
      "forwarded copy 1", "unusable score 3", "conflicted 1", "used as spam 1", "used as wanted 1",
    ]
    expect steps(result) == ["1 1 1 0 0.0000", "7 7 1 1 1.0000"]
    expect rows(result, "Conflicts")
      == ["junk #4 <4@x>: filed as spam", "inbox #3 <4@x>: filed as wanted"]
    expect rows(result, "Left out") == [
      "junk #2 <2@x>: its parts are too intricate to rule out a forward",
      "junk #3 <3@x>: forwarded copy; its parts are too intricate to rule out a forward",
      "junk #4 <4@x>: its parts are too intricate to rule out a forward",
      "inbox #1 <5@x>: its parts are too intricate to rule out a forward",
    ]
  })
}

const sample = """
  Message-ID: <a@x>
  X-Spam-Score: -7.3e1 (--)
  Subject: Fwd: =?utf-8?Q?caf=C3=A9?=
  Content-Type: multipart/mixed; boundary=b

  --b

  text
  --b
  Content-Type: message/rfc822

  Message-ID: <b@x>

  --b--
  """

test "a forward has its own ID and score, and not those of what it carries" {
  expect facts(sample) == Facts { id: "a@x", score: scored("-73"), is_forwarded: true }
}

test "damaged mail doesn't crash or hang the program" (position: u16, new_byte: u8?) {
  var input = copy sample.bytes
  index = Int(position) % input.size
  if new_byte is some(byte) { input[index] = byte } else { input.truncate(index) }
  _ = tasks.isolated(limits: tasks.Limits { cpu: :total(1s), memory: 1 << 28 }, () => facts(input))
}

fn facts_within(text: Str, memory: Size) -> Facts {
  tasks.isolated(limits: tasks.Limits { cpu: :total(30s), memory }, () => facts(text))
}

const uuencoded_file = "text\nbegin 644 a.zip\n#86)C\n`\nend\n"

test "a long header isn't copied for each uuencoded file" {
  mail = "X-Spam-Score: 7\nTo: {"a@x,".repeat(12_000)}\n\n{uuencoded_file.repeat(10_000)}"
  expect facts_within(mail, 100 << 20) == Facts { id: none, score: scored("7") }
}

test "a message takes memory in proportion to its size, whatever it repeats" {
  long_field = "To: {"a@x,".repeat(12_000)}\n"
  layout = each(
    "\n",
    "Content-Type: text/html\n\n",
    "Content-Type: multipart/alternative; boundary=b\n\n--b\n{long_field}\n",
    "Content-Type: message/rfc822; x-spam-type=original\n\n{long_field}\n",
    "Content-Type: text/plain; x-spam-type=original\n\n{long_field}\n",
  )

  piece = each(uuencoded_file, "begin 644 a\n", "--b\n\ntext\n", "<b>&amp;</b>\n")
  mail = "X-Spam-Score: 7\nSubject: Fwd: Offer\n{long_field}{layout}{piece.repeat(5_000)}"
  expect facts_within(mail, 200 * mail.size)
    == Facts { id: none, score: scored("7"), is_forwarded: false }
}
