// These tests run the real main on a simulated machine.
import server/scenarios { run_command, start_command, write_file }
import ./commands {
  added_by, both, refusal, rows, run_on_bare, steps, usage_error, with_folders, with_values,
}
import ./drawn_mail { Asked, Drawn, Filed, Mailbox, folder_of, summary_row }
import ./sample_mail { entry, mail, resent, stamped }

test "each message takes its label from its folder" with scenarios {
  with_folders(
    mail("a", "2") + mail("b", "7.5"),
    mail("c", "-1") + mail("d", "3") + mail("e", "3"),
    () => {
      result = run_command(both)
      expect (result.exit_code, result.stderr) == (0, "")
      expect steps(result) == ["-1 -1 1 0 0.0000", "2 3 3 1 0.3333", "7.5 7.5 1 1 1.0000"]
    },
  )
}

test "an option can be repeated, or followed by several folders" with scenarios {
  with_folders(mail("a", "5"), mail("b", "1"), () => {
    write_file("junk2", mail("c", "6") + mail("a", "9"))
    write_file("inbox2", mail("d", "2"))
    arguments = each(
      "--spam junk junk2 --wanted inbox inbox2",
      "--wanted inbox --spam junk --wanted inbox2 inbox --spam junk2",
    )

    expect steps(run_command(arguments)) == ["1 2 2 0 0.0000", "5 6 2 2 1.0000"]
  })
}

test "--header names the score header" with scenarios {
  with_folders(mail("a", "5", "X-Bayes: 0.9\n"), "", () => {
    expect steps(run_command("{both} --header x-bayes")) == ["0.9 0.9 1 1 1.0000"]
  })
}

test "bands are 1 wide, unless --band-width says otherwise" with scenarios {
  with_folders(mail("a", "1.5") + mail("b", "3"), mail("c", "1") + mail("d", "2"), () => {
    expect rows(run_command(both), "Reliability")[1..] == [
      "1 2 2 1 0.2500 0.5000 0.0945 to 0.9055",
      "2 3 1 0 0.5000 0.0000 0.0000 to 0.7935",
      "3 4 1 1 1.0000 1.0000 0.2065 to 1.0000",
    ]
    expect rows(run_command("{both} --band-width 3.5"), "Reliability")[1..]
      == ["0 3.5 4 2 0.5000 0.5000 0.1500 to 0.8500"]
  })
}

test "the summary accounts for every message once" with scenarios {
  junk = mail("a", "5")
    + mail("a", "6")
    + mail("b", "5")
    + mail("c", "high", resent)
    + mail("d", "high")
    + entry("X-Spam-Score: 5\n")
  inbox = entry("X-IMAP: 1 2\nSubject: DON'T DELETE THIS MESSAGE -- FOLDER INTERNAL DATA\n")
    + mail("b", "5")
    + mail("e", "1")
    + mail("f", "1")
    + mail("g", "1", "X-Status: D\n")
    + entry("To: a@x\n")
  with_folders(junk, inbox, () => {
    expect rows(run_command(both), "Summary") == [
      "messages read 11",
      "marked as deleted 1",
      "forwarded copy 1",
      "no score 1",
      "unusable score 1",
      "no Message-ID 1",
      "conflicted 2",
      "repeated Message-ID 1",
      "used as spam 1",
      "used as wanted 2",
      "spam fraction 0.3333",
    ]
  })
}

test "every copy of a conflicted Message-ID is listed, and none is used" with scenarios {
  with_folders(
    mail("a", "5") + mail("b", "6") + mail("c", "7"),
    mail("b", "6") + mail("a", "") + mail("b", "1"),
    () => {
      result = run_command(both)
      expect steps(result) == ["7 7 1 1 1.0000"]
      expect rows(result, "Conflicts") == [
        "junk #1 <a>: filed as spam",
        "inbox #2 <a>: filed as wanted",
        "junk #2 <b>: filed as spam",
        "inbox #1 <b>: filed as wanted",
        "inbox #3 <b>: filed as wanted",
      ]
    },
  )
}

test "an unusable message is reported with all its reasons, even if another copy is used"
    with scenarios {
  junk = mail("a", "5") + entry("Message-ID: <a>\n") + mail("b", "high", resent) + mail("c", "1e99")
  with_folders(junk, entry("X-Spam-Score: 1\n"), () => {
    result = run_command(both)
    expect steps(result) == ["5 5 1 1 1.0000"]
    expect rows(result, "Left out") == [
      "junk #2 <a>: no score",
      `junk #3 <b>: forwarded copy; the score "high" isn't a number`,
      `junk #4 <c>: the score "1e99" is too large`,
      "inbox #1: no Message-ID",
    ]
  })
}

test "a forward that's hidden past the limits on parts isn't used" with scenarios {
  cover = each(
    "Content-Type: multipart/mixed; boundary=b\n\n" + "--b\n\n".repeat(10_001) + "--b\n",
    "Content-Type: message/rfc822; x-spam-type=original\n\n".repeat(200),
  )

  with_folders(mail("a", "5", cover + "Content-Type: message/rfc822\n\nTo: a@x\n"), "", () => {
    result = run_command(both)
    expect result.exit_code == 1
    expect rows(result, "Left out")
      == ["junk #1 <a>: its parts are too intricate to rule out a forward"]
  })
}

test "a sender can't write to the terminal through the report" with scenarios {
  with_folders(mail("a\u{1b}c", "\u{1b}[2J"), "", () => {
    expect rows(run_command(both), "Left out")
      == ["junk #1 <a\u{fffd}c>: the score \"\u{fffd}[2J\" isn't a number"]
  })
}

test "it exits with 1 if there's nothing to fit" with scenarios {
  with_folders("", each("", mail("a", "high")), () => {
    result = run_command(both)
    expect (result.exit_code, result.stderr) == (1, "calibrate: no message could be used\n")
  })
}

test "a folder that can't be read stops the run" with scenarios {
  with_folders(mail("a", "5"), "Subject: one message\n\n", () => {
    expect run_command("--spam junk --wanted x") == refusal("\"x\": no such file or folder")
    expect run_command(both) == refusal("\"inbox\": it isn't an mbox file")
  })
}

test "a wrong command line is refused" with scenarios {
  with_folders("", "", () => {
    expect run_command("--wanted inbox") == usage_error("--spam is needed")
    expect run_command("--spam junk") == usage_error("--wanted is needed")
    expect run_command("junk {both}") == usage_error("a folder has to follow --spam or --wanted")
    expect run_command("{both} --band-width {each("0", "-1", "1e-30")}")
      == usage_error("--band-width: has to be above 0")
    expect run_command("{both} --band-width wide") == usage_error("--band-width has to be a number")
    expect run_command("{both} --header X-Score:")
      == usage_error("--header: has to be a header's name, with no colon")
  })
}

test "a reader that goes away ends the tool with 141" with scenarios {
  with_folders(mail("a", "5"), "", () => {
    process = start_command(both)
    process.close_output()
    expect process.wait_for_exit(1m) == 141
  })
}

fn number(cell: Str) -> F64 { cell.to_float() else panic("{cell} isn't a number") }

test "the printed report keeps the spec's rules" (junk: List<Drawn>, inbox: List<Drawn>)
    with scenarios {
  var used = List<(F64, Bool)>(), conflicted_copies = 0
  for id in 0..=11 {
    as_spam = junk.filter(drawn => drawn.id == id and drawn.kind != :no_id)
    as_wanted = inbox.filter(drawn => drawn.id == id and drawn.kind != :no_id)
    copies = as_spam + as_wanted
    if as_spam.size > 0 and as_wanted.size > 0 {
      conflicted_copies += copies.size
    } else if copies.first_where(drawn => drawn.kind == :plain) is some(first) {
      used.push((F64(first.score), as_spam.size > 0))
    }
  }

  with_folders(
    junk.map(drawn => drawn.entry()).join(""),
    inbox.map(drawn => drawn.entry()).join(""),
    () => {
      result = run_command(both)
      expect result.exit_code == if used.is_empty() { 1 } else { 0 }
      expect result.stdout.count(": filed as ") == conflicted_copies
      expect result.stdout.count(" #") - conflicted_copies
        == (junk + inbox).count(drawn => drawn.kind != :plain)
      if used.is_empty() { return }

      var previous = 0.0, total = 0.0, weighted = 0.0
      for row in steps(result) {
        [low, high, size, spam, probability] =
          row.words().map(cell => number(cell)) else panic("a row has five cells")
        inside = used.filter(example => low <= example.0 <= high)
        expect (size, spam) == (F64(inside.size), F64(inside.count(example => example.1)))
        expect previous <= probability <= 1.0
        previous = probability
        total += size
        weighted += size * probability
      }

      // Printing to four places moves a probability by at most half of the last one.
      expect total == F64(used.size)
      expect ((weighted - F64(used.count(example => example.1))) / total).abs() <= 0.00005
    },
  )
}

test "each message is in the right row of the summary, and is listed if it's unusable" (
  generated: List<Filed>,
) with scenarios {
  mailbox = Mailbox.of(generated)
  all = mailbox.all()
  var expected_rows = List<Str>(), expected_lines = List<Text>()
  for at, filed in all {
    row = summary_row(all, at)
    expected_rows.push(row)
    if filed.is_deleted or filed.drawn.kind == :plain { continue }
    place = mailbox.place(at)
    expected_lines.push(match filed.drawn.kind {
      :no_id => "{place}: {row}"
      :bad_score =>
        "{place} <{filed.drawn.id}>: the score \"{filed.drawn.score} stars\" isn't a number"
      else => "{place} <{filed.drawn.id}>: {row}"
    })
  }

  with_folders(folder_of(mailbox.junk), folder_of(mailbox.inbox), () => {
    result = run_command(both)
    summary = rows(result, "Summary")
    expect summary[0] == "messages read {all.size}"
    for row in summary[1..10] {
      (title, some(count)) = row.cut_last(' ') else panic("a row has a title and a count")
      expect count == "{expected_rows.count(expected => expected == title)}"
    }

    if expected_lines.is_empty() {
      expect not result.stdout.contains("Left out")
    } else {
      expect rows(result, "Left out") == expected_lines
    }
  })
}

test "--score-after reads SpamAssassin's header" with scenarios {
  spam = [
    "Yes, score=7.3 required=5.0 tests=BAYES_99,URIBL_BLACK\n\tautolearn=no version=4.0.0",
    "No, score=4.1 required=5.0 tests=BAYES_50",
    "Yes, score=12.0 required=5.0 tests=BAYES_99",
  ]
  wanted = [
    "No, score=-1.9 required=5.0 tests=BAYES_00",
    "Yes, score=5.5 required=5.0 tests=HTML_MESSAGE",
    "No, score=-0.101 tagged_above=-999 required=5\n\ttests=[BAYES_00=-1.9, SPF_PASS=-0.001]",
  ]
  with_values("X-Spam-Status", spam, wanted, () => {
    asked = "--threshold 5 --max-lost 0 --list-lost"
    result = run_command("{both} --header X-Spam-Status --score-after score= {asked}")
    expect result == run_on_bare("7.3 4.1 12.0", "-1.9 5.5 -0.101", asked)
    expect steps(result) == ["-1.9 -0.101 2 0 0.0000", "4.1 5.5 2 1 0.5000", "7.3 12 2 2 1.0000"]
    expect rows(result, "Lost") == ["inbox #2 <w2@x>: score 5.5"]
  })
}

test "--score-after reads Rspamd's header" with scenarios {
  spam = [
    "default: True [16.20 / 15.00];\n\tBAYES_SPAM(5.10)[99.99%];",
    "default: False [6.00 / 15.00]; ARC_NA(0.00)[]",
  ]
  wanted = [
    "default: False [1.50 / 15.00]; ARC_NA(0.00)[]",
    "default: False [-3.10 / 15.00];\n\tBAYES_HAM(-3.00)[100.00%]",
  ]
  with_values("X-Spamd-Result", spam, wanted, () => {
    result = run_command("{both} --header X-Spamd-Result --score-after '['")
    expect result == run_on_bare("16.20 6.00", "1.50 -3.10")
    expect steps(result) == ["-3.1 1.5 2 0 0.0000", "6 16.2 2 2 1.0000"]
  })
}

test "an empty TEXT is the start of the value" with scenarios {
  spam = ["7.3 / 15.0", "5.2 (*****) BAYES_99,HTML_MESSAGE"]
  with_values("X-Spam-Score", spam, ["-0.25", "5.2 / 15.0"], () => {
    result = run_command("{both} {each("--score-after ''", "--score-after=")}")
    expect result == run_on_bare("7.3 5.2", "-0.25 5.2")
    expect steps(result) == ["-0.25 -0.25 1 0 0.0000", "5.2 5.2 2 1 0.5000", "7.3 7.3 1 1 1.0000"]
  })
}

test "blanks can come before a found score, and punctuation after it" with scenarios {
  spam = [
    "spam (score=4.5)",
    "score=1.5e1; required=5",
    "Yes, score=\n\t+8 required=5",
    "score=3 previous score=9",
  ]
  wanted = ["not spam, SpamAssassin (not cached, score=-1.9, required 6)", "No, score=  0.5"]
  with_values("X-Spam-Score", spam, wanted, () => {
    result = run_command("{both} --score-after score=")
    expect result == run_on_bare("4.5 15 8 3", "-1.9 0.5")
    expect steps(result) == ["-1.9 0.5 2 0 0.0000", "3 15 4 4 1.0000"]
  })
}

test "a value without TEXT is used if it's a bare score, and otherwise quoted whole"
    with scenarios {
  spam = ["Yes, score=7.3 required=5.0", "9.1 (+++++++++)", "Yes, Score=8.0", "Yes, hits=6.2"]
  inbox = mail("w1@x", "-1") + entry("Message-ID: <w2@x>\nX-Spam-Status: score=1\n")
  with_folders(stamped("s", spam), inbox, () => {
    result = run_command("{both} --score-after score=")
    expect steps(result) == ["-1 -1 1 0 0.0000", "7.3 9.1 2 2 1.0000"]
    expect rows(result, "Left out") == [
      `junk #3 <s3@x>: the score "Yes, Score=8.0" isn't a number`,
      `junk #4 <s4@x>: the score "Yes, hits=6.2" isn't a number`,
      "inbox #2 <w2@x>: no score",
    ]
  })
}

test "a found score with a decimal comma is reported, and never reaches the fit" with scenarios {
  with_values("X-Spam-Score", ["Yes, score=7,9 required=5,0", "score=6,"], ["score=-0,5"], () => {
    result = run_command("{both} --score-after score=")
    expect steps(result) == ["6 6 1 1 1.0000"]
    expect rows(result, "Left out") == [
      `junk #1 <s1@x>: the score "Yes, score=7,9 required=5,0" isn't a number`,
      `inbox #1 <w1@x>: the score "score=-0,5" isn't a number`,
    ]
  })
}

test "without --score-after, a longer value isn't a score" with scenarios {
  spam = ["Yes, score=7.3 required=5.0", "7.3 / 15.0"]
  with_values("X-Spam-Status", spam, ["No, score=-1.9 required=5.0"], () => {
    result = run_command("{both} --header X-Spam-Status")
    expect result.exit_code == 1
    expect rows(result, "Left out") == [
      `junk #1 <s1@x>: the score "Yes, score=7.3 required=5.0" isn't a number`,
      `junk #2 <s2@x>: the score "7.3 / 15.0" isn't a number`,
      `inbox #1 <w1@x>: the score "No, score=-1.9 required=5.0" isn't a number`,
    ]
  })
}

test "--score-after reads only the top score header, and no option's value" with scenarios {
  with_folders(mail("a", "5", "X-Spam-Score: score=9\n"), mail("b", "score=1"), () => {
    expect steps(run_command("{both} --score-after score=")) == ["1 1 1 0 0.0000", "5 5 1 1 1.0000"]
    option = each("--band-width", "--threshold", "--max-lost", "--cost")
    expect run_command("{both} --score-after score= {option} {each("score=1", "1,")}")
      == usage_error("{option} has to be a number")
  })
}

test "--score-after needs its TEXT, which is joined to it if it looks like an option"
    with scenarios {
  with_folders(mail("a", "spam->7"), "", () => {
    result = run_command(each("{both} --score-after", "--score-after {both}"))
    expect (result.exit_code, result.stdout) == (2, "")
    expect result.stderr.starts_with("calibrate: --score-after needs a value after it")
    expect steps(run_command("{both} --score-after=x '--score-after=->'")) == ["7 7 1 1 1.0000"]
  })
}

test "found scores give the same report as bare ones" (generated: List<Filed>, asked: Asked)
    with scenarios {
  (text, before, after) = each(
    ("score=", "Yes, score=", " required=5.0 old_score=9"),
    ("score=", "(not cached,\n\tscore=\n ", ", required 6)"),
    ("[", "default: False [", " / 15.00]; A(1.00)[2]"),
    ("", "", "/15"),
  )

  // A bad score starts with a number, so the option would make it a good one.
  mailbox = Mailbox.of(generated.filter(filed => filed.drawn.kind != :bad_score))
  junk = folder_of(mailbox.junk)
  inbox = folder_of(mailbox.inbox)
  with_folders(junk, inbox, () => {
    options = "{both} --{asked.text()} --list-lost"
    bare = run_command(options)
    for (name, folder) in [("junk", junk), ("inbox", inbox)] {
      lines = folder.split('\n').map(line => {
        score = line.strip_prefix("X-Spam-Score: ") else return "{line}"
        "X-Spam-Score: {before}{score}{after}"
      })

      write_file(name, lines.join("\n"))
    }

    expect run_command("{options} --score-after '{text}'") == bare
  })
}

test "--score-after reads an encoded header as the text that it stands for" with scenarios {
  spam = [
    "=?utf-8?q?Yes=2C_score=3D17=2E3_required=3D5=2E0?=",
    "=?utf-8?b?T3VpIChpbmTDqXNpcmFibGUpLCBzY29yZT04LjUgcmVxdWlzPTUuMA==?=",
    "=?utf-8?q?Yes=2C_score=3D1?=\n =?utf-8?q?2=2E5_required=3D5=2E0?=",
    "Yes, score=6.1 report= =?utf-8?q?r=C3=A8gle?=",
  ]
  wanted = ["=?utf-8?q?No=2C_score=3D-1=2E9_required=3D5=2E0?=", "=?utf-8?q?No=2C_score=3Dn/a?="]
  with_values("X-Spam-Status", spam, wanted, () => {
    result = run_command("{both} --header X-Spam-Status --score-after score=")
    expect steps(result) == ["-1.9 -1.9 1 0 0.0000", "6.1 17.3 4 4 1.0000"]
    expect rows(result, "Reliability")
      == rows(run_on_bare("17.3 8.5 12.5 6.1", "-1.9"), "Reliability")
    expect rows(result, "Left out")
      == [`inbox #2 <w2@x>: the score "=?utf-8?q?No=2C_score=3Dn/a?=" isn't a number`]
  })
}

test "an encoded score is read without --score-after too" with scenarios {
  spam = ["=?utf-8?q?17=2E3?=", "=?utf-8?q?Yes=2C_score=3D9?="]
  with_values("X-Spam-Score", spam, ["=?utf-8?b?LTEuOQ==?="], () => {
    result = run_command(both)
    expect steps(result) == ["-1.9 -1.9 1 0 0.0000", "17.3 17.3 1 1 1.0000"]
    expect rows(result, "Left out")
      == [`junk #2 <s2@x>: the score "=?utf-8?q?Yes=2C_score=3D9?=" isn't a number`]
  })
}

test "Message-IDs that hold the same bracketed address are different messages" with scenarios {
  junk = mail("1799308800.Shop <news@shop.example>", "7")
    + mail("1799308801.Shop <news@shop.example>", "8")
    + mail("1799308802.Shop <news@shop.example>", "9")
    + mail("1799308801.Shop <news@shop.example>", "20")
    + mail("<news@shop.example>.1@mta", "6")
  inbox = mail("1799400000.Shop <news@shop.example>", "1") + mail("<news@shop.example>.2@mta", "2")
  with_folders(junk, inbox, () => {
    result = run_command(both)
    expect steps(result) == ["1 2 2 0 0.0000", "6 9 4 4 1.0000"]
    expect rows(result, "Summary").has("repeated Message-ID 1")
  })
}

test "doubled brackets, a comment or a second ID don't make another message" with scenarios {
  repeats = ["<<a@x>>", "<a@x> (note)", "<a@x> <b@x>"].map(
    value => entry("Message-ID: {value}\nX-Spam-Score: 8\n")
  )
  with_folders(mail("a@x", "7") + repeats.join(""), mail("b@x", "1"), () => {
    result = run_command(both)
    expect steps(result) == ["1 1 1 0 0.0000", "7 7 1 1 1.0000"]
    expect rows(result, "Summary").has("repeated Message-ID 3")
  })
}

// Returns a message whose Message-ID ends in three bytes that aren't UTF-8.
fn mail_in(charset: Str, last_byte: u8 = 0xec) -> List<u8> {
  (before, after) = mail("0008$1@#", "7", "Content-Type: text/plain; charset={charset}\n").cut('#')
  concat([before, [u8(0xe4), 0xee, last_byte], after else panic("the ID has a #")])
}

test "a Message-ID that isn't UTF-8 is one ID, whatever charsets its copies name" with scenarios {
  with_folders("", "", () => {
    write_file("junk", concat([mail_in("windows-1251"), mail_in("utf-8"), mail_in("utf-8", 0xed)]))
    summary = rows(run_command(both), "Summary")
    expect summary.has("repeated Message-ID 1") and summary.has("used as spam 2")

    write_file("junk", mail_in("windows-1251"))
    write_file("inbox", mail_in("utf-8"))
    expect rows(run_command(both), "Conflicts") == [
      "junk #1 <0008$1@\u{fffd}\u{fffd}\u{fffd}>: filed as spam",
      "inbox #1 <0008$1@\u{fffd}\u{fffd}\u{fffd}>: filed as wanted",
    ]
  })
}

fn html_mail(id: Str, score: Str, body: Str) -> Text {
  mail(id, score, "Subject: TR: offre\nContent-Type: text/html\n\n{body}")
}

test "a forward in HTML is left out, however its source is spaced" with scenarios {
  junk = html_mail("1@x", "7", "<b>De\n:</b> ann@example.org")
    + html_mail("2@x", "8", "<b>De </b> : ann@example.org")
    + html_mail("3@x", "9", "<p>Une offre\npour vous</p>")
  with_folders(junk, mail("4@x", "1"), () => {
    result = run_command(both)
    expect steps(result) == ["1 1 1 0 0.0000", "9 9 1 1 1.0000"]
    expect rows(result, "Left out")
      == ["junk #1 <1@x>: forwarded copy", "junk #2 <2@x>: forwarded copy"]
  })
}

test "a sender in HTML that's never shown makes no forward" with scenarios {
  body = "<style>/* From: template 3 */</style><p>Buy now</p>"
  with_folders(html_mail("a@x", "7", body), "", () => {
    expect rows(run_command(both), "Summary").has("used as spam 1")
  })
}

test "Left out shows each tab in a quoted value as one space" with scenarios {
  spam = [
    "Yes, score=x required=5.0\n\ttests=A",
    "Yes,\n\tscore=7.3 required=5.0",
    "Yes, score=7,3\trequired=5,0",
    "score=1e99\t\t\u{b}x",
  ]
  with_values("X-Spam-Status", spam, ["No, score=1"], () => {
    result = run_command("{both} --header X-Spam-Status --score-after score=")
    expect steps(result) == ["1 1 1 0 0.0000", "7.3 7.3 1 1 1.0000"]
    expect result.stdout.cut_text("Left out\n").1 == """
      junk #1 <s1@x>: the score "Yes, score=x required=5.0 tests=A" isn't a number
      junk #3 <s3@x>: the score "Yes, score=7,3 required=5,0" isn't a number
      junk #4 <s4@x>: the score "score=1e99  \u{fffd}x" is too large

      """
  })
}

const readme: Str = embed "../README.md"
const examples = embed "../example/"

const example_folders =
  "--spam example/ann/Junk example/bob/Junk --wanted example/ann/Inbox example/bob/Inbox"

fn indented(text: Str) -> Text {
  text.lines().map(line => if line.is_empty() { "" } else { "    {line}" }).join("\n")
}

test "the README's example prints what it says" with scenarios {
  with_folders("", "", () => {
    for (name, bytes) in examples { write_file("example/{name}", bytes) }
    result = run_command("{example_folders} --band-width 5")
    expect readme.contains("It prints:\n\n{indented(result.stdout)}\n\n- ")
  })
}

test "the README's thresholds print what it says" with scenarios {
  with_folders("", "", () => {
    for (name, bytes) in examples { write_file("example/{name}", bytes) }
    options = "--threshold 5 --max-lost 0.2 --cost 10 --list-lost"
    added = indented(added_by(options, example_folders))
    expect readme.contains(
      "{options}\n\nThat adds these sections after Reliability:\n\n{added}\n\n`"
    )
  })
}

test "each of the README's commands with --score-after reads the header above it" with scenarios {
  lines = readme.lines()
  commands = lines.count(line => line.starts_with("    out/") and line.contains("--score-after"))
  expect commands == 3
  with_folders("", "", () => {
    write_file("Inbox", "")
    for at, line in lines {
      arguments = line.strip_prefix("    out/calibrate ") else continue
      if not arguments.contains("--score-after") { continue }
      write_file("Junk", entry("Message-ID: <a>\n{lines[at - 1].trim()}\n"))
      expect steps(run_command(arguments)) == ["7.3 7.3 1 1 1.0000"]
    }
  })
}
