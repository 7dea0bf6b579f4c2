import server/scenarios { run_command }
import ./commands { both, rows, steps, with_folders, with_values }
import ./drawn_mail { Drawn, Filed, Mailbox, folder_of, summary_row }
import ./sample_mail { entry, mail, resent }

test "the summary accounts for every message once" with scenarios {
  junk = mail("a", "5")
    + mail("a", "6")
    + mail("b", "5")
    + mail("c", "high", resent)
    + mail("d", "high")
    + entry("X-Spam-Score: 5\n")
  inbox = entry("X-IMAP: 1 2\nSubject: DON'T DELETE THIS MESSAGE -- FOLDER INTERNAL DATA\n")
    + mail("b", "5")
    + mail("e", "1")
    + mail("f", "1")
    + mail("g", "1", "X-Status: D\n")
    + entry("To: a@x\n")
  with_folders(junk, inbox, () => {
    expect rows(run_command(both), "Summary") == [
      "messages read 11",
      "marked as deleted 1",
      "forwarded copy 1",
      "no score 1",
      "unusable score 1",
      "no Message-ID 1",
      "conflicted 2",
      "repeated Message-ID 1",
      "used as spam 1",
      "used as wanted 2",
      "spam fraction 0.3333",
    ]
  })
}

test "every copy of a conflicted Message-ID is listed, and none is used" with scenarios {
  with_folders(
    mail("a", "5") + mail("b", "6") + mail("c", "7"),
    mail("b", "6") + mail("a", "") + mail("b", "1"),
    () => {
      result = run_command(both)
      expect steps(result) == ["7 7 1 1 1.0000"]
      expect rows(result, "Conflicts") == [
        "junk #1 <a>: filed as spam",
        "inbox #2 <a>: filed as wanted",
        "junk #2 <b>: filed as spam",
        "inbox #1 <b>: filed as wanted",
        "inbox #3 <b>: filed as wanted",
      ]
    },
  )
}

test "an unusable message is reported with all its reasons, even if another copy is used"
    with scenarios {
  junk = mail("a", "5") + entry("Message-ID: <a>\n") + mail("b", "high", resent) + mail("c", "1e99")
  with_folders(junk, entry("X-Spam-Score: 1\n"), () => {
    result = run_command(both)
    expect steps(result) == ["5 5 1 1 1.0000"]
    expect rows(result, "Left out") == [
      "junk #2 <a>: no score",
      `junk #3 <b>: forwarded copy; the score "high" isn't a number`,
      `junk #4 <c>: the score "1e99" is too large`,
      "inbox #1: no Message-ID",
    ]
  })
}

test "Left out shows each tab in a quoted value as one space" with scenarios {
  spam = [
    "Yes, score=x required=5.0\n\ttests=A",
    "Yes,\n\tscore=7.3 required=5.0",
    "Yes, score=7,3\trequired=5,0",
    "score=1e99\t\t\u{b}x",
  ]
  with_values("X-Spam-Status", spam, ["No, score=1"], () => {
    result = run_command("{both} --header X-Spam-Status --score-after score=")
    expect steps(result) == ["1 1 1 0 0.0000", "7.3 7.3 1 1 1.0000"]
    expect result.stdout.cut_text("Left out\n").1 == """
      junk #1 <s1@x>: the score "Yes, score=x required=5.0 tests=A" isn't a number
      junk #3 <s3@x>: the score "Yes, score=7,3 required=5,0" isn't a number
      junk #4 <s4@x>: the score "score=1e99  \u{fffd}x" is too large

      """
  })
}

test "a sender can't write to the terminal through the report" with scenarios {
  with_folders(mail("a\u{1b}c", "\u{1b}[2J"), "", () => {
    expect rows(run_command(both), "Left out")
      == ["junk #1 <a\u{fffd}c>: the score \"\u{fffd}[2J\" isn't a number"]
  })
}

fn number(cell: Str) -> F64 { cell.to_float() else panic("{cell} isn't a number") }

test "the printed report keeps the spec's rules" (junk: List<Drawn>, inbox: List<Drawn>)
    with scenarios {
  var used = List<(F64, Bool)>(), conflicted_copies = 0
  for id in 0..=11 {
    as_spam = junk.filter(drawn => drawn.id == id and drawn.kind != :no_id)
    as_wanted = inbox.filter(drawn => drawn.id == id and drawn.kind != :no_id)
    copies = as_spam + as_wanted
    if as_spam.size > 0 and as_wanted.size > 0 {
      conflicted_copies += copies.size
    } else if copies.first_where(drawn => drawn.kind == :plain) is some(first) {
      used.push((F64(first.score), as_spam.size > 0))
    }
  }

  with_folders(
    junk.map(drawn => drawn.entry()).join(""),
    inbox.map(drawn => drawn.entry()).join(""),
    () => {
      result = run_command(both)
      expect result.exit_code == if used.is_empty() { 1 } else { 0 }
      expect result.stdout.count(": filed as ") == conflicted_copies
      expect result.stdout.count(" #") - conflicted_copies
        == (junk + inbox).count(drawn => drawn.kind != :plain)
      if used.is_empty() { return }

      var previous = 0.0, total = 0.0, weighted = 0.0
      for row in steps(result) {
        [low, high, size, spam, probability] =
          row.words().map(cell => number(cell)) else panic("a row has five cells")
        inside = used.filter(example => low <= example.0 <= high)
        expect (size, spam) == (F64(inside.size), F64(inside.count(example => example.1)))
        expect previous <= probability <= 1.0
        previous = probability
        total += size
        weighted += size * probability
      }

      // Printing to four places moves a probability by at most half of the last one.
      expect total == F64(used.size)
      expect ((weighted - F64(used.count(example => example.1))) / total).abs() <= 0.00005
    },
  )
}

test "each message is in the right row of the summary, and is listed if it's unusable" (
  generated: List<Filed>,
) with scenarios {
  mailbox = Mailbox.of(generated)
  all = mailbox.all()
  var expected_rows = List<Str>(), expected_lines = List<Text>()
  for at, filed in all {
    row = summary_row(all, at)
    expected_rows.push(row)
    if filed.is_deleted or filed.drawn.kind == :plain { continue }
    place = mailbox.place(at)
    expected_lines.push(match filed.drawn.kind {
      :no_id => "{place}: {row}"
      :bad_score =>
        "{place} <{filed.drawn.id}>: the score \"{filed.drawn.score} stars\" isn't a number"
      else => "{place} <{filed.drawn.id}>: {row}"
    })
  }

  with_folders(folder_of(mailbox.junk), folder_of(mailbox.inbox), () => {
    result = run_command(both)
    summary = rows(result, "Summary")
    expect summary[0] == "messages read {all.size}"
    for row in summary[1..10] {
      (title, some(count)) = row.cut_last(' ') else panic("a row has a title and a count")
      expect count == "{expected_rows.count(expected => expected == title)}"
    }

    if expected_lines.is_empty() {
      expect not result.stdout.contains("Left out")
    } else {
      expect rows(result, "Left out") == expected_lines
    }
  })
}
