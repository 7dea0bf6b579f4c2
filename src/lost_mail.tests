import server/scenarios { run_command, write_file }
import ./commands { added_by, both, rows, usage_error, with_folders, with_scores }
import ./sample_mail { entry, mail, resent }

test "Lost names the copies that the fit used, and equal scores keep their order" with scenarios {
  junk = mail("both@x", "9") + mail("s1@x", "5.5") + mail("s2@x", "10") + mail("s1@x", "0")
  ann = mail("z@x", "6")
    + mail("both@x", "9")
    + mail("fwd@x", "20", resent)
    + mail("gone@x", "15", "X-Status: D\n")
    + mail("late@x", "n/a")
    + mail("low@x", "1")
  bob = mail("low@x", "30") + mail("a@x", "6.0") + mail("late@x", "8") + entry("X-Spam-Score: 12\n")
  with_folders(junk, "", () => {
    write_file("ann/Inbox", ann)
    write_file("bob/Inbox", bob)
    folders = "--wanted ann/Inbox --spam junk --wanted bob/Inbox"
    expect added_by("--max-lost 0 --threshold 6 --list-lost", folders) == """
      Thresholds
            asked  threshold  probability  lost  lost share      95% interval  missed  missed share
       max-lost 0         10       1.0000     0      0.0000  0.0000 to 0.4899       1        0.5000
      threshold 6          6       0.2500     3      0.7500  0.3006 to 0.9544       1        0.5000

      Lost
      bob/Inbox #3 <late@x>: score 8
      ann/Inbox #1 <z@x>: score 6
      bob/Inbox #2 <a@x>: score 6

      """
  })
}

test "if nothing is lost, there's no Lost section" with scenarios {
  question = each("--threshold 2.5", "--max-lost 0")
  with_scores("1", "2", () => {
    expect added_by("{question} --list-lost") == added_by(question)
  })
}

test "a sender can't write to the terminal through Lost" with scenarios {
  with_folders(mail("a", "1"), mail("b\u{1b}c", "2"), () => {
    expect rows(run_command("{both} --threshold 0 --list-lost"), "Lost")
      == ["inbox #1 <b\u{fffd}c>: score 2"]
  })
}

test "--list-lost needs a threshold" with scenarios {
  with_scores("8", "1", () => {
    expect run_command("{both} --list-lost")
      == usage_error("--list-lost needs --threshold, --max-lost or --cost")
  })
}
