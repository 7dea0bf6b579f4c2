import server/scenarios { CommandResult, run_command }
import ./commands { added_by, both, rows, usage_error, with_folders, with_scores }
import ./drawn_mail {
  Asked, Filed, Mailbox, SmallScore, above_all, folder_of, quarters, summary_row,
}
import ./sample_mail { mail }

test "--threshold tries a score in, between, below or above the fitted rows" with scenarios {
  with_scores("4.1 6.3 7 9.4 12", "-1.2 0.4 1.8 4.6 7.5", () => {
    tried = "7.50 -1.5 -1.2 7 7.51 12 1e2 7.5".words().map(score => "--threshold {score}")
    expect added_by(tried.join(" ")) == """
      Thresholds
               asked  threshold       probability  lost  lost share      95% interval  missed  missed share
       threshold 7.5        7.5            0.6667     1      0.2000  0.0362 to 0.6245       3        0.6000
      threshold -1.5       -1.5  0.0000 to 0.0000     5      1.0000  0.5655 to 1.0000       0        0.0000
      threshold -1.2       -1.2            0.0000     5      1.0000  0.5655 to 1.0000       0        0.0000
         threshold 7          7            0.6667     1      0.2000  0.0362 to 0.6245       2        0.4000
      threshold 7.51       7.51  0.6667 to 1.0000     0      0.0000  0.0000 to 0.4345       3        0.6000
        threshold 12         12            1.0000     0      0.0000  0.0000 to 0.4345       4        0.8000
       threshold 100        100  1.0000 to 1.0000     0      0.0000  0.0000 to 0.4345       5        1.0000
       threshold 7.5        7.5            0.6667     1      0.2000  0.0362 to 0.6245       3        0.6000

      """
  })
}

test "beyond the fitted rows, the probability runs to 0 or to 1" with scenarios {
  with_scores("1", "1", () => {
    expect rows(run_command("{both} --threshold -.5 --threshold=2"), "Thresholds")[1..] == [
      "threshold -0.5 -0.5 0.0000 to 0.5000 1 1.0000 0.2065 to 1.0000 0 0.0000",
      "threshold 2 2 0.5000 to 1.0000 0 0.0000 0.0000 to 0.7935 1 1.0000",
    ]
  })
}

test "--max-lost misses the least spam within its share, which is compared exactly" with scenarios {
  with_scores("2 5 7 7.5 9.5 11", "0 0 0 1 1 3 4 7 8 9", () => {
    shares = "0.3 0.299999999999999999 0 1 0.1".words().map(share => "--max-lost {share}")
    expect added_by(shares.join(" ")) == """
      Thresholds
                              asked  threshold  probability  lost  lost share      95% interval  missed  missed share
                       max-lost 0.3          5       0.5000     3      0.3000  0.1078 to 0.6032       1        0.1667
      max-lost 0.299999999999999999        7.5       0.5000     2      0.2000  0.0567 to 0.5098       3        0.5000
                         max-lost 0        9.5       1.0000     0      0.0000  0.0000 to 0.2775       4        0.6667
                         max-lost 1          2       0.3333     5      0.5000  0.2366 to 0.7634       0        0.0000
                       max-lost 0.1        9.5       1.0000     0      0.0000  0.0000 to 0.2775       4        0.6667

      """
  })
}

test "--cost weighs lost against missed, and a tie goes to the highest" with scenarios {
  with_scores("2 3 4 6 7", "1 2 5 8", () => {
    costs = "0.5 1 2 1.5 1000000".words().map(cost => "--cost {cost}")
    expect added_by(costs.join(" ") + " --max-lost 0 --list-lost") == """
      Thresholds
             asked  threshold  probability  lost  lost share      95% interval  missed  missed share
          cost 0.5          2       0.5000     3      0.7500  0.3006 to 0.9544       0        0.0000
            cost 1          3       0.6667     2      0.5000  0.1500 to 0.8500       1        0.2000
            cost 2       none            -     0      0.0000  0.0000 to 0.4899       5        1.0000
          cost 1.5          3       0.6667     2      0.5000  0.1500 to 0.8500       1        0.2000
      cost 1000000       none            -     0      0.0000  0.0000 to 0.4899       5        1.0000
        max-lost 0       none            -     0      0.0000  0.0000 to 0.4899       5        1.0000

      Lost
      inbox #4 <w4@x>: score 8
      inbox #3 <w3@x>: score 5
      inbox #2 <w2@x>: score 2

      """
  })
}

test "a cost is compared to its last digit" with scenarios {
  (cost, threshold) = each(("1e-18", "1"), ("0.999999999999999999", "1"), ("1", "none"))
  with_scores("1", "2", () => {
    expect rows(run_command("{both} --cost {cost}"), "Thresholds")[1].words().get(2) == threshold
  })
}

test "flagging nothing wins a tie" with scenarios {
  with_scores("1", "1 2", () => {
    expect rows(run_command("{both} --max-lost 0.5"), "Thresholds")[1..]
      == ["max-lost 0.5 none - 0 0.0000 0.0000 to 0.6576 1 1.0000"]
  })
}

test "the options can be mixed, and --list-lost goes by the lowest threshold" with scenarios {
  with_scores("4.1 6.3 7 9.4 12", "-1.2 0.4 1.8 4.6 7.5", () => {
    expect added_by("--threshold 5 --max-lost 0.2 --cost 10 --list-lost") == """
      Thresholds
             asked  threshold       probability  lost  lost share      95% interval  missed  missed share
       threshold 5          5  0.5000 to 0.6667     1      0.2000  0.0362 to 0.6245       1        0.2000
      max-lost 0.2        6.3            0.6667     1      0.2000  0.0362 to 0.6245       1        0.2000
           cost 10        9.4            1.0000     0      0.0000  0.0000 to 0.4345       3        0.6000

      Lost
      inbox #5 <w5@x>: score 7.5

      """
  })
}

test "a threshold needs both kinds of mail" with scenarios {
  (spam, wanted) = each(("3 8", "n/a"), ("n/a", "3 8"))
  with_scores(spam, wanted, () => {
    expect run_command("{both} {each("--threshold 5", "--max-lost 0", "--cost 10")} --list-lost")
      == CommandResult {
        exit_code: 1,
        stdout: run_command(both).stdout,
        stderr: "calibrate: a threshold needs both kinds of mail, spam and wanted\n",
      }
  })
}

test "with no examples, asking for a threshold changes nothing" with scenarios {
  with_scores("", each("", "n/a"), () => {
    expect run_command("{both} --threshold 5 --list-lost") == run_command(both)
  })
}

test "a wrong value for a threshold's option is refused" with scenarios {
  with_scores("8", "1", () => {
    expect run_command("{both} --threshold {each("high", "none", "NaN", "1e19")}")
      == usage_error("--threshold has to be a number")
    expect run_command("{both} --max-lost {each("1.5", "1.000000000000000001", "-1e-18")}")
      == usage_error("--max-lost: has to be from 0 to 1")
    expect run_command("{both} --max-lost 5%") == usage_error("--max-lost has to be a number")
    expect run_command("{both} --cost {each("0", "-1", "1e-19", "1000000.000000000000000001")}")
      == usage_error("--cost: has to be above 0 and at most 1000000")
    expect run_command("{both} --cost dear") == usage_error("--cost has to be a number")
  })
}

fn count_flagged(scored: [Int], threshold: Int) -> Int { scored.count(score => score >= threshold) }

// Tries every threshold, whether or not an example has that score. All scores are in quarters.
fn Asked.model_threshold(self, spam: [Int], wanted: [Int]) -> Int {
  var ranked = List<(Int, Int)>()
  for threshold in -10..=above_all {
    lost = count_flagged(wanted, threshold)
    missed = spam.size - count_flagged(spam, threshold)
    match self {
      :threshold(given) => return given
      :max_lost(share) => if 4 * lost <= share * wanted.size { ranked.push((missed, -threshold)) }
      :cost(cost) => ranked.push((cost * lost + 4 * missed, -threshold))
    }
  }

  -ranked.sorted()[0].1
}

test "Thresholds and Lost agree with trying every threshold" (
  generated: List<Filed>,
  plain: List<(SmallScore, Bool)>,
  first: Asked,
  others: List<Asked>,
) with scenarios {
  // Few of the generated messages are usable, so there are also plain ones, each with its own ID.
  mailbox = Mailbox.of(generated)
  var spam = List<Int>(), wanted = List<Int>(), wanted_names = List<Text>()
  all = mailbox.all()
  for at, filed in all {
    if summary_row(all, at) == "used as spam" { spam.push(4 * filed.drawn.score) }
    if summary_row(all, at) == "used as wanted" {
      wanted.push(4 * filed.drawn.score)
      wanted_names.push("{mailbox.place(at)} <{filed.drawn.id}>")
    }
  }

  var more_junk = "", more_inbox = "", number = mailbox.inbox.size
  for at, (score, is_spam) in plain {
    if is_spam {
      more_junk.add(mail("p{at}", "{score}"))
      spam.push(4 * score)
    } else {
      number += 1
      more_inbox.add(mail("p{at}", "{score}"))
      wanted.push(4 * score)
      wanted_names.push("inbox #{number} <p{at}>")
    }
  }

  var options = "--list-lost", expected_rows = List<Text>(), lowest = above_all
  for asked in [first] + others {
    options.add(" --{asked.text()}")
    threshold = asked.model_threshold(spam, wanted)
    lowest = min(lowest, threshold)
    lost = count_flagged(wanted, threshold)
    missed = spam.size - count_flagged(spam, threshold)
    expected_rows.push("{asked.text()}|{quarters(threshold)}|{lost}|{missed}")
  }

  var expected_lost = ""
  for score in reverse lowest..above_all {
    for at, name in wanted_names {
      if wanted[at] == score { expected_lost.add("{name}: score {quarters(score)}\n") }
    }
  }

  with_folders(folder_of(mailbox.junk) + more_junk, folder_of(mailbox.inbox) + more_inbox, () => {
    if spam.is_empty() or wanted.is_empty() {
      result = run_command("{both} {options}")
      expect (result.exit_code, result.stdout) == (1, run_command(both).stdout)
      return
    }

    added = added_by(options)
    (table_text, lost_text) = added.cut_text("\nLost\n")
    expect lost_text == if expected_lost.is_empty() { none } else { some(expected_lost[..]) }
    expect table_text.lines()[2..].map(line => {
      cells = line.split_text("  ").map(cell => cell.trim()).filter(cell => not cell.is_empty())
      [cells[0], cells[1], cells[3], cells[6]].join("|")
    }) == expected_rows
  })
}
