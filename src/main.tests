// Tests the command line and the exit codes. Each other subject's tests are beside its module.
import server/scenarios { run_command, start_command, write_file }
import ./commands { both, refusal, steps, usage_error, with_folders }
import ./sample_mail { mail }

test "each message takes its label from its folder" with scenarios {
  with_folders(
    mail("a", "2") + mail("b", "7.5"),
    mail("c", "-1") + mail("d", "3") + mail("e", "3"),
    () => {
      result = run_command(both)
      expect (result.exit_code, result.stderr) == (0, "")
      expect steps(result) == ["-1 -1 1 0 0.0000", "2 3 3 1 0.3333", "7.5 7.5 1 1 1.0000"]
    },
  )
}

test "an option can be repeated, or followed by several folders" with scenarios {
  with_folders(mail("a", "5"), mail("b", "1"), () => {
    write_file("junk2", mail("c", "6") + mail("a", "9"))
    write_file("inbox2", mail("d", "2"))
    arguments = each(
      "--spam junk junk2 --wanted inbox inbox2",
      "--wanted inbox --spam junk --wanted inbox2 inbox --spam junk2",
    )

    expect steps(run_command(arguments)) == ["1 2 2 0 0.0000", "5 6 2 2 1.0000"]
  })
}

test "it exits with 1 if there's nothing to fit" with scenarios {
  with_folders("", each("", mail("a", "high")), () => {
    result = run_command(both)
    expect (result.exit_code, result.stderr) == (1, "calibrate: no message could be used\n")
  })
}

test "a folder that can't be read stops the run" with scenarios {
  with_folders(mail("a", "5"), "Subject: one message\n\n", () => {
    expect run_command("--spam junk --wanted x") == refusal("\"x\": no such file or folder")
    expect run_command(both) == refusal("\"inbox\": it isn't an mbox file")
  })
}

test "a wrong command line is refused" with scenarios {
  with_folders("", "", () => {
    expect run_command("--wanted inbox") == usage_error("--spam is needed")
    expect run_command("--spam junk") == usage_error("--wanted is needed")
    expect run_command("junk {both}") == usage_error("a folder has to follow --spam or --wanted")
    expect run_command("{both} --band-width {each("0", "-1", "1e-30")}")
      == usage_error("--band-width: has to be above 0")
    expect run_command("{both} --band-width wide") == usage_error("--band-width has to be a number")
    expect run_command("{both} --header X-Score:")
      == usage_error("--header: has to be a header's name, with no colon")
  })
}

test "a reader that goes away ends the tool with 141" with scenarios {
  with_folders(mail("a", "5"), "", () => {
    process = start_command(both)
    process.close_output()
    expect process.wait_for_exit(1m) == 141
  })
}
