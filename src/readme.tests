// Runs README.md's examples.
import server/scenarios { run_command, write_file }
import ./commands { added_by, steps, with_folders }
import ./sample_mail { entry }

const readme: Str = embed "../README.md"
const examples = embed "../example/"

const example_folders =
  "--spam example/ann/Junk example/bob/Junk --wanted example/ann/Inbox example/bob/Inbox"

fn indented(text: Str) -> Text {
  text.lines().map(line => if line.is_empty() { "" } else { "    {line}" }).join("\n")
}

test "the README's example prints what it says" with scenarios {
  with_folders("", "", () => {
    for (name, bytes) in examples { write_file("example/{name}", bytes) }
    result = run_command("{example_folders} --band-width 5")
    expect readme.contains("It prints:\n\n{indented(result.stdout)}\n\n- ")
  })
}

test "the README's thresholds print what it says" with scenarios {
  with_folders("", "", () => {
    for (name, bytes) in examples { write_file("example/{name}", bytes) }
    options = "--threshold 5 --max-lost 0.2 --cost 10 --list-lost"
    added = indented(added_by(options, example_folders))
    expect readme.contains(
      "{options}\n\nThat adds these sections after Reliability:\n\n{added}\n\n`"
    )
  })
}

test "each of the README's commands with --score-after reads the header above it" with scenarios {
  lines = readme.lines()
  commands = lines.count(line => line.starts_with("    out/") and line.contains("--score-after"))
  expect commands == 3
  with_folders("", "", () => {
    write_file("Inbox", "")
    for at, line in lines {
      arguments = line.strip_prefix("    out/calibrate ") else continue
      if not arguments.contains("--score-after") { continue }
      write_file("Junk", entry("Message-ID: <a>\n{lines[at - 1].trim()}\n"))
      expect steps(run_command(arguments)) == ["7.3 7.3 1 1 1.0000"]
    }
  })
}
