// Runs the real main on a simulated machine, and reads its report, for the tests of any subject.
import server/scenarios { CommandResult, run_command, write_file }
import ./main
import ./sample_mail { stamped }

pub const both = "--spam junk --wanted inbox"

// Runs a test's commands on a machine that has the folders "junk" and "inbox".
pub fn with_folders(junk: Str, inbox: Str, scene: fn()) {
  scenarios.run(main.main, autostart: false, files: [("junk", junk), ("inbox", inbox)], scene)
}

pub fn with_values(header: Str, spam: [Str], wanted: [Str], scene: fn()) {
  with_folders(stamped("s", spam, header), stamped("w", wanted, header), scene)
}

// The scores have spaces between them.
pub fn with_scores(spam: Str, wanted: Str, scene: fn()) {
  with_values("X-Spam-Score", spam.words().list(), wanted.words().list(), scene)
}

// Returns what the command prints for folders that have just these scores in the usual header.
pub fn run_on_bare(spam: Str, wanted: Str, options: Str = "") -> CommandResult {
  write_file("bare/junk", stamped("s", spam.words().list()))
  write_file("bare/inbox", stamped("w", wanted.words().list()))
  result = run_command("--spam bare/junk --wanted bare/inbox {options}")
  CommandResult { ..result, stdout: result.stdout.replace("bare/", "") }
}

// Returns what these options add to the report, and checks that they change nothing else.
pub fn added_by(options: Str, folders: Str = both) -> Text {
  plain = run_command(folders).stdout
  result = run_command("{folders} {options}")
  expect (result.exit_code, result.stderr) == (0, "")
  end_of_reliability =
    plain.find_bytes("\nConflicts\n") else plain.find_bytes("\nLeft out\n") else plain.size
  rest = result.stdout.strip_prefix(plain[..end_of_reliability] + "\n")
    else panic("an earlier section changed in {result.stdout}")
  rest.strip_suffix(plain[end_of_reliability..])
    else panic("a later section changed in {result.stdout}")
}

// Returns the rows of one of the report's sections, with single spaces between their cells.
pub fn rows(result: CommandResult, title: Str) -> List<Text> {
  section = result.stdout.split_text("\n\n").first_where(text => text.starts_with(title))
    else panic("there's no {title} in {result.stdout}")
  section.lines()[1..].map(line => line.words().list().join(" "))
}

pub fn steps(result: CommandResult) -> List<Text> { rows(result, "Calibration")[1..] }

// Returns the summary's counts that aren't 0, without their total.
pub fn counts(result: CommandResult) -> List<Text> {
  rows(result, "Summary")[1..10].filter(row => not row.ends_with(" 0"))
}

pub fn refusal(message: Str) -> CommandResult {
  CommandResult { exit_code: 2, stderr: "calibrate: {message}\n" }
}

pub fn usage_error(message: Str) -> CommandResult { refusal("{message} (see --help)") }
