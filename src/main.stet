// calibrate --spam MBOX... --wanted MBOX...
import cli
import io
import extra/mbox
import ./bands
import ./folders { Mail }
import ./isotonic { Mix }
import ./lost_mail
import ./report
import ./score_headers { ScoreHeader }
import ./scores
import ./selection { Label }
import ./thresholds { Question }

// Works out what a mail filter's scores mean, from saved folders of spam and wanted mail.
data Options {
  folders: List<Folder>,
  header: HeaderName = "X-Spam-Score",   // the header that holds the score
  score_after: Text?,                    // the score is the number after this text in that header
  band_width: bands.Width = scores.one,  // the width of a score band
  questions: List<Question>,
  list_lost: Bool,  // list the wanted mail that's lost at the lowest threshold
}
  where folders.any(folder => folder is :spam(_)), "--spam is needed",
    folders.any(folder => folder is :wanted(_)), "--wanted is needed",
    folders.first() is not some(:more(_)), "a folder has to follow --spam or --wanted",
    not list_lost or questions.size > 0, "--list-lost needs --threshold, --max-lost or --cost"

type Folder =
  | spam(cli.File)    // folders of spam, as mbox files
  | wanted(cli.File)  // folders of wanted mail, as mbox files
  | more(cli.File)    // another folder of the same kind as the one before it

type HeaderName = Text
  where it.size > 0 and it.bytes.all(byte => byte is '!'..='~' and byte != ':'),
    "has to be a header's name, with no colon"

Options is cli.Cli {
  header as "--header NAME", score_after as "--score-after TEXT", band_width as "--band-width WIDTH"
}

Folder is cli.Cli {
  spam as "--spam MBOX", wanted as "--wanted MBOX", more as "MBOX"
}

type NotMbox { name: Text }

NotMbox is Shown {
  fn text(self) -> LogLine { "{@name}: it isn't an mbox file" }
}

fn read_mail(options: Options) -> Mail {
  score_header = ScoreHeader { name: options.header, after: options.score_after }
  var mail = Mail {}, label = Label.spam
  for folder in options.folders {
    file = match folder {
      :spam(named) => {
        label = :spam
        named
      }
      :wanted(named) => {
        label = :wanted
        named
      }
      :more(named) => named
    }

    mail.add_folder(file.path(), file.text(), label, score_header) catch mbox.FormatError(_) {
      fail NotMbox { name: file.text() }
    }
  }

  mail
}

pub fn main() -> u8 {
  options = cli.read<Options>("calibrate") catch e { return cli.report(e) }
  mail = read_mail(options) catch e { return io.report(2, "calibrate: {e}") }
  chosen = selection.select(mail.messages)
  examples = chosen.examples.values()
  mix = Mix.of(examples)
  steps = isotonic.fit(examples)
  measured = bands.measure(examples, steps, options.band_width)
  answers = thresholds.answer(options.questions, examples, mix)
  lost = if options.list_lost {
    lost_mail.find(thresholds.lowest(answers), chosen, mail.messages)
  } else {
    []
  }

  io.with_stdout(
    print => print(report.render(mail, chosen, mix, steps, measured, answers, lost))
  ) catch e {
    return io.report(3, "calibrate: the output is incomplete: {e}")
  }

  if steps.is_empty() { return io.report(1, "calibrate: no message could be used") }
  if not options.questions.is_empty() and not mix.has_both_kinds() {
    return io.report(1, "calibrate: a threshold needs both kinds of mail, spam and wanted")
  }

  0
}
