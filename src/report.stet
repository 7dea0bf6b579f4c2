// Lays out the results as text.
import printf
import unicode
import ./bands { Band }
import ./folders { Mail }
import ./isotonic { Example, Mix, Place, Step }
import ./lost_mail { Lost }
import ./message_ids
import ./messages { Facts }
import ./probabilities { FourPlaces, shows, shows_no_fall }
import ./selection { Flaw, Message, Selection }
import ./thresholds { Answer, Question, Threshold }

// Sections with nothing in them are left out.
pub fn render(
  mail: Mail,
  chosen: Selection,
  mix: Mix,
  steps: [Step],
  measured: [Band],
  answers: [Answer],
  lost: [Lost],
) -> Text {
  proved require selection.accounts_for(chosen, mail.messages)
  proved require isotonic.is_mix_of(mix, chosen.examples.values())
  proved require isotonic.is_fit_of(steps, chosen.examples.values())
  proved require bands.are_bands_of(measured, chosen.examples.values(), steps)
  proved require thresholds.are_counts_of(answers, chosen.examples.values())

  // Each message that has no usable score or no Message-ID, or is a forward, is reported.
  claim every message in mail.messages {
    if not selection.is_usable(message) { result.contains(left_out_line(message)) }
  }

  // So is every copy of a conflicted Message-ID.
  claim every message in mail.messages {
    if is_conflicted(message, chosen.conflicts) { result.contains(conflict_line(message)) }
  }

  var text = summary(mail, chosen, mix)
  if not steps.is_empty() { add_section(edit text, calibration(steps)) }
  if not measured.is_empty() { add_section(edit text, reliability(measured)) }
  if not answers.is_empty() {
    add_section(
      edit text,
      threshold_table(answers, steps, mix, proof_only(chosen.examples.values())),
    )
  }

  if not lost.is_empty() { add_section(edit text, lost_list(lost)) }
  if not chosen.conflicts.is_empty() {
    add_section(edit text, conflicts(mail.messages, chosen.conflicts))
  }

  if chosen.outcomes.any(outcome => outcome is :flawed(_)) {
    add_section(edit text, left_out(mail.messages, chosen))
  }

  text
}

// Adds to the text. The claim is what the proofs of the reported lines need to know of that.
fn append(edit text: Text, more: Str) {
  claim every part: Text {
    if (old text).contains(part) or more.contains(part) { text.contains(part) }
  }

  claim text.contains(more)

  text.add(more)
}

fn add_section(edit text: Text, more: Str) {
  append(edit text, "\n")
  append(edit text, more)
}

fn section(title: Str, rows: [List<Text>], alignments: [unicode.Align]) -> Text {
  "{title}\n{unicode.format_table(rows, alignments)}"
}

fn summary(mail: Mail, chosen: Selection, mix: Mix) -> Text {
  proved require selection.accounts_for(chosen, mail.messages)
  proved require isotonic.is_mix_of(mix, chosen.examples.values())

  used = chosen.examples.size
  var rows: List<List<Text>> = [["messages read", "{mail.messages.size + mail.deleted}"]]
  for (title, count) in tally(mail, chosen, mix) { rows.push(["  {title}", "{count}"]) }
  if used > 0 {
    rows.push(["spam fraction", probabilities.text(mix.spam, used)])
  }

  section("Summary", rows, [:left, :right])
}

// Returns the rows below the summary's total.
fn tally(mail: Mail, chosen: Selection, mix: Mix) -> List<(Text, Size)> {
  proved require selection.accounts_for(chosen, mail.messages)
  proved require isotonic.is_mix_of(mix, chosen.examples.values())
  claim result.sum(row => row.1) == mail.messages.size + mail.deleted

  // Mail that's too intricate has no row of its own.
  unusable = chosen.count(:flawed(:bad_score)) + chosen.count(:flawed(:too_intricate))
  [
    ("marked as deleted", mail.deleted),
    (Flaw.forwarded.title, chosen.count(:flawed(:forwarded))),
    (Flaw.no_score.title, chosen.count(:flawed(:no_score))),
    (Flaw.bad_score.title, unusable),
    (Flaw.no_id.title, chosen.count(:flawed(:no_id))),
    ("conflicted", chosen.count(:conflicted)),
    ("repeated Message-ID", chosen.count(:repeated)),
    ("used as spam", mix.spam),
    ("used as wanted", mix.wanted),
  ]
}

fn calibration(steps: [Step]) -> Text {
  proved require isotonic.rises(steps)

  var rows: List<List<Text>> = [["from", "to", "examples", "spam", "probability"]]
  rows.append(calibration_rows(steps))
  section("Calibration", rows, [unicode.Align.right; 5])
}

fn calibration_rows(steps: [Step]) -> List<List<Text>> {
  proved require isotonic.rises(steps)
  claim result.size == steps.size
  claim every at, step in steps { shows_step(result[at], step) }
  claim every j in 0..steps.size {
    every i in 0..j { shows_no_fall(result[i][4], result[j][4]) }
  } by {
    probabilities.printing_keeps_order(
      result[i][4],
      steps[i].spam,
      steps[i].size,
      result[j][4],
      steps[j].spam,
      steps[j].size,
    )
  }

  var rows = List<List<Text>>()
  for step in steps {
    rows.push([
      "{step.low}",
      "{step.high}",
      "{step.size}",
      "{step.spam}",
      probabilities.text(step.spam, step.size),
    ])
  }

  rows
}

spec fn shows_step(row: List<Text>, step: Step) -> Bool {
  row.size == 5
    and parsed_int(row[2]) == step.size
    and parsed_int(row[3]) == step.spam
    and shows(row[4], step.spam, step.size)
}

fn reliability(measured: [Band]) -> Text {
  proved require bands.rises(measured)

  var rows: List<List<Text>> = [
    ["from", "below", "examples", "spam", "fitted", "observed", "95% interval"],
  ]
  rows.append(reliability_rows(measured))
  section("Reliability", rows, [unicode.Align.right; 7])
}

fn reliability_rows(measured: [Band]) -> List<List<Text>> {
  proved require bands.rises(measured)
  claim result.size == measured.size
  claim every at, band in measured { shows_band(result[at], band) }
  claim every j in 0..measured.size {
    every i in 0..j { shows_no_fall(result[i][4], result[j][4]) }
  }

  var rows = List<List<Text>>()
  for band in measured {
    rows.push([
      "{band.low}",
      "{band.high}",
      "{band.size}",
      "{band.spam}",
      band.mean_fitted.text(),
      probabilities.text(band.spam, band.size),
      probabilities.interval_text(band.spam, band.size),
    ])
  }

  rows
}

spec fn shows_band(row: List<Text>, band: Band) -> Bool {
  row.size == 7
    and parsed_int(row[2]) == band.size
    and parsed_int(row[3]) == band.spam
    and FourPlaces.read(row[4]) == band.mean_fitted
    and shows(row[5], band.spam, band.size)
}

fn threshold_table(
  answers: [Answer],
  steps: [Step],
  mix: Mix,
  examples: ProofOnly<List<Example>>,
) -> Text {
  proved require thresholds.are_counts_of(answers, examples), isotonic.is_mix_of(mix, examples)

  var rows: List<List<Text>> = [
    [
      "asked", "threshold", "probability", "lost", "lost share", "95% interval", "missed",
      "missed share",
    ],
  ]
  rows.append(threshold_rows(answers, steps, mix, examples))
  section("Thresholds", rows, [unicode.Align.right; 8])
}

fn threshold_rows(
  answers: [Answer],
  steps: [Step],
  mix: Mix,
  examples: ProofOnly<List<Example>>,
) -> List<List<Text>> {
  proved require thresholds.are_counts_of(answers, examples), isotonic.is_mix_of(mix, examples)
  claim result.size == answers.size
  claim every at, answer in answers {
    shows_threshold(result[at], answer.trial.threshold, examples)
  }

  answers.map(answer => threshold_row(answer, steps, mix))
}

spec fn shows_threshold(row: List<Text>, threshold: Threshold, examples: [Example]) -> Bool {
  lost = thresholds.count_lost(examples, threshold)
  missed = thresholds.count_missed(examples, threshold)
  row.size == 8
    and parsed_int(row[3]) == lost
    and shows(row[4], lost, examples.count(example => not example.is_spam))
    and parsed_int(row[6]) == missed
    and shows(row[7], missed, examples.count(example => example.is_spam))
}

fn threshold_row(answer: Answer, steps: [Step], mix: Mix) -> List<Text> {
  proved require answer.trial.lost <= mix.wanted, mix.wanted > 0
  proved require answer.trial.missed <= mix.spam, mix.spam > 0

  trial = answer.trial
  [
    asked(answer.question),
    if trial.threshold is some(score) { "{score}" } else { "none" },
    if trial.threshold is some(score) { meaning(isotonic.place_of(score, steps)) } else { "-" },
    "{trial.lost}",
    probabilities.text(trial.lost, mix.wanted),
    probabilities.interval_text(trial.lost, mix.wanted),
    "{trial.missed}",
    probabilities.text(trial.missed, mix.spam),
  ]
}

fn asked(question: Question) -> Text {
  match question {
    :threshold(score) => "threshold {score}"
    :max_lost(share) => "max-lost {share}"
    :cost(cost) => "cost {cost}"
  }
}

// Returns a step's probability, or the range between two steps'.
fn meaning(place: Place) -> Text {
  match place {
    :within(step) => probability(step)
    :between(below, above) => {
      low = if below is some(step) { probability(step) } else { "0.0000" }
      high = if above is some(step) { probability(step) } else { "1.0000" }
      "{low} to {high}"
    }
  }
}

fn probability(step: Step) -> Text { probabilities.text(step.spam, step.size) }

fn lost_list(lost: [Lost]) -> Text {
  var lines = "Lost\n"
  for each in lost { append(edit lines, line(each.message, "score {each.score}")) }
  lines
}

// Lists every copy of each conflicted Message-ID, so that the wrong one can be found and moved.
fn conflicts(mail: [Message], ids: Set<Text>) -> Text {
  claim every message in mail {
    if is_conflicted(message, ids) { result.contains(conflict_line(message)) }
  }

  copies = mail.filter(message => message.facts.id is some(id) and ids.has(id))
  var lines = "Conflicts\n"
  groups = copies.group_by(message => message.facts.id).values()
  for at, group in groups {
    invariant every done in groups[..at] {
      every message in done { lines.contains(conflict_line(message)) }
    }

    for i, message in group {
      invariant every done in groups[..at] {
        every each in done { lines.contains(conflict_line(each)) }
      }

      invariant every each in group[..i] { lines.contains(conflict_line(each)) }

      append(edit lines, conflict_line(message))
    }
  }

  lines
}

spec fn is_conflicted(message: Message, ids: Set<Text>) -> Bool {
  message.facts.id is some(id) and ids.has(id)
}

fn conflict_line(message: Message) -> Text { line(message, "filed as {message.label.name}") }

fn left_out(mail: [Message], chosen: Selection) -> Text {
  proved require selection.accounts_for(chosen, mail)
  claim every message in mail {
    if not selection.is_usable(message) { result.contains(left_out_line(message)) }
  }

  var lines = "Left out\n"
  for at, message in mail {
    if chosen.outcomes[at] is :flawed(_) { append(edit lines, left_out_line(message)) }
  }

  lines
}

fn left_out_line(message: Message) -> Text {
  reasons = selection.flaws_of(message.facts).map(flaw => explain(flaw, message.facts))
  line(message, reasons.join("; "))
}

fn explain(flaw: Flaw, facts: Facts) -> Text {
  match (flaw, facts.score) {
    (:bad_score, :not_a_number(value)) => "the score {quoted(value)} isn't a number"
    (:bad_score, :too_large(value)) => "the score {quoted(value)} is too large"
    else => flaw.title
  }
}

// Headers are often folded with a tab, which would look like damage as a control character.
fn quoted(value: Str) -> Text { "\"{value.replace("\t", " ")}\"" }

// These lines aren't a table, where one sender's enormous Message-ID would widen every row.
fn line(message: Message, remark: Str) -> Text {
  id = if message.facts.id is some(id) { " {message_ids.in_brackets(id)}" } else { "" }
  printf.replace_control_chars("{message.folder} #{message.number}{id}: {remark}") + "\n"
}
