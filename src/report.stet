// Lays out the results as text.
import printf
import unicode
import ./bands { Band }
import ./folders { Mail }
import ./isotonic { Step }
import ./messages { Facts }
import ./probabilities { FourPlaces, shows, shows_no_fall }
import ./selection { Message, Selection }

// Sections with nothing in them are left out.
pub fn render(mail: Mail, chosen: Selection, steps: [Step], measured: [Band]) -> Text {
  proved require isotonic.rises(steps), bands.rises(measured)

  var sections: List<Text> = [summary(mail, chosen)]
  if not steps.is_empty() { sections.push(calibration(steps)) }
  if not measured.is_empty() { sections.push(reliability(measured)) }
  if not chosen.conflicts.is_empty() { sections.push(conflicts(mail.messages, chosen.conflicts)) }
  if mail.messages.any(message => not flaws_of(message.facts).is_empty()) {
    sections.push(left_out(mail.messages))
  }

  sections.join("\n")
}

fn section(title: Str, rows: [List<Text>], alignments: [unicode.Align]) -> Text {
  "{title}\n{unicode.format_table(rows, alignments)}"
}

// Why a message can't be an example, whatever else is in the folders.
table Flaw  | title: Str {
  forwarded | "forwarded copy"
  no_score  | "no score"
  bad_score | "unusable score"
  no_id     | "no Message-ID"
}

fn flaws_of(facts: Facts) -> List<Flaw> {
  var flaws = List<Flaw>()
  if facts.is_forwarded { flaws.push(:forwarded) }
  match facts.score {
    :scored(_) => {}
    :missing => flaws.push(:no_score)
    :not_a_number(_) | :too_large(_) | :unchecked => flaws.push(:bad_score)
  }

  if facts.id is none { flaws.push(:no_id) }
  flaws
}

// Each message is in just one of the rows below the total, so they add up to it.
fn summary(mail: Mail, chosen: Selection) -> Text {
  var flawed = [0; 4], conflicted = 0, usable = 0
  for message in mail.messages {
    if flaws_of(message.facts).first() is some(flaw) {
      flawed[Int(flaw)] += 1
    } else if message.facts.id is some(id) and chosen.conflicts.has(id) {
      conflicted += 1
    } else {
      usable += 1
    }
  }

  used = chosen.examples.size
  spam = chosen.examples.values().count(example => example.is_spam)
  var rows: List<List<Text>> = [
    ["messages read", "{mail.messages.size + mail.deleted}"],
    ["  marked as deleted", "{mail.deleted}"],
  ]
  for flaw in Flaw.all { rows.push(["  {flaw.title}", "{flawed[Int(flaw)]}"]) }
  rows.push(["  conflicted", "{conflicted}"])
  rows.push(["  repeated Message-ID", "{usable - used}"])
  rows.push(["  used as spam", "{spam}"])
  rows.push(["  used as wanted", "{used - spam}"])
  if used > 0 { rows.push(["spam fraction", probabilities.text(spam, used)]) }
  section("Summary", rows, [:left, :right])
}

fn calibration(steps: [Step]) -> Text {
  proved require isotonic.rises(steps)

  var rows: List<List<Text>> = [["from", "to", "examples", "spam", "probability"]]
  rows.append(calibration_rows(steps))
  section("Calibration", rows, [unicode.Align.right; 5])
}

fn calibration_rows(steps: [Step]) -> List<List<Text>> {
  proved require isotonic.rises(steps)
  claim result.size == steps.size
  claim every at, step in steps { shows_step(result[at], step) }
  claim every j in 0..steps.size {
    every i in 0..j { shows_no_fall(result[i][4], result[j][4]) }
  } by {
    probabilities.printing_keeps_order(
      result[i][4],
      steps[i].spam,
      steps[i].size,
      result[j][4],
      steps[j].spam,
      steps[j].size,
    )
  }

  var rows = List<List<Text>>()
  for step in steps {
    rows.push([
      "{step.low}",
      "{step.high}",
      "{step.size}",
      "{step.spam}",
      probabilities.text(step.spam, step.size),
    ])
  }

  rows
}

spec fn shows_step(row: List<Text>, step: Step) -> Bool {
  row.size == 5
    and parsed_int(row[2]) == step.size
    and parsed_int(row[3]) == step.spam
    and shows(row[4], step.spam, step.size)
}

fn reliability(measured: [Band]) -> Text {
  proved require bands.rises(measured)

  var rows: List<List<Text>> = [
    ["from", "below", "examples", "spam", "fitted", "observed", "95% interval"],
  ]
  rows.append(reliability_rows(measured))
  section("Reliability", rows, [unicode.Align.right; 7])
}

fn reliability_rows(measured: [Band]) -> List<List<Text>> {
  proved require bands.rises(measured)
  claim result.size == measured.size
  claim every at, band in measured { shows_band(result[at], band) }
  claim every j in 0..measured.size {
    every i in 0..j { shows_no_fall(result[i][4], result[j][4]) }
  }

  var rows = List<List<Text>>()
  for band in measured {
    (low, high) = band.interval()
    rows.push([
      "{band.low}",
      "{band.high}",
      "{band.size}",
      "{band.spam}",
      band.mean_fitted.text(),
      probabilities.text(band.spam, band.size),
      "{low.to_fixed(4)} to {high.to_fixed(4)}",
    ])
  }

  rows
}

spec fn shows_band(row: List<Text>, band: Band) -> Bool {
  row.size == 7
    and parsed_int(row[2]) == band.size
    and parsed_int(row[3]) == band.spam
    and FourPlaces.read(row[4]) == band.mean_fitted
    and shows(row[5], band.spam, band.size)
}

// Lists every copy of each conflicted Message-ID, so that the wrong one can be found and moved.
fn conflicts(mail: [Message], ids: Set<Text>) -> Text {
  copies = mail.filter(message => message.facts.id is some(id) and ids.has(id))
  var lines = "Conflicts\n"
  for _, group in copies.group_by(message => message.facts.id) {
    for message in group { lines.add(line(message, "filed as {message.label.name}")) }
  }

  lines
}

fn left_out(mail: [Message]) -> Text {
  var lines = "Left out\n"
  for message in mail {
    reasons = flaws_of(message.facts).map(flaw => explain(flaw, message.facts))
    if not reasons.is_empty() { lines.add(line(message, reasons.join("; "))) }
  }

  lines
}

fn explain(flaw: Flaw, facts: Facts) -> Text {
  match (flaw, facts.score) {
    (:bad_score, :not_a_number(value)) => "the score \"{value}\" isn't a number"
    (:bad_score, :too_large(value)) => "the score \"{value}\" is too large"
    (:bad_score, :unchecked) => "its parts are too intricate to rule out a forward"
    else => flaw.title
  }
}

// These lines aren't a table, where one sender's enormous Message-ID would widen every row.
fn line(message: Message, remark: Str) -> Text {
  id = if message.facts.id is some(id) { " <{id}>" } else { "" }
  printf.replace_control_chars("{message.folder} #{message.number}{id}: {remark}") + "\n"
}
