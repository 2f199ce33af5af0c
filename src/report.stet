// Puts the results into words.
import printf
import unicode
import unicode/wrapping
import ./advice { Drive }
import ./diagnosis { Finding, Observation, Suspect }
import ./engine { Condition, Speed, Unusable }
import ./faults { Fault, Sign }
import ./logs { Contents }
import ./summary { Cell, Measurement, Summary, Tenths }

const page_width = 100

// What the logs show. Both the report and the brief line are written from this.
data Results { trims: Summary, suspects: List<Suspect> }

// `has_two_banks` is what the owner said.
fn work_out(contents: Contents, known: [Fault], has_two_banks: Bool?) -> Results {
  Contents { totals, usable, remarks } = contents
  trims = summary.summarize(totals.sums, usable, has_two_banks else remarks.has_second_bank)
  Results { trims, suspects: diagnosis.rank(trims, known) }
}

spec fn measured_trims(contents: Contents, has_two_banks: Bool?) -> Summary {
  summary.summarize(
    contents.totals.sums,
    contents.usable,
    has_two_banks else contents.remarks.has_second_bank,
  )
}

// The whole report. `lists_all` adds the weaker matches.
pub fn write(contents: Contents, known: [Fault], has_two_banks: Bool?, lists_all: Bool) -> Text {
  // Every fault that's suggested has its evidence printed.
  spec measured = measured_trims(contents, has_two_banks)
  spec ranked = diagnosis.rank(measured, known)
  claim every suspect in (if lists_all { ranked[..] } else { advice.leading(ranked) }) {
    prints_evidence(result, suspect, measured)
  }

  Results { trims, suspects } = work_out(contents, known, has_two_banks)
  leading = advice.leading(suspects)
  var text = paragraph("", opening(contents, trims))
  text += "\n{trim_table(trims)}\n"
  text += "{coverage(trims, is_bank_count_given: has_two_banks is not none)}\n"
  append(edit text, ranking(trims, suspects, if lists_all { suspects.size } else { leading.size }))
  step = step_text(trims, leading)
  if not step.is_empty() { append(edit text, "\n{step}") }
  text
}

// One line in place of the report, to paste into a message.
pub fn brief(contents: Contents, known: [Fault], has_two_banks: Bool?) -> Text {
  claim result.ends_with("\n") and is_unbroken(result.bytes[..result.size - 1])

  // These are the same trims and suspects that `write` makes its claim about.
  spec measured = measured_trims(contents, has_two_banks)
  claim if contents.totals.used() > 0 and diagnosis.rank(measured, known).first() is some(first) {
    result.starts_with(printf.replace_control_chars(title(measured, first)))
      and cites_abnormal_figure(result, first)
  }

  Results { trims, suspects } = work_out(contents, known, has_two_banks)
  if contents.totals.used() == 0 { return one_line(opening(contents, trims)) }

  answer: Text = if suspects.is_empty() { why_no_suspects(trims) } else { verdict(trims, suspects) }
  to_log = advice.next_step(trims, advice.leading(suspects)).conditions()
  ending = if to_log.is_empty() { "" } else { " Log next: {names(to_log)}." }
  "{answer}{ending}\n"
}

spec fn is_unbroken(text: [u8]) -> Bool {
  every byte in text { byte >= ' ' }
}

spec fn cites_abnormal_figure(text: [u8], suspect: Suspect) -> Bool {
  any finding in suspect.findings {
    text.contains(evidence_text(finding)) and diagnosis.is_worth_citing(finding)
  }
}

// The first suspect, its evidence, and how many others share its place.
fn verdict(trims: Summary, suspects: [Suspect]) -> Text {
  proved require not suspects.is_empty()
    and suspects[0].score() > 0
    and suspects[0].has_real_symptoms()
  claim is_unbroken(result) and cites_abnormal_figure(result, suspects[0])
  claim result.starts_with(printf.replace_control_chars(title(trims, suspects[0])))

  first = suspects[0]
  cause = printf.replace_control_chars(title(trims, first))
  tied = suspects[1..].count(other => other.score() == first.score())
  ties = if tied == 0 { "" } else { " Tied with {tied} more." }
  "{cause}, because {evidence(first.main_finding())}.{ties}"
}

// Wraps the text, with `lead` before its first line and the other lines indented to match.
fn paragraph(lead: Str, text: Str) -> Text {
  safe = printf.replace_control_chars(text)
  lines = wrapping.at_spaces(safe, F64(page_width - lead.size), word => F64(word.char_count()))
  lead + lines.join("\n" + " ".repeat(lead.size)) + "\n"
}

// The words that `paragraph` would wrap, with one space between them as there.
fn one_line(text: Str) -> Text {
  words = text.split(' ').filter(word => not word.is_empty())
  printf.replace_control_chars(words.join(" ")) + "\n"
}

// This is `+=`, with the facts that the claims below need.
fn append(edit text: Text, more: Str) {
  claim text.contains(more)
  claim every part: List<u8> {
    if (old text).contains(part) or more.contains(part) { text.contains(part) }
  }

  text += more
}

fn decimal(tenths: Tenths) -> Text { "{tenths.abs() / 10}.{tenths.abs() % 10}" }

fn percent(tenths: Tenths) -> Text { "{if tenths < 0 { "-" } else { "+" }}{decimal(tenths)}%" }

// Says which rows were used, and why the others weren't.
fn opening(contents: Contents, trims: Summary) -> Text {
  Contents { totals, remarks, .. } = contents
  rows = totals.readings + remarks.incomplete + remarks.damaged
  used = totals.used()
  first = if remarks.first_damaged is some(at) { " (first at {at.file}:{at.line})" } else { "" }
  reasons: List<(Int, Text)> = [
    (totals.unusable[Int(Unusable.cold)], "from a cold engine (below {engine.warm_celsius} °C)"),
    (totals.unusable[Int(Unusable.stopped)], "with the engine stopped"),
    (totals.unusable[Int(Unusable.open_loop)], "in open loop"),
    (remarks.incomplete, "with a value missing"),
    (remarks.damaged, "damaged{first}"),
  ]

  var text: Text = if remarks.is_merged { "Merged by time. " } else { "" }
  text += "Used {used.with_commas()} of {rows.with_commas()} rows."
  counts = reasons.filter(((n, _)) => n > 0).map(((n, why)) => "{n.with_commas()} {why}")
  if not counts.is_empty() { text += " Set aside: {counts.join(", ")}." }
  if remarks.lacks_fuel_status {
    text += " Some rows have no fuel status, so open-loop rows may be among those used."
  }

  with_frozen = summary.summarize(totals.sums, totals.sums, trims.has_two_banks)
  if trims != with_frozen { text += " Trims that never moved in a log were left out." }
  if used == 0 and remarks.incomplete > 0 and remarks.has_time_column {
    text += " If the logger writes one sensor at a time, pass --merge."
  }

  text
}

fn speed_range(speed: Speed) -> Text {
  match speed {
    :low => "{engine.running_rpm}-{engine.cruising_rpm - 1}"
    :middle => "{engine.cruising_rpm}-{engine.high_rpm - 1}"
    :high => "{engine.high_rpm}+"
  }
}

fn load_range(condition: Condition) -> Text {
  limit = engine.heavy_load_percent
  if condition.is_heavy { "{limit}%+" } else { "<{limit}%" }
}

fn judgment(found: Measurement) -> Text {
  if not found.is_erratic() { return found.mixture().name }
  if found.mixture() is :normal { "erratic" } else { "{found.mixture().name}, erratic" }
}

fn cell_text(cell: Cell) -> Text {
  match cell {
    :measured(found) => {
      figures = "{percent(found.average).pad_start(6)} ±{decimal(found.spread)}"
      "{figures} {judgment(found)} ({found.readings.with_commas()})"
    }
    :not_recorded => "not recorded"
    :too_few(readings) => "too few readings ({readings})"
    :frozen => "trim never moved"
  }
}

fn trim_table(trims: Summary) -> Text {
  var titles: List<Text> = ["Condition", "RPM", "Load"]
  for bank in trims.banks() { titles.push("Bank {bank.number} trim (readings)") }

  var rows: List<List<Text>> = [titles]
  for condition in Condition.all {
    var row: List<Text> = [condition.name, speed_range(condition.speed), load_range(condition)]
    for bank in trims.banks() { row.push(cell_text(trims.cell(condition, bank))) }
    rows.push(row)
  }

  unicode.format_table(rows, [])
}

fn names(conditions: [Condition]) -> Text { conditions.map(condition => condition.name).join(", ") }

fn coverage(trims: Summary, is_bank_count_given: Bool) -> Text {
  var text = ""
  for (health, lead) in [
    (summary.Health.abnormal, "Abnormal: "),
    (:normal, "Normal:   "),
    (:unknown, "Unknown:  "),
  ] {
    conditions = trims.conditions(health)
    if not conditions.is_empty() { text += paragraph(lead, names(conditions)) }
  }

  if is_bank_count_given { return text }
  if not trims.has_two_banks {
    text += "Only bank 1 was logged. If the engine has two, as a V engine does, pass --banks 2.\n"
  } else if trims.has_measured(:one) and not trims.has_measured(:two) {
    text += "Only bank 1 was measured. If the engine has no second bank, pass --banks 1.\n"
  }

  text
}

// Such as "idle is lean: bank 1 +19.0%, bank 2 +18.2%".
spec fn evidence_text(finding: Finding) -> [u8] {
  finding.sign.words().bytes
    + ": ".bytes
    + finding.observations.map(seen => figures_text(finding.sign, seen)).join(", ")
}

spec fn figures_text(sign: Sign, seen: Observation) -> [u8] {
  bank = if seen.bank is :one { "bank 1 ".bytes } else { "bank 2 ".bytes }
  compared = if seen.other is some(other) { " vs ".bytes + average_text(other) } else { "".bytes }
  match sign.expected {
    :erratic | :steady => bank + "±".bytes + tenths_text(seen.measured.spread) + compared
    :mixture(_) | :compared(_, _) => bank + average_text(seen.measured) + compared
  }
}

spec fn average_text(found: Measurement) -> [u8] {
  (if found.average < 0 { "-".bytes } else { "+".bytes }) + tenths_text(found.average) + "%".bytes
}

spec fn tenths_text(tenths: Int) -> [u8] {
  signed_decimal(tenths.abs() / 10) + ".".bytes + signed_decimal(tenths.abs() % 10)
}

fn citation(sign: Sign, seen: Observation) -> Text {
  claim result.bytes == figures_text(sign, seen) and is_unbroken(result)

  figure = if sign.expected is :erratic | :steady {
    "±{decimal(seen.measured.spread)}"
  } else {
    percent(seen.measured.average)
  }

  compared = if seen.other is some(other) { " vs {percent(other.average)}" } else { "" }
  "bank {seen.bank.number} {figure}{compared}"
}

fn evidence(finding: Finding) -> Text {
  claim result.bytes == evidence_text(finding) and is_unbroken(result)

  citations = finding.observations.map(seen => citation(finding.sign, seen))
  "{finding.sign.words()}: {citations.join(", ")}"
}

// This line isn't wrapped, since nothing is proved of wrapping. It has none of the owner's words.
fn finding_text(finding: Finding) -> Text {
  claim finding.observations.is_empty() or result.contains(evidence_text(finding))

  sign = finding.sign
  if finding.observations.is_empty() { return "   ?      {sign.words()}: no data\n" }

  points = finding.points()
  answer = if points > 0 { "yes" } else if points < 0 { "no" } else { "partly" }
  var text = "   {answer.pad_end(7)}"
  append(edit text, evidence(finding))
  append(edit text, "\n")
  text
}

// The text has one of the suspect's symptoms, with the abnormal figure that the log has for it.
spec fn prints_evidence(text: [u8], suspect: Suspect, trims: Summary) -> Bool {
  any finding in suspect.findings {
    text.contains(evidence_text(finding))
      and any seen in finding.observations { diagnosis.is_evidence(seen, finding.sign, trims) }
  }
}

fn title(trims: Summary, suspect: Suspect) -> Text {
  banks = match suspect.banks[..] {
    [bank] => if trims.has_two_banks { ", bank {bank.number}" } else { "" }
    else => ", both banks"
  }

  "{suspect.name}{banks} (score {suspect.score()})"
}

fn suspect_text(trims: Summary, suspect: Suspect, place: Int) -> Text {
  proved require diagnosis.cites_evidence(suspect, trims)
  claim prints_evidence(result, suspect, trims)

  var text = paragraph("{place}. ", title(trims, suspect))
  for done, finding in suspect.findings {
    invariant every earlier in suspect.findings[..done] {
      earlier.observations.is_empty() or text.contains(evidence_text(earlier))
    }

    append(edit text, finding_text(finding))
  }

  text
}

const all_clear =
  "The trims are normal in every condition. Look next at spark, compression and engine mounts."

fn why_no_suspects(trims: Summary) -> Str {
  claim (result == all_clear) == every condition: Condition { trims.health(condition) is :normal }

  if not trims.conditions(:abnormal).is_empty() {
    "The trims are abnormal, but no fault in the table fits what was measured."
  } else if trims.conditions(:unknown).is_empty() {
    all_clear
  } else {
    "Nothing that was measured points to a fault, but an unknown condition may hide one."
  }
}

// Lists the first `shown` suspects. Those that tie share a place.
fn ranking(trims: Summary, suspects: [Suspect], shown: Size) -> Text {
  proved require every suspect in suspects { diagnosis.cites_evidence(suspect, trims) }
  claim every suspect in suspects.first_items(shown) { prints_evidence(result, suspect, trims) }

  if suspects.is_empty() { return paragraph("", why_no_suspects(trims)) }

  var text = "Likely causes\n"
  for done, suspect in suspects[..shown] {
    invariant every earlier in suspects[..done] { prints_evidence(text, earlier, trims) }

    place = 1 + suspects.count(other => other.score() > suspect.score())
    append(edit text, suspect_text(trims, suspect, place))
  }

  if shown < suspects.size {
    text += "--all adds {(suspects.size - shown).with_noun("more match", "more matches")}.\n"
  }

  text
}

table how_to_reach(condition: Condition) -> Str {
  :idle    => "let the engine idle while parked outdoors"
  :creep   => "inch up a ramp below 1,200 rpm, with the air conditioning on"
  :cruise  => "drive steadily on a level road at 1,500 to 2,200 rpm"
  :climb   => "drive up a long hill in a high gear, at 1,500 to 2,200 rpm"
  :revving => "hold 2,600 rpm in neutral while parked outdoors"
  :sprint  => "accelerate firmly in a low gear, above 2,400 rpm but short of full throttle"
}

fn drive_text(trims: Summary, leader: Suspect, drive: Drive) -> Text {
  what = if trims.has_two_banks { "both banks" } else { "it" }
  var text = paragraph(
    "",
    "Next, a test drive: once it's warm, {how_to_reach(drive.condition)}. Log {what} for at "
      + "least {summary.min_readings} readings, and run this again with the old and new logs.",
  )

  var predictions = List<Text>()
  for found in drive.disputes {
    predictions.push_unique("{leader.name} predicts that {found.leader_expects.words()}.")
    predictions.push_unique("{found.rival} predicts that {found.rival_expects.words()}.")
  }

  for prediction in predictions { text += paragraph(" - ", prediction) }
  text + paragraph("", "Or check the first cause now: {leader.check}")
}

const log_unknown = "Next, a test drive: with the engine warm, log what's unknown"
const log_first = "Or first, with the engine warm, log what could change the leading cause"

// It's empty if there's nothing to suspect, and nothing left to log.
fn step_text(trims: Summary, leading: [Suspect]) -> Text {
  match advice.next_step(trims, leading) {
    :log_unknown(conditions) => logging_text(log_unknown, conditions)
    :drive(drive) => drive_text(trims, leading[0], drive)
    :check(worth_logging) => checks_text(leading) + logging_text(log_first, worth_logging)
  }
}

fn checks_text(leading: [Suspect]) -> Text {
  var text = "Next, check in this order, and stop at the first that finds something\n"
  for suspect in advice.to_check(leading) {
    text += paragraph(" - ", "{suspect.name}: {suspect.check}")
  }

  text
}

// It's empty if there are no conditions.
fn logging_text(heading: Str, conditions: [Condition]) -> Text {
  if conditions.is_empty() { return "" }

  var text = "{heading}\n"
  for condition in conditions {
    text += paragraph(" - ", "{condition.name}: {how_to_reach(condition)}")
  }

  text
}
