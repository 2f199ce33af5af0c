// These tests read the printed report as its owner would, for generated cars and tables.
import random
import ./logs { Remarks }
import ./sums { Sums }
import ./tally { Totals }

// Averages and spreads are in tenths, and most are at a limit or next to one.
fn any_contents(seed: u64) -> Contents {
  var rng = random.new(seed), contents = Contents {}
  for edit banks in contents.totals.sums {
    for edit sums in banks {
      count = [0, 19, 20, 20, 20, 1500][rng.below(6)]
      average = [0, -4, 99, -99, 100, -100, 150, rng.below(2001) - 1000][rng.below(8)]
      spread = [0, 10, 10, 59, 60][rng.below(5)]
      sums = Sums {
        count,
        sum: 10 * count * average,
        squares: 100 * count * (average * average + spread * spread),
      }

      contents.totals.readings += count
    }
  }

  contents.usable = summary.without_frozen(contents.totals.sums)
  contents
}

// The words of a cell in the printed table, such as "+19.0%", "±1.8", "lean" and "(40)".
fn printed_cell(report: Str, condition: Str, bank: Int) -> List<Text> {
  row = report.lines().first_where(line => line.starts_with("{condition}  "))
    else panic("the table has every condition")
  cells = row.split_text("  ").filter(cell => not cell.is_blank())
  cells[2 + bank].words().map(word => word.replace(",", ""))
}

// Whether this is a line such as "yes  idle is lean: bank 1 +19.0%", and the table agrees with it.
fn shows_symptom(report: Str, line: Str) -> Bool {
  (sign, some(citations)) = line.cut(':') else return false
  words = sign.words().list()
  ["yes" | "partly", condition, "is", "lean" | "rich" | "erratic"] = words else return false
  citations.split(',').any(cited => {
    parts = cited.words().list()
    cell = printed_cell(report, condition, parts[1].to_int() else panic("a bank has a number"))
    cell.has(words[3]) and cell[Int(words[3] == "erratic")] == parts[2]
  })
}

// Returns how many faults are listed.
fn expect_evidence(report: Str) -> Size {
  entries = report.split_text(" (score ").list()[1..]
  for entry in entries {
    expect entry.lines().any(line => shows_symptom(report, line))
  }

  entries.size
}

test "each of the standard faults is printed over a symptom from the table of trims" {
  known = faults.standard()
  var listed = 0
  for seed in 0..100 {
    listed += expect_evidence(write(any_contents(u64(seed)), known, seed % 3 > 0, seed % 2 > 0))
  }

  expect listed >= 100
}

test "each fault of any table is printed over a symptom from the table of trims" (
  seed: u64,
  known: List<Fault>,
  has_two_banks: Bool,
) {
  named = known.map(fault => Fault { ..fault, name: "Fault", check: "Look." })
  contents = any_contents(seed)
  trims = summary.summarize(contents.totals.sums, contents.usable, has_two_banks)
  suspects = diagnosis.rank(trims, named)
  expect expect_evidence(write(contents, named, has_two_banks, true)) == suspects.size
}

test "a condition is printed as normal just when each bank's trim is" (
  seed: u64,
  has_two_banks: Bool,
) {
  contents = any_contents(seed)
  report = write(contents, [], has_two_banks, false)
  normal = report.lines().first_where(line => line.starts_with("Normal:")) else ""
  banks: List<Int> = if has_two_banks { [1, 2] } else { [1] }
  for condition in Condition.all {
    is_normal = normal.contains(condition.name)
    expect is_normal == banks.all(bank => printed_cell(report, condition.name, bank).has("normal"))
    expect not is_normal
      or banks.all(bank => contents.totals.sums[Int(condition)][bank - 1].count >= 20)
  }
}

test "a count of banks that neither the owner nor a measurement confirms is pointed out" (
  seed: u64,
  stated: Bool?,
  has_columns: Bool,
  zeros_in_bank_two: u8?,
) {
  var contents = any_contents(seed)
  contents.remarks.has_second_bank = has_columns
  if zeros_in_bank_two is some(count) {
    for edit banks in contents.totals.sums { banks[1] = Sums { count } }
    contents.usable = summary.without_frozen(contents.totals.sums)
  }

  report = write(contents, [], stated, false)
  is_one_sided =
    stated is none and has_columns and has_figures(report, 1) and not has_figures(report, 2)
  expect report.contains("--banks 1") == is_one_sided
  expect report.contains("--banks 2") == (stated is none and not has_columns)
}

fn has_figures(report: Str, bank: Int) -> Bool {
  Condition.all.any(condition => printed_cell(report, condition.name, bank)[0].ends_with("%"))
}

// Its averages are multiples of 5%, like every limit that a sign has.
fn coarse_contents(edit rng: random.Rng) -> Contents {
  var contents = Contents {}
  for edit banks in contents.usable {
    is_logged = rng.below(3) > 0
    for edit sums in banks {
      if not is_logged or rng.below(5) == 0 { continue }
      (average, spread) = (50 * (rng.below(7) - 3), [10, 10, 60][rng.below(3)])
      sums = Sums {
        count: 20,
        sum: 200 * average,
        squares: 2000 * (average * average + spread * spread),
      }

      contents.totals.readings += 20
    }
  }

  contents.totals.sums = contents.usable
  contents
}

fn any_table(edit rng: random.Rng) -> List<Fault> {
  conditions = ["idle", "cruise", "sprint"]
  var text = ""
  for number in 0..4 {
    text += "fault F{number}\naffects {["one", "every"][rng.below(2)]} bank\ncheck Look.\n"
    text += "9 climb is {["lean", "rich"][number % 2]}\n"
    for _ in 0..3 {
      at = rng.below(3)
      other = [conditions[(at + 1) % 3], conditions[(at + 2) % 3], "the other bank"][rng.below(3)]
      kinds: List<Text> = [
        "lean",
        "normal",
        "rich",
        "erratic",
        "steady",
        "like {other}",
        "leaner than {other}",
        "richer than {other}",
      ]
      text += "{1 + rng.below(3)} {conditions[at]} is {kinds[rng.below(kinds.size)]}\n"
    }
  }

  faults.parse(text)
}

// The cell as it is if it needs no logging, or else with averages at and between the limits.
fn possible_cells(trims: Summary, condition: Condition, bank: engine.Bank) -> List<Cell> {
  cell = trims.cell(condition, bank)
  if cell is :measured(_) or not trims.banks().has(bank) { return [cell] }
  var cells = List<Cell>()
  for step in -15..=15 {
    for spread in [10, 90] {
      cells.push(:measured(Measurement { readings: 20, average: 50 * step / 3, spread }))
    }
  }

  cells
}

// The slow model, which ranks the faults again for each thing that a drive might show.
fn plain_could_change_lead(trims: Summary, known: [Fault], condition: Condition) -> Bool {
  suspects = diagnosis.rank(trims, known)
  leading = advice.leading(suspects)
  for one in possible_cells(trims, condition, :one) {
    for two in possible_cells(trims, condition, :two) {
      var later = trims
      later.cells[Int(condition)] = [one, two]
      ranked = diagnosis.rank(later, known)
      scores = leading.map(was => {
        ranked.first_where(now => now.name == was.name and now.banks == was.banks)?.score() else 0
      })

      for at in 1..leading.size {
        was_behind = leading[at].score() < leading[0].score()
        if scores[at] > scores[0] or (scores[at] > 0 and scores[at] == scores[0] and was_behind) {
          return true
        }
      }
    }
  }

  false
}

test "checks are followed by just the conditions that could change the lead" {
  set_time_limit(120s)
  var counts = [0, 0]
  for seed in 0..300 {
    var rng = random.new(u64(seed))
    (contents, has_two_banks) = (coarse_contents(edit rng), seed % 2 == 0)
    known = if seed % 5 == 0 { faults.standard() } else { any_table(edit rng) }
    report = write(contents, known, has_two_banks, seed % 3 == 0)
    listed = report.cut_text("log what could change the leading cause\n").1
    if not report.contains("Next, check in this order") {
      expect listed is none
      continue
    }

    trims = summary.summarize(contents.usable, contents.usable, has_two_banks)
    expected = advice.still_to_log(trims)
      .filter(condition => plain_could_change_lead(trims, known, condition))
      .map(condition => " - {condition.name}: {how_to_reach(condition)}\n")
    expect (seed, listed is none, listed else "") == (seed, expected.is_empty(), expected.join(""))
    counts[Int(listed is none)] += 1
  }

  expect counts.all(count => count >= 20)
}

test "a separating drive can always change the lead" {
  set_time_limit(120s)
  var drives = 0
  for seed in 0..1000 {
    var rng = random.new(u64(seed))
    (contents, has_two_banks) = (coarse_contents(edit rng), seed % 4 > 0)
    known = if seed % 5 < 2 { faults.standard() } else { any_table(edit rng) }
    report = write(contents, known, has_two_banks, false).words().list().join(" ")
    asked = Condition.all.first_where(
      each => report.contains("once it's warm, {how_to_reach(each)}")
    ) else continue
    trims = summary.summarize(contents.usable, contents.usable, has_two_banks)
    expect (seed, plain_could_change_lead(trims, known, asked)) == (seed, true)
    drives += 1
  }

  expect drives >= 50
}

// A line under a cause, such as "yes" and "idle is lean: bank 1 +19.0%".
data PrintedSign { mark: Text, evidence: Text, weight: Int }

fn PrintedSign.has_abnormal_figure(self) -> Bool {
  @evidence.replace(",", "").words().any(word => {
    (word.strip_suffix("%")?.to_float() is some(average) and average.abs() >= 10.0)
      or (word.strip_prefix("±")?.to_float() is some(spread) and spread >= 6.0)
  })
}

fn PrintedSign.is_symptom(self) -> Bool {
  ["lean:", "rich:", "erratic:"].any(word => @evidence.contains(word))
}

// `lines` are those below the fault's name.
fn plain_evidence(lines: [Str], fault: Fault, has_two_banks: Bool) -> Text {
  tried = fault.signs.filter(sign => has_two_banks or not sign.words().contains("other bank"))
  var printed = List.filled_by(tried.size, at => {
    PrintedSign {
      mark: lines[at][..10].trim(),
      evidence: lines[at][10..],
      weight: tried[at].weight,
    }
  })

  printed.sort_by(sign => -sign.weight)
  fitting = printed.filter(sign => sign.mark == "yes")
  if fitting[0].has_abnormal_figure() { return fitting[0].evidence }
  candidates = fitting + printed.filter(sign => sign.mark == "partly")
  candidates.filter(sign => sign.is_symptom())[0].evidence
}

fn plain_log_next(report: Str) -> Text {
  words = report.words().list().join(" ")
  asked = Condition.all
    .filter_map(condition => words.find_bytes(how_to_reach(condition)).map(at => (at, condition)))
    .sorted_by(((at, _)) => at)
    .map(((_, condition)) => condition.name)
  if asked.is_empty() { "" } else { " Log next: {asked.join(", ")}." }
}

// The slow model of --brief, which copies its line out of the printed report.
fn plain_brief(report: Str, known: [Fault], has_two_banks: Bool) -> Text {
  if report.starts_with("Used 0 of") { return report.cut_text("\n\n").0.replace("\n", " ") + "\n" }

  causes = report.split_text("\n\n").list()[3].lines()
  if causes[0] != "Likely causes" { return "{causes.join(" ")}{plain_log_next(report)}\n" }

  first = causes[1].trim_prefix("1. ")
  name = first.cut_text(" (score").0.cut(',').0
  fault = known.first_where(each => each.name == name) else panic("the table has the cause")
  tied = causes.count(line => line.starts_with("1. ")) - 1
  ties = if tied > 0 { " Tied with {tied} more." } else { "" }
  cited = plain_evidence(causes[2..], fault, has_two_banks)
  "{first}, because {cited}.{ties}{plain_log_next(report)}\n"
}

test "the brief line says what the printed report does" {
  set_time_limit(120s)
  var lines = List<Text>()
  for seed in 0..600 {
    var rng = random.new(u64(seed))
    contents = if seed % 3 == 0 { any_contents(u64(seed)) } else { coarse_contents(edit rng) }
    known = if seed % 5 < 2 { faults.standard() } else { any_table(edit rng) }
    has_two_banks = seed % 2 == 0
    report = write(contents, known, has_two_banks, seed % 7 == 0)
    line = brief(contents, known, has_two_banks)
    expect (seed, line) == (seed, plain_brief(report, known, has_two_banks))
    lines.push(line)
  }

  for part in ["Tied with", "%. Log next", " vs ", "±", ", bank 2 (", "no fault in", "may hide"] {
    expect (part, lines.any(line => line.contains(part))) == (part, true)
  }
}

test "with no row used, the brief line is the opening paragraph" (
  counts: [u16?; 5],
  noted: Remarks,
  has_two_banks: Bool?,
) {
  [cold, stopped, open_loop, incomplete, damaged] =
    counts.map(count => Int(count else 0)) else panic("there are five")
  contents = Contents {
    totals: Totals { readings: cold + stopped + open_loop, unusable: [cold, stopped, open_loop] },
    remarks: Remarks { ..noted, incomplete, damaged },
  }

  opening =
    write(contents, faults.standard(), has_two_banks, false).cut_text("\n\n").0.replace("\n", " ")
  expect brief(contents, faults.standard(), has_two_banks) == "{opening}\n"
}

test "the brief line spaces a file's name as the opening paragraph does" {
  remarks = Remarks { damaged: 1, first_damaged: logs.Place { file: " my  log\t", line: 2 } }
  expect brief(Contents { remarks }, [], none)
    == "Used 0 of 1 rows. Set aside: 1 damaged (first at my log\u{fffd}:2).\n"
}
