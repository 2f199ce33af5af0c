import sim
import ./engine { Condition, Unusable }
import ./samples { all_names }
import ./trips { any_log, damaged }
import ./sums { Sums }

// The plain version, a line at a time.
fn Reader.add_lines(edit self, text: [u8]) {
  parts = (text.strip_prefix("\u{feff}") else text).split('\n').list()
  for line in parts[..parts.size - 1] { @add_line(line.strip_suffix("\r") else line) }
  if parts[parts.size - 1].is_empty() { return }
  @add_line(parts[parts.size - 1]) catch problem {
    if @mode is none { fail problem }
    @count_bad_row(:damaged)
  }
}

// As in the program, each piece is written over the last.
fn Reader.add_pieces(edit self, text: [u8], piece_size: Size) {
  var buffer = List.filled(grid.buffer_size(min(piece_size, text.size)), u8(0))
  for piece in text.chunks(piece_size) {
    buffer[..piece.size].copy_from(piece)
    @add_piece(buffer, piece.size)
  }
}

// How a log is given to the reader: in pieces of some size, as the program does, or as the plain
// version does.
pub type Feed = pieces(Size) | lines

pub type Outcome = accepted(Contents) | refused(Problem, Place)

pub fn read_log(
  log: [u8],
  hints: Hints = Hints {},
  merges: Bool = false,
  feed: Feed = :pieces(100_000),
) -> Outcome {
  var reader = Reader("log", hints, merges)
  {
    match feed {
      :pieces(size) => reader.add_pieces(log, size)
      :lines => reader.add_lines(log)
    }

    Outcome.accepted(reader.finish())
  } catch problem {
    :refused(problem, reader.place)
  }
}

// Fails if the log was refused.
pub fn Outcome.contents(self) -> Contents {
  match self {
    :accepted(found) => found
    :refused(problem, _) => fail problem
  }
}

pub fn Outcome.refused_line(self) -> Size? {
  if self is :refused(_, place) { place.line } else { none }
}

// A word for each line of a merged log that counts: a reading's temperature, or why it was set
// aside.
pub fn merged_lines(log: Str, hints: Hints = Hints {}) -> Text {
  var reader = Reader("log", hints, merges: true), words = List<Text>()
  for line in log.lines() {
    (reader.tally, reader.remarks) = (Tally(), Remarks {})
    reader.add_line(line)
    words.grow_by(reader.remarks.incomplete, "incomplete")
    words.grow_by(reader.remarks.damaged, "damaged")
    for degrees in tally.waiting_temperatures(reader.tally) { words.push("{degrees}") }
  }

  _ = reader.finish()
  words.join(" ")
}

fn reading_of(line: Str) -> Reading {
  var splitter = Splitter(',')
  read_line(edit splitter, line, layouts.wide(header.read(all_names), Hints {}))
}

test "a row's trims are added up, and rounded to hundredths" {
  expect reading_of("812.75,21.9,90.5,2,3.906,7.031,\"-1,5\",-0.005") == Reading {
    rpm: 812,
    load_percent: 21,
    coolant_celsius: 90,
    is_open_loop: false,
    trims: [1094, -151],
  }
}

test "a trim that wasn't read isn't taken for zero" {
  gap = each("", "-", "N/A", "NaN", "-100", "99.22")
  expect reading_of("800,20,90,2,1,2,{gap},4").trims == [300, none]
  expect reading_of("800,20,90,2,1,{gap},{gap},4") fails BadRow.incomplete
}

test "a row with no coolant temperature isn't taken for warm" {
  expect reading_of("800,20,,2,1,2,3,4") fails BadRow.incomplete
}

test "an impossible row is damaged" {
  line = each(
    "800,20,90,2,1,2,3",
    "800,20,90,2,1,2,3,4,5",
    "-1,20,90,2,1,2,3,4",
    "800,256,90,2,1,2,3,4",
    "800,20,216,2,1,2,3,4",
    "800,20,90,3,1,2,3,4",
    "800,20,90,2,101,2,3,4",
    "800,20,90,2,1,2,,x",
    "800,20,90,2,1,2,3,\"4",
  )

  expect reading_of(line) fails BadRow.damaged
}

test "a row means the same however each of its numbers is written" {
  (before, after) = each(("", ".0"), ("", ",000"), ("", "."), ("0", ""), ("+", ""), (" ", ".00 "))
  columns = all_names.replace(",", ";")
  for status in 0..=17 {
    row = [800, 20, 90, status, 1, 2, 3, 4]
    written = row.map(value => "{before}{value}{after}").join(";")
    expect read_log("{columns}\n{written}\n").contents()
      == read_log("{columns}\n{row.map(value => "{value}").join(";")}\n").contents()
  }
}

test "bad rows are counted, and the first damaged one is named" {
  Contents { totals, remarks, .. } =
    read_log("# a comment\n{all_names}\n\n800,20,90,2,1,2,,\n,,,,,,,\n800,2\nnoise\n").contents()

  expect totals.sums[Int(Condition.idle)] == [Sums { count: 1, sum: 300, squares: 90_000 }, Sums {}]
  expect remarks == Remarks {
    incomplete: 1,
    damaged: 2,
    first_damaged: Place { file: "log", line: 6 },
    has_second_bank: true,
  }
}

expect read_log("").contents() fails Problem.no_header
expect read_log("800,20,90,1,2").contents() fails Problem.no_header

const sample: Str = embed "../examples/driveway.csv"

test "a sample log is read as the plain version reads it, however it's cut" {
  text = each("", "\u{feff}") + sample.replace("\n", each("\n", "\r\n")).trim()
  expect read_log(text, feed: :pieces(each(2, 100, 2048, 100_000))).contents()
    == read_log(text, feed: :lines).contents()
}

test "a piece that's larger than a grid's window matches the plain version" {
  row = "800,20,90,2,1,2,3,4,{"x".repeat(each(400, 1979, 1981, 70_000))}\n"
  text = "{all_names},note\n" + row.repeat(150_000 / row.size)
  expect read_log(text).contents() == read_log(text, feed: :lines).contents()
}

test "a generated log matches the plain version" (seed: u64, hints: Hints, cut: u16) {
  text = any_log(seed)
  trace(text)
  expect read_log(text, hints, feed: :pieces(500 + Int(cut))).contents()
    == read_log(text, hints, feed: :lines).contents()
}

test "a log of thousands of rows matches the plain version, in pieces of the program's sizes" (
  seed: u64,
  is_file: Bool,
) {
  set_time_limit(120s)
  text = any_log(seed, most_rows: 6000)
  expect read_log(text, feed: :pieces(if is_file { 256 * 1024 } else { 64 * 1024 })).contents()
    == read_log(text, feed: :lines).contents()
}

test "a log with damaged bytes is read or refused as the plain version does" (
  seed: u64,
  hints: Hints,
  cut: u16,
) {
  bytes = damaged(any_log(seed), seed)
  expect read_log(bytes, hints, feed: :pieces(100 + Int(cut)))
    == read_log(bytes, hints, feed: :lines)
}

test "no number of decimals makes a cold row warm, or a warm one cold" {
  (unit, limit) = each(("c", 70), ("f", 158))
  quote = each("", "\"")
  var text = "rpm,load,coolant_{unit},stft1,ltft1\n"
  for places in 0..30 {
    text += "800,20,{quote}{limit - 1}.{"9".repeat(places)}{quote},50,0\n"
    text += "800,20,{quote}{limit}.{"0".repeat(places)}{quote},1,0\n"
  }

  totals = read_log(text).contents().totals
  expect totals.unusable[Int(Unusable.cold)] == 30
  expect totals.sums[Int(Condition.idle)][0] == Sums { count: 30, sum: 3000, squares: 300_000 }
}

test "no number of decimals makes a failed sensor's row warm, or a hot one incomplete" {
  (unit, top) = each(("c", 215), ("f", 419))
  quote = each("", "\"")
  var text = "rpm,load,coolant_{unit},stft1,ltft1\n"
  for places in 0..30 {
    text += "800,20,{quote}{top}.{"0".repeat(places)}{quote},50,0\n"
    text += "800,20,{quote}{top - 1}.{"9".repeat(places)}{quote},1,0\n"
  }

  Contents { totals, remarks, .. } = read_log(text).contents()
  expect remarks.incomplete == 30
  expect totals.sums[Int(Condition.idle)][0] == Sums { count: 30, sum: 3000, squares: 300_000 }
}

fn bytes_to_read(line: Str) -> Int {
  var reader = Reader("log", Hints {})
  reader.add_line(all_names)
  sim.bytes_allocated(() => {
    reader.add_line(line) catch Problem(_) {}
  })
}

// What 70,000 more of a byte cost. That leaves out guessing the separator, which takes up to 2.2 MB
// for the start of a line.
fn growth(start: Str, byte: Str, end: Str) -> Int {
  bytes_to_read(start + byte.repeat(140_000) + end)
    - bytes_to_read(start + byte.repeat(70_000) + end)
}

test "a line's empty fields take no memory, whatever kind of line it is" {
  set_time_limit(120s)
  (start, end) =
    (each("x", "800", `"x"`, "#", "# load,", ",,°F,", "{all_names},"), each("", `"`, ",%"))
  usual = growth(start, "\0", end)
  for separator in [",", ";", "\t", "|", "\r"] {
    expect growth(start, separator, end) <= usual * 5 / 4
  }
}
