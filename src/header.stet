// Finds the columns of a log from the names in its header.
import csv
import ./clues
import ./fields { Fields, Separator }
import ./problems { Problem }
import ./sensors { CoolantUnit, Sensor }
import ./times
import ./vocabulary {
  Label, SensorName, has_foreign_letter, identify, in_ascii, recognize, spelling_of,
}

// What the user says about the logs, where their headers can't.
pub data Hints { coolant_unit: CoolantUnit? = none, has_two_banks: Bool? = none }

pub data TrimColumns { short: Size, long: Size }

pub data Layout {
  separator: Separator,
  width: Size,
  rpm: Size,
  load: Size,
  coolant: Size,
  coolant_unit: CoolantUnit,
  fuel_status: Size?,
  banks: [TrimColumns?; 2],
}

// Without `--merge`, a time column only earns a hint.
pub data Header { layout: Layout, has_time_column: Bool }

pub data LongColumns { pid: Size, value: Size, units: Size? }

// A wide row has a column for each sensor, and a long row names the one sensor that it's for.
pub type Form = wide(Layout) | long(LongColumns)

pub data TimedLayout { separator: Separator, width: Size, time: Size, form: Form }

// A header's known columns, with their positions. Two of a sensor's are enough to refuse it.
type Columns = List<(Size, SensorName)>

fn is_repeated(columns: Columns, sensor: Sensor) -> Bool {
  columns.count(((_, column)) => column.sensor == sensor) > 1
}

fn position(columns: Columns, sensor: Sensor) -> Size? {
  if is_repeated(columns, sensor) { fail Problem.repeated(sensor) }
  columns.first_where(((_, column)) => column.sensor == sensor)?.0
}

fn required(columns: Columns, sensor: Sensor) -> Size {
  position(columns, sensor) else fail Problem.missing(sensor)
}

fn second_bank(columns: Columns, hints: Hints) -> TrimColumns? {
  if hints.has_two_banks == false { return none }
  if position(columns, :stft2) is none and position(columns, :ltft2) is none { return none }
  TrimColumns { short: required(columns, :stft2), long: required(columns, :ltft2) }
}

// What a header's names say, before it's known whether they're enough.
type Names { separator: Separator, width: Size, columns: Columns, labels: List<(Size, Label)> }

fn names_in(line: [u8]) -> Names? {
  // Windows loggers write the degree sign in Latin-1.
  separator = Separator(csv.guess_separator(line.utf8_lossy()))
  var names = Names { separator, width: 0, columns: [], labels: [] }
  for name in Fields(line.strip_prefix(fields.byte_order_mark) else line, separator) {
    if not fields.is_valid(name) {
      if clues.in_fragments(line, :more_than_a_bare_name) { fail Problem.broken_header }
      return none
    }

    match identify(name) {
      some(:sensor(column)) if not is_repeated(names.columns, column.sensor) => {
        names.columns.push((names.width, column))
      }
      some(:label(label)) if names.count(label) < 2 => names.labels.push((names.width, label))
      else => {}
    }

    names.width += 1
  }

  names
}

fn Names.count(self, label: Label) -> Size { @labels.count(((_, found)) => found == label) }

fn Names.find(self, label: Label) -> Size? {
  if @count(label) > 1 { fail Problem.repeated_label(label) }
  @labels.first_where(((_, found)) => found == label)?.0
}

// A header that has all that a wide one needs is wide, as it is without `--merge`.
fn Names.are_long(self) -> Bool {
  @count(:pid) > 0
    and @count(:value) > 0
    and not sensors.needed.all(sensor => @columns.any(((_, column)) => column.sensor == sensor))
}

fn Names.form(self, hints: Hints) -> Form {
  if @are_long() and @find(:pid) is some(pid) and @find(:value) is some(value) {
    return :long(LongColumns { pid, value, units: @find(:units) })
  }

  :wide(@layout(hints) else fail Problem.no_header)
}

// Returns none if no sensor is named.
fn Names.layout(self, hints: Hints) -> Layout? {
  Names { separator, width, columns, .. } = self
  if columns.is_empty() { return none }
  if @are_long() { fail Problem.needs_merge }

  // The unit is never guessed, since a cold 100 °F would pass for a hot 100 °C.
  coolant = required(columns, :coolant)
  stated_unit =
    columns.first_where(((at, _)) => at == coolant)?.1.coolant_unit else hints.coolant_unit
  Layout {
    separator,
    width,
    rpm: required(columns, :rpm),
    load: required(columns, :load),
    coolant,
    coolant_unit: stated_unit else fail Problem.no_coolant_unit,
    fuel_status: position(columns, :fuel_status),
    banks: [
      TrimColumns { short: required(columns, :stft1), long: required(columns, :ltft1) },
      second_bank(columns, hints),
    ],
  }
}

fn Names.header(self, hints: Hints) -> Header? {
  Header { layout: try @layout(hints), has_time_column: @count(:time) > 0 }
}

// Returns none if the line isn't a header. One that can't be read has to fail, or the rows below it
// would be read by an earlier header's columns and unit.
pub fn read(line: [u8], hints: Hints) -> Layout? { (try names_in(line)).layout(hints) }

// Reads a line that has to be a header, as a log's first does.
pub fn read_header(line: [u8], hints: Hints) -> Header {
  names = names_in(line) else fail Problem.no_header
  if names.are_long() { fail Problem.needs_merge }
  names.header(hints) else fail Problem.no_header
}

// Reads a header for `--merge`.
pub fn read_timed(line: [u8], hints: Hints) -> TimedLayout {
  names = names_in(line) else fail Problem.no_header
  TimedLayout {
    separator: names.separator,
    width: names.width,
    form: names.form(hints),
    time: names.find(:time) else fail Problem.no_time,
  }
}

fn read_unit(text: [u8]) -> CoolantUnit? {
  spelling = spelling_of(text)
  CoolantUnit.all.first_where(unit => unit.spellings.words().has(spelling))
}

// The unit of a long row for the coolant, whose pid is `named`.
pub fn row_unit(named: SensorName, units: [u8], hints: Hints) -> CoolantUnit {
  if fields.is_blank(units) {
    return named.coolant_unit else hints.coolant_unit else fail Problem.no_row_unit
  }

  unit = read_unit(units) else fail Problem.unknown_row_unit
  if named.coolant_unit == unit.other() { fail Problem.two_row_units }
  unit
}

// The coolant's unit, if this is a row of units. Such a row has the trims' unit too.
fn listed_unit(line: [u8], layout: Layout) -> CoolantUnit? {
  cells = line.split(layout.separator)
  if not cells.any(cell => cell.has('%') or spelling_of(cell) is "pct" | "percent") { return none }
  read_unit(try cells.get(layout.coolant))
}

// A row of units comes first below its header, so there the coolant's field is enough to go by.
pub fn check_first_row(line: [u8], current: Layout) {
  coolant = bare_field(line, current.separator, current.coolant)
  if read_unit(coolant) == current.coolant_unit.other() and not has_foreign_letter(coolant) {
    fail Problem.other_coolant_unit
  }
}

// Reads a line that isn't a sound row under the current header. One sensor's name doesn't make it a
// new header, since a damaged row may have the note "load", and a row of units has "rpm".
pub fn read_later(
  line: [u8],
  current: Layout,
  hints: Hints,
  is_first_row: Bool,
  has_time: Bool = false,
) -> Header? {
  if clues.in_fields(line, :two_sensors) { return read_header(line, hints) }

  may_be_header = not is_first_row or clues.anywhere(line, :more_than_rpm)
  if may_be_header and clues.in_fragments(line, :more_than_a_bare_name) {
    return (try names_in(line)).header(hints)
  }

  cells = line.split(current.separator)
  if cells.any(cell => fields.thousandths(cell.trim_chars("\"")) is not none) { return none }

  if listed_unit(line, current) is some(unit) {
    if unit != current.coolant_unit { fail Problem.other_coolant_unit }
    return none
  }

  if has_time or not may_be_header { none } else { (try names_in(line)).header(hints) }
}

// A field of any line, without its quotes. It's empty if the line is too short.
fn bare_field(line: [u8], separator: Separator, column: Size) -> [u8] {
  (Fields(line, separator).get(column) else return "").trim_chars(padding)
}

// Whether a line is a new header, for `--merge`. Below a wide one, only ask this of a line that
// isn't a sound row.
pub fn is_timed_header(line: [u8], current: TimedLayout, hints: Hints, is_first_row: Bool) -> Bool {
  has_time = times.read(bare_field(line, current.separator, current.time)) is not none
  match current.form {
    :wide(layout) => {
      clues.in_fragments(line, :pid_and_value)
        or read_later(line, layout, hints, is_first_row, has_time) is not none
    }
    :long(columns) => {
      if has_time { return false }
      if fields.is_numeral(bare_field(line, current.separator, columns.value)) {
        return Fields(line, current.separator).count() != current.width
          and clues.in_fields(line, :two_sensors)
      }

      clues.in_fragments(line, :two_names) or clues.in_fields(line, :two_sensors)
    }
  }
}

const latin1_degree: u8 = 0xb0

fn has_sign(field: [u8], unit: CoolantUnit) -> Bool {
  degree: List<u8> = if field.utf8() is none { [latin1_degree] } else { copy "°".bytes }
  field.contains(degree + [unit.letter]) or field.contains(unit.symbol)
}

const padding = ascii_set("\" \t\r")

// A damaged row may be a new header with no known name, and then only its unit gives it away.
pub fn check_damaged_row(line: [u8], current: Layout) {
  coolant = Fields(line, current.separator).get(current.coolant) else return
  if has_sign(coolant, current.coolant_unit.other())
      and not Fields(line, current.separator)
        .any(field => fields.is_numeral(field.trim_chars(padding))) {
    fail Problem.other_coolant_unit
  }
}

const comment_marks = ascii_set("# \t")

// A comment needn't be valid CSV, or have the log's separator, so it's split both ways. Its words
// may be in another script, and run into a name.
fn names_other_unit(line: [u8], current: Layout) -> Bool {
  comment = in_ascii(line)
  other = SensorName { sensor: :coolant, coolant_unit: current.coolant_unit.other() }
  Fields(comment.trim_chars(comment_marks), current.separator).any(name => recognize(name) == other)
    or fields.any_fragment(comment, name => recognize(name) == other)
}

// A header whose first name starts with # looks the same as one that was commented out. So it's
// only safe to skip if it agrees with the current one.
fn hides_header<T: Equal>(comment: [u8], current: T, header_in: fn([u8]) -> T?) -> Bool {
  unquoted = comment.filter(byte => byte != '"')
  if header_in(unquoted) is some(found) { return found != current }

  text = comment[comment.skip(0, comment_marks)..]
  if clues.anywhere(text, :two_sensors) { return header_in(text) != current }

  // Its names may each come with a translation.
  has_foreign_letter(text) and header_in(in_ascii(unquoted)) is some(found) and found != current
}

pub fn check_comment(line: [u8], current: Layout, hints: Hints) {
  if names_other_unit(line, current)
      or hides_header(line, current, text => read(text, hints) catch Problem(_) { none }) {
    fail Problem.commented_header
  }
}

pub fn check_timed_comment(line: [u8], current: TimedLayout, hints: Hints) {
  if current.form is :wide(layout) { check_comment(line, layout, hints) }
  if hides_header(line, current, text => some(read_timed(text, hints)) catch Problem(_) { none }) {
    fail Problem.commented_header
  }
}
