// Reads the names in a header. Whether they're enough to read a log by is up to layouts.stet.
import csv
import ./clues
import ./fields { Fields, Separator }
import ./layouts { Hints, Layout, TimedLayout }
import ./problems { Problem }
import ./sensors { CoolantUnit, Sensor }
import ./times
import ./units
import ./vocabulary { Label, SensorName, has_foreign_letter, in_ascii, spelling_of }

// The known names, with their positions. Two of a kind are enough to refuse it, so no more are
// kept.
pub type Header {
  pub readonly separator: Separator,
  pub readonly width: Size = 0,
  columns: List<(Size, SensorName)> = [],
  labels: List<(Size, Label)> = [],
}

pub fn read(line: [u8]) -> Header {
  // Windows loggers write the degree sign in Latin-1.
  separator = Separator(csv.guess_separator(line.utf8_lossy()))
  var found = Header { separator }
  for name in Fields(line.strip_prefix(fields.byte_order_mark) else line, separator) {
    if not fields.is_valid(name) {
      if clues.in_fragments(line, :more_than_a_bare_name) { fail Problem.broken_header }
      fail Problem.no_header
    }

    match vocabulary.identify(name) {
      some(:sensor(named)) if found.sensor_count(named.sensor) < 2 => {
        found.columns.push((found.width, named))
      }
      some(:label(label)) if found.label_count(label) < 2 => found.labels.push((found.width, label))
      else => {}
    }

    found.width += 1
  }

  found
}

fn Header.sensor_count(self, sensor: Sensor) -> Size {
  @columns.count(((_, named)) => named.sensor == sensor)
}

pub fn Header.sensor_column(self, sensor: Sensor) -> Size? {
  if @sensor_count(sensor) > 1 { fail Problem.repeated(sensor) }
  @columns.first_where(((_, named)) => named.sensor == sensor)?.0
}

pub fn Header.names_a_sensor(self) -> Bool { not @columns.is_empty() }

pub fn Header.coolant_unit(self) -> CoolantUnit? {
  @columns.first_where(((_, named)) => named.sensor is :coolant)?.1.coolant_unit
}

fn Header.label_count(self, label: Label) -> Size { @labels.count(((_, found)) => found == label) }

pub fn Header.label_column(self, label: Label) -> Size? {
  if @label_count(label) > 1 { fail Problem.repeated_label(label) }
  @labels.first_where(((_, found)) => found == label)?.0
}

pub fn Header.has(self, label: Label) -> Bool { @label_count(label) > 0 }

// A header that has all that a wide one needs is wide, with or without `--merge`.
pub fn Header.is_long(self) -> Bool {
  @has(:pid) and @has(:value) and sensors.needed.any(sensor => @sensor_count(sensor) == 0)
}

// The coolant's unit, if this is a row of units. Such a row has the trims' unit too.
fn listed_unit(line: [u8], layout: Layout) -> CoolantUnit? {
  cells = line.split(layout.separator)
  if not cells.any(cell => cell.has('%') or spelling_of(cell) is "pct" | "percent") { return none }
  units.read(try cells.get(layout.coolant))
}

fn header_with_a_sensor(line: [u8]) -> Header? {
  found = read(line) catch :no_header { return none }
  if found.names_a_sensor() { found } else { none }
}

// Reads a line that isn't a sound row under the current header. One sensor's name doesn't make it a
// new header, since a damaged row may have the note "load", and a row of units has "rpm".
pub fn read_later(
  line: [u8],
  current: Layout,
  is_first_row: Bool,
  has_time: Bool = false,
) -> Header? {
  if clues.in_fields(line, :two_sensors) { return read(line) }

  may_be_header = not is_first_row or clues.anywhere(line, :more_than_rpm)
  if may_be_header and clues.in_fragments(line, :more_than_a_bare_name) {
    return header_with_a_sensor(line)
  }

  cells = line.split(current.separator)
  if cells.any(cell => fields.thousandths(cell.trim_chars("\"")) is not none) { return none }

  if listed_unit(line, current) is some(unit) {
    if unit != current.coolant_unit { fail Problem.other_coolant_unit }
    return none
  }

  if has_time or not may_be_header { none } else { header_with_a_sensor(line) }
}

// Whether a line is a new header, for `--merge`. Below a wide one, only ask this of a line that
// isn't a sound row.
pub fn is_timed_header(line: [u8], current: TimedLayout, is_first_row: Bool) -> Bool {
  has_time = times.read(fields.bare_field(line, current.separator, current.time)) is not none
  match current.form {
    :wide(layout) => {
      if clues.in_fragments(line, :pid_and_value) { return true }
      found = read_later(line, layout, is_first_row, has_time) else return false
      if found.is_long() { fail Problem.needs_merge }
      true
    }
    :long(columns) => {
      if has_time { return false }
      if fields.is_numeral(fields.bare_field(line, current.separator, columns.value)) {
        return Fields(line, current.separator).count() != current.width
          and clues.in_fields(line, :two_sensors)
      }

      clues.in_fragments(line, :two_names) or clues.in_fields(line, :two_sensors)
    }
  }
}

// A header whose first name starts with # looks the same as one that was commented out. So it's
// only safe to skip if it agrees with the current one.
fn hides_header<T: Equal>(comment: [u8], current: T, header_in: fn([u8]) -> T?) -> Bool {
  unquoted = comment.filter(byte => byte != '"')
  if header_in(unquoted) is some(found) { return found != current }

  text = comment[comment.skip(0, fields.comment_marks)..]
  if clues.anywhere(text, :two_sensors) { return header_in(text) != current }

  // Its names may each come with a translation.
  has_foreign_letter(text) and header_in(in_ascii(unquoted)) is some(found) and found != current
}

pub fn check_comment(line: [u8], current: Layout, hints: Hints) {
  units.check(line, :comment, current)
  if hides_header(line, current, text => some(layouts.wide(read(text), hints)) catch Problem(_) {
    none
  }) {
    fail Problem.commented_header
  }
}

pub fn check_timed_comment(line: [u8], current: TimedLayout, hints: Hints) {
  if current.form is :wide(layout) { check_comment(line, layout, hints) }
  if hides_header(line, current, text => some(layouts.timed(read(text), hints)) catch Problem(_) {
    none
  }) {
    fail Problem.commented_header
  }
}
