// Tells a new header from the rows and comments below the current one. A logger that resumes writes
// one, perhaps with other columns or units, and if it were missed, cold rows might pass for warm.
import ./clues
import ./fields { BadRow, Fields }
import ./header { Header }
import ./layouts { AnyLayout, Hints, Layout, TimedLayout }
import ./problems { Problem }
import ./times
import ./units { LineKind }
import ./vocabulary

// Ask this before the line is read, since as a long row, a header would pass for another sensor's.
pub fn is_header_among_long_rows(line: [u8], current: TimedLayout) -> Bool {
  :long(columns) = current.form else return false
  if has_time(line, current) { return false }

  // A number for its value marks a row too, unless the line doesn't even have a row's fields.
  if fields.is_numeral(fields.bare_field(line, current.separator, columns.value)) {
    return Fields(line, current.separator).count() != current.width
      and clues.in_fields(line, :two_sensors)
  }

  clues.in_fragments(line, :two_names) or clues.in_fields(line, :two_sensors)
}

fn has_time(line: [u8], current: TimedLayout) -> Bool {
  times.read(fields.bare_field(line, current.separator, current.time)) is not none
}

// Among wide rows, only a bad one can be a header. Returns none if it's just a bad row, and refuses
// such a row if it gives the coolant another unit.
pub inline fn header_in_bad_row(
  line: [u8],
  bad: BadRow,
  current: AnyLayout,
  is_first_row: Bool,
) -> Header? {
  layout = try current.wide()

  // With `--merge`, such a row is sound. What it lacks is a value from the rows before it.
  if bad is :incomplete and current is :timed(_) { return none }
  if is_first_row { units.check(line, :first_row, layout) }
  if bad is :incomplete { return none }

  // A long header names no sensor, so it has a clue of its own.
  if current is :timed(_) and clues.in_fragments(line, :pid_and_value) { return header.read(line) }
  match judge(line, likelihood(line, current, is_first_row), layout) {
    :wide_header(found) => if found.is_long() { fail Problem.needs_merge } else { found }
    :row(kind) => {
      units.check(line, kind, layout)
      none
    }
  }
}

// How likely a damaged row is to be a wide header.
type Likelihood = certain | likely | possible | ruled_out

fn likelihood(line: [u8], current: AnyLayout, is_first_row: Bool) -> Likelihood {
  if clues.in_fields(line, :two_sensors) { return :certain }

  // A row of units may have "rpm" in several columns.
  if is_first_row and not clues.anywhere(line, :more_than_rpm) { return :ruled_out }

  // These may be the names of a header with a stray quote, or just words in a row's note.
  if clues.in_fragments(line, :more_than_a_bare_name) { return :likely }

  // A time such as 0:00:01 marks a row, as a number does.
  if current is :timed(timed) and has_time(line, timed) { :ruled_out } else { :possible }
}

type Verdict = wide_header(Header) | row(LineKind)

fn judge(line: [u8], chance: Likelihood, layout: Layout) -> Verdict {
  match chance {
    :certain => :wide_header(header.read(line))
    :likely => as_header(line) else :row(:damaged_row)
    :possible => as_row(line, layout) else as_header(line) else :row(:damaged_row)
    :ruled_out => as_row(line, layout) else :row(:damaged_row)
  }
}

// Returns none unless the line names a sensor when it's read as a header.
fn as_header(line: [u8]) -> Verdict? {
  found = header.read(line) catch :no_header { return none }
  if found.names_a_sensor() { :wide_header(found) } else { none }
}

// Returns none unless the line has a number, or the units of both the coolant and the trims. It's
// split even inside quotes, since a damaged row's may enclose several of its fields.
fn as_row(line: [u8], layout: Layout) -> Verdict? {
  cells = line.split(layout.separator)
  if cells.any(is_number) { return :row(:damaged_row) }
  if not (line.has('%') or cells.any(spells_percent)) { return none }
  coolant = try cells.get(layout.coolant)
  :row(:row_of_units(try units.read(coolant)))
}

fn is_number(cell: [u8]) -> Bool { fields.thousandths(cell.trim_chars("\"")) is not none }

fn spells_percent(cell: [u8]) -> Bool { vocabulary.spelling_of(cell) is "pct" | "percent" }

// A header whose first name starts with # looks the same as one that was commented out. So it's
// only safe to skip if it agrees with the current one.
pub fn check_comment(line: [u8], current: AnyLayout, hints: Hints) {
  // With `--merge` too, since a wide header with no time column has no timed layout to compare.
  if current.wide() is some(layout) {
    units.check(line, :comment, layout)
    check_agrees(line, layout, found => layouts.wide(found, hints))
  }

  if current is :timed(layout) {
    check_agrees(line, layout, found => layouts.timed(found, hints))
  }
}

fn check_agrees<T: Equal + Plain>(
  comment: [u8],
  current: T,
  layout_of: fn(Header) -> T fails Problem,
) {
  if hides_header(comment, current, text => some(layout_of(header.read(text))) catch _ { none }) {
    fail Problem.commented_header
  }
}

fn hides_header<T: Equal>(comment: [u8], current: T, layout_in: fn([u8]) -> T?) -> Bool {
  unquoted = comment.filter(byte => byte != '"')
  if layout_in(unquoted) is some(found) { return found != current }

  text = comment[comment.skip(0, fields.comment_marks)..]
  if clues.anywhere(text, :two_sensors) { return layout_in(text) != current }

  // Its names may each come with a translation.
  vocabulary.has_foreign_letter(text)
    and layout_in(vocabulary.in_ascii(unquoted)) is some(found)
    and found != current
}
