// Reads the lines of a log into a tally, and pools the logs of one car.
import masks
import ./batches { Parser, Rows }
import ./engine { Reading, Trim }
import ./fields { BadRow, Splitter, byte_order_mark }
import ./grid
import ./header { Header }
import ./lanes { Mask, first_lanes }
import ./later_lines
import ./layouts { AnyLayout, Hints, Layout, TrimColumns }
import ./lines { Lines }
import ./meaning { Row, TrimFields }
import ./merger { Merger }
import ./numerals
import ./problems { Problem }
import ./roster { Roster }
import ./sensors
import ./splitting
import ./summary
import ./sums { Figure }
import ./tally { Batch, Counter, SumsTable, Tally, Totals }

spec fn trim_fields(row: Splitter, line: [u8], found: TrimColumns?) -> TrimFields {
  columns = found else return TrimFields { short: [], long: [] }
  TrimFields { short: row.text(line, columns.short), long: row.text(line, columns.long) }
}

fn total_trim(row: Splitter, line: [u8], columns: TrimColumns) -> Trim? {
  spec written = trim_fields(row, line, columns)
  claim if written.is_sound() { succeeds and written.say(result) } else { fails BadRow.damaged }

  short = sensors.trim_part(row.field(line, columns.short))
  long = sensors.trim_part(row.field(line, columns.long))
  sensors.add_trims(try short, try long)
}

spec fn row_fields(row: Splitter, line: [u8], layout: Layout) -> Row {
  Row {
    unit: layout.coolant_unit,
    rpm: row.text(line, layout.rpm),
    load: row.text(line, layout.load),
    coolant: row.text(line, layout.coolant),
    status: if layout.fuel_status is some(column) { row.text(line, column) } else { [] },
    bank_one: trim_fields(row, line, layout.banks[0]),
    bank_two: trim_fields(row, line, layout.banks[1]),
  }
}

fn read_row(row: Splitter, line: [u8], layout: Layout) -> Reading {
  spec written = row_fields(row, line, layout)
  claim succeeds == (row.count() == layout.width and written.is_reading())
  claim (fails BadRow.incomplete) == (row.count() == layout.width and written.is_incomplete())
  claim if succeeds { written.says(result) }
  claim if succeeds {
    (result.is_open_loop is none) == meaning.is_blank(written.status)
  }

  if row.count() != layout.width { fail BadRow.damaged }

  rpm = sensors.rpm(row.field(line, layout.rpm))
  load = sensors.load(row.field(line, layout.load))
  coolant = sensors.coolant(row.field(line, layout.coolant), layout.coolant_unit)
  var trims: [Trim?; 2] = [none, none]
  for bank, found in layout.banks {
    if found is some(columns) { trims[bank] = total_trim(row, line, columns) }
  }

  if trims.all(trim => trim is none) { fail BadRow.incomplete }
  (some(speed), some(percent), some(degrees)) = (rpm, load, coolant) else fail BadRow.incomplete
  if sensors.has_failed(degrees, layout.coolant_unit) { fail BadRow.incomplete }
  status: [u8] = if layout.fuel_status is some(column) { row.field(line, column) } else { "" }
  proof numerals.decimals_cross_no_limit(
    written.coolant,
    if layout.coolant_unit is :c { 70 } else { 158 },
  )
  Reading {
    rpm: u16(speed / 1000),
    load_percent: u8(percent / 1000),
    coolant_celsius: i16(sensors.whole_celsius(degrees, layout.coolant_unit)),
    is_open_loop: sensors.is_open_loop(status),
    trims,
  }
}

fn read_line(edit splitter: Splitter, line: [u8], layout: Layout) -> Reading {
  // Without quotes, a line means what its fields do.
  spec written = meaning.row_in(line, layout)
  spec is_whole = splitting.field_count(line, layout.separator) == layout.width
  claim if not line.has('"') and (old splitter).separator == layout.separator {
    succeeds == (is_whole and written.is_reading())
      and (fails BadRow.incomplete) == (is_whole and written.is_incomplete())
      and if succeeds {
        written.says(result) and (result.is_open_loop is none) == meaning.is_blank(written.status)
      }
  }

  splitter.with_row(line, layout.width, (row, text) => read_row(row, text, layout))
}

pub data Place { file: Text, line: Size }

// What was learned of the logs, apart from their readings.
pub data Remarks {
  incomplete: Size = 0,
  damaged: Size = 0,
  first_damaged: Place? = none,
  has_second_bank: Bool = false,
  lacks_fuel_status: Bool = false,
  has_time_column: Bool = false,  // only noted without `--merge`
  is_merged: Bool = false,
}

pub data Contents {
  totals: Totals = Totals {},
  usable: SumsTable = tally.no_sums,  // without the trims that never moved in their own log
  remarks: Remarks = Remarks {},
}

pub fn Contents.add(edit self, later: Contents) {
  claim every counter: Counter {
    @totals.value(counter) == (old @totals).value(counter) + later.totals.value(counter)
  }

  claim every row in 0..6 {
    every bank in 0..2 {
      every figure: Figure {
        @usable[row][bank].figure(figure)
          == (old @usable)[row][bank].figure(figure) + later.usable[row][bank].figure(figure)
      }
    }
  }

  @totals.pool(later.totals)
  tally.add_sums(edit @usable, later.usable)
  @remarks.incomplete += later.remarks.incomplete
  @remarks.damaged += later.remarks.damaged
  if @remarks.first_damaged is none { @remarks.first_damaged = later.remarks.first_damaged }
  if later.remarks.has_second_bank { @remarks.has_second_bank = true }
  if later.remarks.lacks_fuel_status { @remarks.lacks_fuel_status = true }
  if later.remarks.has_time_column { @remarks.has_time_column = true }
  if later.remarks.is_merged { @remarks.is_merged = true }
}

// How the rows below a header are read: each on its own, or merged by time.
type Mode = direct(Parser) | merged(Merger)

fn Mode.layout(self) -> AnyLayout {
  match self {
    :direct(parser) => :untimed(parser.layout)
    :merged(merger) => :timed(merger.layout)
  }
}

// Returns none for a row that isn't a reading, and fails with a BadRow for one to set aside.
inline fn Mode.read(
  edit self,
  edit splitter: Splitter,
  line: [u8],
  edit named: Roster,
) -> Reading? {
  match edit self {
    :direct(parser) => read_line(edit splitter, line, parser.layout)
    :merged(merger) => merger.add_row(edit splitter, line, edit named)
  }
}

pub type Reader {
  hints: Hints,
  merges: Bool,
  tally: Tally,
  remarks: Remarks,
  named: Roster,
  pub readonly place: Place,
  mode: Mode? = none,   // none above the first header
  first_row: Size = 0,  // the first line below the latest header that isn't blank or a comment
  splitter: Splitter,
  unfinished: List<u8> = [],  // the start of a line that the last piece cut off
}
  // Both readers go by the mode's one layout, and so by the same header and unit of temperature.
  claim if @mode is some(:direct(parser)) { @splitter.separator == parser.layout.separator }
  claim if @mode is some(mode) { (mode is :merged(_)) == @merges }

pub fn Reader.new(file: Str, hints: Hints, merges: Bool = false) -> Reader {
  Reader {
    hints,
    merges,
    tally: Tally(),
    remarks: Remarks { is_merged: merges },
    named: Roster(),
    place: Place { file, line: 0 },
    splitter: Splitter(','),
  }
}

// Adds the next piece of the log, which is the first `size` bytes of a buffer. It has the same
// effect as `add_line` on each of the log's lines.
pub fn Reader.add_piece(edit self, buffer: [u8], size: Size) {
  require buffer.size >= grid.buffer_size(size)

  var next = Lines(size), batch = Box.of(Batch {})  // On the heap, its vectors are aligned.
  loop {
    count = next.look_ahead(buffer)
    if count == 0 { break }
    if @unfinished.is_empty() and edit @mode is some(:direct(parser)) {
      rows = parser.read(buffer, next, count, edit batch)
      added = @add_other_lines(buffer, next, count, rows)
      @add_batch(batch, rows, first_lanes(added))
      next.skip(added)
    } else {
      @unfinished.extend(next.get(buffer, 0))
      if @unfinished.ends_with("\r") { _ = @unfinished.pop() }
      @finish_line()
      next.skip(1)
    }
  }

  @unfinished.extend(buffer[next.position()..size])
}

// Gives the plain reader the lines that aren't among `rows`. Returns how many of the `count` lines
// are done with, which is fewer if a new header changed what the rest mean.
inline fn Reader.add_other_lines(
  edit self,
  buffer: [u8],
  next: Lines,
  count: Size,
  rows: Rows,
) -> Size {
  claim if succeeds { result <= count }

  (lines_before, layout) = (@place.line, @mode?.layout())
  var others = first_lanes(count) & ~(rows.readings | rows.incomplete)
  while others != 0 {
    invariant every k in count..64 { not has_bit(others, k) }

    lane = masks.first_set_bit(others)
    @place.line = lines_before + lane
    line = next.get(buffer, lane)
    @add_line(line.strip_suffix("\r") else line)
    if @mode?.layout() != layout { return lane + 1 }
    others = masks.clear_first_set_bit(others)
  }

  @place.line = lines_before + count
  count
}

inline fn Reader.add_batch(edit self, batch: Batch, rows: Rows, wanted: Mask) {
  claim every counter: Counter {
    @tally.value(counter)
      == (old @tally).value(counter) + batch.shares(rows.readings & wanted, counter)
  }

  @tally.add_batch(batch, rows.readings & wanted)
  @remarks.incomplete += (rows.incomplete & wanted).count_ones()
  @remarks.lacks_fuel_status |= rows.without_status & wanted != 0
}

fn Reader.finish_line(edit self) {
  line = replace(edit @unfinished, [])
  has_mark = @place.line == 0 and line.starts_with(byte_order_mark)
  @add_line(if has_mark { line[byte_order_mark.size..] } else { line[..] })
}

// The plain reader, which can take any line.
fn Reader.add_line(edit self, line: [u8]) {
  // A row that's cold, or whose temperature isn't known, leaves every condition's sums as they
  // were.
  claim if succeeds
      and old @mode is some(:direct(parser))
      and not line.has('"')
      and (meaning.row_in(line, parser.layout).is_cold()
        or not meaning.row_in(line, parser.layout).has_temperature()) {
    every counter: Counter {
      if counter is :trims(_, _, _) { @tally.value(counter) == (old @tally).value(counter) }
    }
  }

  // With `--merge`, no condition's sums change unless the latest temperature is fresh and warm.
  claim if succeeds and @merges and not (@mode is some(:merged(after)) and after.is_warm()) {
    every counter: Counter {
      if counter is :trims(_, _, _) { @tally.value(counter) == (old @tally).value(counter) }
    }
  }

  @place.line += 1
  start = line.trim().first()
  if start == '#' and @mode is some(mode) { later_lines.check_comment(line, mode.layout(), @hints) }
  if start is none | some('#') {
    if @place.line == @first_row { @first_row += 1 }
    return
  }

  edit mode = @mode else return @use_header(header.read(line))
  if mode is :merged(merger) and later_lines.is_header_among_long_rows(line, merger.layout) {
    return @use_header(header.read(line))
  }

  found = mode.read(edit @splitter, line, edit @named) catch BadRow(bad) {
    return @set_aside(line, mode.layout(), bad)
  }

  if found is some(reading) { @add_reading(reading) }
}

inline fn Reader.add_reading(edit self, reading: Reading) {
  if reading.is_open_loop is none { @remarks.lacks_fuel_status = true }
  @tally.add(reading)
}

fn Reader.use_header(edit self, found: Header) {
  claim if succeeds and @merges { @mode is some(:merged(fresh)) and fresh.remembers_nothing() }

  if @merges {
    layout = layouts.timed(found, @hints)
    (@mode, @splitter) = (:merged(Merger(layout, @hints)), Splitter(layout.separator))
    if layout.form is :wide(columns) { @named.add_columns(columns) }
  } else {
    layout = layouts.wide(found, @hints)
    if @mode?.layout() != :untimed(layout) { @mode = :direct(Parser(layout)) }
    @splitter = Splitter(layout.separator)
    @named.add_columns(layout)
    if found.has(:time) { @remarks.has_time_column = true }
  }

  @first_row = @place.line + 1
}

inline fn Reader.set_aside(edit self, line: [u8], current: AnyLayout, bad: BadRow) {
  is_first_row = @place.line == @first_row
  match later_lines.header_in_bad_row(line, bad, current, is_first_row) {
    some(found) => @use_header(found)
    none => @count_bad_row(bad)
  }
}

fn Reader.count_bad_row(edit self, bad: BadRow) {
  match bad {
    :incomplete => @remarks.incomplete += 1
    :damaged => {
      @remarks.damaged += 1
      if @remarks.first_damaged is none { @remarks.first_damaged = @place }
    }
  }
}

// With no line feed it may have been cut short, and there are no rows below it to misread.
fn Reader.finish_last_line(edit self) {
  has_header = @mode is not none
  @finish_line() catch problem {
    if not has_header { fail problem }
    @count_bad_row(:damaged)
  }
}

pub fn Reader.finish(edit self) -> Contents {
  claim if succeeds { result.usable == summary.without_frozen(result.totals.sums) }

  if not @unfinished.is_empty() { @finish_last_line() }
  if @mode is none { fail Problem.no_header }
  @named.check_complete()
  @remarks.has_second_bank = @named.has_second_bank()

  totals = @tally.finish()
  Contents { totals, usable: summary.without_frozen(totals.sums), remarks: @remarks }
}
