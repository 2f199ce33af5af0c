// Reads the lines of a log for `--merge`, and makes its rows into readings.
import ./engine { Reading }
import ./fields { Splitter }
import ./header { Header }
import ./later_lines
import ./layouts { Hints, Layout, LongColumns, TimedLayout }
import ./meaning
import ./memory { Memory, TimedRow, Value }
import ./numerals { in_thousandths, is_below, is_number }
import ./problems { Problem }
import ./sensors { BadRow, CoolantUnit, Sensor }
import ./times
import ./units
import ./vocabulary

fn known_or_blank(number: Int?) -> Value {
  if number is some(value) { :known(value) } else { :blank }
}

fn coolant_value(field: [u8], unit: CoolantUnit) -> Value {
  spec text = field.trim()
  spec warm = if unit is :c { 70 } else { 158 }
  spec top = if unit is :c { 215 } else { 419 }
  claim succeeds == meaning.is_sound(text, -40, top)
  claim if succeeds {
    match result {
      :blank => meaning.is_blank(text)
      :invalid => is_number(text) and in_thousandths(text) == 1000 * top
      :known(degrees) => {
        is_number(text)
          and in_thousandths(text) < 1000 * top
          and (degrees < 70) == is_below(text, warm)
      }
    }
  }

  proof numerals.decimals_cross_no_limit(text, warm)
  degrees = sensors.coolant(field, unit) else return :blank
  if sensors.has_failed(degrees, unit) { return :invalid }
  :known(sensors.whole_celsius(degrees, unit))
}

fn trim_value(field: [u8]) -> Value {
  spec text = field.trim()
  claim succeeds == meaning.is_sound(text, -100, 100)
  claim if succeeds {
    match result {
      :blank => meaning.is_blank(text)
      :invalid => is_number(text) and not meaning.is_trim(text)
      :known(trim) => meaning.is_trim(text) and trim == in_thousandths(text)
    }
  }

  if fields.is_blank(field) { return :blank }
  :known(sensors.trim_part(field) else return :invalid)
}

// `unit` is the coolant's.
fn read_value(sensor: Sensor, field: [u8], unit: CoolantUnit?) -> Value {
  match sensor {
    :rpm => known_or_blank(sensors.rpm(field))
    :load => known_or_blank(sensors.load(field))
    :coolant => coolant_value(field, unit else fail Problem.no_coolant_unit)
    :fuel_status => known_or_blank(sensors.is_open_loop(field).map(is_open => Int(is_open)))
    :stft1 | :ltft1 | :stft2 | :ltft2 => trim_value(field)
  }
}

fn column_of(sensor: Sensor, layout: Layout) -> Size? {
  match sensor {
    :rpm => layout.rpm
    :load => layout.load
    :coolant => layout.coolant
    :fuel_status => layout.fuel_status
    :stft1 => layout.banks[0]?.short
    :ltft1 => layout.banks[0]?.long
    :stft2 => layout.banks[1]?.short
    :ltft2 => layout.banks[1]?.long
  }
}

fn wide_values(row: Splitter, line: [u8], layout: Layout) -> [Value; 8] {
  var values = [Value.blank; 8]
  for sensor in Sensor.all {
    column = column_of(sensor, layout) else continue
    values[Int(sensor)] = read_value(sensor, row.field(line, column), layout.coolant_unit)
  }

  values
}

pub type Merger {
  hints: Hints,
  layout: TimedLayout? = none,
  awaits_first_row: Bool = false,  // of the latest header
  splitter: Splitter,
  memory: Memory,
  is_named: [Bool; 8] = [false; 8],  // by sensor, in any wide header or long row
}

pub fn Merger.new(hints: Hints) -> Merger {
  claim result.memory.rows.is_empty()

  Merger { hints, splitter: Splitter(','), memory: Memory() }
}

pub spec fn Merger.is_warm(self) -> Bool {
  memory.merged_number(@memory.rows, :coolant) is some(degrees) and degrees >= 70
}

// Returns none for a line that isn't a reading, and fails with a BadRow for one to set aside.
pub fn Merger.add_line(edit self, line: [u8]) -> Reading? {
  claim if succeeds and result is some(reading) { memory.is_merged_from(reading, @memory.rows) }
  claim if fails BadRow.damaged { @memory.rows.is_empty() }

  if line.trim().is_empty() { return none }
  if line.trim().starts_with("#") {
    if @layout is some(layout) { later_lines.check_comment(line, :timed(layout), @hints) }
    return none
  }

  layout = @layout else {
    @use_header(header.read(line))
    return none
  }

  is_first_row = replace(edit @awaits_first_row, false)

  if later_lines.is_header_among_long_rows(line, layout) {
    @use_header(header.read(line))
    return none
  }

  found = @read_line(line, layout) catch BadRow(bad) {
    if later_lines.header_in_bad_row(line, bad, :timed(layout), is_first_row) is some(later) {
      @use_header(later)
      return none
    }

    @memory = Memory()
    fail BadRow.damaged
  }

  @memory.add(try found)
}

fn Merger.use_header(edit self, found: Header) {
  claim if succeeds { @memory.rows.is_empty() }

  layout = layouts.timed(found, @hints)
  (@layout, @splitter, @memory) = (layout, Splitter(layout.separator), Memory())
  @awaits_first_row = true
  :wide(columns) = layout.form else return
  for sensor in Sensor.all {
    if column_of(sensor, columns) is not none { @is_named[Int(sensor)] = true }
  }
}

// Returns none for another sensor's row.
fn Merger.read_line(edit self, line: [u8], layout: TimedLayout) -> TimedRow? {
  if @splitter.split(line, layout.width) { return @read_row(line, layout) }
  if not line.has('"') { fail BadRow.damaged }  // It has too many fields.
  plain = @splitter.unquote(line, layout.width) else fail BadRow.damaged
  @read_row(plain, layout)
}

fn Merger.read_row(edit self, line: [u8], layout: TimedLayout) -> TimedRow? {
  if @splitter.count() != layout.width { fail BadRow.damaged }

  values = match layout.form {
    :wide(columns) => wide_values(@splitter, line, columns)
    :long(columns) => try @long_values(line, columns)
  }

  TimedRow { time: times.read(@splitter.field(line, layout.time)) else fail BadRow.damaged, values }
}

fn Merger.long_values(edit self, line: [u8], columns: LongColumns) -> [Value; 8]? {
  named = try vocabulary.recognize(@splitter.field(line, columns.pid))
  sensor = named.sensor
  if sensor is :stft2 | :ltft2 and @hints.has_two_banks == false { return none }
  @is_named[Int(sensor)] = true

  listed: [u8] = if columns.units is some(column) { @splitter.field(line, column) } else { "" }
  unit: CoolantUnit? = if sensor is :coolant {
    units.of_long_row(named, listed, @hints)
  } else {
    none
  }

  var values = [Value.blank; 8]
  values[Int(sensor)] = read_value(sensor, @splitter.field(line, columns.value), unit)
  values
}

pub fn Merger.has_header(self) -> Bool { @layout is not none }

pub fn Merger.has_second_bank(self) -> Bool {
  @is_named[Int(Sensor.stft2)] or @is_named[Int(Sensor.ltft2)]
}

// Only at its end is it known whether a long log lacks a sensor.
pub fn Merger.finish(self) {
  if @layout is none { fail Problem.no_header }
  var needed = copy sensors.needed[..]
  if @has_second_bank() { needed.extend([:stft2, :ltft2]) }
  for sensor in needed {
    if not @is_named[Int(sensor)] { fail Problem.never_named(sensor) }
  }
}
