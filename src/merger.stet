// Reads the rows below a header for `--merge`, and makes them into readings.
import ./engine { Reading }
import ./fields { BadRow, Splitter }
import ./layouts { Hints, Layout, LongColumns, TimedLayout }
import ./meaning
import ./memory { Memory, TimedRow, Value }
import ./numerals { in_thousandths, is_below, is_number }
import ./problems { Problem }
import ./roster { Roster }
import ./sensors { CoolantUnit, Sensor }
import ./times
import ./units
import ./vocabulary

fn known_or_blank(number: Int?) -> Value {
  if number is some(value) { :known(value) } else { :blank }
}

fn coolant_value(field: [u8], unit: CoolantUnit) -> Value {
  spec text = field.trim()
  spec warm = if unit is :c { 70 } else { 158 }
  spec top = if unit is :c { 215 } else { 419 }
  claim succeeds == meaning.is_sound(text, -40, top)
  claim if succeeds {
    match result {
      :blank => meaning.is_blank(text)
      :invalid => is_number(text) and in_thousandths(text) == 1000 * top
      :known(degrees) => {
        is_number(text)
          and in_thousandths(text) < 1000 * top
          and (degrees < 70) == is_below(text, warm)
      }
    }
  }

  proof numerals.decimals_cross_no_limit(text, warm)
  degrees = sensors.coolant(field, unit) else return :blank
  if sensors.has_failed(degrees, unit) { return :invalid }
  :known(sensors.whole_celsius(degrees, unit))
}

fn trim_value(field: [u8]) -> Value {
  spec text = field.trim()
  claim succeeds == meaning.is_sound(text, -100, 100)
  claim if succeeds {
    match result {
      :blank => meaning.is_blank(text)
      :invalid => is_number(text) and not meaning.is_trim(text)
      :known(trim) => meaning.is_trim(text) and trim == in_thousandths(text)
    }
  }

  if fields.is_blank(field) { return :blank }
  :known(sensors.trim_part(field) else return :invalid)
}

// `unit` is the coolant's.
fn read_value(sensor: Sensor, field: [u8], unit: CoolantUnit?) -> Value {
  match sensor {
    :rpm => known_or_blank(sensors.rpm(field))
    :load => known_or_blank(sensors.load(field))
    :coolant => coolant_value(field, unit else fail Problem.no_coolant_unit)
    :fuel_status => known_or_blank(sensors.is_open_loop(field).map(is_open => Int(is_open)))
    :stft1 | :ltft1 | :stft2 | :ltft2 => trim_value(field)
  }
}

fn wide_values(row: Splitter, line: [u8], layout: Layout) -> [Value; 8] {
  var values = [Value.blank; 8]
  for sensor in Sensor.all {
    column = layout.column_of(sensor) else continue
    values[Int(sensor)] = read_value(sensor, row.field(line, column), layout.coolant_unit)
  }

  values
}

// Returns none for another sensor's row.
fn long_values(
  row: Splitter,
  line: [u8],
  columns: LongColumns,
  hints: Hints,
  edit named: Roster,
) -> [Value; 8]? {
  pid = try vocabulary.recognize(row.field(line, columns.pid))
  sensor = pid.sensor
  if sensor is :stft2 | :ltft2 and hints.has_two_banks == false { return none }
  named.add(sensor)

  listed: [u8] = if columns.units is some(column) { row.field(line, column) } else { "" }
  unit: CoolantUnit? = if sensor is :coolant { units.of_long_row(pid, listed, hints) } else { none }
  var values = [Value.blank; 8]
  values[Int(sensor)] = read_value(sensor, row.field(line, columns.value), unit)
  values
}

fn timed_row(
  row: Splitter,
  line: [u8],
  layout: TimedLayout,
  hints: Hints,
  edit named: Roster,
) -> TimedRow? {
  if row.count() != layout.width { fail BadRow.damaged }

  values = match layout.form {
    :wide(columns) => wide_values(row, line, columns)
    :long(columns) => try long_values(row, line, columns, hints, edit named)
  }

  TimedRow { time: times.read(row.field(line, layout.time)) else fail BadRow.damaged, values }
}

// Each header gets a new one, so that no value is carried past it.
pub type Merger { pub readonly layout: TimedLayout, hints: Hints, memory: Memory }

pub fn Merger.new(layout: TimedLayout, hints: Hints) -> Merger {
  claim result.layout == layout and result.remembers_nothing()

  Merger { layout, hints, memory: Memory() }
}

pub spec fn Merger.remembers_nothing(self) -> Bool { @memory.rows.is_empty() }

pub spec fn Merger.is_warm(self) -> Bool {
  memory.merged_number(@memory.rows, :coolant) is some(degrees) and degrees >= 70
}

// Returns none for a row that isn't a reading, and fails with a BadRow for one to set aside. A long
// row's sensor is added to `named`.
pub fn Merger.add_row(
  edit self,
  edit splitter: Splitter,
  line: [u8],
  edit named: Roster,
) -> Reading? {
  claim if succeeds and result is some(reading) { memory.is_merged_from(reading, @memory.rows) }
  claim if fails BadRow.damaged { @remembers_nothing() }

  found = splitter.with_row(line, @layout.width, (row, text) => {
    timed_row(row, text, @layout, @hints, edit named)
  }) catch BadRow(_) {
    @memory = Memory()
    fail BadRow.damaged
  }

  @memory.add(try found)
}
