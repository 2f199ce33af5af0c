// Fills in what a row lacks from the rows before it, for loggers that poll one sensor at a time.
import ./engine { Reading, Trim }
import ./fields { BadRow }
import ./sensors { Sensor }
import ./times { Milliseconds }

// What a row says of a sensor. An `invalid` value is the end of its scale, which no engine reaches.
// The coolant is in whole °C, the fuel status is 1 in open loop, and the rest are in thousandths.
pub type Value = blank | invalid | known(Int)

pub data TimedRow { time: Milliseconds, values: [Value; 8] = [:blank; 8] }  // by sensor

pub fn TimedRow.value(self, sensor: Sensor) -> Value { @values[Int(sensor)] }

fn TimedRow.has_short_trim(self) -> Bool {
  @value(:stft1) is :known(_) or @value(:stft2) is :known(_)
}

// How long a value stands in for later ones. A short-term trim never does, so that each reading is
// a real one.
table max_age(sensor: Sensor) -> Milliseconds? {
  :stft1 or :stft2 => none
  :coolant         => 30_000
  :rpm or :load or :fuel_status or :ltft1 or :ltft2 => 3000
}

data Sample { time: Milliseconds, value: Int }

// The position of the last row that isn't blank for a sensor, or -1.
spec fn last_given(rows: [TimedRow], sensor: Sensor) -> Int {
  claim -1 <= result < rows.size
  claim result < 0 or rows[result].value(sensor) is not :blank
  claim every later in result + 1..rows.size { rows[later].value(sensor) is :blank }

  last = rows.last() else return -1
  if last.value(sensor) is not :blank { return rows.size - 1 }
  last_given(rows[..rows.size - 1], sensor)
}

spec fn never_goes_back(rows: [TimedRow], start: Int) -> Bool {
  every later in max(start, 0) + 1..rows.size { rows[later - 1].time <= rows[later].time }
}

// The latest value that the rows gave, unless it was wiped or forgotten.
spec fn standing(rows: [TimedRow], sensor: Sensor) -> Sample? {
  at = last_given(rows, sensor)
  if at < 0 or not never_goes_back(rows, at) { return none }
  if rows[at].value(sensor) is :known(value) { Sample { time: rows[at].time, value } } else { none }
}

// What the last of these rows has for a sensor, once it's merged.
pub spec fn merged_number(rows: [TimedRow], sensor: Sensor) -> Int? {
  last = try rows.last()
  if sensor is :stft1 | :stft2 { return last.number(sensor) }
  sample = try standing(rows, sensor)
  limit = if sensor is :coolant { 30_000 } else { 3000 }
  if last.time - sample.time <= limit { sample.value } else { none }
}

// The latest value of each sensor. To forget them all, start a new one.
pub type Memory {
  now: Milliseconds = 0,
  latest: [Sample?; 8] = [none; 8],
  pub readonly rows: ProofOnly<List<TimedRow>> = proof_only([]),  // all that it was given
}
  claim @now == (@rows.last()?.time else 0)
  claim every sensor: Sensor { @latest[Int(sensor)] == standing(@rows, sensor) }

pub fn Memory.new() -> Memory {
  claim result.rows.is_empty()

  Memory {}
}

// Returns the row, with the values that are still fresh in its blanks.
fn Memory.merge(edit self, row: TimedRow) -> TimedRow {
  claim @rows == old @rows + [row]
  claim every sensor: Sensor { result.number(sensor) == merged_number(@rows, sensor) }

  // What a row says itself is never replaced, so one with every value takes nothing from the
  // others.
  claim every sensor: Sensor {
    row.value(sensor) is :blank or result.value(sensor) == row.value(sensor)
  }

  // A warm temperature is never used once the log has given a cold one, or the sensor has failed.
  claim every at in 0..@rows.size {
    if result.value(:coolant) is :known(degrees)
        and degrees >= 70
        and @rows[at].value(:coolant) is not :blank
        and every later in at + 1..@rows.size { @rows[later].value(:coolant) is :blank } {
      @rows[at].value(:coolant) == :known(degrees) and 0 <= row.time - @rows[at].time <= 30_000
    }
  }

  @rows = proof_only(@rows + [row])
  if row.time < @now { @latest = [none; 8] }
  @now = row.time

  var merged = row
  for sensor in Sensor.all {
    edit latest = @latest[Int(sensor)]
    match row.value(sensor) {
      :known(value) => latest = Sample { time: row.time, value }
      :invalid => latest = none
      :blank => {
        if latest is some(sample)
            and max_age(sensor) is some(limit)
            and row.time - sample.time <= limit {
          merged.values[Int(sensor)] = :known(sample.value)
        }
      }
    }
  }

  merged
}

pub fn TimedRow.number(self, sensor: Sensor) -> Int? {
  if @value(sensor) is :known(value) { value } else { none }
}

fn TimedRow.trim(self, short: Sensor, long: Sensor) -> Trim? {
  sensors.add_trims(try @number(short), try @number(long))
}

// In hundredths, with halves rounded away from zero.
spec fn is_total(trim: Trim?, short: Int?, long: Int?) -> Bool {
  (some(first), some(second)) = (short, long) else return trim is none
  exact = first + second
  trim is some(total) and total == if exact < 0 { -((5 - exact) / 10) } else { (exact + 5) / 10 }
}

// Each part of the reading is what the last of these rows has, once it's merged.
pub spec fn is_merged_from(reading: Reading, rows: [TimedRow]) -> Bool {
  status = merged_number(rows, :fuel_status)
  (merged_number(rows, :rpm) is some(speed) and reading.rpm == speed / 1000)
    and (merged_number(rows, :load) is some(percent) and reading.load_percent == percent / 1000)
    and (merged_number(rows, :coolant) is some(degrees) and reading.coolant_celsius == degrees)
    and (reading.is_open_loop is none) == (status is none)
    and (reading.is_open_loop == true) == (status == 1)
    and is_total(reading.trims[0], merged_number(rows, :stft1), merged_number(rows, :ltft1))
    and is_total(reading.trims[1], merged_number(rows, :stft2), merged_number(rows, :ltft2))
}

pub spec fn lacks_a_value(rows: [TimedRow]) -> Bool {
  merged_number(rows, :rpm) is none
    or merged_number(rows, :load) is none
    or merged_number(rows, :coolant) is none
    or ((merged_number(rows, :stft1) is none or merged_number(rows, :ltft1) is none)
      and (merged_number(rows, :stft2) is none or merged_number(rows, :ltft2) is none))
}

// Returns none for a row that only gives values to later ones.
pub fn Memory.add(edit self, row: TimedRow) -> Reading? {
  claim @rows == old @rows + [row]
  claim (succeeds and result is none) == (row.number(:stft1) is none and row.number(:stft2) is none)
  claim if fails { fails BadRow.incomplete and lacks_a_value(@rows) }
  claim if succeeds and result is some(reading) {
    is_merged_from(reading, @rows) and not lacks_a_value(@rows)
  }

  merged = @merge(row)
  if row.has_short_trim() { merged.reading() } else { none }
}

fn TimedRow.reading(self) -> Reading {
  trims = [@trim(:stft1, :ltft1), @trim(:stft2, :ltft2)]
  if trims.all(trim => trim is none) { fail BadRow.incomplete }
  (some(speed), some(percent), some(degrees)) =
    (@number(:rpm), @number(:load), @number(:coolant)) else fail BadRow.incomplete
  Reading {
    rpm: u16(speed / 1000),
    load_percent: u8(percent / 1000),
    coolant_celsius: i16(degrees),
    is_open_loop: @number(:fuel_status).map(status => status == 1),
    trims,
  }
}
