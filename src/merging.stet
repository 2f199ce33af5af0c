// Fills in what a row lacks from the rows before it, for loggers that poll one sensor at a time.
import ./engine { Reading, Trim }
import ./header { Sensor }
import ./sensors { BadRow }
import ./times { Milliseconds }

// What a row says of a sensor. An `invalid` value is the end of its scale, which no engine reaches.
// The coolant is in whole °C, the fuel status is 1 in open loop, and the rest are in thousandths.
pub type Value = blank | invalid | known(Int)

pub data Row { time: Milliseconds, values: [Value; 8] = [:blank; 8] }  // by sensor

pub fn Row.value(self, sensor: Sensor) -> Value { @values[Int(sensor)] }

pub fn Row.has_short_trim(self) -> Bool {
  @value(:stft1) is :known(_) or @value(:stft2) is :known(_)
}

// How long a value stands in for later ones. A short-term trim never does, so that each reading is
// a real one.
table max_age(sensor: Sensor) -> Milliseconds? {
  :stft1 or :stft2 => none
  :coolant         => 30_000
  :rpm or :load or :fuel_status or :ltft1 or :ltft2 => 3000
}

data Sample { time: Milliseconds, value: Int }

// The latest value of each sensor. To forget them all, start a new one.
pub type Memory { now: Milliseconds = 0, latest: [Sample?; 8] = [none; 8] }

pub fn Memory.new() -> Memory { Memory {} }

// Returns the row, with the values that are still fresh in its blanks.
pub fn Memory.merge(edit self, row: Row) -> Row {
  if row.time < @now { @latest = [none; 8] }
  @now = row.time

  var merged = row
  for sensor in Sensor.all {
    edit latest = @latest[Int(sensor)]
    match row.value(sensor) {
      :known(value) => latest = Sample { time: row.time, value }
      :invalid => latest = none
      :blank => {
        if latest is some(sample)
            and max_age(sensor) is some(limit)
            and row.time - sample.time <= limit {
          merged.values[Int(sensor)] = :known(sample.value)
        }
      }
    }
  }

  merged
}

fn Row.number(self, sensor: Sensor) -> Int? {
  if @value(sensor) is :known(value) { value } else { none }
}

fn Row.trim(self, short: Sensor, long: Sensor) -> Trim? {
  sensors.add_trims(try @number(short), try @number(long))
}

pub fn Row.reading(self) -> Reading {
  trims = [@trim(:stft1, :ltft1), @trim(:stft2, :ltft2)]
  if trims.all(trim => trim is none) { fail BadRow.incomplete }
  (some(speed), some(percent), some(degrees)) =
    (@number(:rpm), @number(:load), @number(:coolant)) else fail BadRow.incomplete
  Reading {
    rpm: u16(speed / 1000),
    load_percent: u8(percent / 1000),
    coolant_celsius: i16(degrees),
    is_open_loop: @number(:fuel_status).map(status => status == 1),
    trims,
  }
}
