// Where each value is in a log's rows, going by its header.
import ./fields { Separator }
import ./header { Header }
import ./problems { Problem }
import ./sensors { CoolantUnit, Sensor }

// What the user says about the logs, where their headers can't.
pub data Hints { coolant_unit: CoolantUnit? = none, has_two_banks: Bool? = none }

pub data TrimColumns { short: Size, long: Size }

pub data Layout {
  separator: Separator,
  width: Size,
  rpm: Size,
  load: Size,
  coolant: Size,
  coolant_unit: CoolantUnit,
  fuel_status: Size?,
  banks: [TrimColumns?; 2],
}

pub fn Layout.column_of(self, sensor: Sensor) -> Size? {
  match sensor {
    :rpm => @rpm
    :load => @load
    :coolant => @coolant
    :fuel_status => @fuel_status
    :stft1 => @banks[0]?.short
    :ltft1 => @banks[0]?.long
    :stft2 => @banks[1]?.short
    :ltft2 => @banks[1]?.long
  }
}

pub data LongColumns { pid: Size, value: Size, units: Size? }

// A wide row has a column for each sensor, and a long row names the one sensor that it's for.
pub type Form = wide(Layout) | long(LongColumns)

pub data TimedLayout { separator: Separator, width: Size, time: Size, form: Form }

// A log's layout is timed with `--merge`, and untimed without.
pub type AnyLayout = untimed(Layout) | timed(TimedLayout)

// Returns none for a long log.
pub fn AnyLayout.wide(self) -> Layout? {
  match self {
    :untimed(layout) => layout
    :timed(merged) => if merged.form is :wide(layout) { layout } else { none }
  }
}

// The layout without `--merge`.
pub fn wide(found: Header, hints: Hints) -> Layout {
  if found.is_long() { fail Problem.needs_merge }
  if not found.names_a_sensor() { fail Problem.no_header }

  coolant = required(found, :coolant)
  Layout {
    separator: found.separator,
    width: found.width,
    rpm: required(found, :rpm),
    load: required(found, :load),
    coolant,
    // The unit is never guessed, since a cold 100 °F would pass for a hot 100 °C.
    coolant_unit: found.coolant_unit() else hints.coolant_unit else fail Problem.no_coolant_unit,
    fuel_status: found.sensor_column(:fuel_status),
    banks: [
      TrimColumns { short: required(found, :stft1), long: required(found, :ltft1) },
      second_bank(found, hints),
    ],
  }
}

fn required(found: Header, sensor: Sensor) -> Size {
  found.sensor_column(sensor) else fail Problem.missing(sensor)
}

fn second_bank(found: Header, hints: Hints) -> TrimColumns? {
  if hints.has_two_banks == false { return none }
  if found.sensor_column(:stft2) is none and found.sensor_column(:ltft2) is none { return none }
  TrimColumns { short: required(found, :stft2), long: required(found, :ltft2) }
}

// The layout with `--merge`.
pub fn timed(found: Header, hints: Hints) -> TimedLayout {
  TimedLayout {
    separator: found.separator,
    width: found.width,
    form: form_of(found, hints),
    time: found.label_column(:time) else fail Problem.no_time,
  }
}

fn form_of(found: Header, hints: Hints) -> Form {
  if found.is_long()
      and found.label_column(:pid) is some(pid)
      and found.label_column(:value) is some(value) {
    return :long(LongColumns { pid, value, units: found.label_column(:units) })
  }

  :wide(wide(found, hints))
}
