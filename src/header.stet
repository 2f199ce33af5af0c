// Reads the names in a header. Whether they're enough to read a log by is up to layouts.stet.
import csv
import ./clues
import ./fields { Fields, Separator }
import ./problems { Problem }
import ./sensors { CoolantUnit, Sensor }
import ./vocabulary { Label, SensorName }

// The known names, with their positions. Two of a kind are enough to refuse it, so no more are
// kept.
pub type Header {
  pub readonly separator: Separator,
  pub readonly width: Size = 0,
  columns: List<(Size, SensorName)> = [],
  labels: List<(Size, Label)> = [],
}

pub fn read(line: [u8]) -> Header {
  // Windows loggers write the degree sign in Latin-1.
  separator = Separator(csv.guess_separator(line.utf8_lossy()))
  var found = Header { separator }
  for name in Fields(line.strip_prefix(fields.byte_order_mark) else line, separator) {
    if not fields.is_valid(name) {
      if clues.in_fragments(line, :more_than_a_bare_name) { fail Problem.broken_header }
      fail Problem.no_header
    }

    match vocabulary.identify(name) {
      some(:sensor(named)) if found.sensor_count(named.sensor) < 2 => {
        found.columns.push((found.width, named))
      }
      some(:label(label)) if found.label_count(label) < 2 => found.labels.push((found.width, label))
      else => {}
    }

    found.width += 1
  }

  found
}

fn Header.sensor_count(self, sensor: Sensor) -> Size {
  @columns.count(((_, named)) => named.sensor == sensor)
}

pub fn Header.sensor_column(self, sensor: Sensor) -> Size? {
  if @sensor_count(sensor) > 1 { fail Problem.repeated(sensor) }
  @columns.first_where(((_, named)) => named.sensor == sensor)?.0
}

pub fn Header.names_a_sensor(self) -> Bool { not @columns.is_empty() }

pub fn Header.coolant_unit(self) -> CoolantUnit? {
  @columns.first_where(((_, named)) => named.sensor is :coolant)?.1.coolant_unit
}

fn Header.label_count(self, label: Label) -> Size { @labels.count(((_, found)) => found == label) }

pub fn Header.label_column(self, label: Label) -> Size? {
  if @label_count(label) > 1 { fail Problem.repeated_label(label) }
  @labels.first_where(((_, found)) => found == label)?.0
}

pub fn Header.has(self, label: Label) -> Bool { @label_count(label) > 0 }

// A header that has all that a wide one needs is wide, with or without `--merge`.
pub fn Header.is_long(self) -> Bool {
  @has(:pid) and @has(:value) and sensors.needed.any(sensor => @sensor_count(sensor) == 0)
}
