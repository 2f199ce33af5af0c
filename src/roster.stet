// Which sensors a log has named so far, in any of its wide headers and long rows.
import ./layouts { Layout }
import ./problems { Problem }
import ./sensors { Sensor }

pub type Roster { is_named: [Bool; 8] = [false; 8] }  // by sensor

pub fn Roster.new() -> Roster { Roster {} }

pub fn Roster.add(edit self, sensor: Sensor) { @is_named[Int(sensor)] = true }

pub fn Roster.add_columns(edit self, layout: Layout) {
  for sensor in Sensor.all {
    if layout.column_of(sensor) is not none { @add(sensor) }
  }
}

fn Roster.has(self, sensor: Sensor) -> Bool { @is_named[Int(sensor)] }

pub fn Roster.has_second_bank(self) -> Bool { @has(:stft2) or @has(:ltft2) }

// Only at its end is it known whether a long log lacks a sensor.
pub fn Roster.check_complete(self) {
  var needed = copy sensors.needed[..]
  if @has_second_bank() { needed.extend([:stft2, :ltft2]) }
  for sensor in needed {
    if not @has(sensor) { fail Problem.never_named(sensor) }
  }
}
