// Each reason to refuse a log, and its words.
import ./sensors { Sensor }
import ./vocabulary { Label }

pub type Problem =
  | no_header
  | broken_header
  | commented_header
  | missing(Sensor)
  | repeated(Sensor)
  | no_coolant_unit
  | other_coolant_unit
  | needs_merge
  | no_time
  | repeated_label(Label)
  | never_named(Sensor)
  | no_row_unit
  | unknown_row_unit
  | two_row_units

pub fn Problem.message(self) -> Text {
  match self {
    :no_header => "expected a CSV header, such as rpm,load,coolant_c,stft1,ltft1"
    :broken_header => "this header has a stray quote or carriage return"
    :commented_header => "this comment looks like a new header. Remove its # or the whole line"
    :missing(sensor) => "no column holds {sensor.title}. If one does, name it {sensor.name}"
    :repeated(sensor) => "two columns hold {sensor.title}. Rename the one to ignore"
    :no_coolant_unit => "the coolant column has no unit. Pass --coolant-unit c or --coolant-unit f"
    :other_coolant_unit => {
      "this row gives the coolant another unit than its header or --coolant-unit"
    }
    :needs_merge => "this log gives one sensor at a time, by its pid and value. Pass --merge"
    :no_time => "--merge needs a column named time, seconds, time (s) or time (sec)"
    :repeated_label(label) => "two columns hold the {label.name}. Rename the one to ignore"
    :never_named(sensor) => {
      "no column holds {sensor.title}, and no row's pid names it. If one does, call it {sensor.name}"
    }
    :no_row_unit => "this coolant row has no unit. Pass --coolant-unit c or --coolant-unit f"
    :unknown_row_unit => "this coolant row's unit is neither °C nor °F"
    :two_row_units => "this coolant row's name and units disagree"
  }
}
