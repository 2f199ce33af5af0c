// The sensors, and how each one's field of a row is read.
import ./engine { Trim }
import ./fields { BadRow, Thousandths }
import ./meaning
import ./numerals { in_thousandths, is_number }

pub table Sensor | title: Str                 | bank: Str = "" {
  rpm            | "engine speed"
  load           | "engine load"
  coolant        | "coolant temperature"
  fuel_status    | "fuel system status"
  stft1          | "bank 1's short-term trim" | "1"
  ltft1          | "bank 1's long-term trim"  | "1"
  stft2          | "bank 2's short-term trim" | "2"
  ltft2          | "bank 2's long-term trim"  | "2"
}

// The sensors that every log needs.
pub const needed: [Sensor; 5] = [:coolant, :rpm, :load, :stft1, :ltft1]

pub table CoolantUnit | spellings: Str      | letter: u8 | symbol: Str {
  c                   | "c degc celsius"    | 'C'        | "℃"
  f                   | "f degf fahrenheit" | 'F'        | "℉"
}

pub fn CoolantUnit.other(self) -> CoolantUnit {
  if self is :c { :f } else { :c }
}

// Returns none for a blank. The limits are in whole units.
inline fn number(field: [u8], low: Int, high: Int) -> Thousandths? {
  require -1_000_000 < low, high < 1_000_000
  claim succeeds == meaning.is_sound(field.trim(), low, high)
  claim if fails { fails BadRow.damaged }
  claim if succeeds { (result is not none) == is_number(field.trim()) }
  claim if succeeds and result is some(value) { value == in_thousandths(field.trim()) }

  if fields.thousandths(field) is some(value) and low * 1000 <= value <= high * 1000 {
    return value
  }

  if not fields.is_blank(field) { fail BadRow.damaged }
  none
}

pub inline fn rpm(field: [u8]) -> Thousandths? { number(field, 0, 16_384) }

pub inline fn load(field: [u8]) -> Thousandths? { number(field, 0, 255) }

inline fn hottest(unit: CoolantUnit) -> Int {
  if unit is :c { 215 } else { 419 }
}

pub inline fn coolant(field: [u8], unit: CoolantUnit) -> Thousandths? {
  number(field, -40, hottest(unit))
}

// A coolant sensor that has failed reads the top of its scale.
pub inline fn has_failed(degrees: Thousandths, unit: CoolantUnit) -> Bool {
  degrees == 1000 * hottest(unit)
}

pub fn whole_celsius(degrees: Thousandths, unit: CoolantUnit) -> Int {
  // Converting and rounding never turn a cold engine into a warm one, or the other way around.
  claim (result >= 70) == (degrees >= if unit is :c { 70_000 } else { 158_000 })

  match unit {
    :c => degrees.floor_div(1000)
    :f => ((degrees - 32_000) * 5).floor_div(9000)
  }
}

// OBD-II's status is 2 or 16 in closed loop. Returns none for a blank.
pub fn is_open_loop(field: [u8]) -> Bool? {
  spec text = field.trim()
  claim succeeds == meaning.is_status(text)
  claim if fails { fails BadRow.damaged }
  claim if succeeds {
    (result == true) == meaning.says_open_loop(text) and (result is none) == meaning.is_blank(text)
  }

  match (fields.thousandths(field), field.trim()) {
    (some(2000 | 16_000), _) | (_, ['c' | 'C', 'l' | 'L', ..]) => false
    (some(0 | 1000 | 4000 | 8000), _) | (_, ['o' | 'O', 'l' | 'L' | 'p' | 'P', ..]) => true
    else => if fields.is_blank(field) { none } else { fail BadRow.damaged }
  }
}

// A car reports one end of the scale, -100% or 99.2%, for a trim that it doesn't have.
pub inline fn trim_part(field: [u8]) -> Thousandths? {
  value = try number(field, -100, 100)
  if value.abs() >= 99_000 { none } else { value }
}

pub inline fn add_trims(short: Thousandths, long: Thousandths) -> Trim {
  total = short + long
  Trim((total + 5 * total.sign()) / 10)
}
