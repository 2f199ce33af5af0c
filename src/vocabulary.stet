// The names that loggers give to sensors and to other columns.
import unicode
import ./sensors { CoolantUnit, Sensor }

// A spelling is a column's name without its unit, capitals, spaces or punctuation. `#` stands for
// the number of a bank.
const rpm_spellings = "rpm enginerpm enginespeed"

const load_spellings = "load engineload calculatedload calculatedloadvalue calculatedengineload "
  + "calculatedengineloadvalue"

const coolant_spellings =
  "coolant ect coolanttemp coolanttemperature enginecoolanttemp " + "enginecoolanttemperature"

const status_spellings = "fuelstatus fuelsystemstatus fuelsystem1status fuelsys fuelsys1"

const short_spellings =
  "stft# stftb# stftbank# shrtft# shorttermfueltrimbank# " + "fueltrimbank#shortterm"

const long_spellings = "ltft# ltftb# ltftbank# longft# longtermfueltrimbank# fueltrimbank#longterm"

pub fn spellings(sensor: Sensor) -> List<Text> {
  listed = match sensor {
    :rpm => rpm_spellings
    :load => load_spellings
    :coolant => coolant_spellings
    :fuel_status => status_spellings
    :stft1 | :stft2 => short_spellings
    :ltft1 | :ltft2 => long_spellings
  }

  listed.words().map(spelling => spelling.replace("#", sensor.bank))
}

// The columns that only `--merge` reads.
pub table Label | spellings: Str {
  time          | "time seconds times timesec"
  pid           | "pid"
  value         | "value"
  units         | "units"
}

pub data SensorName { sensor: Sensor, coolant_unit: CoolantUnit? = none }

pub type Name = sensor(SensorName) | label(Label)

// Each spelling of each label, and of each sensor with each unit that may follow it.
fn list_known_names() -> Map<Text, Name> {
  var known = Map<Text, Name>()
  for label in Label.all {
    for spelling in label.spellings.words() { known[spelling] = :label(label) }
  }

  for sensor in Sensor.all {
    for spelling in spellings(sensor) {
      known[spelling] = :sensor(SensorName { sensor })
      if sensor is not :coolant {
        for suffix in ["rpm", "pct", "percent"] {
          known[spelling + suffix] = :sensor(SensorName { sensor })
        }

        continue
      }

      for unit in CoolantUnit.all {
        for suffix in unit.spellings.words() {
          known[spelling + suffix] = :sensor(SensorName { sensor, coolant_unit: unit })
        }
      }
    }
  }

  known
}

const known_names = list_known_names()

pub fn in_ascii(text: [u8]) -> List<u8> {
  if text.is_ascii() { return copy text }
  text.replace("℃", "c").replace("℉", "f").filter(byte => byte < 0x80)
}

pub fn spelling_of(name: [u8]) -> Text {
  if not name.is_ascii() { return spelling_of(in_ascii(name)) }
  var spelling = ""
  spelling.reserve(min(name.size, 64))  // A damaged line may have megabytes that aren't kept.
  for byte in name {
    if byte.is_letter() or byte.is_digit() { spelling.push(byte.lower_ascii()) }
  }

  spelling
}

// What becomes of ° when UTF-8 is read as Latin-1.
const garbled_degrees: List<Text> = ["Â°", "Âº", "Ã‚Â°", "ï¿½"]

// Whether it has a letter that a spelling would drop, other than one that stands for °. What isn't
// UTF-8 is taken for Latin-1.
pub fn has_foreign_letter(name: [u8]) -> Bool {
  if name.is_ascii() { return false }
  var rest = name
  while rest.first() is some(byte) {
    (char, size) = rest.decode_char(0) else (Char(byte), 1)
    if byte < 0x80 or char is 'º' | 'ᵒ' or not unicode.is_letter(char) {
      rest = rest[size..]
    } else {
      degree = garbled_degrees.first_where(each => rest.starts_with(each)) else return true
      rest = rest[degree.size..]
    }
  }

  false
}

pub inline fn identify(name: [u8]) -> Name? {
  if not name.any(byte => byte.is_letter()) { return none }  // Most of a row's fields are numbers.
  known = try known_names.get(spelling_of(name))
  if has_foreign_letter(name) { return none }

  // A percentage is the coolant's level.
  if known is :sensor(named) and named.sensor is :coolant and name.has('%') { return none }
  known
}

pub fn recognize(name: [u8]) -> SensorName? {
  if identify(name) is some(:sensor(named)) { named } else { none }
}
