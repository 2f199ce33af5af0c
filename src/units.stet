// Reads the coolant's unit in the lines below a header. Under the wrong one, a cold 100 °F would
// pass for a hot 100 °C.
import ./fields { Fields }
import ./layouts { Hints, Layout }
import ./problems { Problem }
import ./sensors { CoolantUnit }
import ./vocabulary { SensorName }

// Reads a field that's just a unit, such as "°F", "deg F" or "F".
pub fn read(field: [u8]) -> CoolantUnit? {
  spelling = vocabulary.spelling_of(field)
  CoolantUnit.all.first_where(unit => unit.spellings.words().has(spelling))
}

// The unit of a long row for the coolant, whose pid is `named` and whose units are in `field`.
pub fn of_long_row(named: SensorName, field: [u8], hints: Hints) -> CoolantUnit {
  if fields.is_blank(field) {
    return named.coolant_unit else hints.coolant_unit else fail Problem.no_row_unit
  }

  unit = read(field) else fail Problem.unknown_row_unit
  if named.coolant_unit == unit.other() { fail Problem.two_row_units }
  unit
}

pub type LineKind = first_row | row_of_units(listed: CoolantUnit) | damaged_row | comment

// Refuses a line that gives the coolant another unit than its wide header does.
pub fn check(line: [u8], kind: LineKind, layout: Layout) {
  if not gives(line, kind, layout, layout.coolant_unit.other()) { return }
  fail if kind is :comment { Problem.commented_header } else { Problem.other_coolant_unit }
}

fn gives(line: [u8], kind: LineKind, layout: Layout, unit: CoolantUnit) -> Bool {
  match kind {
    // A row of units comes first below its header, so there the coolant's field is enough to go by.
    :first_row => {
      coolant = fields.bare_field(line, layout.separator, layout.coolant)
      read(coolant) == unit and not vocabulary.has_foreign_letter(coolant)
    }
    // Further down, a stray F may be noise, so it takes a row of units or the unit's sign.
    :row_of_units(listed) => listed == unit or has_sign_and_no_number(line, layout, unit)
    :damaged_row => has_sign_and_no_number(line, layout, unit)
    // A comment has no columns, and may speak of the weather, so it takes the coolant's name.
    :comment => names_coolant_in(line, layout, unit)
  }
}

// Such a row may be a new header with no known name, and then only its unit gives it away.
fn has_sign_and_no_number(line: [u8], layout: Layout, unit: CoolantUnit) -> Bool {
  coolant = Fields(line, layout.separator).get(layout.coolant) else return false
  has_sign(coolant, unit)
    and not Fields(line, layout.separator).any(field => fields.is_numeral(fields.bare(field)))
}

const latin1_degree: u8 = 0xb0

fn has_sign(field: [u8], unit: CoolantUnit) -> Bool {
  degree: List<u8> = if field.utf8() is none { [latin1_degree] } else { copy "°".bytes }
  field.contains(degree + [unit.letter]) or field.contains(unit.symbol)
}

// A comment needn't be valid CSV, or have the log's separator, so it's split both ways. Its words
// may be in another script, and run into a name.
fn names_coolant_in(line: [u8], layout: Layout, unit: CoolantUnit) -> Bool {
  comment = vocabulary.in_ascii(line)
  wanted = SensorName { sensor: :coolant, coolant_unit: unit }
  Fields(comment.trim_chars(fields.comment_marks), layout.separator)
      .any(name => vocabulary.recognize(name) == wanted)
    or fields.any_fragment(comment, name => vocabulary.recognize(name) == wanted)
}
