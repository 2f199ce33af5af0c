// Looks in a line for the names that suggest a header. The line may have any separator, and needn't
// be valid CSV.
import ./fields { Fields }
import ./vocabulary { Name, SensorName }

pub type Clue =
  // Two different sensors. No row names those, so this is the surest clue.
  | two_sensors
  // Two names of sensors, even of the same one, or the coolant's with its unit. One bare name isn't
  // enough, since a damaged row may have the note "load".
  | more_than_a_bare_name
  // Any sensor's name but "rpm", which may just as well be a unit.
  | more_than_rpm
  // Two different names of any columns, since a long header has no sensor's. They have to differ,
  // since a long row may name its own sensor twice, as `Engine RPM,800,rpm` does.
  | two_names
  // The columns that make a header long.
  | pid_and_value

// What a search for a clue remembers of the names so far.
type Search { clue: Clue, first: Name? = none }

// Returns whether this part of the line completes the clue.
inline fn Search.is_ended_by(edit self, text: [u8]) -> Bool {
  vocabulary.identify(text) is some(name) and @add(name, text)
}

fn Search.add(edit self, name: Name, text: [u8]) -> Bool {
  match (@clue, name) {
    (:two_sensors, :sensor(named)) =>
      @differs_from_first(:sensor(SensorName { sensor: named.sensor }))
    (:more_than_a_bare_name, :sensor(named)) => {
      replace(edit @first, name) is not none or named.coolant_unit is not none
    }
    (:more_than_rpm, :sensor(_)) => vocabulary.spelling_of(text) != "rpm"
    (:two_names, _) | (:pid_and_value, :label(:pid | :value)) => @differs_from_first(name)
    else => false
  }
}

fn Search.differs_from_first(edit self, name: Name) -> Bool {
  if @first is none { @first = name }
  @first != name
}

// Splits the line as CSV, so that a quoted name may have a separator in it. A guess at the line's
// separator may be wrong, so each one is tried.
pub inline fn in_fields(line: [u8], clue: Clue) -> Bool {
  fields.separators.any(separator => {
    var search = Search { clue }
    line.has(separator) and Fields(line, separator).any(field => search.is_ended_by(field))
  })
}

// Finds the names that a stray quote, or a mix of separators, hides from `in_fields`.
pub inline fn in_fragments(line: [u8], clue: Clue) -> Bool {
  var search = Search { clue }
  fields.any_fragment(line, fragment => search.is_ended_by(fragment))
}

pub fn anywhere(line: [u8], clue: Clue) -> Bool {
  in_fields(line, clue) or in_fragments(line, clue)
}
