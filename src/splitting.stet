// Where the fields are, in a line that has no quotes. None of this runs: both readers are proved
// against it.

pub spec fn separators_before(line: [u8], separator: u8, end: Int) -> Int {
  claim 0 <= result <= max(end, 0)

  if end <= 0 { return 0 }
  separators_before(line, separator, end - 1) + Int(end <= line.size and line[end - 1] == separator)
}

pub spec fn field_count(line: [u8], separator: u8) -> Int {
  separators_before(line, separator, line.size) + 1
}

pub spec fn field_end(line: [u8], separator: u8, start: Int) -> Int {
  require start >= 0
  decreases line.size - start
  claim start <= result <= max(start, line.size)
  claim result >= line.size or line[result] == separator
  claim every at in start..result { line[at] != separator }
  claim separators_before(line, separator, result) == separators_before(line, separator, start)

  if start >= line.size or line[start] == separator { return start }
  field_end(line, separator, start + 1)
}

pub spec fn field_start(line: [u8], separator: u8, position: Int) -> Int {
  claim result >= 0

  if position <= 0 { return 0 }
  field_end(line, separator, field_start(line, separator, position - 1)) + 1
}

pub spec fn field(line: [u8], separator: u8, position: Int) -> [u8] {
  start = field_start(line, separator, position)
  if position >= field_count(line, separator) or start > line.size { return [] }
  line[start..field_end(line, separator, start)]
}

// The readers find a field by counting, so these lemmas tie the counts to `field_start`.
pub spec fn starts_field(line: [u8], separator: u8, position: Int, start: Int) -> Bool {
  0 <= start <= line.size
    and separators_before(line, separator, start) == position
    and (start == 0 or line[start - 1] == separator)
}

pub proof fn counts_grow(line: [u8], separator: u8, earlier: Int, later: Int) {
  claim if earlier <= later {
    separators_before(line, separator, earlier) <= separators_before(line, separator, later)
  }
}

pub proof fn field_has_a_start(line: [u8], separator: u8, position: Int) {
  require 0 <= position < field_count(line, separator)
  claim starts_field(line, separator, position, field_start(line, separator, position))

  if position > 0 { field_has_a_start(line, separator, position - 1) }
}

pub proof fn field_has_one_start(line: [u8], separator: u8, position: Int, start: Int) {
  require starts_field(line, separator, position, start)
  claim field_start(line, separator, position) == start and position < field_count(line, separator)

  field_has_a_start(line, separator, position)
}

pub proof fn count_is_reached_at_start(line: [u8], separator: u8, position: Int, end: Int) {
  require 0 < position < field_count(line, separator)
  claim (separators_before(line, separator, end) < position)
    == (end < field_start(line, separator, position))
}

pub spec fn ends_field(line: [u8], separator: u8, position: Int, end: Int) -> Bool {
  0 <= end <= line.size
    and separators_before(line, separator, end) == position
    and (end == line.size or line[end] == separator)
}

pub proof fn field_lies_between(line: [u8], separator: u8, position: Int, start: Int, end: Int) {
  require starts_field(line, separator, position, start), ends_field(line, separator, position, end)
  claim start <= end and field(line, separator, position) == line[start..end]

  field_has_one_start(line, separator, position, start)
  other = field_end(line, separator, start)
  counts_grow(line, separator, end + 1, other)
}

// A line may end with CR LF.
pub spec fn without_return(line: [u8]) -> [u8] {
  if line.size > 0 and line[line.size - 1] == '\r' { line[..line.size - 1] } else { line }
}

pub proof fn return_moves_no_field(line: [u8], separator: u8, position: Int) {
  require separator != '\r', 0 <= position < field_count(line, separator)
  claim field_count(without_return(line), separator) == field_count(line, separator)
  claim field_start(without_return(line), separator, position)
    == field_start(line, separator, position)

  field_has_a_start(line, separator, position)
}

pub proof fn only_last_field_ends_line(line: [u8], separator: u8, position: Int) {
  require 0 <= position < field_count(line, separator)
  claim field_start(line, separator, position) <= line.size
  claim (field_end(line, separator, field_start(line, separator, position)) == line.size)
    == (position == field_count(line, separator) - 1)

  field_has_a_start(line, separator, position)
}
