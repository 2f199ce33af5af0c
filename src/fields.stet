// Splits a line of a log into fields, and reads the numbers in them.
import csv
import masks
import ./meaning
import ./numerals {
  digit, has_digit, in_thousandths, is_number, point, sign_size, value_before, whole_part,
}
import ./splitting { ends_field, field_count, separators_before }

pub const byte_order_mark = "\u{feff}"
pub const comment_marks = ascii_set("# \t")

pub type Separator = csv.Separator where it is ',' | ';' | '\t' | '|'

pub const separators: [Separator; 4] = [',', ';', '\t', '|']

// A row is incomplete if a sensor didn't answer, and damaged if it can't be what a sensor said.
pub type BadRow = incomplete | damaged

// Where the fields of a line end. It's reused from line to line, so that nothing is allocated.
pub type Splitter { pub readonly separator: csv.Separator, ends: List<Size> = [] }

pub fn Splitter.new(separator: csv.Separator) -> Splitter { Splitter { separator } }

pub fn Splitter.count(self) -> Size { @ends.size }

// `line` has to be the one that was last split.
pub inline fn Splitter.field(self, line: [u8], column: Size) -> [u8] {
  from line
  require column < @count(), @ends[column] <= line.size
  claim result.trim() == @text(line, column)

  start = if column == 0 { 0 } else { @ends[column - 1] + 1 }
  line[start..@ends[column]]
}

// A field without the spaces around it, for claims.
pub spec fn Splitter.text(self, line: [u8], column: Size) -> [u8] {
  opaque

  end = @ends.get(column) else return []
  start = if column == 0 { 0 } else { @ends[column - 1] + 1 }
  if start <= end <= line.size { line[start..end].trim() } else { [] }
}

// `ends` has each separator before `end`.
spec fn has_found(ends: [Size], line: [u8], separator: u8, end: Int) -> Bool {
  ends.size == separators_before(line, separator, end)
    and every column, at in ends { at < line.size and ends_field(line, separator, column, at) }
}

// The fast path, 32 bytes at a time. Returns false if the line has a quote, and needs `unquote`, or
// has more than `most` fields.
pub simd fn Splitter.split(edit self, line: [u8], most: Size) -> Bool {
  claim result == (not line.has('"') and field_count(line, @separator) <= most)
  claim @separator == old @separator
  claim if result { @count() == field_count(line, @separator) }
  claim every column: Size {
    if result {
      @text(line, column) == splitting.field(line, @separator, column).trim()
    }
  } by {
    if column < @ends.size {
      start = if column == 0 { 0 } else { @ends[column - 1] + 1 }
      splitting.field_lies_between(line, @separator, column, start, @ends[column])
    }
  }

  @ends.clear()
  separator = @separator
  if line.size < 32 {
    for at, byte in line {
      invariant has_found(@ends, line, separator, at) and every i in 0..at { line[i] != '"' }

      if byte == '"' { return false }
      if byte == separator { @ends.push(at) }
    }
  } else {
    spec var done = 0
    for at in 0..line.size by 32 {
      // The blocks so far had no quote, and all of their separators were found.
      invariant done == min(at, line.size)
        and has_found(@ends, line, separator, done)
        and every i in 0..done { line[i] != '"' }

      // The last block overlaps the one before it, and the bits that they share are shifted out.
      start = min(at, line.size - 32)
      if masks.bitmask_x32(k => line[start + k] == '"') != 0 { return false }
      var found = u64(masks.bitmask_x32(k => line[start + k] == separator)) >> (at - start)
      spec end = start + 32
      while found != 0 {
        invariant at <= done <= end and has_found(@ends, line, separator, done)
        invariant every k in 0..64 {
          has_bit(found, k) == (done <= at + k < end and line[at + k] == separator)
        }

        proof no_bit_is_no_separator(
          line,
          separator,
          found,
          at,
          done,
          at + masks.first_set_bit(found),
        )
        spec done = at + masks.first_set_bit(found) + 1
        @ends.push(at + masks.first_set_bit(found))
        found = masks.clear_first_set_bit(found)
      }

      proof no_bit_is_no_separator(line, separator, found, at, done, end)
      spec done = end
      if @ends.size >= most { return false }
    }
  }

  @ends.push(line.size)
  @ends.size <= most
}

proof fn no_bit_is_no_separator(
  line: [u8],
  separator: u8,
  found: u64,
  at: Int,
  start: Int,
  end: Int,
) {
  require 0 <= at <= start <= end <= line.size
  require every k in start - at..end - at { not has_bit(found, k) and line[at + k] != separator }
  decreases end - start
  claim separators_before(line, separator, end) == separators_before(line, separator, start)

  if start < end {
    no_bit_is_no_separator(line, separator, found, at, start, end - 1)
  }
}

// The slow path. Returns the line to pass to `field`, or none if its quotes are broken or it has
// more than `most` fields.
pub fn Splitter.unquote(edit self, line: [u8], most: Size) -> List<u8>? {
  text = line.utf8_lossy()
  var reader = csv.reader(text, @separator)
  reader.max_cells = most
  has_row = reader.next() catch csv.ParseError(_) { false }
  if not has_row { return none }

  var plain = List<u8>()
  @ends.clear()
  for field in reader.row {
    plain.extend(field)
    @ends.push(plain.size)
    plain.push(@separator)
  }

  plain
}

// Splits a row, which is damaged if it has broken quotes or more than `width` fields. `read` gets
// this splitter, and the line to pass to `field`.
pub inline fn Splitter.with_row<T: Owned, E>(
  edit self,
  line: [u8],
  width: Size,
  read: fn(Splitter, [u8]) -> T fails E | BadRow,
) -> T {
  if @split(line, width) { return read(self, line) }
  if not line.has('"') { fail BadRow.damaged }  // It has too many fields.
  plain = @unquote(line, width) else fail BadRow.damaged
  read(self, plain)
}

// The fields of any line, one at a time and with their quotes. A quote that doesn't enclose a whole
// field is taken as text.
pub type Fields { rest: [u8]?, separator: csv.Separator }

pub fn Fields.new(line: [u8], separator: csv.Separator) -> Fields {
  Fields { rest: line, separator }
}

pub Fields is Iterator {
  fn next(edit self) -> [u8]? {
    text = try @rest
    end = if quoted_size(text) is some(size) and (size == text.size or text[size] == @separator) {
      size
    } else {
      text.find_or_end(@separator)
    }

    @rest = text.slice(end + 1, text.size)
    text[..end]
  }
}

const padding = ascii_set("\" \t\r")

// A field without the quotes and spaces around it.
pub fn bare(field: [u8]) -> [u8] { field.trim_chars(padding) }

// It's empty if the line is too short.
pub fn bare_field(line: [u8], separator: Separator, column: Size) -> [u8] {
  bare(Fields(line, separator).get(column) else return "")
}

const fragment_breaks = ascii_set(",;\t|\r")

// A fragment ends at any separator or carriage return, even inside quotes.
pub fn any_fragment(line: [u8], is_wanted: fn([u8]) -> Bool) -> Bool {
  var rest = line
  loop {
    end = rest.find_in(fragment_breaks) else rest.size
    if is_wanted(rest[..end]) { return true }
    rest = rest.slice(end + 1, rest.size) else return false
  }
}

// Whether CSV allows this field, which has any quotes still on it.
pub fn is_valid(field: [u8]) -> Bool {
  quoted_size(field) == field.size or not (field.has('"') or field.has('\r'))
}

// The size of the quoted text at the start, with its quotes. Inside it, a quote is doubled.
fn quoted_size(text: [u8]) -> Size? {
  var size: Size = 0
  while text.get(size) == '"' { size += 2 + (try text[size + 1..].find('"')) }
  if size == 0 { none } else { size }
}

// Loggers write one of these for a sensor that didn't answer.
pub fn is_blank(field: [u8]) -> Bool {
  claim result == meaning.is_blank(field.trim())

  text = field.trim()
  text.is_empty()
    or text == "-"
    or text.equals_no_case_ascii("n/a")
    or text.equals_no_case_ascii("nan")
}

// Unlike `thousandths`, this knows a number of any size, such as a time in seconds since 1970.
pub fn is_numeral(text: [u8]) -> Bool {
  unsigned = if text is ['-' | '+', ..] { text[1..] } else { text }
  digits = unsigned.count(byte => byte.is_digit())
  digits > 0 and unsigned.size == digits + Int(unsigned.has('.') or unsigned.has(','))
}

// No sensor that's read here reaches a million.
pub type Thousandths = Int where -1_000_000_000 < it < 1_000_000_000

// Reads a number with a decimal point or comma. Further places are dropped rather than rounded,
// so that 69.9996 degrees is still below 70.
pub fn thousandths(field: [u8]) -> Thousandths? {
  claim never panics
  claim (result is not none) == (is_number(field.trim()) and whole_part(field.trim()) < 1_000_000)
  claim if result is some(value) { value == in_thousandths(field.trim()) }

  text = field.trim()
  first = try text.first()
  var at: Size = if first is '-' | '+' { 1 } else { 0 }
  var whole = 0, fraction = 0, has_digits = false
  while at < text.size and text[at].is_digit() {
    invariant sign_size(text) <= at <= point(text) and has_digits == (at > sign_size(text))
    invariant whole == value_before(text, at)

    proof numerals.more_digits_are_no_less(text, at + 1, point(text))
    whole = whole * 10 + (text[at] - '0')
    if whole >= 1_000_000 { return none }
    (at, has_digits) = (at + 1, true)
  }

  if at < text.size and text[at] is '.' | ',' {
    at += 1
    for place in [100, 10, 1] {
      if at < text.size and text[at].is_digit() {
        fraction += place * (text[at] - '0')
        (at, has_digits) = (at + 1, true)
      }
    }

    while at < text.size and text[at].is_digit() { at += 1 }
  }

  if at < text.size or not has_digits { return none }
  size = whole * 1000 + fraction
  if first == '-' { -size } else { size }
}
