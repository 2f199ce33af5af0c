// Reads 64 fields at once, as numbers, blanks or fuel statuses. It knows the usual spellings, and
// leaves the other lanes out of its masks, for the plain reader to judge.
part proofs/cells

import masks { Lane64, bitmask_x64 }
import ./columns { Column, long_size }
import ./lanes {
  Mask, Plane, all_lanes, blend, has_lane, lane_count, lanes_below, lanes_with, zeros,
}
import ./meaning { is_blank, is_usual_closed_loop, is_usual_open_loop }
import ./numerals {
  digit, digits_end, fraction, has_digit, in_thousandths, is_negative, is_number, point, whole_part,
}

pub type Digit = u8 where it <= 9
pub type TwoDigits = u8 where it <= 99
pub type FourDigits = i16 where -9999 <= it <= 9999

// Five digits of each number, as in 1234.5 or 12.345. Any after those are dropped.
pub data Numbers {
  high: [TwoDigits; lane_count] = [0; lane_count],
  low: [TwoDigits; lane_count] = [0; lane_count],
  last: [Digit; lane_count] = [0; lane_count],
}

pub data Forms {
  valid: Mask = 0,
  negative: Mask = 0,
  unfinished: Mask = 0,  // These fields are longer than the planes that were read.
}

pub inline fn Numbers.first_four(self, lane: Lane64, negative: Mask) -> FourDigits {
  size = i16(@high[lane]) * 100 + i16(@low[lane])
  if has_lane(negative, lane) { -size } else { size }
}

pub inline fn Numbers.fifth(self, lane: Lane64, negative: Mask) -> i8 {
  if has_lane(negative, lane) { -i8(@last[lane]) } else { i8(@last[lane]) }
}

// The digits that `Numbers` keeps, as in 12345.
pub spec fn five_digits(text: [u8], whole: Int) -> Int {
  if whole == 2 {
    1000 * whole_part(text) + fraction(text)
  } else {
    10 * whole_part(text) + fraction(text) / 100
  }
}

// Each valid lane's field is a number, with this sign and these digits.
pub spec fn Numbers.are_read_from(self, column: Column, forms: Forms, whole: Int) -> Bool {
  every k in 0..lane_count {
    if has_bit(forms.valid, k) {
      is_number(column.field(k))
        and has_bit(forms.negative, k) == is_negative(column.field(k))
        and 1000 * Int(@high[k]) + 10 * Int(@low[k]) + @last[k]
          == five_digits(column.field(k), whole)
    }
  }
}

// Reads the first `size` planes. `whole` is 4 for 1234.5, and 2 for 12.345. A sign takes the place
// of a fourth digit.
pub inline fn Numbers.read<size, whole>(edit self, column: Column) -> Forms {
  claim @are_read_from(column, result, whole)
  claim every k in 0..lane_count {
    if has_bit(result.valid, k) { column.field(k).size < size }
  }

  var fields = Padded.load<size>(column)
  fields.drop_signs<size>(column)

  var scan = Scan.start<size, whole>(column, fields)
  for at in 1..size { scan.step<size, whole>(column, fields, at) }

  valid = fields.inside[0] & lanes_below(scan.largest, 10) & ~fields.unfinished & ~scan.too_large
  @pack(scan.digits)
  forms = Forms {
    valid,
    negative: lanes_with(column.planes[0], '-'),
    unfinished: fields.unfinished,
  }

  proof scan_gives_numbers(column, fields, scan, self, forms, size, whole)
  forms
}

// A column's fields, padded with zeros. Any byte but a digit becomes 10 or more.
data Padded {
  values: [Plane; long_size],
  inside: [Mask; long_size],  // the lanes whose fields reach each plane
  unfinished: Mask,
  signs: Mask = 0,
}

inline fn Padded.load<size>(column: Column) -> Padded {
  claim result.holds(column, size) and result.signs == 0

  var values = [zeros; long_size], inside = [u64(0); long_size], unfinished = all_lanes
  for at in 0..size {
    unfinished &= column.continues_at(at)
    inside[at] = unfinished
    values[at] = digit_values(column.planes[at], unfinished)
  }

  Padded { values, inside, unfinished }
}

inline fn digit_values(plane: Plane, lanes: Mask) -> Plane {
  claim every k in 0..lane_count {
    result[k] == if has_bit(lanes, k) { plane[k] -% '0' } else { 0 }
  }

  var values = [u8(0); lane_count]
  for k in 0..lane_count {
    values[k] = if has_lane(lanes, k) { plane[k] -% '0' } else { 0 }
  }

  values
}

// A sign that has a digit after it becomes a leading zero.
inline fn Padded.drop_signs<size>(edit self, column: Column) {
  proved require @holds(column, size) and @signs == 0
  claim @holds(column, size)

  first = column.planes[0]
  @signs =
    (lanes_with(first, '-') | lanes_with(first, '+')) & @inside[1] & lanes_below(@values[1], 10)
  @values[0] = blend(@signs, zeros, @values[0])
}

// Starts as if the second byte were the point, and moves the digits up for as long as it isn't.
// `largest` takes in every byte but the point, so it ends below 10 if they were all digits.
data Scan {
  digits: [Plane; 5],
  largest: Plane,
  before_point: Mask = all_lanes,
  too_large: Mask = 0,
}

inline fn Scan.start<size, whole>(column: Column, fields: Padded) -> Scan {
  proved require fields.holds(column, size)
  claim result.has_read(column, fields, whole, 1)

  var digits = [zeros; 5]
  digits[whole - 1] = fields.values[0]
  for place in whole..5 { digits[place] = fields.values[place - whole + 2] }
  Scan { digits, largest: fields.values[0] }
}

inline fn Scan.step<size, whole>(edit self, column: Column, fields: Padded, at: Size) {
  proved require 1 <= at < size
    and fields.holds(column, size)
    and @has_read(column, fields, whole, at)
  claim @has_read(column, fields, whole, at + 1)

  last_point = min(whole + 1, 4)
  points: Mask = if at <= last_point { @before_point & points_in(column.planes[at]) } else { 0 }
  if at == last_point { @too_large |= @before_point & fields.inside[at] & ~points }
  @largest = blend(points, @largest, larger(@largest, fields.values[at]))
  if at >= last_point { return }

  @before_point &= fields.inside[at] & lanes_below(fields.values[at], 10)
  prove every k in 0..lane_count {
    has_bit(fields.unfinished, k)
      or has_bit(@before_point, k) == (digits_end(column.field(k), 1) > at)
  }

  if at == whole { @too_large = @before_point & ~fields.signs }
  move_point<whole>(edit @digits, @before_point, fields.values, at)
}

inline fn larger(a: Plane, b: Plane) -> Plane {
  claim every k in 0..lane_count { result[k] == max(a[k], b[k]) }

  var found = [u8(0); lane_count]
  for k in 0..lane_count { found[k] = max(a[k], b[k]) }
  found
}

// In these lanes, the byte at `at` turned out to be a digit, so the point may be the next one.
inline fn move_point<whole>(
  edit digits: [Plane; 5],
  lanes: Mask,
  values: [Plane; long_size],
  at: Size,
) {
  claim every place in 0..5 {
    every k in 0..lane_count {
      digits[place][k]
        == if not has_bit(lanes, k) {
          (old digits)[place][k]
        } else if place < whole - 1 {
          (old digits)[place + 1][k]
        } else {
          values[at + 1 + place - whole + Int(place >= whole)][k]
        }
    }
  }

  for place in 1..whole {
    digits[place - 1] = blend(lanes, digits[place], digits[place - 1])
  }

  digits[whole - 1] = blend(lanes, values[at], digits[whole - 1])
  for place in whole..5 {
    digits[place] = blend(lanes, values[at + place - whole + 2], digits[place])
  }
}

// Vectors look bytes up faster than they multiply them. The lanes that aren't valid may hold any
// bytes, and these give them some number that's in range.
type Tens = u8 where it <= 90
const tens: [Tens; 16] = [0, 10, 20, 30, 40, 50, 60, 70, 80, 90, 0, 0, 0, 0, 0, 0]
const ones: [Digit; 16] = [0, 1, 2, 3, 4, 5, 6, 7, 8, 9, 0, 0, 0, 0, 0, 0]

inline fn Numbers.pack(edit self, digits: [Plane; 5]) {
  claim @are_packed_from(digits)

  @high = two_digits(digits[0], digits[1])
  @low = two_digits(digits[2], digits[3])
  for k in 0..lane_count { @last[k] = ones[Int(digits[4][k] & 15)] }
}

inline fn two_digits(first: Plane, second: Plane) -> [TwoDigits; lane_count] {
  claim every k in 0..lane_count {
    if first[k] < 10 and second[k] < 10 { result[k] == 10 * first[k] + second[k] }
  }

  var sums: [TwoDigits; lane_count] = [0; lane_count]
  for k in 0..lane_count {
    sums[k] = tens[Int(first[k] & 15)] + ones[Int(second[k] & 15)]
  }

  sums
}

// A comma differs from a point in one bit.
inline fn points_in(plane: Plane) -> Mask {
  claim every k in 0..lane_count { has_bit(result, k) == (plane[k] is '.' | ',') }

  bitmask_x64(k => plane[k] | 2 == '.')
}

inline fn letters_in(plane: Plane, lowercase: u8) -> Mask {
  require 'a' <= lowercase <= 'z'
  claim every k in 0..lane_count {
    has_bit(result, k) == (plane[k] == lowercase or plane[k] == lowercase - 32)
  }

  bitmask_x64(k => plane[k] | 0x20 == lowercase)
}

pub inline fn blanks(column: Column) -> Mask {
  proved require column.is_unwrapped()
  claim every k in 0..lane_count { has_bit(result, k) == is_blank(column.field(k)) }

  planes = column.planes
  dashes = lanes_with(planes[0], '-') & column.ends_at(1)
  n_a = lanes_with(planes[1], '/') & letters_in(planes[2], 'a')
  nan = letters_in(planes[1], 'a') & letters_in(planes[2], 'n')
  column.ends_at(0) | dashes | (letters_in(planes[0], 'n') & (n_a | nan) & column.ends_at(3))
}

// Finds -100, -100.0 and so on, which have too many digits for a trim's `Numbers`.
pub simd fn minus_hundreds(column: Column, size: Size) -> Mask {
  proved require column.is_unwrapped()
  claim every k in 0..lane_count {
    if has_bit(result, k) {
      is_number(column.field(k)) and in_thousandths(column.field(k)) == -100_000
    }
  } by {
    minus_hundred_has_its_value(column.field(k))
  }

  claim every k in 0..lane_count {
    if has_bit(result, k) { column.field(k).size < size }
  }

  var matching = u64.max_value(), found: Mask = 0
  for at, byte in "-100".bytes { matching &= lanes_with(column.planes[at], byte) }
  if matching == 0 { return 0 }
  for at in 4..size {
    invariant every k in 0..lane_count {
      if has_bit(matching, k) {
        has_bit(found, k) or starts_as_minus_hundred(column.field(k), at)
      }
    }

    found |= matching & column.ends_at(at)
    matching &= if at == 4 {
      points_in(column.planes[at])
    } else {
      lanes_with(column.planes[at], '0')
    }
  }

  found
}

pub data Statuses { closed_loop: Mask = 0, open_loop: Mask = 0, blank: Mask = 0 }

pub inline fn statuses(column: Column) -> Statuses {
  proved require column.is_unwrapped()
  claim every k in 0..lane_count {
    has_bit(result.closed_loop, k) == is_usual_closed_loop(column.field(k))
  }

  claim every k in 0..lane_count {
    has_bit(result.open_loop, k) == is_usual_open_loop(column.field(k))
  }

  claim every k in 0..lane_count { has_bit(result.blank, k) == is_blank(column.field(k)) }

  first = column.planes[0]
  second = column.planes[1]
  open_codes = bitmask_x64(k => (first[k] | 1 == '1') | (first[k] == '4') | (first[k] == '8'))
  Statuses {
    closed_loop: (lanes_with(first, '2') & column.ends_at(1))
      | (lanes_with(first, '1') & lanes_with(second, '6') & column.ends_at(2))
      | (letters_in(first, 'c') & letters_in(second, 'l')),
    open_loop: (open_codes & column.ends_at(1))
      | (letters_in(first, 'o') & (letters_in(second, 'l') | letters_in(second, 'p'))),
    blank: blanks(column),
  }
}
