// Reads 64 fields at once, as numbers, blanks or fuel statuses. It knows the usual spellings, and
// leaves the other lanes out of its masks, for the plain reader to judge.
import masks { Lane64, bitmask_x64 }
import ./columns { Column, long_size }
import ./lanes { Mask, Plane, blend, has_lane, lane_count, lanes_below, lanes_with, zeros }

pub type Digit = u8 where it <= 9
pub type TwoDigits = u8 where it <= 99
pub type FourDigits = i16 where -9999 <= it <= 9999

// Five digits of each number, as in 1234.5 or 12.345. Any after those are dropped.
pub data Numbers {
  high: [TwoDigits; lane_count] = [0; lane_count],
  low: [TwoDigits; lane_count] = [0; lane_count],
  last: [Digit; lane_count] = [0; lane_count],
}

pub data Forms {
  valid: Mask = 0,
  negative: Mask = 0,
  unfinished: Mask = 0,  // These fields are longer than the planes that were read.
}

pub inline fn Numbers.first_four(self, lane: Lane64, negative: Mask) -> FourDigits {
  size = i16(@high[lane]) * 100 + i16(@low[lane])
  if has_lane(negative, lane) { -size } else { size }
}

pub inline fn Numbers.fifth(self, lane: Lane64, negative: Mask) -> i8 {
  if has_lane(negative, lane) { -i8(@last[lane]) } else { i8(@last[lane]) }
}

// Reads the first `size` planes. `whole` is 4 for 1234.5, and 2 for 12.345. A sign takes the place
// of a fourth digit.
pub inline fn Numbers.read<size, whole>(edit self, column: Column) -> Forms {
  // Every field is padded with zeros. Any byte but a digit becomes 10 or more.
  var values = [zeros; long_size], inside = [u64(0); long_size], unfinished = u64.max_value()
  for at in 0..size {
    unfinished &= bitmask_x64(k => column.planes[at][k] != column.terminator[k])
    inside[at] = unfinished
    for k in 0..lane_count {
      values[at][k] = if has_lane(unfinished, k) { column.planes[at][k] -% '0' } else { 0 }
    }
  }

  negative = lanes_with(column.planes[0], '-')
  signs = (negative | lanes_with(column.planes[0], '+')) & inside[1] & lanes_below(values[1], 10)
  values[0] = blend(signs, zeros, values[0])

  // Start as if the second byte were the point, and move the digits up for as long as it isn't.
  // `largest` takes in every byte but the point, so it ends below 10 if they were all digits.
  var digits = [zeros; 5], largest = copy values[0], before_point = u64.max_value()
  var too_large: Mask = 0
  last_point = min(whole + 1, 4)
  digits[whole - 1] = values[0]
  for place in whole..5 { digits[place] = values[place - whole + 2] }
  for at in 1..size {
    points: Mask = if at <= last_point { before_point & points_in(column.planes[at]) } else { 0 }
    if at == last_point { too_large |= before_point & inside[at] & ~points }
    for k in 0..lane_count {
      largest[k] = if has_lane(points, k) { largest[k] } else { max(largest[k], values[at][k]) }
    }

    if at < last_point {
      before_point &= inside[at] & lanes_below(values[at], 10)
      if at == whole { too_large = before_point & ~signs }
      for place in 1..whole {
        digits[place - 1] = blend(before_point, digits[place], digits[place - 1])
      }

      digits[whole - 1] = blend(before_point, values[at], digits[whole - 1])
      for place in whole..5 {
        digits[place] = blend(before_point, values[at + place - whole + 2], digits[place])
      }
    }
  }

  valid = inside[0] & lanes_below(largest, 10) & ~unfinished & ~too_large
  @high = two_digits(digits[0], digits[1])
  @low = two_digits(digits[2], digits[3])
  for k in 0..lane_count { @last[k] = ones[Int(digits[4][k] & 15)] }
  Forms { valid, negative, unfinished }
}

// Vectors look bytes up faster than they multiply them. The lanes that aren't valid may hold any
// bytes, and these give them some number that's in range.
type Tens = u8 where it <= 90
const tens: [Tens; 16] = [0, 10, 20, 30, 40, 50, 60, 70, 80, 90, 0, 0, 0, 0, 0, 0]
const ones: [Digit; 16] = [0, 1, 2, 3, 4, 5, 6, 7, 8, 9, 0, 0, 0, 0, 0, 0]

inline fn two_digits(first: Plane, second: Plane) -> [TwoDigits; lane_count] {
  var sums: [TwoDigits; lane_count] = [0; lane_count]
  for k in 0..lane_count {
    sums[k] = tens[Int(first[k] & 15)] + ones[Int(second[k] & 15)]
  }

  sums
}

// A comma differs from a point in one bit.
inline fn points_in(plane: Plane) -> Mask { bitmask_x64(k => plane[k] | 2 == '.') }

inline fn letters_in(plane: Plane, lowercase: u8) -> Mask {
  bitmask_x64(k => plane[k] | 0x20 == lowercase)
}

pub inline fn blanks(column: Column) -> Mask {
  planes = column.planes
  dashes = lanes_with(planes[0], '-') & column.ends_at(1)
  n_a = lanes_with(planes[1], '/') & letters_in(planes[2], 'a')
  nan = letters_in(planes[1], 'a') & letters_in(planes[2], 'n')
  column.ends_at(0) | dashes | (letters_in(planes[0], 'n') & (n_a | nan) & column.ends_at(3))
}

// Finds -100, -100.0 and so on, which have too many digits for a trim's `Numbers`.
pub simd fn minus_hundreds(column: Column, size: Size) -> Mask {
  var matching = u64.max_value(), found: Mask = 0
  for at, byte in "-100".bytes { matching &= lanes_with(column.planes[at], byte) }
  if matching == 0 { return 0 }
  for at in 4..size {
    found |= matching & column.ends_at(at)
    matching &= if at == 4 {
      points_in(column.planes[at])
    } else {
      lanes_with(column.planes[at], '0')
    }
  }

  found
}

pub data Statuses { closed_loop: Mask = 0, open_loop: Mask = 0, blank: Mask = 0 }

pub inline fn statuses(column: Column) -> Statuses {
  first = column.planes[0]
  second = column.planes[1]
  open_codes = bitmask_x64(k => (first[k] | 1 == '1') | (first[k] == '4') | (first[k] == '8'))
  Statuses {
    closed_loop: (lanes_with(first, '2') & column.ends_at(1))
      | (lanes_with(first, '1') & lanes_with(second, '6') & column.ends_at(2))
      | (letters_in(first, 'c') & letters_in(second, 'l')),
    open_loop: (open_codes & column.ends_at(1))
      | (letters_in(first, 'o') & (letters_in(second, 'l') | letters_in(second, 'p'))),
    blank: blanks(column),
  }
}
