// What `Numbers.read` knows of one lane, whose field is `text`.
part of cells

// A byte of the field, less '0'. The sign and the padding are zeros.
spec fn value_at(text: [u8], is_signed: Bool, at: Int) -> Int {
  if at < Int(is_signed) or at >= text.size { 0 } else { text[at] -% '0' }
}

// A place's digit, supposing that the point is at `supposed`.
spec fn placed(text: [u8], is_signed: Bool, whole: Int, supposed: Int, place: Int) -> Int {
  value_at(text, is_signed, supposed + place - whole + Int(place >= whole))
}

// Every byte before `end` is a digit, a sign, padding or the point.
spec fn is_clean_before(text: [u8], is_signed: Bool, end: Int) -> Bool {
  every at in 0..end {
    value_at(text, is_signed, at) < 10 or (at == digits_end(text, 1) and text[at] is '.' | ',')
  }
}

proof fn clean_text_is_a_number(text: [u8], is_signed: Bool) {
  require text.size > 0, is_clean_before(text, is_signed, text.size)
  require if is_signed { text[0] is '-' | '+' and has_digit(text, 1) }
  claim is_number(text) and point(text) == digits_end(text, 1)
  claim every at in -4..long_size {
    at == point(text) or value_at(text, is_signed, at) == digit(text, at)
  }
}

proof fn places_spell_the_number(text: [u8], is_signed: Bool, whole: Int) {
  require text.size > 0, is_clean_before(text, is_signed, text.size)
  require if is_signed { text[0] is '-' | '+' and has_digit(text, 1) }
  require whole == 2 or whole == 4
  require digits_end(text, 1) <= min(whole + Int(is_signed), 4)
  claim is_number(text)
  claim every place in 0..5 {
    0 <= placed(text, is_signed, whole, digits_end(text, 1), place) <= 9
  }

  claim five_digits(text, whole)
    == 10_000 * placed(text, is_signed, whole, digits_end(text, 1), 0)
      + 1000 * placed(text, is_signed, whole, digits_end(text, 1), 1)
      + 100 * placed(text, is_signed, whole, digits_end(text, 1), 2)
      + 10 * placed(text, is_signed, whole, digits_end(text, 1), 3)
      + placed(text, is_signed, whole, digits_end(text, 1), 4)

  clean_text_is_a_number(text, is_signed)
  at = point(text)
  prove whole_part(text)
    == 1000 * digit(text, at - 4)
      + 100 * digit(text, at - 3)
      + 10 * digit(text, at - 2)
      + digit(text, at - 1)
}

// The first `size` planes have been loaded.
spec fn Padded.holds(self, column: Column, size: Int) -> Bool {
  0 <= size <= long_size
    and (every k in 0..lane_count { has_bit(@unfinished, k) == (column.field(k).size >= size) })
    and (every k in 0..lane_count {
      if has_bit(@signs, k) {
        has_digit(column.field(k), 1) and column.field(k)[0] is '-' | '+'
      }
    })
    and (every at in 0..size {
      every k in 0..lane_count { has_bit(@inside[at], k) == (at < column.field(k).size) }
    })
    and every at in 0..long_size {
      every k in 0..lane_count {
        @values[at][k]
          == if at < size { value_at(column.field(k), has_bit(@signs, k), at) } else { 0 }
      }
    }
}

spec fn Scan.has_read(self, column: Column, fields: Padded, whole: Int, end: Int) -> Bool {
  every k in 0..lane_count {
    has_bit(fields.unfinished, k)
      or @has_read_lane(k, column.field(k), has_bit(fields.signs, k), whole, end)
  }
}

spec fn Scan.has_read_lane(
  self,
  k: Lane64,
  text: [u8],
  is_signed: Bool,
  whole: Int,
  end: Int,
) -> Bool {
  run = digits_end(text, 1)
  furthest = min(end, min(whole + 1, 4))
  has_bit(@before_point, k) == (run >= furthest)
    and (has_bit(@too_large, k) or min(run, end) <= min(whole + Int(is_signed), 4))
    and (@largest[k] >= 10 or is_clean_before(text, is_signed, end))
    and every place in 0..5 {
      @digits[place][k] == placed(text, is_signed, whole, min(run, furthest), place)
    }
}

spec fn Numbers.are_packed_from(self, digits: [Plane; 5]) -> Bool {
  every k in 0..lane_count {
    (max(digits[0][k], digits[1][k]) >= 10 or @high[k] == 10 * digits[0][k] + digits[1][k])
      and (max(digits[2][k], digits[3][k]) >= 10 or @low[k] == 10 * digits[2][k] + digits[3][k])
      and (digits[4][k] >= 10 or @last[k] == digits[4][k])
  }
}

proof fn scan_gives_numbers(
  column: Column,
  fields: Padded,
  scan: Scan,
  numbers: Numbers,
  forms: Forms,
  size: Int,
  whole: Int,
) {
  require size > 0, whole == 2 or whole == 4
  require fields.holds(column, size), scan.has_read(column, fields, whole, size)
  require numbers.are_packed_from(scan.digits)
  require every k in 0..lane_count { has_bit(forms.negative, k) == (column.planes[0][k] == '-') }
  require every k in 0..lane_count {
    if has_bit(forms.valid, k) {
      has_bit(fields.inside[0], k)
        and scan.largest[k] < 10
        and not has_bit(fields.unfinished, k)
        and not has_bit(scan.too_large, k)
    }
  }

  claim numbers.are_read_from(column, forms, whole)

  prove every k in 0..lane_count {
    if has_bit(forms.valid, k) {
      is_number(column.field(k))
        and 1000 * Int(numbers.high[k]) + 10 * Int(numbers.low[k]) + numbers.last[k]
          == five_digits(column.field(k), whole)
    }
  } by {
    places_spell_the_number(column.field(k), has_bit(fields.signs, k), whole)
  }
}

// The first `end` bytes spell -100, perhaps with a point and some zeros.
spec fn starts_as_minus_hundred(text: [u8], end: Int) -> Bool {
  4 <= end <= text.size
    and text is ['-', '1', '0', '0', ..]
    and (end == 4 or text[4] is '.' | ',')
    and every at in 5..end { text[at] == '0' }
}

proof fn minus_hundred_has_its_value(text: [u8]) {
  require starts_as_minus_hundred(text, text.size)
  claim is_number(text) and in_thousandths(text) == -100_000
}
