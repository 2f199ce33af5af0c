// What the text of a number means. None of this runs: both readers are proved against it.

pub spec fn has_digit(text: [u8], at: Int) -> Bool {
  0 <= at < text.size and '0' <= text[at] <= '9'
}

// Anything but a digit counts as 0, such as a sign or a place past the end.
pub spec fn digit(text: [u8], at: Int) -> Int {
  claim 0 <= result <= 9

  if has_digit(text, at) { Int(text[at]) - '0' } else { 0 }
}

// Where the run of digits that starts at `start` ends.
pub spec fn digits_end(text: [u8], start: Int) -> Int {
  decreases text.size - start
  claim start <= result <= max(start, text.size) and not has_digit(text, result)
  claim every at in start..result { has_digit(text, at) }

  if has_digit(text, start) { digits_end(text, start + 1) } else { start }
}

// The number that the first `end` bytes spell, without its sign.
pub spec fn value_before(text: [u8], end: Int) -> Int {
  claim result >= 0

  if end <= 0 { 0 } else { 10 * value_before(text, end - 1) + digit(text, end - 1) }
}

pub spec fn is_negative(text: [u8]) -> Bool { text.size > 0 and text[0] == '-' }

pub spec fn sign_size(text: [u8]) -> Int { Int(text.size > 0 and text[0] is '-' | '+') }

// Where the decimal point or comma is, or would be.
pub spec fn point(text: [u8]) -> Int { digits_end(text, sign_size(text)) }

// An optional sign, and then digits with at most one point or comma among them.
pub spec fn is_number(text: [u8]) -> Bool {
  at = point(text)
  if at == text.size { return at > sign_size(text) }
  text[at] is '.' | ','
    and text.size > sign_size(text) + 1
    and every place in at + 1..text.size { has_digit(text, place) }
}

pub spec fn whole_part(text: [u8]) -> Int { value_before(text, point(text)) }

// The first three decimals.
pub spec fn fraction(text: [u8]) -> Int {
  claim 0 <= result <= 999

  at = point(text)
  100 * digit(text, at + 1) + 10 * digit(text, at + 2) + digit(text, at + 3)
}

pub spec fn in_thousandths(text: [u8]) -> Int {
  size = 1000 * whole_part(text) + fraction(text)
  if is_negative(text) { -size } else { size }
}

// Compares a number with a positive limit, and drops none of its decimals. So 69.9996 is below 70
// because 699,996 is below 700,000.
pub spec fn is_below(text: [u8], limit: Int) -> Bool {
  places = text.size - point(text) - 1
  is_negative(text) or shifted(text, places) < limit * 10.power(places)
}

// The number's whole part, once its point has moved right by some places.
spec fn shifted(text: [u8], places: Int) -> Int {
  if places <= 0 { return whole_part(text) }
  10 * shifted(text, places - 1) + digit(text, point(text) + places)
}

// Dropping decimals never takes a number across a whole limit.
pub proof fn decimals_cross_no_limit(text: [u8], limit: Int) {
  require limit > 0
  claim is_below(text, limit) == (is_negative(text) or whole_part(text) < limit)
  claim is_below(text, limit) == (in_thousandths(text) < 1000 * limit)

  shifting_keeps_order(text, limit, text.size - point(text) - 1)
}

proof fn shifting_keeps_order(text: [u8], limit: Int, places: Int) {
  claim (shifted(text, places) < limit * 10.power(places)) == (whole_part(text) < limit)

  if places > 0 { shifting_keeps_order(text, limit, places - 1) }
}

pub proof fn more_digits_are_no_less(text: [u8], fewer: Int, more: Int) {
  require fewer <= more
  claim value_before(text, fewer) <= value_before(text, more)
}
