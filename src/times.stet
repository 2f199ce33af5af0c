// Reads the time of a row.

const most_digits = 10
const decimal_marks = ascii_set(".,")

pub type Milliseconds = Int where 0 <= it

// Reads H:MM:SS or unsigned seconds. Either may have decimals, and those past the third are
// dropped.
pub fn read(field: [u8]) -> Milliseconds? {
  text = field.trim()
  point = text.find_in(decimal_marks) else return 1000 * (try whole_seconds(text))
  decimals = text[point + 1..]
  if not decimals.all(byte => byte.is_digit()) { return none }

  // As in any other number, the 0 of 0.5 may be left out.
  var time = if point == 0 and decimals.size > 0 { 0 } else { try whole_seconds(text[..point]) }
  for place in 0..3 { time = 10 * time + ((decimals.get(place) else '0') - '0') }
  time
}

fn whole_seconds(text: [u8]) -> Int? {
  (first, rest) = text.cut(':')
  if first.size > most_digits { return none }
  count = try first.parse_digits(10)
  (minutes, seconds) = (rest else return count).cut(':')
  3600 * count + 60 * (try below_sixty(minutes)) + (try below_sixty(try seconds))
}

fn below_sixty(text: [u8]) -> Int? {
  if text is ['0'..='5', _] { text.parse_digits(10) } else { none }
}
