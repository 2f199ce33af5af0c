import ./columns { medium_size, short_size }
import ./fields

fn column_of(written: [Text]) -> Column {
  var column = Column { terminator: [';'; lane_count] }
  for lane, field in written {
    padded = "{field};".pad_end(long_size, '7')
    for at in 0..long_size { column.planes[at][lane] = padded[at] }
  }

  column
}

// Returns each field's five digits, if it's valid.
fn digits_of<size, whole>(written: [Text]) -> List<Int?> {
  var numbers = Numbers {}
  forms = numbers.read<size, whole>(column_of(written))
  List.filled_by(written.size, lane => {
    if not has_lane(forms.valid, lane) { return none }
    10 * Int(numbers.first_four(lane, forms.negative)) + numbers.fifth(lane, forms.negative)
  })
}

test "the usual spellings are read" {
  expect digits_of<short_size, 2>(["0", "-12.5", "+3,9", "7.", "99"])
    == [0, -12_500, 3900, 7000, 99_000]
  expect digits_of<medium_size, 2>(["-12.50000", "3.90625"]) == [-12_500, 3906]
  expect digits_of<medium_size, 4>(["2234.75", "-39", "69.9996"]) == [22_347, -390, 699]
  expect digits_of<long_size, 4>(["21.96078431372549"]) == [219]
}

test "a number that's read has the plain reader's value" {
  var written: List<Text> = [each("-", "+", ".", "0", "9", "x")], longest = copy written
  for _ in 0..4 {
    longest = longest.flat_map(start => ["1", "8", ".", ",", "-"].map(next => start + next))
    written.extend(longest)
  }

  ending = each("", "257", "25:")
  for batch in written.map(field => field + ending).chunks(lane_count) {
    for lane, found in digits_of<medium_size, 2>(batch) {
      expect found is none or found == fields.thousandths(batch[lane])
    }

    for lane, found in digits_of<medium_size, 4>(batch) {
      expect found is none or found == fields.thousandths(batch[lane]).map(plain => plain / 100)
    }
  }
}

expect digits_of<short_size, 2>(["1.2345", "1.234x", ""]) == [none, none, none]
expect blanks(column_of(["", "-", "N/A", "nan", "--", "NaNs", "n/", "0"])) == 0b1111

expect minus_hundreds(column_of(["-100", "-100,00", "-100.01", "-1000", "-10"]), medium_size)
  == 0b11

expect statuses(column_of([
  "2", "16", "Closed", "0", "1", "4", "8", "OL", "open", "", "3", "21", "c",
])) == Statuses { closed_loop: 0b111, open_loop: 0b1_1111_1000, blank: 0b10_0000_0000 }
