test thousandths {
  "0"                    => 0
  " +12.5 "              => 12_500
  "-3,90625"             => -3906
  ".5"                   => 500
  "7."                   => 7000
  "69.9996"              => 69_999
  "999999.999"           => 999_999_999
  "1000000"              => none
  "99999999999999999999" => none
  ""                     => none
  "-"                    => none
  "."                    => none
  "1.2.3"                => none
  "1.2345x"              => none
  "1e3"                  => none
}

test "a number reads back as it was written" (number: Thousandths) {
  sign = if number < 0 { "-" } else { "" }
  expect thousandths("{sign}{number.abs() / 1000}.{(number.abs() % 1000).zero_pad(3)}") == number
}

fn Splitter.fields(self, line: [u8]) -> List<Text> {
  List.filled_by(@count(), column => @field(line, column).utf8_lossy())
}

test "split and unquote both find the fields that were joined" (sizes: List<u8>) {
  written = ["first"] + sizes.map(size => "7".repeat(size % 40))
  line = written.join(";")
  var splitter = Splitter(';')
  expect not splitter.split(line, written.size - 1)
  expect splitter.split(line, written.size)
  expect splitter.fields(line) == written

  plain = splitter.unquote(line, written.size) else panic("it has no quotes to be broken")
  expect splitter.fields(plain) == written
}

test "a quote anywhere in a line takes the slow path" {
  before = "x".repeat(each(0..70))
  line = "{before},\"1,5\""
  var splitter = Splitter(',')
  expect not splitter.split(line, 2)

  plain = splitter.unquote(line, 2) else panic("its quotes are whole")
  expect splitter.fields(plain) == [before, "1,5"]
  expect splitter.unquote("{before},\"1,5", 2) is none
  expect splitter.unquote(line, 1) is none
}

// A short line of the bytes that matter to a field's shape.
fn line_of(picks: [u8], alphabet: Str) -> List<u8> {
  picks.first_items(12).map(pick => alphabet[pick % alphabet.size])
}

test "a line's fields are all of it, and the csv library reads or refuses them alike" (
  picks: List<u8>,
) {
  line = line_of(picks, "a,,\"\"\"\r")
  found = Fields(line, ',').map(field => field.utf8_lossy())
  expect found.join(",").bytes == line

  rows = csv.rows(line.utf8_lossy(), ',') catch _ {
    expect not found.all(field => is_valid(field))
    return
  }

  expect found.all(field => is_valid(field))
  expect found.map(field => field.replace("\"", ""))
    == (rows.first() else return).map(field => field.replace("\"", ""))
}

test "a short field is a numeral just when it can be read as a number" (picks: List<u8>) {
  text = line_of(picks.first_items(6), "0199.,-+e")
  expect is_numeral(text) == (thousandths(text) is not none)
}
