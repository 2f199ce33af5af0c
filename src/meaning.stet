// What a row's fields mean. None of this runs: both readers are proved against it.
import ./engine { Reading, Trim }
import ./layouts { Layout, TrimColumns }
import ./numerals { in_thousandths, is_below, is_number }
import ./sensors { CoolantUnit }
import ./splitting
import ./tally { Counter, share }

pub spec data TrimFields { short: List<u8>, long: List<u8> }

// The text of each sensor's field. It's empty if the log has no such column.
pub spec data Row {
  unit: CoolantUnit,
  rpm: List<u8>,
  load: List<u8>,
  coolant: List<u8>,
  status: List<u8>,
  bank_one: TrimFields,
  bank_two: TrimFields,
}

// The row in a line that has no quotes.
pub spec fn row_in(line: [u8], layout: Layout) -> Row {
  Row {
    unit: layout.coolant_unit,
    rpm: text_in(line, layout, layout.rpm),
    load: text_in(line, layout, layout.load),
    coolant: text_in(line, layout, layout.coolant),
    status: if layout.fuel_status is some(column) { text_in(line, layout, column) } else { [] },
    bank_one: trims_in(line, layout, layout.banks[0]),
    bank_two: trims_in(line, layout, layout.banks[1]),
  }
}

pub spec fn text_in(line: [u8], layout: Layout, column: Size) -> [u8] {
  opaque

  splitting.field(line, layout.separator, column).trim()
}

spec fn trims_in(line: [u8], layout: Layout, found: TrimColumns?) -> TrimFields {
  columns = found else return TrimFields { short: [], long: [] }
  TrimFields {
    short: text_in(line, layout, columns.short),
    long: text_in(line, layout, columns.long),
  }
}

pub spec fn is_blank(text: [u8]) -> Bool {
  text is [] | ['-'] | ['n' | 'N', '/', 'a' | 'A'] | ['n' | 'N', 'a' | 'A', 'n' | 'N']
}

// The vector reader only knows these usual ways to write a fuel status.
pub spec fn is_usual_closed_loop(text: [u8]) -> Bool {
  text is ['2'] | ['1', '6'] | ['c' | 'C', 'l' | 'L', ..]
}

pub spec fn is_usual_open_loop(text: [u8]) -> Bool {
  text is ['0' | '1' | '4' | '8'] | ['o' | 'O', 'l' | 'L' | 'p' | 'P', ..]
}

pub spec fn is_usual_status(text: [u8]) -> Bool {
  is_blank(text) or is_usual_closed_loop(text) or is_usual_open_loop(text)
}

pub spec fn says_closed_loop(text: [u8]) -> Bool {
  text is ['c' | 'C', 'l' | 'L', ..] or (is_number(text) and in_thousandths(text) is 2000 | 16_000)
}

pub spec fn says_open_loop(text: [u8]) -> Bool {
  text is ['o' | 'O', 'l' | 'L' | 'p' | 'P', ..]
    or (is_number(text) and in_thousandths(text) is 0 | 1000 | 4000 | 8000)
}

pub proof fn usual_status_says_so(text: [u8]) {
  require is_usual_status(text)
  claim says_closed_loop(text) == is_usual_closed_loop(text)
  claim says_open_loop(text) == is_usual_open_loop(text)
}

pub spec fn is_status(text: [u8]) -> Bool {
  is_blank(text) or says_closed_loop(text) or says_open_loop(text)
}

// A blank, or a number within these limits.
pub spec fn is_sound(text: [u8], low: Int, high: Int) -> Bool {
  is_blank(text) or (is_number(text) and 1000 * low <= in_thousandths(text) <= 1000 * high)
}

// The ends of the scale stand for a trim that the car doesn't have.
pub spec fn is_trim(text: [u8]) -> Bool {
  is_number(text) and -99_000 < in_thousandths(text) < 99_000
}

pub spec fn TrimFields.is_sound(self) -> Bool {
  is_sound(@short, -100, 100) and is_sound(@long, -100, 100)
}

pub spec fn TrimFields.is_complete(self) -> Bool { is_trim(@short) and is_trim(@long) }

// In hundredths, with halves rounded away from zero.
pub spec fn TrimFields.total(self) -> Int {
  exact = in_thousandths(@short) + in_thousandths(@long)
  if exact < 0 { -((5 - exact) / 10) } else { (exact + 5) / 10 }
}

pub spec fn TrimFields.say(self, trim: Trim?) -> Bool {
  if trim is some(total) { @is_complete() and total == @total() } else { not @is_complete() }
}

pub spec fn Row.is_sound(self) -> Bool {
  is_sound(@rpm, 0, 16_384)
    and is_sound(@load, 0, 255)
    and is_sound(@coolant, -40, if @unit is :c { 215 } else { 419 })
    and @bank_one.is_sound()
    and @bank_two.is_sound()
}

// A failed sensor reads the top of its scale.
pub spec fn Row.has_temperature(self) -> Bool {
  is_number(@coolant) and in_thousandths(@coolant) < if @unit is :c { 215_000 } else { 419_000 }
}

pub spec fn Row.is_incomplete(self) -> Bool {
  has_trim = @bank_one.is_complete() or @bank_two.is_complete()
  @is_sound() and not (is_number(@rpm) and is_number(@load) and @has_temperature() and has_trim)
}

// A row that's neither this nor incomplete is damaged.
pub spec fn Row.is_reading(self) -> Bool {
  @is_sound() and not @is_incomplete() and is_status(@status)
}

// This goes by the temperature as it's written, with all of its decimals.
pub spec fn Row.is_cold(self) -> Bool {
  is_below(@coolant, if @unit is :c { 70 } else { 158 })
}

// The reading has all that a tally takes from the row. So a cold row gives a cold reading, which
// the claims in tally.stet keep out of every sum.
pub spec fn Row.says(self, reading: Reading) -> Bool {
  reading.rpm == in_thousandths(@rpm) / 1000
    and reading.load_percent == in_thousandths(@load) / 1000
    and (reading.coolant_celsius < 70) == @is_cold()
    and (reading.is_open_loop == true) == says_open_loop(@status)
    and @bank_one.say(reading.trims[0])
    and @bank_two.say(reading.trims[1])
}

// So it can't matter which reader takes a row.
pub proof fn readings_of_a_row_add_the_same(row: Row, a: Reading, b: Reading, counter: Counter) {
  require row.says(a), row.says(b)
  claim share(a, counter) == share(b, counter)

  prove every bank in 0..2 { identical(a.trims[bank], b.trims[bank]) }
}

pub proof fn blank_is_no_number(text: [u8]) { claim not (is_blank(text) and is_number(text)) }
