// Turns up to 64 lines into a batch of readings. It only answers for a line if it's sure of what
// the plain reader in logs.stet would say.
part proofs/batches

import masks { Lane64, bitmask_x64 }
import ./cells { Forms, FourDigits, Numbers, Statuses }
import ./columns { Column, Cursor, is_taken_from, long_size, medium_size, short_size }
import ./engine { Trim }
import ./grid { Grid }
import ./layouts { Layout }
import ./lanes { Mask, has_lane, lane_count }
import ./lines { Lines }
import ./meaning { Row, TrimFields, is_sound }
import ./numerals { in_thousandths, is_number }
import ./sensors { CoolantUnit }
import ./splitting { field_count, without_return }
import ./tally { Batch }

// Columns are kept in this order: these three, each bank's two trims, and any fuel status.
const rpm = 0
const load = 1
const coolant = 2
const first_trim = 3

pub type Parser {
  pub readonly layout: Layout,
  grid: Grid,
  cursors: List<Cursor>,
  columns: List<Column>,
  numbers: List<Numbers>,  // for each column but the fuel status
  forms: [Forms; 7] = [Forms {}; 7],
}
  claim @numbers.size is 5 | 7 and @numbers.size <= @columns.size
  claim @grid.separator == @layout.separator and @grid.width == @layout.width
  claim @cursors.size == @columns.size and are_placed(@cursors, @numbers.size, @layout)

// The fields that were last lined up in a lane.
spec fn Parser.row(self, lane: Lane64) -> Row {
  Row {
    unit: @layout.coolant_unit,
    rpm: @field(rpm, lane),
    load: @field(load, lane),
    coolant: @field(coolant, lane),
    status: if @columns.get(@numbers.size) is some(column) { column.field(lane) } else { [] },
    bank_one: @trim_fields(0, lane),
    bank_two: @trim_fields(1, lane),
  }
}

pub fn Parser.new(layout: Layout) -> Parser {
  require layout.banks[0] is not none
  claim result.layout == layout

  var positions: List<Size> = [layout.rpm, layout.load, layout.coolant]
  for bank in layout.banks {
    if bank is some(trims) { positions.extend([trims.short, trims.long]) }
  }

  numbers = List.filled(positions.size, Numbers {})
  if layout.fuel_status is some(position) { positions.push(position) }
  Parser {
    layout,
    grid: Grid(layout.separator, layout.width),
    cursors: positions.map(position => Cursor { position }),
    columns: List.filled(positions.size, Column {}),
    numbers,
  }
}

pub data Rows {
  readings: Mask = 0,
  incomplete: Mask = 0,
  without_status: Mask = 0,  // those of the readings that have no fuel status
}

pub spec fn Rows.are_right_about(self, row: Row, lane: Lane64, batch: Batch) -> Bool {
  is_reading = has_bit(@readings, lane)
  (if is_reading { row.is_reading() and row.says(batch.reading(lane)) })
    and (if has_bit(@incomplete, lane) { row.is_incomplete() })
    and has_bit(@without_status, lane) == (is_reading and meaning.is_blank(row.status))
}

pub spec fn Rows.has(self, lane: Int) -> Bool {
  has_bit(@readings, lane) or has_bit(@incomplete, lane)
}

// The line isn't blank or a comment, has all its fields, and means what it was taken to.
pub spec fn Rows.are_right_about_line(
  self,
  line: [u8],
  layout: Layout,
  lane: Lane64,
  batch: Batch,
) -> Bool {
  (line.first() is some(first) and first > ' ' and first != '#')
    and field_count(line, layout.separator) == layout.width
    and @are_right_about(meaning.row_in(line, layout), lane, batch)
}

// Reads the next `count` lines.
pub simd fn Parser.read(
  edit self,
  buffer: [u8],
  next: Lines,
  count: Size,
  edit batch: Batch,
) -> Rows {
  proved require next.are_ready(buffer, count) and buffer.size >= grid.buffer_size(next.size)
  claim @layout == old @layout
  claim every k in count..lane_count { not result.has(k) }
  claim every k in 0..lane_count {
    line = next.text(buffer, k)
    if result.has(k) and not line.has('"') {
      result.are_right_about_line(without_return(line), @layout, k, batch)
    }
  } by {
    lane_has_its_line(self, result, batch, k)
  }

  // No number of decimals makes 69.9996 °C or 157.999 °F warm.
  claim every k in 0..lane_count {
    line = next.text(buffer, k)
    if has_bit(result.readings, k) and not line.has('"') {
      (batch.coolant_celsius[k] < 70) == meaning.row_in(without_return(line), @layout).is_cold()
    }
  }

  // For a line with quotes, the proof starts once its fields have been lined up.
  claim every k in 0..lane_count { result.are_right_about(@row(k), k, batch) }

  @grid.load(buffer, next, count)
  if @grid.rows == 0 { return Rows {} }

  loop {
    @line_up_columns()
    @read_numbers<4>(0, first_trim)
    @read_numbers<2>(first_trim, @numbers.size)
    if not @lengthen_columns() { break }
  }

  @fill(edit batch)
}

inline fn Parser.fill(self, edit batch: Batch) -> Rows {
  proved require @has_read_all()
  claim every k in 0..lane_count { result.are_right_about(@row(k), k, batch) }
  claim every k in 0..lane_count {
    if result.has(k) { has_bit(@grid.rows, k) and @has_whole_fields(0, 7, k) }
  }

  claim every k in 0..lane_count {
    if result.has(k) { meaning.is_usual_status(@row(k).status) }
  }

  var known = copy @grid.rows
  has_all_three = @fill_rpm_load_coolant(edit batch, edit known)
  @fill_trims(edit batch, edit known)
  statuses = if @columns.get(@numbers.size) is some(column) {
    cells.statuses(column)
  } else {
    Statuses { blank: known }
  }

  batch.open_loop = statuses.open_loop
  known &= statuses.closed_loop | statuses.open_loop | statuses.blank
  readings = known & has_all_three & (batch.has_trim[0] | batch.has_trim[1])
  rows = Rows { readings, incomplete: known & ~readings, without_status: readings & statuses.blank }
  prove every k in 0..lane_count {
    if has_bit(known, k) { rows.are_right_about(@row(k), k, batch) }
  } by {
    lane_is_answered(rows, batch, k, @row(k), has_bit(has_all_three, k))
  }

  rows
}

// Each stage goes through every column before the next begins, so that the processor can overlap
// one column's work with another's.
simd fn Parser.line_up_columns(edit self) {
  claim every column in @columns { column.is_unwrapped() }
  claim are_lined_up(@columns, @cursors, @grid, @columns.size)

  for slot, edit column in @columns { column.load(@grid, edit @cursors[slot]) }

  for slot, edit column in @columns {
    invariant are_lined_up(@columns, @cursors, @grid, slot)

    column.unwrap(@grid, @cursors[slot])
  }
}

simd fn Parser.read_numbers<whole>(edit self, start: Size, end: Size) {
  claim every slot in start..end { @has_read(slot, whole) }
  claim every slot in 0..min(start, @numbers.size) {
    identical(@numbers[slot], (old @numbers)[slot]) and identical(@forms[slot], (old @forms)[slot])
  }

  for slot in start..end {
    column = @columns[slot]
    edit numbers = @numbers[slot]
    @forms[slot] = match @cursors[slot].length {
      :short => numbers.read<short_size, whole>(column)
      :medium => numbers.read<medium_size, whole>(column)
      :long => numbers.read<long_size, whole>(column)
    }
  }
}

// Makes room for any numbers that were cut off, and returns whether it did.
inline fn Parser.lengthen_columns(edit self) -> Bool {
  claim result or identical(@cursors, old @cursors)

  var has_grown = false
  for slot, forms in @forms {
    if forms.unfinished & @grid.rows == 0 or @cursors[slot].length is :long { continue }
    @cursors[slot].length = if @cursors[slot].length is :short { :medium } else { :long }
    has_grown = true
  }

  has_grown
}

// Returns the lanes that have a speed, a load and a temperature.
inline fn Parser.fill_rpm_load_coolant(self, edit batch: Batch, edit known: Mask) -> Mask {
  proved require @has_read_all()
  claim every k in 0..lane_count {
    if has_bit(known, k) {
      has_bit(old known, k) and has_rpm_load_coolant(batch, k, @row(k), has_bit(result, k))
    }
  }

  claim every k in 0..lane_count {
    if has_bit(known, k) { @has_whole_fields(0, first_trim, k) }
  }

  (speeds, has_rpm) = @whole_numbers(rpm, 0, 16_384, edit known)
  for k in 0..lane_count { batch.rpm[k] = u16(speeds[k]) }

  (loads, has_load) = @whole_numbers(load, 0, 255, edit known)
  for k in 0..lane_count { batch.load_percent[k] = u8(loads[k]) }

  hottest: i16 = if @layout.coolant_unit is :c { 215 } else { 419 }
  (degrees, has_coolant) = @whole_numbers(coolant, -40, hottest, edit known)
  for k in 0..lane_count {
    batch.coolant_celsius[k] = celsius(degrees[k], @layout.coolant_unit)
  }

  prove every k in 0..lane_count {
    if has_bit(has_coolant, k) { (batch.coolant_celsius[k] < 70) == @row(k).is_cold() }
  } by {
    numerals.decimals_cross_no_limit(
      @field(coolant, k),
      if @layout.coolant_unit is :c { 70 } else { 158 },
    )
  }

  has_rpm & has_load & has_coolant
}

// Returns a column's whole parts, and the lanes that are within the limits whatever their decimals.
// The other lanes get 0, and of those only the blanks stay known.
inline fn Parser.whole_numbers(
  self,
  slot: Size,
  low: i16,
  high: i16,
  edit known: Mask,
) -> ([FourDigits; lane_count], Mask) {
  proved require @has_read(slot, 4) and @columns[slot].is_unwrapped() and low <= 0 < high
  claim every k in 0..lane_count {
    if has_bit(result.1, k) {
      result.0[k] == in_thousandths(@field(slot, k)) / 1000 and result.0[k] < high
    }
  }

  claim every k in 0..lane_count {
    if has_bit(known, k) {
      has_bit(old known, k)
        and @has_whole_field(slot, k)
        and is_sound(@field(slot, k), low, high)
        and has_bit(result.1, k) == is_number(@field(slot, k))
    }
  } by {
    meaning.blank_is_no_number(@field(slot, k))
  }

  numbers = @numbers[slot]
  forms = @forms[slot]
  var wholes: [FourDigits; lane_count] = [0; lane_count]
  for k in 0..lane_count { wholes[k] = numbers.first_four(k, forms.negative) }
  present = forms.valid
    & bitmask_x64(k => wholes[k] < high)
    & (~forms.negative | bitmask_x64(k => wholes[k] > low))

  for k in 0..lane_count {
    wholes[k] = if has_lane(present, k) { wholes[k] } else { 0 }
  }

  if known & ~present != 0 { known &= present | cells.blanks(@columns[slot]) }
  (wholes, present)
}

// This can be a degree off, since it has no decimals to go by, but never across the limit.
inline fn celsius(degrees: FourDigits, unit: CoolantUnit) -> i16 {
  claim (result >= 70) == (degrees >= if unit is :c { 70 } else { 158 })

  if unit is :c { degrees } else { (degrees - 32) * 5 / 9 }
}

inline fn Parser.fill_trims(self, edit batch: Batch, edit known: Mask) {
  proved require @has_read_all()
  claim every k in 0..lane_count {
    if has_bit(known, k) {
      has_bit(old known, k)
        and has_trim(batch, k, 0, @trim_fields(0, k))
        and has_trim(batch, k, 1, @trim_fields(1, k))
    }
  }

  claim every k in 0..lane_count {
    if has_bit(known, k) { @has_whole_fields(first_trim, 7, k) }
  }

  batch.has_trim = [0, 0]
  for bank in 0..2 {
    invariant every k in 0..lane_count {
      if has_bit(known, k) { @has_whole_fields(first_trim, first_trim + 2 * bank, k) }
    }

    invariant every k in 0..lane_count {
      if has_bit(known, k) {
        has_bit(old known, k)
          and every done in 0..bank { has_trim(batch, k, done, @trim_fields(done, k)) }
      }
    }

    (short, long) = (first_trim + 2 * bank, first_trim + 2 * bank + 1)
    if long >= @numbers.size { break }
    has_short = @present_trims(short, edit known)
    batch.has_trim[bank] = has_short & @present_trims(long, edit known)
    batch.trims[bank] = @total_trims(short, long)
  }
}

inline fn Parser.total_trims(self, short: Size, long: Size) -> [Trim; lane_count] {
  proved require @has_read(short, 2) and @has_read(long, 2)
  claim every k in 0..lane_count {
    if has_bit(@forms[short].valid, k) and has_bit(@forms[long].valid, k) {
      result[k] == (TrimFields { short: @field(short, k), long: @field(long, k) }).total()
    }
  }

  shorts = @numbers[short]
  longs = @numbers[long]
  (short_signs, long_signs) = (@forms[short].negative, @forms[long].negative)
  var totals: [Trim; lane_count] = [0; lane_count]
  for k in 0..lane_count {
    totals[k] = rounded(
      shorts.first_four(k, short_signs) + longs.first_four(k, long_signs),
      shorts.fifth(k, short_signs) + longs.fifth(k, long_signs),
    )
  }

  totals
}

// Returns the lanes that have a trim. Of the rest, only blanks and the scale's ends stay known.
inline fn Parser.present_trims(self, slot: Size, edit known: Mask) -> Mask {
  proved require @has_read(slot, 2) and @columns[slot].is_unwrapped()
  claim every k in 0..lane_count {
    if has_bit(result, k) { has_bit(@forms[slot].valid, k) }
  }

  claim every k in 0..lane_count {
    if has_bit(known, k) {
      has_bit(old known, k)
        and @has_whole_field(slot, k)
        and is_sound(@field(slot, k), -100, 100)
        and has_bit(result, k) == meaning.is_trim(@field(slot, k))
    }
  }

  numbers = @numbers[slot]
  valid = @forms[slot].valid
  if known & ~valid != 0 {
    column = @columns[slot]
    known &= valid | cells.blanks(column) | cells.minus_hundreds(column, @cursors[slot].length.size)
  }

  valid & bitmask_x64(k => numbers.high[k] < 99)
}

// Rounds a sum to hundredths, with halves away from zero, and without leaving 16 bits.
inline fn rounded(hundredths: i16, thousandths: i8) -> Trim {
  require -19_998 <= hundredths <= 19_998, -18 <= thousandths <= 18
  claim result == (exact(hundredths, thousandths) + 5 * exact(hundredths, thousandths).sign()) / 10

  is_negative = hundredths.clamp(-2, 2) * 10 + thousandths < 0
  half: i16 = if is_negative { 4 } else { 5 }
  hundredths + i16(u16(20 + half + thousandths) / 10) - 2
}

spec fn exact(hundredths: Int, thousandths: Int) -> Int { 10 * hundredths + thousandths }
