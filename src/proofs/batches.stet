// What a parser knows between its stages.
part of batches

// The text of a number's field, which is empty if the log has no such column.
spec fn Parser.field(self, slot: Int, lane: Lane64) -> [u8] {
  if slot < @numbers.size and @columns.get(slot) is some(column) { column.field(lane) } else { [] }
}

spec fn Parser.trim_fields(self, bank: Int, lane: Lane64) -> TrimFields {
  short = first_trim + 2 * bank
  TrimFields { short: @field(short, lane), long: @field(short + 1, lane) }
}

spec fn Parser.has_read(self, slot: Int, whole: Int) -> Bool {
  0 <= slot < min(min(@numbers.size, @columns.size), 7)
    and @numbers[slot].are_read_from(@columns[slot], @forms[slot], whole)
}

spec fn Parser.has_read_all(self) -> Bool {
  (every column in @columns { column.is_unwrapped() })
    and (every slot in 0..first_trim { @has_read(slot, 4) })
    and every slot in first_trim..@numbers.size { @has_read(slot, 2) }
}

// The speed, load and temperature are sound, and if none is blank, they're in the batch.
spec fn has_conditions(batch: Batch, k: Lane64, row: Row, is_present: Bool) -> Bool {
  is_sound(row.rpm, 0, 16_384)
    and is_sound(row.load, 0, 255)
    and is_sound(row.coolant, -40, if row.unit is :c { 215 } else { 419 })
    and is_present == (is_number(row.rpm) and is_number(row.load) and is_number(row.coolant))
    and if is_present {
      batch.rpm[k] == in_thousandths(row.rpm) / 1000
        and batch.load_percent[k] == in_thousandths(row.load) / 1000
        and (batch.coolant_celsius[k] < 70) == row.is_cold()
    }
}

spec fn has_trim(batch: Batch, k: Lane64, bank: Int, written: TrimFields) -> Bool {
  require 0 <= bank < 2

  written.is_sound()
    and has_bit(batch.has_trim[bank], k) == written.is_complete()
    and if written.is_complete() { batch.trims[bank][k] == written.total() }
}

proof fn lane_is_answered(rows: Rows, batch: Batch, k: Lane64, row: Row, is_present: Bool) {
  require has_conditions(batch, k, row, is_present)
  require has_trim(batch, k, 0, row.bank_one), has_trim(batch, k, 1, row.bank_two)
  require meaning.is_blank(row.status)
    or meaning.says_closed_loop(row.status)
    or meaning.says_open_loop(row.status)
  require has_bit(batch.open_loop, k) == meaning.says_open_loop(row.status)
  require has_bit(rows.readings, k)
    == (is_present and (has_bit(batch.has_trim[0], k) or has_bit(batch.has_trim[1], k)))
  require has_bit(rows.incomplete, k) != has_bit(rows.readings, k)
  require has_bit(rows.without_status, k)
    == (has_bit(rows.readings, k) and meaning.is_blank(row.status))
  claim rows.are_right_about(row, k, batch)
}

spec fn are_lined_up(all: [Column], cursors: [Cursor], loaded: Grid, count: Int) -> Bool {
  count <= min(all.size, cursors.size) and every slot in 0..count {
    all[slot].is_unwrapped()
      and all[slot].has_fields(loaded, cursors[slot].position, cursors[slot].length.size)
  }
}
