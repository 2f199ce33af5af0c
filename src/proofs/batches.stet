// What a parser knows between its stages.
part of batches

// The text of a number's field, which is empty if the log has no such column.
spec fn Parser.field(self, slot: Int, lane: Lane64) -> [u8] {
  if slot < @numbers.size and @columns.get(slot) is some(column) { column.field(lane) } else { [] }
}

spec fn Parser.trim_fields(self, bank: Int, lane: Lane64) -> TrimFields {
  short = first_trim + 2 * bank
  TrimFields { short: @field(short, lane), long: @field(short + 1, lane) }
}

// The field ends within the planes that were lined up.
spec fn Parser.has_whole_field(self, slot: Int, lane: Lane64) -> Bool {
  if @cursors.get(slot) is some(cursor) { @field(slot, lane).size < cursor.length.size }
}

spec fn Parser.has_whole_fields(self, start: Int, end: Int, lane: Lane64) -> Bool {
  every slot in start..end { @has_whole_field(slot, lane) }
}

spec fn Parser.has_read(self, slot: Int, whole: Int) -> Bool {
  0 <= slot < min(min(@numbers.size, @columns.size), 7)
    and @numbers[slot].are_read_from(@columns[slot], @forms[slot], whole)
    and every k in 0..lane_count {
      if has_bit(@forms[slot].valid, k) { @has_whole_field(slot, k) }
    }
}

spec fn Parser.has_read_all(self) -> Bool {
  (every column in @columns { column.is_unwrapped() })
    and (every slot in 0..first_trim { @has_read(slot, 4) })
    and every slot in first_trim..@numbers.size { @has_read(slot, 2) }
}

// The speed, load and temperature are sound, and if none is missing, they're in the batch.
spec fn has_rpm_load_coolant(batch: Batch, k: Lane64, row: Row, is_present: Bool) -> Bool {
  is_sound(row.rpm, 0, 16_384)
    and is_sound(row.load, 0, 255)
    and is_sound(row.coolant, -40, if row.unit is :c { 215 } else { 419 })
    and is_present == (is_number(row.rpm) and is_number(row.load) and row.has_temperature())
    and if is_present {
      batch.rpm[k] == in_thousandths(row.rpm) / 1000
        and batch.load_percent[k] == in_thousandths(row.load) / 1000
        and (batch.coolant_celsius[k] < 70) == row.is_cold()
    }
}

spec fn has_trim(batch: Batch, k: Lane64, bank: Int, written: TrimFields) -> Bool {
  require 0 <= bank < 2

  written.is_sound()
    and has_bit(batch.has_trim[bank], k) == written.is_complete()
    and if written.is_complete() { batch.trims[bank][k] == written.total() }
}

proof fn lane_is_answered(rows: Rows, batch: Batch, k: Lane64, row: Row, is_present: Bool) {
  require has_rpm_load_coolant(batch, k, row, is_present)
  require has_trim(batch, k, 0, row.bank_one), has_trim(batch, k, 1, row.bank_two)
  require meaning.is_usual_status(row.status)
  require has_bit(batch.open_loop, k) == meaning.is_usual_open_loop(row.status)
  require has_bit(rows.readings, k)
    == (is_present and (has_bit(batch.has_trim[0], k) or has_bit(batch.has_trim[1], k)))
  require has_bit(rows.incomplete, k) != has_bit(rows.readings, k)
  require has_bit(rows.without_status, k)
    == (has_bit(rows.readings, k) and meaning.is_blank(row.status))
  claim rows.are_right_about(row, k, batch)

  meaning.usual_status_says_so(row.status)
}

spec fn are_lined_up(all: [Column], cursors: [Cursor], loaded: Grid, count: Int) -> Bool {
  count <= min(all.size, cursors.size) and every slot in 0..count {
    all[slot].is_unwrapped()
      and all[slot].has_fields(loaded, cursors[slot].position, cursors[slot].length.size)
  }
}

spec fn are_placed(cursors: [Cursor], numbers: Int, layout: Layout) -> Bool {
  numbers == (if layout.banks[1] is none { 5 } else { 7 })
    and cursors.size == numbers + Int(layout.fuel_status is not none)
    and cursors[rpm].position == layout.rpm
    and cursors[load].position == layout.load
    and cursors[coolant].position == layout.coolant
    and (layout.banks[0] is some(one)
      and cursors[3].position == one.short
      and cursors[4].position == one.long)
    and (if layout.banks[1] is some(two) {
      cursors[5].position == two.short and cursors[6].position == two.long
    })
    and if layout.fuel_status is some(status) { cursors[numbers].position == status }
}

proof fn number_is_its_trimmed_field(found: [u8], written: [u8], size: Int) {
  require is_taken_from(found, written, size), found.size < size
  require meaning.is_blank(found) or is_number(found)
  claim written.trim() == found
}

spec fn are_same_status(a: [u8], b: [u8]) -> Bool {
  meaning.is_blank(a) == meaning.is_blank(b)
    and meaning.says_closed_loop(a) == meaning.says_closed_loop(b)
    and meaning.says_open_loop(a) == meaning.says_open_loop(b)
}

proof fn status_is_its_trimmed_field(found: [u8], written: [u8], size: Int) {
  require is_taken_from(found, written, size), size >= short_size
  require meaning.is_usual_status(found)
  claim are_same_status(written.trim(), found)
}

proof fn slot_has_its_text(parser: Parser, slot: Int, k: Lane64) {
  require are_lined_up(parser.columns, parser.cursors, parser.grid, parser.columns.size)
  require parser.grid.is_unquoted_row(k), 0 <= slot < parser.columns.size

  spec found = parser.columns[slot].field(k)
  spec cursor = parser.cursors[slot]
  spec line = without_return(parser.grid.line(k))
  spec text = meaning.text_in(line, parser.layout, cursor.position)
  claim if found.size < cursor.length.size and (meaning.is_blank(found) or is_number(found)) {
    text == found
  }

  claim if meaning.is_usual_status(found) { are_same_status(text, found) }

  written = splitting.field(line, parser.layout.separator, cursor.position)
  prove is_taken_from(found, written, cursor.length.size)
  prove text == written.trim()
  if found.size < cursor.length.size and (meaning.is_blank(found) or is_number(found)) {
    number_is_its_trimmed_field(found, written, cursor.length.size)
  }

  if meaning.is_usual_status(found) {
    status_is_its_trimmed_field(found, written, cursor.length.size)
  }
}

proof fn lane_has_its_line(parser: Parser, rows: Rows, batch: Batch, k: Lane64) {
  require are_lined_up(parser.columns, parser.cursors, parser.grid, parser.columns.size)
  require parser.grid.is_unquoted_row(k), parser.has_whole_fields(0, 7, k)
  require meaning.is_usual_status(parser.row(k).status)
  require rows.has(k), rows.are_right_about(parser.row(k), k, batch)

  spec line = without_return(parser.grid.line(k))
  claim rows.are_right_about_line(line, parser.layout, k, batch)

  prove every slot in 0..7 {
    meaning.is_blank(parser.field(slot, k)) or is_number(parser.field(slot, k))
  }

  prove every slot in 0..parser.numbers.size {
    meaning.text_in(line, parser.layout, parser.cursors[slot].position) == parser.field(slot, k)
  } by {
    slot_has_its_text(parser, slot, k)
  }

  if parser.layout.fuel_status is not none { slot_has_its_text(parser, parser.numbers.size, k) }
  splitting.return_moves_no_field(parser.grid.line(k), parser.layout.separator, 0)
}
