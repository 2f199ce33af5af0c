// Lemmas that tie a batch's masks to the shares of its readings.
part of tally

proof fn rows_are_counted(batch: Batch, rows: Mask, found: Mask, counter: Counter) {
  require every row in 0..lane_count {
    Int(has_bit(found, row))
      == if has_bit(rows, row) { share(batch.reading(row), counter) } else { 0 }
  }

  claim found.count_ones() == batch.shares(rows, counter)

  prove found.count_ones() == range_list(0, 64).count(k => has_bit(found, k))
}

proof fn trims_are_summed(batch: Batch, rows: Mask, found: Mask, condition: Condition) {
  require every row in 0..lane_count {
    has_bit(found, row) == (has_bit(rows, row) and batch.state_at(row) == :driving(condition))
  }

  claim every bank: Bank {
    every figure: Figure {
      batch.shares(rows, :trims(condition, bank, figure))
        == if found == 0 {
          0
        } else {
          exact_figure(
            figure,
            batch.trims[Int(bank)],
            found & batch.has_trim[Int(bank)],
            lane_count,
          )
        }
    }
  } by {
    prove every n in 0..65 {
      batch.shares_before(rows, :trims(condition, bank, figure), n)
        == if found == 0 {
          0
        } else {
          exact_figure(figure, batch.trims[Int(bank)], found & batch.has_trim[Int(bank)], n)
        }
    }
  }
}

proof fn same_readings_have_same_shares(a: Batch, b: Batch, end: Int) {
  require 0 <= end <= lane_count
  require every row in 0..end { a.reading(row) == b.reading(row) }
  claim every counter: Counter {
    a.shares_before(all_lanes, counter, end) == b.shares_before(all_lanes, counter, end)
  }

  if end > 0 { same_readings_have_same_shares(a, b, end - 1) }
}
