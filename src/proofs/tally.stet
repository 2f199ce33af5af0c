// Lemmas that tie a batch's masks to the shares of its readings.
part of tally

proof fn rows_are_counted(batch: Batch, rows: Mask, found: Mask, counter: Counter) {
  require every row in 0..lane_count {
    Int(has_bit(found, row))
      == if has_bit(rows, row) { share(batch.reading(row), counter) } else { 0 }
  }

  claim found.count_ones() == batch.shares(rows, counter)

  prove found.count_ones() == range_list(0, 64).count(k => has_bit(found, k))
  prove every n in 0..65 {
    batch.shares_before(rows, counter, n) == range_list(0, n).count(k => has_bit(found, k))
  }
}

proof fn trims_are_summed(batch: Batch, rows: Mask, found: Mask, condition: Condition) {
  require every row in 0..lane_count {
    has_bit(found, row) == (has_bit(rows, row) and batch.state_at(row) == :driving(condition))
  }

  claim every bank: Bank {
    every figure: Figure {
      batch.shares(rows, :trims(condition, bank, figure))
        == if found == 0 {
          0
        } else {
          exact_figure(
            figure,
            batch.trims[Int(bank)],
            found & batch.has_trim[Int(bank)],
            lane_count,
          )
        }
    }
  } by {
    prove every n in 0..65 {
      batch.shares_before(rows, :trims(condition, bank, figure), n)
        == if found == 0 {
          0
        } else {
          exact_figure(figure, batch.trims[Int(bank)], found & batch.has_trim[Int(bank)], n)
        }
    }
  }
}

proof fn same_readings_have_same_shares(a: Batch, b: Batch, end: Int) {
  require 0 <= end <= lane_count
  require every row in 0..end { a.reading(row) == b.reading(row) }
  claim every counter: Counter {
    a.shares_before(all_lanes, counter, end) == b.shares_before(all_lanes, counter, end)
  }

  if end > 0 { same_readings_have_same_shares(a, b, end - 1) }
}

proof fn first_lanes_have_first_shares(batch: Batch, count: Size) {
  require count <= lane_count
  claim every counter: Counter {
    batch.shares(first_lanes(count), counter) == batch.shares_before(all_lanes, counter, count)
  } by {
    prove every n in 0..65 {
      batch.shares_before(first_lanes(count), counter, n)
        == batch.shares_before(all_lanes, counter, min(n, count))
    }
  }
}

pub proof fn alike_readings_have_same_share(a: Reading, b: Reading, counter: Counter) {
  require a.rpm == b.rpm, a.load_percent == b.load_percent
  require every bank in 0..2 { identical(a.trims[bank], b.trims[bank]) }
  require (a.coolant_celsius < 70) == (b.coolant_celsius < 70)
  require (a.is_open_loop == true) == (b.is_open_loop == true)
  claim share(a, counter) == share(b, counter)

  prove state_of(a) == state_of(b)
}
