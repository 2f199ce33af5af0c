// Totals for each driving condition and bank. Readings are gathered into columns, a batch at a
// time, so that they can be labeled and added up in vectors.
//
// A reading only gets into a tally by `Tally.add` or `Tally.add_batch`, so their claims carry the
// rule that a cold engine never supports a diagnosis.
part proofs/tally

import masks { Lane64, bitmask_x64 }
import ./engine { Bank, Condition, Reading, State, Trim, Unusable }
import ./lanes { Mask, all_lanes, first_lanes, has_lane, lane_count }
import ./sums { Figure, Sums, exact_figure, masked_sums, term }

// By condition, and then by bank.
pub type SumsTable = [[Sums; 2]; 6]

pub const no_sums: SumsTable = [[Sums {}; 2]; 6]

pub fn add_sums(edit total: SumsTable, more: SumsTable) {
  for condition, banks in more {
    for bank, cell in banks { total[condition][bank].add(cell) }
  }
}

pub data Totals {
  readings: Size = 0,
  unusable: [Size; 3] = [0; 3],  // by reason
  sums: SumsTable = no_sums,
}

pub fn Totals.used(self) -> Int { @readings - @unusable.sum() }

// Names each number in Totals, so that a claim can speak of them all at once.
pub type Counter = readings | unusable(Unusable) | trims(Condition, Bank, Figure)

pub spec fn Totals.value(self, counter: Counter) -> Int {
  match counter {
    :readings => @readings
    :unusable(reason) => @unusable[Int(reason)]
    :trims(condition, bank, figure) => @sums[Int(condition)][Int(bank)].figure(figure)
  }
}

spec fn state_of(reading: Reading) -> State {
  is_open_loop = reading.is_open_loop == true
  engine.state(reading.rpm, reading.load_percent, reading.coolant_celsius, is_open_loop)
}

// The plain version of a tally: what one reading adds to a counter.
pub spec fn share(reading: Reading, counter: Counter) -> Int {
  state = state_of(reading)
  match counter {
    :readings => 1
    :unusable(reason) => Int(state == :unusable(reason))
    :trims(condition, bank, figure) => {
      if state == :driving(condition) and reading.trims[Int(bank)] is some(trim) {
        term(figure, trim)
      } else {
        0
      }
    }
  }
}

pub fn Totals.pool(edit self, more: Totals) {
  claim every counter: Counter {
    @value(counter) == (old self).value(counter) + more.value(counter)
  }

  @readings += more.readings
  for reason, count in more.unusable { @unusable[reason] += count }
  add_sums(edit @sums, more.sums)
}

// A state as one byte: the conditions come first, and then the reasons to set a reading aside.
inline fn label(state: State) -> u8 {
  match state {
    :driving(condition) => u8(Int(condition))
    :unusable(reason) => u8(Condition.all.size + Int(reason))
  }
}

// A reading in each lane.
pub data Batch {
  rpm: [u16; lane_count] = [0; lane_count],
  load_percent: [u8; lane_count] = [0; lane_count],
  coolant_celsius: [i16; lane_count] = [0; lane_count],
  trims: [[Trim; lane_count]; 2] = [[0; lane_count]; 2],  // by bank
  has_trim: [Mask; 2] = [0; 2],
  open_loop: Mask = 0,
}

pub spec fn Batch.reading(self, row: Lane64) -> Reading {
  Reading {
    rpm: @rpm[row],
    load_percent: @load_percent[row],
    coolant_celsius: @coolant_celsius[row],
    is_open_loop: has_bit(@open_loop, row),
    trims: [
      if has_bit(@has_trim[0], row) { @trims[0][row] } else { none },
      if has_bit(@has_trim[1], row) { @trims[1][row] } else { none },
    ],
  }
}

// What the readings that `rows` names add to a counter.
pub spec fn Batch.shares(self, rows: Mask, counter: Counter) -> Int {
  @shares_before(rows, counter, lane_count)
}

spec fn Batch.shares_before(self, rows: Mask, counter: Counter, end: Int) -> Int {
  require 0 <= end <= lane_count

  if end == 0 { return 0 }
  @shares_before(rows, counter, end - 1)
    + if has_bit(rows, end - 1) { share(@reading(end - 1), counter) } else { 0 }
}

spec fn Batch.are_the_warm_ones(self, warm: Mask, rows: Mask) -> Bool {
  every row in 0..lane_count {
    has_bit(warm, row) == (has_bit(rows, row) and @coolant_celsius[row] >= 70)
  }
}

// This is `engine.state`, in a form that has no branches.
inline fn Batch.label_at(self, row: Size) -> u8 {
  require row < lane_count

  speed_band = u8(Int(@rpm[row] >= engine.cruising_rpm)) + u8(Int(@rpm[row] >= engine.high_rpm))
  var found = 2 * speed_band + u8(Int(@load_percent[row] >= engine.heavy_load_percent))
  found = if has_lane(@open_loop, row) { label(:unusable(:open_loop)) } else { found }
  found = if @rpm[row] < engine.running_rpm { label(:unusable(:stopped)) } else { found }
  if @coolant_celsius[row] < engine.warm_celsius { label(:unusable(:cold)) } else { found }
}

spec fn Batch.state_at(self, row: Int) -> State {
  engine.state(@rpm[row], @load_percent[row], @coolant_celsius[row], has_lane(@open_loop, row))
}

simd fn Batch.labels(self) -> [u8; lane_count] {
  claim every row in 0..lane_count { result[row] == label(@state_at(row)) }

  // No mask for a driving condition can let a cold reading through.
  claim every row in 0..lane_count {
    every condition: Condition {
      if result[row] == label(:driving(condition)) { @coolant_celsius[row] >= 70 }
    }
  }

  var labels = [u8(0); lane_count]
  for row in 0..lane_count { labels[row] = @label_at(row) }
  labels
}

// Adds the readings in the lanes that `rows` names. The other lanes may hold anything.
simd fn Totals.add(edit self, batch: Batch, rows: Mask) {
  claim every counter: Counter {
    @value(counter) == (old self).value(counter) + batch.shares(rows, counter)
  }

  proof rows_are_counted(batch, rows, rows, :readings)
  @readings += rows.count_ones()
  labels = batch.labels()
  for done, reason in Unusable.all {
    invariant every each: Unusable {
      @unusable[Int(each)]
        == (old @unusable)[Int(each)]
          + if Int(each) < done { batch.shares(rows, :unusable(each)) } else { 0 }
    }

    found = rows & bitmask_x64(row => labels[row] == label(:unusable(reason)))
    proof rows_are_counted(batch, rows, found, :unusable(reason))
    @unusable[Int(reason)] += found.count_ones()
  }

  for done, condition in Condition.all {
    invariant every counter: Counter {
      if counter is :trims(each, _, _) {
        @value(counter)
          == (old self).value(counter)
            + if Int(each) < done { batch.shares(rows, counter) } else { 0 }
      }
    }

    found = rows & bitmask_x64(row => labels[row] == label(:driving(condition)))
    proof trims_are_summed(batch, rows, found, condition)
    if found == 0 { continue }  // A few seconds of driving seldom span more than two conditions.
    spec before = self
    for bank in 0..2 {
      invariant every counter: Counter {
        @value(counter)
          == before.value(counter)
            + if counter is :trims(each, side, _) and each == condition and Int(side) < bank {
              batch.shares(rows, counter)
            } else {
              0
            }
      }

      @sums[Int(condition)][bank].add(masked_sums(batch.trims[bank], found & batch.has_trim[bank]))
    }
  }
}

pub type Tally { batch: Batch = Batch {}, rows: Size = 0, totals: Totals = Totals {} }
  claim @rows <= lane_count
  claim every row in @rows..lane_count {
    not (has_bit(@batch.open_loop, row)
      or has_bit(@batch.has_trim[0], row)
      or has_bit(@batch.has_trim[1], row))
  }

// A counter so far, with the readings that are waiting in the batch.
pub spec fn Tally.value(self, counter: Counter) -> Int {
  @totals.value(counter) + @batch.shares_before(all_lanes, counter, min(@rows, lane_count))
}

pub fn Tally.new() -> Tally {
  claim every counter: Counter { result.value(counter) == 0 }

  Tally {}
}

pub fn Tally.add(edit self, reading: Reading) {
  claim every counter: Counter {
    @value(counter) == (old self).value(counter) + share(reading, counter)
  }

  // A cold reading leaves every condition's sums as they were.
  claim every counter: Counter {
    if reading.coolant_celsius < 70 and counter is :trims(_, _, _) {
      @value(counter) == (old self).value(counter)
    }
  }

  if @rows >= lane_count { @flush() }

  spec before = @batch
  row = @rows
  @batch.rpm[row] = reading.rpm
  @batch.load_percent[row] = reading.load_percent
  @batch.coolant_celsius[row] = reading.coolant_celsius
  if reading.is_open_loop == true { @batch.open_loop |= u64(1) << row }
  for bank, trim in reading.trims {
    @batch.trims[bank][row] = trim else continue
    @batch.has_trim[bank] |= u64(1) << row
  }

  @rows += 1
  proof same_readings_have_same_shares(before, @batch, row)
  prove every counter: Counter {
    share(@batch.reading(row), counter) == share(reading, counter)
  }
}

pub fn Tally.add_batch(edit self, batch: Batch, rows: Mask) {
  claim every counter: Counter {
    @value(counter) == (old self).value(counter) + batch.shares(rows, counter)
  }

  // A batch adds the same to every condition's sums with its cold readings as without them.
  claim every counter: Counter {
    every warm: Mask {
      if counter is :trims(_, _, _) and batch.are_the_warm_ones(warm, rows) {
        @value(counter) == (old self).value(counter) + batch.shares(warm, counter)
      }
    }
  }

  @totals.add(batch, rows)
}

fn Tally.flush(edit self) {
  claim @rows == 0
  claim every counter: Counter { @totals.value(counter) == (old self).value(counter) }

  @totals.add(@batch, first_lanes(@rows))
  (@rows, @batch.has_trim, @batch.open_loop) = (0, [0, 0], 0)
}

pub fn Tally.finish(edit self) -> Totals {
  claim every counter: Counter { result.value(counter) == (old self).value(counter) }

  @flush()
  @totals
}
