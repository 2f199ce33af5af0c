// Totals for each driving condition and bank. Readings are gathered into columns, a batch at a
// time, so that they can be labeled and added up in vectors.
import masks { bitmask_x64 }
import ./engine { Bank, Condition, Reading, State, Trim, Unusable }
import ./lanes { Mask, first_lanes, has_lane, lane_count }
import ./sums { Sums, masked_sums }

pub data Totals {
  readings: Size = 0,
  unusable: [Size; 3] = [0; 3],              // by reason
  sums: [[Sums; 2]; 6] = [[Sums {}; 2]; 6],  // by condition, and then by bank
}

pub fn Totals.pool(edit self, more: Totals) {
  @readings += more.readings
  for reason, count in more.unusable { @unusable[reason] += count }
  for condition, banks in more.sums {
    for bank, cell in banks { @sums[condition][bank].add(cell) }
  }
}

// A state as one byte: the conditions come first, and then the reasons to set a reading aside.
inline fn label(state: State) -> u8 {
  match state {
    :driving(condition) => u8(Int(condition))
    :unusable(reason) => u8(Condition.all.size + Int(reason))
  }
}

// A reading in each lane.
pub data Batch {
  rpm: [u16; lane_count] = [0; lane_count],
  load_percent: [u8; lane_count] = [0; lane_count],
  coolant_celsius: [i16; lane_count] = [0; lane_count],
  trims: [[Trim; lane_count]; 2] = [[0; lane_count]; 2],  // by bank
  has_trim: [Mask; 2] = [0; 2],
  open_loop: Mask = 0,
}

// This is `engine.state`, in a form that has no branches.
inline fn Batch.label_at(self, row: Size) -> u8 {
  require row < lane_count

  speed_band = u8(Int(@rpm[row] >= engine.cruising_rpm)) + u8(Int(@rpm[row] >= engine.high_rpm))
  var found = 2 * speed_band + u8(Int(@load_percent[row] >= engine.heavy_load_percent))
  found = if has_lane(@open_loop, row) { label(:unusable(:open_loop)) } else { found }
  found = if @rpm[row] < engine.running_rpm { label(:unusable(:stopped)) } else { found }
  if @coolant_celsius[row] < engine.warm_celsius { label(:unusable(:cold)) } else { found }
}

spec fn Batch.state_at(self, row: Int) -> State {
  engine.state(@rpm[row], @load_percent[row], @coolant_celsius[row], has_lane(@open_loop, row))
}

simd fn Batch.labels(self) -> [u8; lane_count] {
  claim every row in 0..lane_count { result[row] == label(@state_at(row)) }

  // No mask for a driving condition can let a cold reading through.
  claim every row in 0..lane_count {
    every condition: Condition {
      if result[row] == label(:driving(condition)) { @coolant_celsius[row] >= 70 }
    }
  }

  var labels = [u8(0); lane_count]
  for row in 0..lane_count { labels[row] = @label_at(row) }
  labels
}

// Adds the readings in the lanes that `rows` names. The other lanes may hold anything.
simd fn Totals.add(edit self, batch: Batch, rows: Mask) {
  @readings += rows.count_ones()
  labels = batch.labels()
  for reason in Unusable.all {
    found = rows & bitmask_x64(row => labels[row] == label(:unusable(reason)))
    @unusable[Int(reason)] += found.count_ones()
  }

  for condition in Condition.all {
    found = rows & bitmask_x64(row => labels[row] == label(:driving(condition)))
    if found == 0 { continue }  // A few seconds of driving seldom span more than two conditions.
    for bank in 0..2 {
      @sums[Int(condition)][bank].add(masked_sums(batch.trims[bank], found & batch.has_trim[bank]))
    }
  }
}

pub type Tally { batch: Batch = Batch {}, rows: Size = 0, totals: Totals = Totals {} }

pub fn Tally.new() -> Tally { Tally {} }

pub fn Tally.add(edit self, reading: Reading) {
  if @rows >= lane_count { @flush() }

  row = @rows
  @batch.rpm[row] = reading.rpm
  @batch.load_percent[row] = reading.load_percent
  @batch.coolant_celsius[row] = reading.coolant_celsius
  if reading.is_open_loop == true { @batch.open_loop |= u64(1) << row }
  for bank, trim in reading.trims {
    @batch.trims[bank][row] = trim else continue
    @batch.has_trim[bank] |= u64(1) << row
  }

  @rows += 1
}

pub fn Tally.add_batch(edit self, batch: Batch, rows: Mask) { @totals.add(batch, rows) }

fn Tally.flush(edit self) {
  @totals.add(@batch, first_lanes(@rows))
  (@rows, @batch.has_trim, @batch.open_loop) = (0, [0, 0], 0)
}

pub fn Tally.finish(edit self) -> Totals {
  @flush()
  @totals
}
