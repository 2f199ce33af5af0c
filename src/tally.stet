// Totals for each driving condition and bank. Readings are gathered into columns, a batch at a
// time, so that they can be labeled and added up in vectors while they're still in the cache.
import ./engine { Bank, Condition, Reading, State, Trim, Unusable }
import ./sums { Sums, masked_sums, max_rows }

pub data Totals {
  readings: Size = 0,
  unusable: [Size; 3] = [0; 3],              // by reason
  sums: [[Sums; 2]; 6] = [[Sums {}; 2]; 6],  // by condition, and then by bank
}

pub fn Totals.pool(edit self, more: Totals) {
  @readings += more.readings
  for reason, count in more.unusable { @unusable[reason] += count }
  for condition, banks in more.sums {
    for bank, cell in banks { @sums[condition][bank].add(cell) }
  }
}

// A state as one byte: the conditions come first, and then the reasons to set a reading aside.
inline fn label(state: State) -> u8 {
  match state {
    :driving(condition) => u8(Int(condition))
    :unusable(reason) => u8(Condition.all.size + Int(reason))
  }
}

const no_trim_label: u8 = 255

type Batch {
  rpm: [u16; max_rows] = [0; max_rows],
  load_percent: [u8; max_rows] = [0; max_rows],
  coolant_celsius: [i16; max_rows] = [0; max_rows],
  is_open_loop: [Bool; max_rows] = [false; max_rows],
  banks: [BankColumn; 2] = [BankColumn {}; 2],
}

type BankColumn {
  has_trim: [Bool; max_rows] = [false; max_rows],
  trims: [Trim; max_rows] = [0; max_rows],
}

// This is `engine.state`, in a form that has no branches.
inline fn Batch.label_at(self, row: Size) -> u8 {
  require row < max_rows

  speed_band = u8(Int(@rpm[row] >= engine.cruising_rpm)) + u8(Int(@rpm[row] >= engine.high_rpm))
  var found = 2 * speed_band + u8(Int(@load_percent[row] >= engine.heavy_load_percent))
  found = if @is_open_loop[row] { label(:unusable(:open_loop)) } else { found }
  found = if @rpm[row] < engine.running_rpm { label(:unusable(:stopped)) } else { found }
  if @coolant_celsius[row] < engine.warm_celsius { label(:unusable(:cold)) } else { found }
}

spec fn Batch.state_at(self, row: Int) -> State {
  engine.state(@rpm[row], @load_percent[row], @coolant_celsius[row], @is_open_loop[row])
}

simd fn Batch.labels(self) -> [u8; max_rows] {
  claim every row in 0..max_rows { result[row] == label(@state_at(row)) }

  // No mask for a driving condition can let a cold reading through.
  claim every row in 0..max_rows {
    every condition: Condition {
      if result[row] == label(:driving(condition)) { @coolant_celsius[row] >= 70 }
    }
  }

  var labels = [u8(0); max_rows]
  for row in 0..max_rows { labels[row] = @label_at(row) }
  labels
}

simd fn BankColumn.hide_gaps(self, labels: [u8; max_rows]) -> [u8; max_rows] {
  var shown = [u8(0); max_rows]
  for row in 0..max_rows {
    shown[row] = if @has_trim[row] { labels[row] } else { no_trim_label }
  }

  shown
}

simd fn count_label(labels: [u8], wanted: u8) -> Size { labels.count(found => found == wanted) }

// Adds the batch's first `rows` rows. Any after those are left over from the batch before.
fn Totals.add(edit self, batch: Batch, rows: Size) {
  require rows <= max_rows

  @readings += rows
  labels = batch.labels()
  for reason in Unusable.all {
    @unusable[Int(reason)] += count_label(labels[..rows], label(:unusable(reason)))
  }

  for bank, column in batch.banks {
    bank_labels = column.hide_gaps(labels)
    for condition in Condition.all {
      more = masked_sums(bank_labels[..rows], column.trims[..rows], label(:driving(condition)))
      @sums[Int(condition)][bank].add(more)
    }
  }
}

pub type Tally { batch: Box<Batch>, rows: Size = 0, totals: Totals = Totals {} }

pub fn Tally.new() -> Tally { Tally { batch: Box.of(Batch {}) } }

pub fn Tally.add(edit self, reading: Reading) {
  if @rows >= max_rows { @flush() }

  row = @rows
  @batch.rpm[row] = reading.rpm
  @batch.load_percent[row] = reading.load_percent
  @batch.coolant_celsius[row] = reading.coolant_celsius
  @batch.is_open_loop[row] = reading.is_open_loop == true
  for bank, trim in reading.trims {
    @batch.banks[bank].has_trim[row] = trim is not none
    if trim is some(value) { @batch.banks[bank].trims[row] = value }
  }

  @rows += 1
}

fn Tally.flush(edit self) {
  @totals.add(@batch, @rows)
  @rows = 0
}

pub fn Tally.finish(edit self) -> Totals {
  @flush()
  @totals
}
