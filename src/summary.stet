// The average and spread of the trim in each driving condition, or the reason why there are none.
import ./engine { Bank, Condition }
import ./sums { Sums }
import ./tally { SumsTable }

pub const min_readings = 20

// Tenths of a percent. A trim is judged after it's rounded, so that what's shown is what's judged.
pub type Tenths = Int where -2000 <= it <= 2000

pub const abnormal_average: Tenths = 100
pub const erratic_spread: Tenths = 60

// Engine computers stop correcting at about this much, so a trim this large may well stand still.
const pegged_average: Tenths = 200

pub data Measurement { readings: Size, average: Tenths, spread: Tenths }

pub type Mixture = rich | normal | lean

pub fn Measurement.mixture(self) -> Mixture {
  if @average >= abnormal_average { return :lean }
  if @average <= -abnormal_average { :rich } else { :normal }
}

pub fn Measurement.is_erratic(self) -> Bool { @spread >= erratic_spread }

pub fn Measurement.is_abnormal(self) -> Bool {
  claim result == (@average >= 100 or @average <= -100 or @spread >= 60)

  @mixture() is not :normal or @is_erratic()
}

// What's known of one bank in one condition. A working trim always wanders, so one that's `frozen`
// comes from open loop, or from a logger that writes a constant for what it can't read.
pub type Cell = measured(Measurement) | not_recorded | too_few(Size) | frozen

pub fn cell_of(sums: Sums) -> Cell {
  claim (result is :not_recorded) == (sums.count == 0)
  claim (result is :too_few(_)) == (0 < sums.count < 20)
  claim if result is :measured(found) { found.readings == sums.count and sums.count >= 20 }

  // The average is the nearest tenth to the exact one.
  claim if result is :measured(found) {
    (10 * found.average * sums.count - sums.sum).abs() <= 5 * sums.count
  }

  // Enough readings are always measured, unless they're all the same and short of 20%.
  spec variation = sums.count * sums.squares - sums.sum * sums.sum
  claim (result is :measured(_))
    == (sums.count >= 20 and (variation != 0 or sums.sum.abs() >= 1995 * sums.count))

  claim if result is :measured(found) { is_nearest_spread(found.spread, variation, sums.count) }

  if sums.count == 0 { return :not_recorded }
  if sums.count < min_readings { return :too_few(sums.count) }

  (count, sum) = (i128(sums.count), i128(sums.sum))
  average = Tenths(sum.div_round(10 * count, :half_up) else never)
  scaled_variance = count * sums.squares - sum * sum
  if scaled_variance == 0 and average.abs() < pegged_average { return :frozen }

  deviation_hundredths = Int(scaled_variance / (count * count)).isqrt()
  proof root_rounds_to_nearest(variation, sums.count, deviation_hundredths)
  :measured(Measurement { readings: sums.count, average, spread: (deviation_hundredths + 5) / 10 })
}

// The standard deviation is the root of `variation`, over `count`. It's compared by its square.
spec fn is_nearest_spread(tenths: Int, variation: Int, count: Int) -> Bool {
  (low, high) = (max(10 * tenths - 5, 0), 10 * tenths + 5)
  low * low * (count * count) <= max(variation, 0) < high * high * (count * count)
}

proof fn root_rounds_to_nearest(variation: Int, count: Int, root: Int) {
  require count > 0, root >= 0
  require root * root <= variation / (count * count) < (root + 1) * (root + 1)
  claim is_nearest_spread((root + 5) / 10, variation, count)

  tenths = (root + 5) / 10
  (low, high) = (max(10 * tenths - 5, 0), 10 * tenths + 5)
  prove low * low <= root * root and (root + 1) * (root + 1) <= high * high
}

pub data Summary {
  has_two_banks: Bool,
  cells: [[Cell; 2]; 6] = [[:not_recorded; 2]; 6],  // by condition, and then by bank
}

// Leaves out the trims that never moved in one log. Once pooled, they'd pass for real ones.
pub fn without_frozen(log: SumsTable) -> SumsTable {
  claim every row in 0..6 {
    every bank in 0..2 {
      result[row][bank] == if cell_of(log[row][bank]) is :frozen { Sums {} } else { log[row][bank] }
    }
  }

  var usable = log
  for row, banks in log {
    usable[row] = [unless_frozen(banks[0]), unless_frozen(banks[1])]
  }

  usable
}

fn unless_frozen(sums: Sums) -> Sums {
  if cell_of(sums) is :frozen { Sums {} } else { sums }
}

// Only what's `usable` is judged. The rest of what was `recorded` never moved in its own log.
fn pooled_cell(recorded: Sums, usable: Sums) -> Cell {
  claim if usable.count > 0 or recorded.count == 0 {
    result == cell_of(usable)
  } else {
    result is :frozen
  }

  if usable.count == 0 and recorded.count > 0 { :frozen } else { cell_of(usable) }
}

pub fn summarize(recorded: SumsTable, usable: SumsTable, has_two_banks: Bool) -> Summary {
  claim every condition: Condition {
    every bank: Bank {
      if usable[Int(condition)][Int(bank)].count < 20 {
        result.measurement(condition, bank) is none
      }
    }
  }

  claim result.has_two_banks == has_two_banks
  claim every row in 0..6 {
    every bank in 0..2 {
      result.cells[row][bank] == pooled_cell(recorded[row][bank], usable[row][bank])
    }
  }

  var trims = Summary { has_two_banks }
  for row, banks in usable {
    trims.cells[row] = [
      pooled_cell(recorded[row][0], banks[0]),
      pooled_cell(recorded[row][1], banks[1]),
    ]
  }

  trims
}

pub fn Summary.banks(self) -> List<Bank> {
  claim result.has(:one) and result.has(:two) == @has_two_banks

  if @has_two_banks { [:one, :two] } else { [:one] }
}

pub fn Summary.cell(self, condition: Condition, bank: Bank) -> Cell {
  @cells[Int(condition)][Int(bank)]
}

pub fn Summary.measurement(self, condition: Condition, bank: Bank) -> Measurement? {
  if @cell(condition, bank) is :measured(found) { found } else { none }
}

// Whether every bank was measured.
pub fn Summary.covers(self, condition: Condition) -> Bool {
  claim result == every bank in @banks() { @cell(condition, bank) is :measured(_) }

  @banks().all(bank => @measurement(condition, bank) is not none)
}

pub fn Summary.has_measured(self, bank: Bank) -> Bool {
  Condition.all.any(condition => @measurement(condition, bank) is not none)
}

pub type Health = normal | abnormal | unknown

pub fn Summary.health(self, condition: Condition) -> Health {
  claim (result is :normal) == every bank in @banks() {
    @cell(condition, bank) is :measured(found) and not found.is_abnormal()
  }

  claim (result is :abnormal) == any bank in @banks() {
    @cell(condition, bank) is :measured(found) and found.is_abnormal()
  }

  if @banks().any(bank => @measurement(condition, bank) is some(found) and found.is_abnormal()) {
    return :abnormal
  }

  if @covers(condition) { :normal } else { :unknown }
}

pub fn Summary.conditions(self, health: Health) -> List<Condition> {
  claim every condition: Condition { result.has(condition) == (@health(condition) == health) }

  Condition.all.filter(condition => @health(condition) == health)
}
