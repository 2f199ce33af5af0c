// Masked SIMD sums: the count, sum and sum of squares of the trims in a set of lanes.
import ./engine { Trim }
import ./lanes { Mask, has_lane, lane_count }

// `sum` is in hundredths of a percent, and `squares` in those squared.
pub data Sums { count: Size = 0, sum: Int = 0, squares: Int = 0 }

pub fn Sums.add(edit self, more: Sums) {
  @count += more.count
  @sum += more.sum
  @squares += more.squares
}

fn plain_sums(trims: [Trim; lane_count], wanted: Mask) -> Sums {
  var sums = Sums {}
  for lane, trim in trims {
    if has_lane(wanted, lane) {
      sums.add(Sums { count: 1, sum: trim, squares: Int(trim) * trim })
    }
  }

  sums
}

// Each 32-bit lane takes four trims, whose squares add up to less than 2^31. So nothing wraps: the
// wrapping operators only keep overflow tests out of the vector code.
pub simd fn masked_sums(trims: [Trim; lane_count], wanted: Mask) -> Sums {
  tested claim same as plain_sums

  var kept = [i16(0); lane_count], sums = [i32(0); 32], squares = [i32(0); 32]
  for k in 0..lane_count {
    kept[k] = if has_lane(wanted, k) { trims[k] } else { 0 }
  }

  // Taking neighbors in pairs makes each of these loops a multiply-add instruction.
  for k in 0..32 { sums[k] = i32(kept[2 * k]) + i32(kept[2 * k + 1]) }
  for k in 0..32 {
    (even, odd) = (i32(kept[2 * k]), i32(kept[2 * k + 1]))
    squares[k] = (even * even) +% (odd * odd)
  }

  Sums { count: wanted.count_ones(), sum: total(sums), squares: total(squares) }
}

inline fn total(pairs: [i32; 32]) -> Int {
  var fours = [i32(0); 16], sum = 0
  for k in 0..16 { fours[k] = pairs[k] +% pairs[k + 16] }
  for k in 0..16 { sum += fours[k] }
  sum
}
