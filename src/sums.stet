// Masked SIMD sums: the count, sum and sum of squares of the trims in a set of lanes.
import ./engine { Trim }
import ./lanes { Mask, has_lane, lane_count }

// `sum` is in hundredths of a percent, and `squares` in those squared.
pub data Sums { count: Size = 0, sum: Int = 0, squares: Int = 0 }

// Names each of the three, so that a claim can speak of them all at once.
pub type Figure = count | sum | squares

pub spec fn Sums.figure(self, figure: Figure) -> Int {
  match figure {
    :count => @count
    :sum => @sum
    :squares => @squares
  }
}

// What one trim adds to a figure.
pub spec fn term(figure: Figure, trim: Int) -> Int {
  match figure {
    :count => 1
    :sum => trim
    :squares => trim * trim
  }
}

// A figure for the wanted lanes among the first `end`, in arithmetic that can't overflow.
pub spec fn exact_figure(figure: Figure, trims: [Trim; lane_count], wanted: Mask, end: Int) -> Int {
  require 0 <= end <= lane_count

  if end == 0 { return 0 }
  exact_figure(figure, trims, wanted, end - 1)
    + if has_bit(wanted, end - 1) { term(figure, trims[end - 1]) } else { 0 }
}

pub fn Sums.add(edit self, more: Sums) {
  claim every figure: Figure {
    @figure(figure) == (old self).figure(figure) + more.figure(figure)
  }

  @count += more.count
  @sum += more.sum
  @squares += more.squares
}

fn plain_sums(trims: [Trim; lane_count], wanted: Mask) -> Sums {
  claim result.count == exact_figure(:count, trims, wanted, lane_count)
  claim result.sum == exact_figure(:sum, trims, wanted, lane_count)
  claim result.squares == exact_figure(:squares, trims, wanted, lane_count)

  var sums = Sums {}
  for lane, trim in trims {
    if has_lane(wanted, lane) {
      sums.add(Sums { count: 1, sum: trim, squares: Int(trim) * trim })
    }
  }

  sums
}

// Each 32-bit lane takes four trims, whose squares add up to less than 2^31. So nothing wraps: the
// wrapping operators only keep overflow tests out of the vector code.
pub simd fn masked_sums(trims: [Trim; lane_count], wanted: Mask) -> Sums {
  claim same as plain_sums
  claim every figure: Figure {
    result.figure(figure) == exact_figure(figure, trims, wanted, lane_count)
  }

  var kept = [i16(0); lane_count], sums = [i32(0); 32], squares = [i32(0); 32]
  for k in 0..lane_count {
    kept[k] = if has_lane(wanted, k) { trims[k] } else { 0 }
  }

  // Taking neighbors in pairs makes each of these loops a multiply-add instruction.
  for k in 0..32 { sums[k] = i32(kept[2 * k]) + i32(kept[2 * k + 1]) }
  for k in 0..32 {
    (even, odd) = (i32(kept[2 * k]), i32(kept[2 * k + 1]))
    squares[k] = (even * even) +% (odd * odd)
  }

  // This bound is why four squares fit in a lane.
  prove every k in 0..64 { 0 <= Int(kept[k]) * kept[k] <= 400_000_000 }
  prove every k in 0..32 { sums[k] == Int(kept[2 * k]) + kept[2 * k + 1] }
  prove every k in 0..32 {
    squares[k] == Int(kept[2 * k]) * kept[2 * k] + Int(kept[2 * k + 1]) * kept[2 * k + 1]
  }

  prove every k in 0..33 { sums[..k].sum() == exact_figure(:sum, trims, wanted, 2 * k) }
  prove every k in 0..33 {
    squares[..k].sum() == exact_figure(:squares, trims, wanted, 2 * k)
  }

  Sums { count: wanted.count_ones(), sum: total(sums), squares: total(squares) }
}

inline fn total(pairs: [i32; 32]) -> Int {
  proved require every pair in pairs { -(1 << 30) <= pair < 1 << 30 }
  claim result == pairs.sum()

  var fours = [i32(0); 16], sum = 0
  for k in 0..16 { fours[k] = pairs[k] +% pairs[k + 16] }
  for k in 0..16 { sum += fours[k] }
  sum
}
