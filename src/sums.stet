// Masked SIMD sums: the count, sum and sum of squares of the trims that have a given label.
import ./engine { Trim }

// The most rows that one call may add up. At this size a lane takes 256 pairs of trims, so its
// count fits in 16 bits, and its sum and each half of its squares fit in 32.
pub const max_rows = 4096

// `sum` is in hundredths of a percent, and `squares` in those squared.
pub data Sums { count: Size = 0, sum: Int = 0, squares: Int = 0 }

pub fn Sums.add(edit self, more: Sums) {
  @count += more.count
  @sum += more.sum
  @squares += more.squares
}

fn plain_sums(labels: [u8], trims: [Trim], wanted: u8) -> Sums {
  require labels.size == trims.size, labels.size <= max_rows

  var sums = Sums {}
  for row, trim in trims {
    if labels[row] == wanted {
      sums.add(Sums { count: 1, sum: trim, squares: Int(trim) * trim })
    }
  }

  sums
}

// Running totals, each in one vector. A square can take 29 bits, so its low and high halves are
// added up separately, which keeps the whole loop in 32-bit lanes.
type Lanes {
  counts: [i16; 16] = [0; 16],
  sums: [i32; 8] = [0; 8],
  low_squares: [i32; 8] = [0; 8],
  high_squares: [i32; 8] = [0; 8],
}

// Adds 16 rows. Nothing wraps within `max_rows`: the wrapping operators only keep overflow tests
// out of the vector loop.
inline fn Lanes.add(edit self, labels: [u8], trims: [Trim], at: Size, wanted: u8) {
  require at + 16 <= labels.size, at + 16 <= trims.size

  var mask = [i16(0); 16], kept = [i16(0); 16], squares = [i32(0); 8]
  for k in 0..16 {
    mask[k] = if i16(labels[at + k]) == i16(wanted) { -1 } else { 0 }
  }

  for k in 0..16 { kept[k] = trims[at + k] & mask[k] }
  for k in 0..16 { @counts[k] -%= mask[k] }

  // Taking neighbors in pairs makes each of these loops one multiply-add instruction.
  for k in 0..8 { @sums[k] +%= i32(kept[2 * k]) + i32(kept[2 * k + 1]) }
  for k in 0..8 {
    (even, odd) = (i32(kept[2 * k]), i32(kept[2 * k + 1]))
    squares[k] = (even * even) +% (odd * odd)
  }

  for k in 0..8 { @low_squares[k] +%= squares[k] & 0xffff }
  for k in 0..8 { @high_squares[k] +%= squares[k] >> 16 }
}

inline fn Lanes.total(self) -> Sums {
  var count = 0, sum = 0, squares = 0
  for k in 0..16 { count += @counts[k] }
  for k in 0..8 { sum += @sums[k] }
  for k in 0..8 { squares += Int(@high_squares[k]) * 0x10000 + @low_squares[k] }
  Sums { count, sum, squares }
}

pub simd fn masked_sums(labels: [u8], trims: [Trim], wanted: u8) -> Sums {
  require labels.size == trims.size, labels.size <= max_rows
  tested claim same as plain_sums

  var lanes = Lanes {}, at: Size = 0
  while at + 16 <= labels.size {
    lanes.add(labels, trims, at, wanted)
    at += 16
  }

  // The last few rows are padded to a whole vector, with a label that the mask leaves out.
  var last_labels = [~wanted; 16], last_trims: [Trim; 16] = [0; 16]
  last_labels[..labels.size - at].copy_from(labels[at..])
  last_trims[..trims.size - at].copy_from(trims[at..])
  lanes.add(last_labels, last_trims, 0, wanted)
  lanes.total()
}
