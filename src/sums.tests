import random

test "only the wanted label is added up" {
  trims: List<Trim> = [150, 9000, -250]
  expect masked_sums([1, 2, 1], trims, 1) == Sums { count: 2, sum: -100, squares: 85_000 }
  expect masked_sums([1, 2, 1], trims, 0) == Sums {}
}

test "every length around a vector's edge matches the plain version" {
  size = each(0, max_rows - 49) + each(0..50)
  var rng = random.new(u64(size))
  labels = List.filled_by(size, _ => u8(rng.below(3)))
  trims: List<Trim> = List.filled_by(size, _ => Trim(rng.below(40_001) - 20_000))
  expect masked_sums(labels, trims, 0) == plain_sums(labels, trims, 0)
}

test "no lane overflows on the most rows of the largest trims" {
  // Two squares of 181 nearly fill the low half.
  trim: Trim = each(-20_000, 20_000, 181)
  sums = masked_sums(List.filled(max_rows, u8(255)), List.filled(max_rows, trim), 255)
  expect sums
    == Sums { count: max_rows, sum: max_rows * Int(trim), squares: max_rows * Int(trim) * trim }
}
