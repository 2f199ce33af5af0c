import random
import ./lanes { first_lanes }

test "only the wanted lanes are added up" {
  var trims: [Trim; lane_count] = [9000; lane_count]
  (trims[0], trims[2]) = (150, -250)
  expect masked_sums(trims, 0b101) == Sums { count: 2, sum: -100, squares: 85_000 }
  expect masked_sums(trims, 0) == Sums {}
}

test "every number of rows matches the plain version" {
  rows = each(0..=lane_count)
  var rng = random.new(u64(rows)), trims: [Trim; lane_count] = [0; lane_count]
  for edit trim in trims { trim = Trim(rng.below(40_001) - 20_000) }
  wanted = first_lanes(rows) & each(u64.max_value(), 0x9e37_79b9_7f4a_7c15)
  expect masked_sums(trims, wanted) == plain_sums(trims, wanted)
}

test "no lane overflows on the most rows of the largest trims" {
  trim: Trim = each(-20_000, 20_000, 181)
  expect masked_sums([trim; lane_count], u64.max_value())
    == Sums { count: 64, sum: 64 * Int(trim), squares: 64 * Int(trim) * trim }
}
