import ./engine { Trim }

fn sums_of(trims: [Trim], times: Size) -> Sums {
  Sums {
    count: times * trims.size,
    sum: times * trims.sum(trim => Int(trim)),
    squares: times * trims.sum(trim => Int(trim) * trim),
  }
}

fn cell_of_repeated(trims: [Trim], times: Size) -> Cell { cell_of(sums_of(trims, times)) }

test cell_of_repeated {
  [], 1            => :not_recorded
  [3000], 19       => :too_few(19)
  [1000, 1400], 10 => :measured(Measurement { readings: 20, average: 120, spread: 20 })
  [-10, 0], 10     => :measured(Measurement { readings: 20, average: -1, spread: 1 })
  [0], 500         => :frozen
  [1990], 500      => :frozen
  [-2000], 500     => :measured(Measurement { readings: 500, average: -200, spread: 0 })
}

test "a billion of the largest trims don't overflow" {
  expect cell_of_repeated([-20_000, 20_000], 500_000_000)
    == :measured(Measurement { readings: 1_000_000_000, average: 0, spread: 2000 })
}

test "the average and spread are the textbook's, to the nearest tenth" (trims: List<Trim>) {
  :measured(found) = cell_of_repeated(trims, 20) else return
  tenths = trims.map(trim => F64(trim) / 10.0)
  mean = tenths.sum() / F64(trims.size)
  deviation = (tenths.sum(trim => (trim - mean).powi(2)) / F64(trims.size)).sqrt()
  expect (F64(found.average) - mean).abs() <= 0.500001
  expect (F64(found.spread) - deviation).abs() <= 0.500001
}

test "a condition isn't normal until every bank was measured" {
  var sums = [[Sums {}; 2]; 6]
  sums[Int(Condition.idle)][0] = sums_of([100, -100], 10)
  sums[Int(Condition.climb)][0] = sums_of([900, 1100], 10)
  expect summarize(sums, sums, false).conditions(:normal) == [:idle]
  expect summarize(sums, sums, true).conditions(:normal).is_empty()
  expect summarize(sums, sums, true).conditions(:abnormal) == [:climb]
}
