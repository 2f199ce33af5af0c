fn row_of(time: Milliseconds, given: [(Sensor, Value)]) -> TimedRow {
  var row = TimedRow { time }
  for (sensor, value) in given { row.values[Int(sensor)] = value }
  row
}

// What the last of these rows has for a sensor, once it's merged.
fn last_value(sensor: Sensor, rows: [(Milliseconds, Value)]) -> Value {
  var memory = Memory(), found = Value.blank
  for (time, value) in rows {
    found = memory.merge(row_of(time, [(sensor, value)])).value(sensor)
  }

  found
}

test "a value is carried for 3 seconds, or 30 for the coolant" {
  sensor = each(Sensor.rpm, :load, :coolant, :fuel_status, :ltft1, :ltft2)
  limit = if sensor is :coolant { 30_000 } else { 3000 }
  expect last_value(sensor, [(5, :known(1)), (5 + limit, :blank)]) == :known(1)
  expect last_value(sensor, [(5, :known(1)), (6 + limit, :blank)]) == :blank

  // Being carried doesn't make it any younger.
  expect last_value(sensor, [(5, :known(1)), (5 + limit, :blank), (6 + limit, :blank)]) == :blank
}

test "a short-term trim isn't carried, even to a row of the same time" {
  expect last_value(each(Sensor.stft1, :stft2), [(5, :known(1)), (5, :blank)]) == :blank
}

test last_value {
  :rpm, [(1, :known(1)), (1, :known(2)), (1, :blank)]     => :known(2)
  :rpm, [(1, :known(1)), (2, :known(2))]                  => :known(2)
  :coolant, [(1, :known(90)), (2, :invalid)]              => :invalid
  :coolant, [(1, :known(90)), (2, :invalid), (3, :blank)] => :blank
  :rpm, [(1, :known(1)), (3, :blank), (2, :blank)]        => :blank
  :rpm, [(3, :known(1)), (2, :blank), (4, :blank)]        => :blank
  :rpm, [(3, :known(1)), (2, :known(2)), (4, :blank)]     => :known(2)
}

test "a merged row is a reading if it has the engine's state and one bank's trims" {
  given: List<(Sensor, Value)> = [
    (:rpm, :known(812_750)),
    (:load, :known(21_900)),
    (:coolant, :known(90)),
    (:stft2, :known(-1500)),
    (:ltft2, :known(-5)),
  ]

  expect row_of(0, given + [(:stft1, :known(1000))]).reading() == Reading {
    rpm: 812,
    load_percent: 21,
    coolant_celsius: 90,
    is_open_loop: none,
    trims: [none, -151],
  }

  lacking = (each(given).0, each(Value.blank, :invalid))
  expect row_of(0, given + [lacking]).reading() fails BadRow.incomplete
}
