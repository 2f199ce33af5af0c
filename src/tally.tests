import random

fn totals_of(readings: [Reading]) -> Totals {
  var tally = Tally()
  for reading in readings { tally.add(reading) }
  tally.finish()
}

// The plain version, a reading at a time. It shares no code or limits with the fast one.
fn plain_totals(readings: [Reading]) -> Totals {
  var totals = Totals { readings: readings.size }
  for reading in readings {
    if reading.coolant_celsius < 70 {
      totals.unusable[Int(Unusable.cold)] += 1
    } else if reading.rpm < 400 {
      totals.unusable[Int(Unusable.stopped)] += 1
    } else if reading.is_open_loop is some(true) {
      totals.unusable[Int(Unusable.open_loop)] += 1
    } else {
      for bank in 0..2 {
        trim = reading.trims[bank] else continue
        edit cell = totals.sums[Int(plain_condition(reading.rpm, reading.load_percent))][bank]
        cell.count += 1
        cell.sum += trim
        cell.squares += Int(trim) * trim
      }
    }
  }

  totals
}

table plain_condition(rpm: u16, load_percent: u8) -> Condition {
  0..=1199    | 0..=59 => :idle
  0..=1199    | _      => :creep
  1200..=2399 | 0..=59 => :cruise
  1200..=2399 | _      => :climb
  _           | 0..=59 => :revving
  _           | _      => :sprint
}

// Most values are at a limit, or one below it.
fn readings_near_limits(seed: u64, size: Size) -> List<Reading> {
  var rng = random.new(seed), readings = List<Reading>()
  for _ in 0..size {
    var trims: [Trim?; 2] = [none, none]
    for edit trim in trims {
      if rng.below(5) > 0 { trim = Trim(rng.below(40_001) - 20_000) }
    }

    readings.push(Reading {
      rpm: u16([400, 1200, 2400, 65_535][rng.below(4)] - rng.below(2)),
      load_percent: u8([1, 60, 255][rng.below(3)] - rng.below(2)),
      coolant_celsius: i16([-39, 70, 90, 90][rng.below(4)] - rng.below(2)),
      is_open_loop: rng.below(6) == 0,
      trims,
    })
  }

  readings
}

test "any readings match the plain version" (readings: List<Reading>) {
  expect totals_of(readings) == plain_totals(readings)
}

test "logs that end around a batch's edge match the plain version" {
  size = each(0, 1, 63, 64, 65, 100, 128, 4095, 4096, 4097, 8192, 12_305)
  readings = readings_near_limits(u64(size), size)
  expect totals_of(readings) == plain_totals(readings)
}

test "taking out the cold readings changes no sum" (seed: u64) {
  readings = readings_near_limits(seed, 100)
  warm = readings.filter(reading => reading.coolant_celsius >= 70)
  expect totals_of(readings).sums == totals_of(warm).sums
}

// Of the readings that haven't been added up yet.
pub fn waiting_temperatures(counted: Tally) -> [i16] {
  counted.batch.coolant_celsius[..counted.rows]
}
