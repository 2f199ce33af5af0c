// Made-up cars for the tests. Their trims come from a rough model of air and fuel, and not from
// the table of faults.
import ./diagnosis { Suspect }
import ./engine { Condition }
import ./faults
import ./summary { Measurement, Summary }

// Grams of air a second, for an engine of about two liters.
table airflow(condition: Condition) -> Int {
  :idle    => 3
  :creep   => 9
  :cruise  => 10
  :revving => 14
  :climb   => 30
  :sprint  => 70
}

pub type Trouble =
  | healthy
  | extra_air
  | extra_fuel
  | dirty_sensor
  | starved
  | short
  | flooded
  | shaky

// The trim in tenths of a percent, at an airflow.
fn Trouble.trim(self, air: Int) -> Int {
  match self {
    :healthy | :shaky => 15
    :extra_air => 600 / air
    :extra_fuel => -550 / air
    :dirty_sensor => 300 * air / (air + 15) - 60
    :starved => max(air - 25, 0) * 6
    :short => 160
    :flooded => -150
  }
}

// A car with this trouble on each bank, logged in these conditions.
pub fn car(banks: [Trouble], logged: [Condition]) -> Summary {
  var trims = Summary { has_two_banks: banks.size == 2 }
  for condition in logged {
    for bank, trouble in banks {
      trims.cells[Int(condition)][bank] = :measured(Measurement {
        readings: 100,
        average: trouble.trim(airflow(condition)),
        spread: if trouble is :shaky { 80 } else { 20 },
      })
    }
  }

  trims
}

pub fn suspects_of(trims: Summary) -> List<Suspect> { diagnosis.rank(trims, faults.standard()) }
