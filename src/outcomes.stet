// What logging one more condition could show. Signs only ask which side of a limit a figure is on,
// so a few outcomes can stand for all the rest.
import ./diagnosis { notable_difference }
import ./engine { Bank, Condition }
import ./summary { Measurement, Summary, Tenths, abnormal_average, erratic_spread, min_readings }

const lowest_average: Tenths = -2000

// The averages at which a trim becomes like this one, and then leaner.
fn edges_around(other: Measurement?) -> List<Int> {
  found = other else return []
  [found.average - notable_difference + 1, found.average + notable_difference]
}

// Where each range of averages starts, within which no sign changes its answer.
fn edges(trims: Summary, condition: Condition, bank: Bank) -> List<Int> {
  var found: List<Int> = [lowest_average, 1 - abnormal_average, abnormal_average]
  found.append(edges_around(trims.measurement(condition, bank.other())))
  found + Condition.all.flat_map(other => edges_around(trims.measurement(other, bank)))
}

fn with_cell(
  trims: Summary,
  condition: Condition,
  bank: Bank,
  average: Tenths,
  spread: Tenths,
) -> Summary {
  var later = trims
  later.cells[Int(condition)][Int(bank)] =
    :measured(Measurement { readings: min_readings, average, spread })
  later
}

fn lacks(trims: Summary, condition: Condition, bank: Bank) -> Bool {
  (bank is :one or trims.has_two_banks) and trims.measurement(condition, bank) is none
}

fn on_bank(trims: Summary, condition: Condition, bank: Bank) -> List<Summary> {
  if not lacks(trims, condition, bank) { return [trims] }

  var found = List<Summary>()
  for edge in edges(trims, condition, bank) {
    average = Tenths.of(edge) else continue
    found.push(with_cell(trims, condition, bank, average, erratic_spread - 1))
    found.push(with_cell(trims, condition, bank, average, erratic_spread))
  }

  found
}

// The trims as they might be once the condition is measured on every bank. One bank's average adds
// to the other's edges, so each gets a turn to go first.
pub fn of_logging(trims: Summary, condition: Condition) -> List<Summary> {
  trims.banks().flat_map(first => {
    on_bank(trims, condition, first).flat_map(half => on_bank(half, condition, first.other()))
  })
}
