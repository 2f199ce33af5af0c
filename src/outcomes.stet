// What logging one more condition could show. Signs only ask which side of a limit a figure is on,
// so a few outcomes can stand for all the rest.
part proofs/outcomes

import ./diagnosis { look_alike, notable_difference }
import ./engine { Bank, Condition }
import ./summary {
  Cell, Measurement, Summary, Tenths, abnormal_average, erratic_spread, min_readings,
}

const lowest_average: Tenths = -2000

// `later` has some measurement on each bank that the condition lacked, and is otherwise the same.
pub spec fn is_outcome(later: Summary, trims: Summary, condition: Condition) -> Bool {
  later.has_two_banks == trims.has_two_banks and every each: Condition {
    every bank: Bank {
      if each == condition
          and (bank is :one or trims.has_two_banks)
          and trims.cell(each, bank) is not :measured(_) {
        later.cell(each, bank) is :measured(_)
      } else {
        later.cell(each, bank) == trims.cell(each, bank)
      }
    }
  }
}

// The averages at which a trim becomes like this one, and then leaner.
fn edges_around(other: Measurement?) -> List<Int> {
  found = other else return []
  [found.average - notable_difference + 1, found.average + notable_difference]
}

// Where each range of averages starts, within which no sign changes its answer.
fn edges(trims: Summary, condition: Condition, bank: Bank) -> List<Tenths> {
  claim every average: Tenths {
    if is_edge(trims, condition, bank, average) { result.has(average) }
  }

  var found: List<Int> = [lowest_average, 1 - abnormal_average, abnormal_average]
  found.append(edges_around(trims.measurement(condition, bank.other())))
  found.append(Condition.all.flat_map(other => edges_around(trims.measurement(other, bank))))
  prove every average: Int {
    if is_edge(trims, condition, bank, average) { found.has(average) }
  }

  found.filter_map(edge => Tenths.of(edge))
}

fn with_cell(
  trims: Summary,
  condition: Condition,
  bank: Bank,
  average: Tenths,
  spread: Tenths,
) -> Summary {
  var later = trims
  later.cells[Int(condition)][Int(bank)] =
    :measured(Measurement { readings: min_readings, average, spread })
  later
}

fn lacks(trims: Summary, condition: Condition, bank: Bank) -> Bool {
  (bank is :one or trims.has_two_banks) and trims.measurement(condition, bank) is none
}

fn on_bank(trims: Summary, condition: Condition, bank: Bank) -> List<Summary> {
  claim every later: Summary {
    if is_at_edge(later, trims, condition, bank) { result.has(later) }
  } by {
    filling_replaces_one_cell(later, trims, condition, bank)
  }

  claim every later in result { fills(later, trims, condition, bank) }

  if not lacks(trims, condition, bank) { return [trims] }

  averages = edges(trims, condition, bank)
  steady = averages.map(average => with_cell(trims, condition, bank, average, erratic_spread - 1))
  steady + averages.map(average => with_cell(trims, condition, bank, average, erratic_spread))
}

fn in_turn(trims: Summary, condition: Condition, first: Bank) -> List<Summary> {
  claim every later: Summary {
    if is_reached(later, trims, condition, first) { result.has(later) }
  } by {
    spec halfway = replaced(trims, condition, first, later.cell(condition, first))
    prove on_bank(trims, condition, first).has(halfway)
    prove on_bank(halfway, condition, first.other()).has(later)
  }

  claim every later in result { is_outcome(later, trims, condition) }

  on_bank(trims, condition, first).flat_map(half => on_bank(half, condition, first.other()))
}

// The trims as they might be once the condition is measured on every bank. One bank's average adds
// to the other's edges, so each gets a turn to go first.
pub fn of_logging(trims: Summary, condition: Condition) -> List<Summary> {
  claim every tried in result { is_outcome(tried, trims, condition) }
  claim every later: Summary {
    if is_outcome(later, trims, condition) {
      any tried in result { look_alike(tried, later) }
    }
  } by {
    spec tried = stand_in(later, trims, condition)
    prove result.has(tried)
  }

  in_turn(trims, condition, :one) + in_turn(trims, condition, :two)
}
