// Why the outcomes that are tried stand for all: any other can be lowered a tenth at a time, with
// no sign changing its answer, until it's one of them.
part of outcomes

spec fn is_beside(average: Int, cell: Cell) -> Bool {
  cell is :measured(other) and average - other.average is -49 | 50
}

spec fn is_edge(trims: Summary, condition: Condition, bank: Bank, average: Int) -> Bool {
  average is -2000 | -99 | 100
    or is_beside(average, trims.cell(condition, bank.other()))
    or any other: Condition { is_beside(average, trims.cell(other, bank)) }
}

spec fn replaced(trims: Summary, condition: Condition, bank: Bank, cell: Cell) -> Summary {
  var later = trims
  later.cells[Int(condition)][Int(bank)] = cell
  later
}

// `later` is the same, but that it no longer lacks this bank.
spec fn fills(later: Summary, trims: Summary, condition: Condition, bank: Bank) -> Bool {
  later.has_two_banks == trims.has_two_banks and every each: Condition {
    every side: Bank {
      if each == condition and side == bank and lacks(trims, condition, bank) {
        later.cell(each, side) is :measured(_)
      } else {
        later.cell(each, side) == trims.cell(each, side)
      }
    }
  }
}

proof fn filling_replaces_one_cell(
  later: Summary,
  trims: Summary,
  condition: Condition,
  bank: Bank,
) {
  require fills(later, trims, condition, bank)

  spec filled = replaced(trims, condition, bank, later.cell(condition, bank))
  claim identical(later, filled)
}

spec fn is_at_edge(later: Summary, trims: Summary, condition: Condition, bank: Bank) -> Bool {
  fills(later, trims, condition, bank)
    and if lacks(trims, condition, bank) and later.cell(condition, bank) is :measured(found) {
      found.readings == 20
        and found.spread is 59 | 60
        and is_edge(trims, condition, bank, found.average)
    }
}

spec fn is_reached(later: Summary, trims: Summary, condition: Condition, first: Bank) -> Bool {
  half = replaced(trims, condition, first, later.cell(condition, first))
  is_at_edge(half, trims, condition, first) and is_at_edge(later, half, condition, first.other())
}

// Whether the bank is one that was lacking, and its average is above an edge.
spec fn can_fall(later: Summary, trims: Summary, condition: Condition, bank: Bank) -> Bool {
  lacks(trims, condition, bank)
    and not is_edge(trims, condition, bank, average_of(later, condition, bank))
}

spec fn can_fall_alone(later: Summary, trims: Summary, condition: Condition, bank: Bank) -> Bool {
  half = replaced(trims, condition, bank.other(), later.cell(condition, bank.other()))
  can_fall(later, half, condition, bank)
}

spec fn average_of(trims: Summary, condition: Condition, bank: Bank) -> Int {
  if trims.cell(condition, bank) is :measured(found) { found.average } else { 0 }
}

spec fn falls(later: Summary, trims: Summary, condition: Condition, bank: Bank) -> Bool {
  (can_fall(later, trims, condition, :one) and can_fall(later, trims, condition, :two))
    or can_fall_alone(later, trims, condition, bank)
}

spec fn lowered_cell(later: Summary, trims: Summary, condition: Condition, bank: Bank) -> Cell {
  cell = later.cell(condition, bank)
  if not lacks(trims, condition, bank) { return cell }
  :measured(found) = cell else return cell
  :measured(Measurement {
    readings: 20,
    average: found.average - Int(falls(later, trims, condition, bank)),
    spread: if found.spread < 60 { 59 } else { 60 },
  })
}

spec fn lowered(later: Summary, trims: Summary, condition: Condition) -> Summary {
  half = replaced(later, condition, :one, lowered_cell(later, trims, condition, :one))
  replaced(half, condition, :two, lowered_cell(later, trims, condition, :two))
}

spec fn height(trims: Summary, condition: Condition) -> Int {
  4000 + average_of(trims, condition, :one) + average_of(trims, condition, :two)
}

proof fn lowering_changes_no_sign(later: Summary, trims: Summary, condition: Condition) {
  require is_outcome(later, trims, condition)

  spec next = lowered(later, trims, condition)
  claim look_alike(next, later)

  prove every each: Condition {
    every bank: Bank {
      next.cell(each, bank)
        == if each == condition {
          lowered_cell(later, trims, condition, bank)
        } else {
          later.cell(each, bank)
        }
    }
  }

  prove every bank: Bank {
    if falls(later, trims, condition, bank) { can_fall(later, trims, condition, bank) }
  }
}

proof fn lowering_ends_at_edges(later: Summary, trims: Summary, condition: Condition) {
  require is_outcome(later, trims, condition)

  spec next = lowered(later, trims, condition)
  claim is_outcome(next, trims, condition)
  claim height(next, condition) < height(later, condition)
    or is_reached(next, trims, condition, :one)
    or is_reached(next, trims, condition, :two)

  if height(next, condition) >= height(later, condition) {
    prove every bank: Bank { not falls(later, trims, condition, bank) }
    prove every bank: Bank {
      average_of(next, condition, bank) == average_of(later, condition, bank)
    }

    first: Bank = if can_fall(later, trims, condition, :one) { :two } else { :one }
    prove is_reached(next, trims, condition, first)
  }
}

spec fn stand_in(later: Summary, trims: Summary, condition: Condition) -> Summary {
  require is_outcome(later, trims, condition)
  decreases height(later, condition)
  claim look_alike(result, later)
  claim is_reached(result, trims, condition, :one) or is_reached(result, trims, condition, :two)

  proof lowering_changes_no_sign(later, trims, condition)
  proof lowering_ends_at_edges(later, trims, condition)

  next = lowered(later, trims, condition)
  if height(next, condition) < height(later, condition) {
    stand_in(next, trims, condition)
  } else {
    next
  }
}
