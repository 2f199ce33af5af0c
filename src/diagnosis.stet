// Matches the measured trims against the table of faults, and ranks the faults that fit.
import ./engine { Bank, Condition }
import ./faults { Fault, Relation, Sign }
import ./summary { Measurement, Summary, Tenths }

const notable_difference: Tenths = 50

// A miss costs more than a fit earns, since many faults share a sign that fits.
pub const miss_factor = 2

// A sign, tried on one bank. `other` is what it was compared with, if it's a comparison.
pub data Observation { bank: Bank, measured: Measurement, other: Measurement? = none, fits: Bool }

fn relation(measured: Measurement, other: Measurement) -> Relation {
  difference = measured.average - other.average
  if difference >= notable_difference { return :leaner }
  if difference <= -notable_difference { :richer } else { :like }
}

// Returns none unless everything that the sign mentions was measured.
pub fn observe(trims: Summary, sign: Sign, bank: Bank) -> Observation? {
  claim (result is not none) == can_be_tried(trims, sign, bank)
  claim if result is some(seen) {
    seen.bank == bank and trims.cell(sign.condition, bank) == :measured(seen.measured)
  }

  measured = try trims.measurement(sign.condition, bank)
  match sign.expected {
    :mixture(mixture) => Observation { bank, measured, fits: measured.mixture() == mixture }
    :erratic => Observation { bank, measured, fits: measured.is_erratic() }
    :steady => Observation { bank, measured, fits: not measured.is_erratic() }
    :compared(expected, reference) => {
      other = match reference {
        :condition(condition) => try trims.measurement(condition, bank)
        :other_bank => try trims.measurement(sign.condition, if bank is :one { :two } else { :one })
      }

      Observation { bank, measured, other, fits: relation(measured, other) == expected }
    }
  }
}

spec fn can_be_tried(trims: Summary, sign: Sign, bank: Bank) -> Bool {
  trims.cell(sign.condition, bank) is :measured(_) and match sign.expected {
    :compared(_, :condition(other)) => trims.cell(other, bank) is :measured(_)
    :compared(_, :other_bank) => trims.cell(sign.condition, :one) is :measured(_)
      and trims.cell(sign.condition, :two) is :measured(_)
    else => true
  }
}

// A sign, tried on each bank that the fault would affect and that was measured.
pub data Finding { sign: Sign, observations: List<Observation> }

fn try_sign(trims: Summary, sign: Sign, banks: [Bank]) -> Finding {
  claim every seen in result.observations { observe(trims, sign, seen.bank) == seen }

  // What wasn't recorded counts neither for a fault nor against it.
  claim if every bank in banks { not can_be_tried(trims, sign, bank) } { result.points() == 0 }

  Finding { sign, observations: banks.filter_map(bank => observe(trims, sign, bank)) }
}

// A sign scores nothing if it wasn't tried, or if the banks disagree.
pub fn Finding.points(self) -> Int {
  has_fit = @observations.any(seen => seen.fits)
  has_miss = @observations.any(seen => not seen.fits)
  if has_fit == has_miss { 0 } else if has_fit { @sign.weight } else { -miss_factor * @sign.weight }
}

fn Finding.shows_symptom(self) -> Bool {
  @sign.is_symptom() and @observations.any(seen => seen.fits)
}

// A fault on certain banks. One that affects a single bank is a separate suspect on each.
pub data Suspect { name: Text, check: Text, banks: List<Bank>, findings: List<Finding> }

pub fn Suspect.score(self) -> Int { @findings.sum(finding => finding.points()) }

// Among its findings is a measurement of this very log, which fits it and is abnormal.
pub spec fn cites_evidence(suspect: Suspect, trims: Summary) -> Bool {
  any finding in suspect.findings {
    any seen in finding.observations {
      seen.fits
        and seen.measured.is_abnormal()
        and trims.cell(finding.sign.condition, seen.bank) == :measured(seen.measured)
    }
  }
}

// Returns none if the fault shows no symptom, or has as much against it as for it.
fn examine(trims: Summary, fault: Fault, take banks: List<Bank>) -> Suspect? {
  claim if result is some(found) { cites_evidence(found, trims) }

  signs = fault.signs.filter(sign => {
    trims.has_two_banks or sign.expected is not :compared(_, :other_bank)
  })

  findings = signs.map(sign => try_sign(trims, sign, banks))
  if not findings.any(finding => finding.shows_symptom()) { return none }

  suspect = Suspect { name: fault.name, check: fault.check, banks, findings }
  if suspect.score() > 0 { suspect } else { none }
}

// The likeliest comes first, and ties keep the table's order.
pub fn rank(trims: Summary, known: [Fault]) -> List<Suspect> {
  claim every suspect in result { cites_evidence(suspect, trims) }

  var suspects = List<Suspect>()
  for fault in known {
    placements: List<List<Bank>> = match fault.reach {
      :every_bank => [trims.banks()]
      :one_bank => trims.banks().map(bank => List.filled(1, bank))
    }

    for banks in placements {
      if examine(trims, fault, banks) is some(suspect) { suspects.push(suspect) }
    }
  }

  suspects.sort_by(suspect => -suspect.score())
  suspects
}
