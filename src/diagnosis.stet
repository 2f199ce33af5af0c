// Matches the measured trims against the table of faults, and ranks the faults that fit.
import ./engine { Bank, Condition }
import ./faults { Fault, Reach, Relation, Sign }
import ./summary { Cell, Measurement, Mixture, Summary, Tenths }

pub const notable_difference: Tenths = 50

// A miss costs more than a fit earns, since many faults share a sign that fits.
pub const miss_factor = 2

// A sign, tried on one bank. `other` is what it was compared with, if it's a comparison.
pub data Observation { bank: Bank, measured: Measurement, other: Measurement? = none, fits: Bool }

fn relation(measured: Measurement, other: Measurement) -> Relation {
  difference = measured.average - other.average
  if difference >= notable_difference { return :leaner }
  if difference <= -notable_difference { :richer } else { :like }
}

// Returns none unless everything that the sign mentions was measured.
pub fn observe(trims: Summary, sign: Sign, bank: Bank) -> Observation? {
  claim (result is not none) == can_be_tried(trims, sign, bank)
  claim if result is some(seen) {
    seen.bank == bank and trims.cell(sign.condition, bank) == :measured(seen.measured)
  }

  claim if result is some(seen) {
    seen.fits == fits(trims, sign, bank) and seen.other == compared_with(trims, sign, bank)
  }

  measured = try trims.measurement(sign.condition, bank)
  match sign.expected {
    :mixture(mixture) => Observation { bank, measured, fits: measured.mixture() == mixture }
    :erratic => Observation { bank, measured, fits: measured.is_erratic() }
    :steady => Observation { bank, measured, fits: not measured.is_erratic() }
    :compared(expected, reference) => {
      other = match reference {
        :condition(condition) => try trims.measurement(condition, bank)
        :other_bank => try trims.measurement(sign.condition, bank.other())
      }

      Observation { bank, measured, other, fits: relation(measured, other) == expected }
    }
  }
}

pub spec fn can_be_tried(trims: Summary, sign: Sign, bank: Bank) -> Bool {
  trims.cell(sign.condition, bank) is :measured(_) and match sign.expected {
    :compared(_, :condition(other)) => trims.cell(other, bank) is :measured(_)
    :compared(_, :other_bank) => trims.cell(sign.condition, :one) is :measured(_)
      and trims.cell(sign.condition, :two) is :measured(_)
    else => true
  }
}

spec fn compared_with(trims: Summary, sign: Sign, bank: Bank) -> Measurement? {
  match (sign.expected, bank) {
    (:compared(_, :condition(other)), _) => trims.measurement(other, bank)
    (:compared(_, :other_bank), :one) => trims.measurement(sign.condition, :two)
    (:compared(_, :other_bank), :two) => trims.measurement(sign.condition, :one)
    else => none
  }
}

// What each sign means, in tenths of a percent.
spec fn fits(trims: Summary, sign: Sign, bank: Bank) -> Bool {
  :measured(found) = trims.cell(sign.condition, bank) else return false
  match sign.expected {
    :mixture(:lean) => found.average >= 100
    :mixture(:normal) => -100 < found.average < 100
    :mixture(:rich) => found.average <= -100
    :erratic => found.spread >= 60
    :steady => found.spread < 60
    :compared(expected, _) => compared_with(trims, sign, bank) is some(other) and match expected {
      :leaner => found.average - other.average >= 50
      :like => -50 < found.average - other.average < 50
      :richer => found.average - other.average <= -50
    }
  }
}

spec fn sign_points(trims: Summary, sign: Sign, banks: [Bank]) -> Int {
  has_fit = any bank in banks { fits(trims, sign, bank) }
  has_miss = any bank in banks {
    can_be_tried(trims, sign, bank) and not fits(trims, sign, bank)
  }

  is_enough = sign.expected is not (:mixture(:normal) | :steady)
    or every bank in banks { fits(trims, sign, bank) }

  if has_miss and not has_fit { return -2 * sign.weight }
  if has_fit and not has_miss and is_enough { sign.weight } else { 0 }
}

spec fn signs_to_try(trims: Summary, fault: Fault) -> [Sign] {
  fault.signs.filter(sign => trims.has_two_banks or sign.expected is not :compared(_, :other_bank))
}

spec fn fault_score(trims: Summary, fault: Fault, banks: [Bank]) -> Int {
  signs_to_try(trims, fault).sum(sign => sign_points(trims, sign, banks))
}

spec fn is_suspected(trims: Summary, fault: Fault, banks: [Bank]) -> Bool {
  fault_score(trims, fault, banks) > 0 and any sign in fault.signs {
    sign.expected is :mixture(:lean | :rich) | :erratic
      and any bank in banks { fits(trims, sign, bank) }
  }
}

// Whatever a fault says of a condition that wasn't measured, its score is the same.
pub proof fn unmeasured_sign_changes_no_score(
  trims: Summary,
  fault: Fault,
  shorter: Fault,
  at: Size,
  banks: [Bank],
) {
  require at < fault.signs.size, identical(shorter.signs, fault.signs.without(at))
  require every bank in banks { not can_be_tried(trims, fault.signs[at], bank) }
  claim fault_score(trims, fault, banks) == fault_score(trims, shorter, banks)

  prove sign_points(trims, fault.signs[at], banks) == 0
}

// A sign, tried on each bank that the fault would affect and that was measured.
pub data Finding { sign: Sign, observations: List<Observation>, lacks_a_bank: Bool }

// It has what the log shows on these banks, and nothing else.
spec fn Finding.is_from(self, trims: Summary, banks: [Bank]) -> Bool {
  @observations == banks.filter_map(bank => observe(trims, @sign, bank))
}

fn try_sign(trims: Summary, sign: Sign, banks: [Bank]) -> Finding {
  claim result.is_from(trims, banks)
  claim every seen in result.observations { observe(trims, sign, seen.bank) == seen }
  claim result.sign == sign and result.points() == sign_points(trims, sign, banks)
  claim if result.shows_symptom() { is_worth_citing(result) }
  claim result.shows_symptom()
    == (sign.is_symptom() and any bank in banks { fits(trims, sign, bank) })

  // What wasn't recorded counts neither for a fault nor against it.
  claim if every bank in banks { not can_be_tried(trims, sign, bank) } { result.points() == 0 }

  // A condition only earns points for being normal or steady if it's known to be on every bank.
  claim if sign.expected is :mixture(:normal) | :steady and result.points() > 0 {
    every bank in banks { fits(trims, sign, bank) }
  }

  Finding {
    sign,
    observations: banks.filter_map(bank => observe(trims, sign, bank)),
    lacks_a_bank: banks.any(bank => observe(trims, sign, bank) is none),
  }
}

// A sign scores nothing if it wasn't tried, if the banks disagree, or if it would call a condition
// healthy without having seen one of them.
pub fn Finding.points(self) -> Int {
  has_fit = @observations.any(seen => seen.fits)
  has_miss = @observations.any(seen => not seen.fits)
  if has_fit == has_miss { return 0 }
  if has_miss { return -miss_factor * @sign.weight }
  if @lacks_a_bank and @sign.is_of_health() { 0 } else { @sign.weight }
}

fn Finding.shows_symptom(self) -> Bool {
  @sign.is_symptom() and @observations.any(seen => seen.fits)
}

// A sign's figures are the spreads if it's about those, and otherwise the averages.
fn Finding.has_abnormal_figure(self) -> Bool {
  @observations.any(seen => {
    if @sign.expected is :erratic | :steady { return seen.measured.is_erratic() }
    seen.measured.mixture() is not :normal
      or (seen.other is some(other) and other.mixture() is not :normal)
  })
}

// A fault on certain banks. One that affects a single bank is a separate suspect on each.
pub data Suspect { name: Text, check: Text, banks: List<Bank>, findings: List<Finding> }

pub fn Suspect.score(self) -> Int { @findings.sum(finding => finding.points()) }

// The one finding to cite: the first of those that earn the most. But a fault is never blamed on
// normal figures alone, so its best symptom stands in for one that has no others.
pub fn Suspect.main_finding(self) -> Finding {
  proved require @score() > 0 and @has_real_symptoms()
  claim @findings.has(result) and is_worth_citing(result)

  // A sign that earns more is passed over only if the one that earns most has nothing abnormal.
  claim any best in @findings {
    (best == result or not best.has_abnormal_figure())
      and every finding in @findings { finding.points() <= best.points() }
  }

  heaviest = @findings.max_by(finding => finding.points()) else panic("a suspect has a sign")
  if heaviest.has_abnormal_figure() { return heaviest }

  symptoms = @findings.filter(finding => finding.shows_symptom())
  symptoms.max_by(finding => (finding.points(), finding.sign.weight))
    else panic("a suspect shows a symptom")
}

pub spec fn Suspect.has_real_symptoms(self) -> Bool {
  every finding in @findings {
    if finding.shows_symptom() { is_worth_citing(finding) }
  }
}

// It fits on some bank, and one of the figures that are printed for it is abnormal.
pub spec fn is_worth_citing(finding: Finding) -> Bool {
  (any seen in finding.observations { seen.fits }) and any seen in finding.observations {
    match finding.sign.expected {
      :erratic | :steady => seen.measured.spread >= 60
      :mixture(_) | :compared(_, _) => seen.measured.average.abs() >= 100
        or (seen.other is some(other) and other.average.abs() >= 100)
    }
  }
}

// What it would score if the logs showed these trims.
pub fn Suspect.score_with(self, trims: Summary) -> Int {
  claim result == score_of(self, trims)

  @findings.sum(finding => try_sign(trims, finding.sign, @banks).points())
}

pub spec fn score_of(suspect: Suspect, trims: Summary) -> Int {
  suspect.findings.sum(finding => sign_points(trims, finding.sign, suspect.banks))
}

// Each figure is on the same side of every limit in both, so no sign can tell them apart.
pub spec fn look_alike(a: Summary, b: Summary) -> Bool {
  every condition: Condition {
    every bank: Bank {
      judged(a.cell(condition, bank)) == judged(b.cell(condition, bank))
        and compared(a.cell(condition, bank), a.cell(condition, bank.other()))
          == compared(b.cell(condition, bank), b.cell(condition, bank.other()))
        and every other: Condition {
          compared(a.cell(condition, bank), a.cell(other, bank))
            == compared(b.cell(condition, bank), b.cell(other, bank))
        }
    }
  }
}

spec fn judged(cell: Cell) -> (Mixture, Bool)? {
  if cell is :measured(found) { (found.mixture(), found.is_erratic()) } else { none }
}

spec fn compared(cell: Cell, other: Cell) -> Relation? {
  if (cell, other) is (:measured(a), :measured(b)) { relation(a, b) } else { none }
}

pub proof fn alike_trims_score_the_same() {
  claim every a: Summary {
    every b: Summary {
      every suspect: Suspect {
        if look_alike(a, b) { score_of(suspect, a) == score_of(suspect, b) }
      }
    }
  } by {
    prove every sign: Sign {
      every bank: Bank {
        can_be_tried(a, sign, bank) == can_be_tried(b, sign, bank)
          and fits(a, sign, bank) == fits(b, sign, bank)
      }
    }

    prove every sign: Sign {
      sign_points(a, sign, suspect.banks) == sign_points(b, sign, suspect.banks)
    }
  }
}

// A measurement of this very log, which is abnormal in just the way that the sign says.
pub spec fn is_evidence(seen: Observation, sign: Sign, trims: Summary) -> Bool {
  seen.fits
    and seen.measured.is_abnormal()
    and trims.cell(sign.condition, seen.bank) == :measured(seen.measured)
    and sign.expected is :mixture(:lean | :rich) | :erratic
    and fits(trims, sign, seen.bank)
}

pub spec fn cites_evidence(suspect: Suspect, trims: Summary) -> Bool {
  any finding in suspect.findings {
    any seen in finding.observations { is_evidence(seen, finding.sign, trims) }
  }
}

// On an engine with one bank, it says nothing of a second.
pub spec fn Suspect.suits_engine(self, trims: Summary) -> Bool {
  trims.has_two_banks
    or (@banks == [:one]
      and every finding in @findings { finding.sign.expected is not :compared(_, :other_bank) })
}

spec fn Suspect.stands_for(self, fault: Fault, trims: Summary) -> Bool {
  @suits_engine(trims)
    and @name == fault.name
    and @check == fault.check
    and placements(trims, fault.reach).has(@banks)
    and is_suspected(trims, fault, @banks)
    and @score() == fault_score(trims, fault, @banks)
    and @findings.map(finding => finding.sign) == signs_to_try(trims, fault)
    and every finding in @findings { finding.is_from(trims, @banks) }
}

// Returns none if the fault shows no symptom, or has as much against it as for it.
fn examine(trims: Summary, fault: Fault, take banks: List<Bank>) -> Suspect? {
  proved require placements(trims, fault.reach).has(banks)
  claim if result is some(found) { cites_evidence(found, trims) and found.has_real_symptoms() }
  claim (result is not none) == is_suspected(trims, fault, old banks)
  claim if result is some(found) { found.banks == old banks and found.stands_for(fault, trims) }

  signs = fault.signs.filter(sign => {
    trims.has_two_banks or sign.expected is not :compared(_, :other_bank)
  })

  findings = signs.map(sign => try_sign(trims, sign, banks))
  if not findings.any(finding => finding.shows_symptom()) { return none }

  suspect = Suspect { name: fault.name, check: fault.check, banks, findings }
  if suspect.score() > 0 { suspect } else { none }
}

// The sets of banks that a fault might be on.
fn placements(trims: Summary, reach: Reach) -> List<List<Bank>> {
  claim if not trims.has_two_banks { result == [[:one]] }
  claim if trims.has_two_banks and reach is :every_bank { result == [[:one, :two]] }
  claim if trims.has_two_banks and reach is :one_bank { result == [[:one], [:two]] }

  match reach {
    :every_bank => [trims.banks()]
    :one_bank => trims.banks().map(bank => List.filled(1, bank))
  }
}

spec fn lists(suspects: [Suspect], fault: Fault, trims: Summary) -> Bool {
  every banks in placements(trims, fault.reach) {
    if is_suspected(trims, fault, banks) {
      any suspect in suspects { suspect.banks == banks and suspect.stands_for(fault, trims) }
    }
  }
}

fn suspects_for(trims: Summary, fault: Fault) -> List<Suspect> {
  claim lists(result, fault, trims)
  claim every suspect in result { suspect.has_real_symptoms() }
  claim every suspect in result {
    cites_evidence(suspect, trims) and suspect.score() > 0 and suspect.stands_for(fault, trims)
  }

  placements(trims, fault.reach).filter_map(banks => examine(trims, fault, banks))
}

// The likeliest comes first, and ties keep the table's order.
pub fn rank(trims: Summary, known: [Fault]) -> List<Suspect> {
  claim every suspect in result { cites_evidence(suspect, trims) }
  claim every suspect in result { suspect.has_real_symptoms() }

  // Every fault that fits is listed, and each that's listed has the score that the table gives it.
  claim every fault in known { lists(result, fault, trims) }
  claim every suspect in result {
    suspect.score() > 0 and any fault in known { suspect.stands_for(fault, trims) }
  }

  claim every later in 0..result.size {
    every earlier in 0..later { result[earlier].score() >= result[later].score() }
  }

  var suspects = List<Suspect>()
  for fault in known { suspects.append(suspects_for(trims, fault)) }

  suspects.sort_by(suspect => -suspect.score())
  suspects
}
