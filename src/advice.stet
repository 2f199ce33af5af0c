// Chooses what to do next: a drive or a check that would separate the leading explanations.
import ./diagnosis { Suspect, observe }
import ./engine { Bank, Condition }
import ./faults { Relation, Sign }
import ./summary { Summary }

const easiest_first: [Condition; 6] = [:idle, :revving, :cruise, :climb, :creep, :sprint]

// The first three suspects, and any others that tie for first place.
pub fn leading(suspects: [Suspect]) -> [Suspect] {
  tied = suspects.count(suspect => suspect.score() == suspects[0].score())
  suspects.first_items(max(tied, 3))
}

table mirrored(relation: Relation) -> Relation {
  :richer => :leaner
  :like   => :like
  :leaner => :richer
}

fn contradict(a: Sign, b: Sign) -> Bool {
  // Whatever is logged, it tries both signs or neither, and they don't both fit.
  claim every trims: Summary {
    every bank: Bank {
      if result { fit_at_most_one(trims, bank, a, b) }
    }
  }

  is_same_condition = a.condition == b.condition
  match (a.expected, b.expected) {
    (:mixture(x), :mixture(y)) => is_same_condition and x != y
    (:erratic, :steady) | (:steady, :erratic) => is_same_condition
    (:compared(x, x_other), :compared(y, y_other)) => {
      if is_same_condition { return x_other == y_other and x != y }
      x_other == :condition(b.condition) and y_other == :condition(a.condition) and x != mirrored(y)
    }
    else => false
  }
}

spec fn fit_at_most_one(trims: Summary, bank: Bank, a: Sign, b: Sign) -> Bool {
  match (observe(trims, a, bank), observe(trims, b, bank)) {
    (some(x), some(y)) => not (x.fits and y.fits)
    (none, none) => true
    else => false
  }
}

// Whether logging this one condition is all that it would take to try the sign on this bank.
fn waits_for(trims: Summary, sign: Sign, bank: Bank, condition: Condition) -> Bool {
  other = if sign.expected is :compared(_, :condition(named)) { named } else { sign.condition }
  observe(trims, sign, bank) is none
    and (sign.condition == condition or other == condition)
    and [sign.condition, other].all(needed => {
      needed == condition or trims.measurement(needed, bank) is not none
    })
}

// Two predictions about a drive, of which at most one can come true.
pub data Dispute { leader_expects: Sign, rival: Text, rival_expects: Sign }

// Returns the weightiest dispute, if the drive could bring the rival level with the leader.
fn dispute(trims: Summary, leader: Suspect, rival: Suspect, condition: Condition) -> Dispute? {
  claim if result is some(found) { contradict(found.leader_expects, found.rival_expects) }

  shared_banks = leader.banks.filter(bank => rival.banks.has(bank))
  var disputes = List<Dispute>()
  for ours in leader.findings {
    invariant every found in disputes { contradict(found.leader_expects, found.rival_expects) }

    if not shared_banks.any(bank => waits_for(trims, ours.sign, bank, condition)) { continue }
    theirs = rival.findings.first_where(other => contradict(ours.sign, other.sign)) else continue
    disputes.push(Dispute {
      leader_expects: ours.sign,
      rival: rival.name,
      rival_expects: theirs.sign,
    })
  }

  if disputes.sum(found => found.stakes()) < leader.score() - rival.score() { return none }
  disputes.max_by(found => found.stakes())
}

// How much the rival gains on the leader if it turns out to be right.
fn Dispute.stakes(self) -> Int {
  diagnosis.miss_factor * @leader_expects.weight + @rival_expects.weight
}

pub data Drive { condition: Condition, disputes: List<Dispute> }

// The drive that separates the leader from the most rivals, and the easiest of those that tie.
// Returns none if no drive could change the lead, which leaves it to a check.
pub fn separating_drive(trims: Summary, leader: Suspect, rivals: [Suspect]) -> Drive? {
  claim if result is some(drive) { is_worth_driving(drive, trims) }

  var best: Drive? = none
  for condition in easiest_first {
    if trims.covers(condition) { continue }
    disputes = rivals.filter_map(rival => dispute(trims, leader, rival, condition))
    if disputes.size > (best?.disputes.size else 0) { best = Drive { condition, disputes } }
  }

  best
}

spec fn is_worth_driving(drive: Drive, trims: Summary) -> Bool {
  not trims.covers(drive.condition)
    and drive.disputes.size > 0
    and every found in drive.disputes { contradict(found.leader_expects, found.rival_expects) }
}

// The suspects to check in turn. One check covers a fault on either bank.
pub fn to_check(suspects: [Suspect]) -> List<Suspect> {
  var chosen = List<Suspect>()
  for suspect in suspects {
    if not chosen.any(earlier => earlier.name == suspect.name) { chosen.push(suspect) }
  }

  chosen
}

pub fn still_to_log(trims: Summary) -> List<Condition> {
  easiest_first.filter(condition => not trims.covers(condition))
}
