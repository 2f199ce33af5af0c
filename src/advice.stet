// Chooses what to do next: a drive or a check that would separate the leading explanations.
import ./diagnosis { Suspect, can_be_tried, observe, score_of }
import ./engine { Bank, Condition }
import ./faults { Relation, Sign }
import ./outcomes { is_outcome }
import ./summary { Cell, Measurement, Summary }

const easiest_first: [Condition; 6] = [:idle, :revving, :cruise, :climb, :creep, :sprint]

// The first three suspects, and any others that tie for first place.
pub fn leading(suspects: [Suspect]) -> [Suspect] {
  claim result.is_prefix_of(suspects) and result.size >= min(suspects.size, 3)
  claim every last in 0..suspects.size {
    if every tie in suspects[..last + 1] { tie.score() == suspects[0].score() } {
      last < result.size
    }
  }

  tied = suspects.count(suspect => suspect.score() == suspects[0].score())
  suspects.first_items(max(tied, 3))
}

table mirrored(relation: Relation) -> Relation {
  :richer => :leaner
  :like   => :like
  :leaner => :richer
}

fn contradict(a: Sign, b: Sign) -> Bool {
  // Whatever is logged, it tries both signs or neither, and they don't both fit.
  claim every trims: Summary {
    every bank: Bank {
      if result { fit_at_most_one(trims, bank, a, b) }
    }
  }

  claim result == are_opposed(a, b)

  is_same_condition = a.condition == b.condition
  match (a.expected, b.expected) {
    (:mixture(x), :mixture(y)) => is_same_condition and x != y
    (:erratic, :steady) | (:steady, :erratic) => is_same_condition
    (:compared(x, x_other), :compared(y, y_other)) => {
      if is_same_condition { return x_other == y_other and x != y }
      x_other == :condition(b.condition) and y_other == :condition(a.condition) and x != mirrored(y)
    }
    else => false
  }
}

// They give different answers to the same question.
spec fn are_opposed(a: Sign, b: Sign) -> Bool {
  if a.condition != b.condition {
    (:compared(x, :condition(p)), :compared(y, :condition(q))) =
      (a.expected, b.expected) else return false
    return p == b.condition
      and q == a.condition
      and (x, y) is not ((:richer, :leaner) | (:like, :like) | (:leaner, :richer))
  }

  a.expected != b.expected and match (a.expected, b.expected) {
    (:mixture(_), :mixture(_)) | (:erratic | :steady, :erratic | :steady) => true
    (:compared(_, x), :compared(_, y)) => x == y
    else => false
  }
}

spec fn fit_at_most_one(trims: Summary, bank: Bank, a: Sign, b: Sign) -> Bool {
  match (observe(trims, a, bank), observe(trims, b, bank)) {
    (some(x), some(y)) => not (x.fits and y.fits)
    (none, none) => true
    else => false
  }
}

// Whether logging this one condition is all that it would take to try the sign on this bank.
fn waits_for(trims: Summary, sign: Sign, bank: Bank, condition: Condition) -> Bool {
  claim result
    == (not can_be_tried(trims, sign, bank)
      and can_be_tried(once_logged(trims, condition), sign, bank))

  other = if sign.expected is :compared(_, :condition(named)) { named } else { sign.condition }
  observe(trims, sign, bank) is none
    and (sign.condition == condition or other == condition)
    and [sign.condition, other].all(needed => {
      needed == condition or trims.measurement(needed, bank) is not none
    })
}

// The trims, with some measurement or other on both banks in this condition.
spec fn once_logged(trims: Summary, condition: Condition) -> Summary {
  cell = Cell.measured(Measurement { readings: 20, average: 0, spread: 10 })
  var later = trims
  later.cells[Int(condition)] = [cell, cell]
  later
}

// Two predictions about a drive, of which at most one can come true.
pub data Dispute { leader_expects: Sign, rival: Text, rival_expects: Sign }

// The drive would try the leader's sign, on a bank that both suspects are on.
spec fn is_tried_by(
  condition: Condition,
  trims: Summary,
  leader: Suspect,
  rival: Suspect,
  sign: Sign,
) -> Bool {
  any bank in leader.banks {
    rival.banks.has(bank) and waits_for(trims, sign, bank, condition)
  }
}

// These are the two suspects' own predictions, which can't both fit, and the drive would try them.
spec fn Dispute.is_between(
  self,
  leader: Suspect,
  rival: Suspect,
  trims: Summary,
  condition: Condition,
) -> Bool {
  @rival == rival.name
    and (any ours in leader.findings { ours.sign == @leader_expects })
    and (any theirs in rival.findings { theirs.sign == @rival_expects })
    and are_opposed(@leader_expects, @rival_expects)
    and is_tried_by(condition, trims, leader, rival, @leader_expects)
}

// What the rival gains if the drive shows that this sign of the leader's is wrong, and its own
// right.
spec fn gain(
  trims: Summary,
  leader: Suspect,
  rival: Suspect,
  condition: Condition,
  sign: Sign,
) -> Int {
  claim result >= 0

  at = rival.findings.find_where(theirs => are_opposed(sign, theirs.sign)) else return 0
  if is_tried_by(condition, trims, leader, rival, sign) {
    2 * sign.weight + rival.findings[at].sign.weight
  } else {
    0
  }
}

spec fn could_draw_level(
  trims: Summary,
  leader: Suspect,
  rival: Suspect,
  condition: Condition,
) -> Bool {
  gains = leader.findings.sum(ours => gain(trims, leader, rival, condition, ours.sign))
  gains > 0 and gains >= leader.score() - rival.score()
}

// Returns the weightiest dispute, if the drive could bring the rival level with the leader.
fn dispute(trims: Summary, leader: Suspect, rival: Suspect, condition: Condition) -> Dispute? {
  claim (result is not none) == could_draw_level(trims, leader, rival, condition)
  claim if result is some(found) { found.is_between(leader, rival, trims, condition) }

  shared_banks = leader.banks.filter(bank => rival.banks.has(bank))
  var disputes = List<Dispute>()
  for done, ours in leader.findings {
    invariant every found in disputes { found.is_between(leader, rival, trims, condition) }
    invariant disputes.is_empty() == (disputes.sum(found => found.stakes()) == 0)
    invariant disputes.sum(found => found.stakes())
      == leader.findings[..done].sum(each => gain(trims, leader, rival, condition, each.sign))

    if not shared_banks.any(bank => waits_for(trims, ours.sign, bank, condition)) { continue }
    theirs = rival.findings.first_where(other => contradict(ours.sign, other.sign)) else continue
    disputes.push(Dispute {
      leader_expects: ours.sign,
      rival: rival.name,
      rival_expects: theirs.sign,
    })
  }

  if disputes.sum(found => found.stakes()) < leader.score() - rival.score() { return none }
  disputes.max_by(found => found.stakes())
}

// `later` still has all that was measured, and has the drive's condition on each of the engine's
// banks.
spec fn adds_drive(later: Summary, trims: Summary, condition: Condition) -> Bool {
  later.cell(condition, :one) is :measured(_)
    and (later.cell(condition, :two) is :measured(_) or not trims.has_two_banks)
    and every each: Condition {
      every bank: Bank {
        trims.cell(each, bank) is not :measured(_) or later.cell(each, bank) is :measured(_)
      }
    }
}

// Once the drive is logged, whatever it shows, one of the two predictions has missed on some bank.
pub proof fn drive_settles_dispute(
  found: Dispute,
  leader: Suspect,
  rival: Suspect,
  trims: Summary,
  condition: Condition,
  later: Summary,
) {
  require found.is_between(leader, rival, trims, condition), leader.suits_engine(trims)
  require adds_drive(later, trims, condition)
  claim any bank in leader.banks {
    rival.banks.has(bank)
      and observe(later, found.leader_expects, bank) is some(ours)
      and observe(later, found.rival_expects, bank) is some(theirs)
      and not (ours.fits and theirs.fits)
  }
}

// How much the rival gains on the leader if it turns out to be right.
fn Dispute.stakes(self) -> Int {
  diagnosis.miss_factor * @leader_expects.weight + @rival_expects.weight
}

pub data Drive { condition: Condition, disputes: List<Dispute> }

// Of the drives that could change the lead, the one that separates the leader from the most rivals,
// and the easiest of those that tie. Returns none if none separates any, which leaves it to a
// check.
pub fn separating_drive(trims: Summary, leader: Suspect, rivals: [Suspect]) -> Drive? {
  claim if result is some(drive) {
    not trims.covers(drive.condition) and drive.disputes.size > 0
  }

  claim if result is some(drive) { could_change_lead(trims, leader, rivals, drive.condition) }
  claim if result is some(drive) {
    every found in drive.disputes {
      any rival in rivals { found.is_between(leader, rival, trims, drive.condition) }
    }
  }

  // There's a drive whenever one of those could bring a rival level, and none has more such rivals.
  claim every condition: Condition {
    trims.covers(condition)
      or not could_change_lead(trims, leader, rivals, condition)
      or challengers(trims, leader, rivals, condition) <= (result?.disputes.size else 0)
  }

  claim if result is some(drive) {
    drive.disputes.size == challengers(trims, leader, rivals, drive.condition)
  }

  var best: Drive? = none
  for done, condition in easiest_first {
    invariant every earlier in easiest_first[..done] {
      trims.covers(earlier)
        or not could_change_lead(trims, leader, rivals, earlier)
        or challengers(trims, leader, rivals, earlier) <= (best?.disputes.size else 0)
    }

    if trims.covers(condition) { continue }
    disputes = rivals.filter_map(rival => dispute(trims, leader, rival, condition))
    prove disputes.size == challengers(trims, leader, rivals, condition)

    // A dispute's stakes can overstate what's left to win, as when one bank has already scored it.
    if disputes.size > (best?.disputes.size else 0)
        and could_change_lead(trims, leader, rivals, condition) {
      best = Drive { condition, disputes }
    }
  }

  best
}

spec fn challengers(
  trims: Summary,
  leader: Suspect,
  rivals: [Suspect],
  condition: Condition,
) -> Int {
  rivals.count(rival => could_draw_level(trims, leader, rival, condition))
}

// The suspects to check in turn. One check covers a fault on either bank.
pub fn to_check(suspects: [Suspect]) -> List<Suspect> {
  var chosen = List<Suspect>()
  for suspect in suspects {
    if not chosen.any(earlier => earlier.name == suspect.name) { chosen.push(suspect) }
  }

  chosen
}

pub fn still_to_log(trims: Summary) -> List<Condition> {
  claim every condition: Condition { result.has(condition) != trims.covers(condition) }

  easiest_first.filter(condition => not trims.covers(condition))
}

// A rival would still be listed, and be ahead of the leader or newly level with it.
pub spec fn has_new_lead(later: Summary, leader: Suspect, rivals: [Suspect]) -> Bool {
  any rival in rivals {
    gap = score_of(leader, later) - score_of(rival, later)
    score_of(rival, later) > 0 and if leader.score() > rival.score() { gap <= 0 } else { gap < 0 }
  }
}

fn changes_lead(later: Summary, leader: Suspect, rivals: [Suspect]) -> Bool {
  claim result == has_new_lead(later, leader, rivals)

  to_beat = leader.score_with(later)
  rivals.any(rival => {
    score = rival.score_with(later)
    score > 0 and (score > to_beat or (score == to_beat and rival.score() < leader.score()))
  })
}

// Whether some result of logging this condition would change the leading cause.
pub fn could_change_lead(
  trims: Summary,
  leader: Suspect,
  rivals: [Suspect],
  condition: Condition,
) -> Bool {
  claim result == any later: Summary {
    is_outcome(later, trims, condition) and has_new_lead(later, leader, rivals)
  }

  proof diagnosis.alike_trims_score_the_same()
  outcomes.of_logging(trims, condition).any(later => changes_lead(later, leader, rivals))
}

pub type Step =
  | log_unknown(List<Condition>)  // there's no suspect
  | drive(Drive)
  | check(worth_logging: List<Condition>)  // no drive would separate the suspects

pub fn Step.conditions(self) -> List<Condition> {
  match self {
    :log_unknown(conditions) | :check(conditions) => conditions
    :drive(drive) => [drive.condition]
  }
}

// `suspects` are the leading ones.
pub fn next_step(trims: Summary, suspects: [Suspect]) -> Step {
  // Some result of a separating drive would change the leading cause.
  claim if result is :drive(drive) {
    suspects.size > 0 and any later: Summary {
      is_outcome(later, trims, drive.condition) and has_new_lead(later, suspects[0], suspects[1..])
    }
  }

  leader = suspects.first() else return :log_unknown(still_to_log(trims))
  rivals = suspects[1..]
  if separating_drive(trims, leader, rivals) is some(drive) { return :drive(drive) }
  :check(still_to_log(trims).filter(each => could_change_lead(trims, leader, rivals, each)))
}
