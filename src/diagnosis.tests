import ./cars { Trouble, car, suspects_of }

fn likeliest(banks: [Trouble]) -> Text {
  suspects = suspects_of(car(banks, Condition.all))
  first = suspects.first() else return "nothing"
  "{first.name} {first.banks.map(bank => bank.number)}"
}

test likeliest {
  [:healthy, :healthy]           => "nothing"
  [:extra_air]                   => "Vacuum leak [1]"
  [:extra_air, :extra_air]       => "Vacuum leak [1, 2]"
  [:healthy, :extra_air]         => "Intake gasket leak [2]"
  [:dirty_sensor, :dirty_sensor] => "Dirty airflow sensor [1, 2]"
  [:starved]                     => "Weak fuel pump or clogged filter [1]"
  [:short, :short]               => "Low fuel pressure or too much ethanol [1, 2]"
  [:short, :healthy]             => "Clogged injector [1]"
  [:flooded, :flooded]           => "High fuel pressure [1, 2]"
  [:healthy, :flooded]           => "Oxygen sensor that reads rich [2]"
  [:extra_fuel, :extra_fuel]     => "Purge valve stuck open [1, 2]"
  [:extra_fuel, :healthy]        => "Leaking injector [1]"
  [:healthy, :shaky]             => "Ignition misfire [2]"
}

test "an idle that wasn't recorded earns nothing for being normal" {
  known = faults.parse("fault A\naffects every bank\n3 sprint is lean\n1 idle is normal\ncheck B")
  expect rank(car([:starved], [:sprint]), known).map(suspect => suspect.score()) == [3]
  expect rank(car([:starved], [:sprint, :idle]), known).map(suspect => suspect.score()) == [4]
  expect rank(car([:short], [:sprint, :idle]), known).map(suspect => suspect.score()) == [1]
}

test "nor does one that lacks a bank, unless the fault isn't on that bank" {
  (reach, scores) = each(("every bank", "[3]"), ("one bank", "[4, 3]"))
  sign = each("1 idle is normal", "1 idle is steady")
  known = faults.parse("fault A\naffects {reach}\n3 sprint is lean\n{sign}\ncheck B")
  var trims = car([:starved, :starved], [:sprint, :idle])
  trims.cells[Int(Condition.idle)][Int(Bank.two)] = :not_recorded
  expect "{rank(trims, known).map(suspect => suspect.score())}" == scores
}

test "a bank that wasn't recorded doesn't put the blame on the other" {
  trims = Summary { ..car([:extra_air], Condition.all), has_two_banks: true }
  leaders = suspects_of(trims).first_items(2).map(suspect => "{suspect.name} {suspect.score()}")
  expect leaders == ["Vacuum leak 8", "Intake gasket leak 8"]
}

fn relation_to_zero(average: Tenths) -> Relation {
  zero = Measurement { readings: 20, average: 0, spread: 10 }
  relation(Measurement { ..zero, average }, zero)
}

test relation_to_zero {
  -50 => :richer
  -49 => :like
  49  => :like
  50  => :leaner
}

test "no table blames a healthy car" (known: List<Fault>, logged: List<Condition>) {
  expect rank(car([:healthy, :healthy], logged), known).is_empty()
}

test "suspects are in order of score" (banks: [Trouble; 2], logged: List<Condition>) {
  expect suspects_of(car(banks, logged)).map(suspect => -suspect.score()).is_sorted()
}

test "suspects that tie keep the table's order, and none is listed twice" (
  banks: [Trouble; 2],
  logged: List<Condition>,
) {
  names = faults.standard().map(fault => fault.name)
  places = suspects_of(car(banks, logged)).map(suspect => {
    (
      -suspect.score(),
      names.find(suspect.name) else panic("it's in the table"),
      Int(suspect.banks[0]),
    )
  })

  for at in 1..places.size { expect places[at - 1] < places[at] }
}

// The sign that's cited for a fault with these signs, on a car that's logged in all but a sprint.
fn main_sign(banks: [Trouble], signs: Str) -> Text {
  known = faults.parse("fault F\naffects every bank\ncheck Look.\n{signs.replace(", ", "\n")}")
  trims = car(banks, [:idle, :creep, :cruise, :climb, :revving])
  rank(trims, known)[0].main_finding().sign.words()
}

test "the heaviest sign that fits is cited, or the first of those that tie" {
  expect main_sign([:short], "1 idle is lean, 2 climb is lean, 2 creep is lean") == "climb is lean"
  expect main_sign([:short], "9 sprint is lean, 1 idle is lean") == "idle is lean"
  expect main_sign([:short, :extra_air], "9 climb is lean, 1 idle is lean") == "idle is lean"
  expect main_sign([:shaky], "1 idle is normal, 2 climb is erratic") == "climb is erratic"
}

test "a comparison is cited if either of its figures is abnormal" {
  sign = each("idle is leaner than climb", "climb is richer than idle")
  expect main_sign([:extra_air], "1 idle is lean, 2 {sign}") == sign
}

test "a symptom is cited in place of a sign whose figures are all normal" {
  sign = each("climb is normal", "idle is steady", "revving is like climb")
  expect main_sign([:extra_air], "9 {sign}, 1 idle is lean") == "idle is lean"
  expect main_sign([:shaky], "9 idle is normal, 1 idle is erratic") == "idle is erratic"
}

test "a symptom on one of two banks is cited only if none is on both" {
  signs = "9 idle is steady, 1 idle is lean, 2 climb is lean, 2 creep is lean"
  expect main_sign([:short, :extra_air], signs) == "idle is lean"
  expect main_sign([:short, :healthy], signs) == "climb is lean"
}
