import ./cars { Trouble, car, suspects_of }

fn drive_for(banks: [Trouble], logged: [Condition]) -> Drive? {
  trims = car(banks, logged)
  suspects = suspects_of(trims)
  separating_drive(trims, try suspects.first(), leading(suspects)[1..])
}

fn condition_to_log(banks: [Trouble], logged: [Condition]) -> Condition? {
  drive_for(banks, logged)?.condition
}

test condition_to_log {
  [:extra_air], [:idle]                       => :revving
  [:extra_fuel, :extra_fuel], [:idle]         => :revving
  [:shaky], [:idle]                           => :climb
  [:dirty_sensor], [:climb]                   => :idle
  [:extra_air], Condition.all                 => none
  [:extra_air, :extra_air], [:idle, :revving] => none
  [:healthy], [:idle]                         => none
}

test "the suggested drive settles each of its disputes" {
  banks = [each(Trouble.all), each(Trouble.all)]
  logged = each(Condition.idle, :cruise, :climb)
  drive = drive_for(banks, [logged]) else return
  expect drive.condition != logged

  later = car(banks, [logged, drive.condition])
  for found in drive.disputes {
    for bank in Bank.all {
      ours = observe(later, found.leader_expects, bank)?.fits
      theirs = observe(later, found.rival_expects, bank)?.fits
      expect ours == false or theirs == false
    }
  }
}

test "every suspect that ties for first place is a leading one" {
  suspects = suspects_of(car([:extra_air], [:idle]))
  expect leading(suspects).size == 5
  expect leading([]).is_empty()
}

test "a fault that's suspected on each bank is checked once" {
  expect to_check(suspects_of(car([:shaky, :shaky], [:idle]))).map(suspect => suspect.name)
    == ["Ignition misfire", "Sticking EGR or idle valve"]
}

expect Condition.all.all(condition => still_to_log(car([:healthy], [])).has(condition))
