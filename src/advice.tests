import ./cars { Trouble, car, suspects_of }

fn drive_for(banks: [Trouble], logged: [Condition]) -> Drive? {
  trims = car(banks, logged)
  suspects = suspects_of(trims)
  separating_drive(trims, try suspects.first(), leading(suspects)[1..])
}

fn condition_to_log(banks: [Trouble], logged: [Condition]) -> Condition? {
  drive_for(banks, logged)?.condition
}

test condition_to_log {
  [:extra_air], [:idle]                       => :revving
  [:extra_fuel, :extra_fuel], [:idle]         => :revving
  [:shaky], [:idle]                           => :climb
  [:dirty_sensor], [:climb]                   => :idle
  [:extra_air], Condition.all                 => none
  [:extra_air, :extra_air], [:idle, :revving] => none
  [:healthy], [:idle]                         => none
}

test "the suggested drive settles each of its disputes" {
  var drives = 0
  for first in Trouble.all {
    engines: List<List<Trouble>> = [[first]] + Trouble.all.map(second => [first] + [second])
    for banks in engines {
      for logged in Condition.all {
        drive = drive_for(banks, [logged]) else continue
        expect drive.condition != logged
        expect_settled(drive, car(banks, [logged]), car(banks, [logged, drive.condition]))
        drives += 1
      }
    }
  }

  // Some of these cars need no drive, but the test mustn't pass because none got one.
  expect drives == 63
}

fn expect_settled(drive: Drive, before: Summary, later: Summary) {
  expect not drive.disputes.is_empty()
  for found in drive.disputes {
    for bank in later.banks() {
      expect observe(before, found.leader_expects, bank) is none
      ours = observe(later, found.leader_expects, bank)?.fits
      theirs = observe(later, found.rival_expects, bank)?.fits
      expect ours == false or theirs == false
    }
  }
}

test "every suspect that ties for first place is a leading one" {
  suspects = suspects_of(car([:extra_air], [:idle]))
  expect leading(suspects).size == 5
  expect leading([]).is_empty()
}

test "a fault that's suspected on each bank is checked once" {
  expect to_check(suspects_of(car([:shaky, :shaky], [:idle]))).map(suspect => suspect.name)
    == ["Ignition misfire", "Sticking EGR or idle valve"]
}

expect Condition.all.all(condition => still_to_log(car([:healthy], [])).has(condition))
