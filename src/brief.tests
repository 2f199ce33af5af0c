// The line that --brief prints. report.tests compares it with the report, for generated cars.
import server/scenarios { CommandResult, run_command, write_file }
import ./main { merge_hint, with_tool }
import ./samples { names, rows_like }

const one_bank = "rpm,load,coolant_c,stft1,ltft1\n"
const two_banks = "rpm,load,coolant_c,stft1,ltft1,stft2,ltft2\n"

fn expect_brief(log: Str, line: Str) {
  options = each("--brief", "--brief --all")
  with_tool(() => {
    expect run_command(options, input: log) == CommandResult { stdout: "{line}\n" }
  })
}

test "--brief gives the first cause, its evidence, its ties and the drive" with scenarios {
  expect_brief(
    two_banks + rows_like("750,25,90,@,19,@,18"),
    "Vacuum leak, both banks (score 5), because idle is lean: bank 1 +19.0%, bank 2 +18.0%. "
      + "Tied with 1 more. Log next: revving.",
  )
}

test "--brief names the bank of a fault that's on one" with scenarios {
  expect_brief(
    two_banks
      + rows_like("750,25,90,@,1,@,-16")
      + rows_like("1800,35,90,@,0,@,-6")
      + rows_like("2600,20,90,@,1,@,-4")
      + rows_like("2000,75,90,@,0,@,-2"),
    "Leaking injector, bank 2 (score 10), because idle is rich: bank 2 -16.0%.",
  )
}

test "--brief cites the heaviest sign, and not the first" with scenarios {
  expect_brief(
    one_bank
      + rows_like("750,25,90,@,1")
      + rows_like("1800,35,90,@,2")
      + rows_like("2600,20,90,@,2")
      + rows_like("2000,75,90,@,12")
      + rows_like("3500,80,90,@,22"),
    "Weak fuel pump or clogged filter (score 10), because sprint is lean: bank 1 +22.0%.",
  )
}

// Its heaviest sign is "revving is like idle: bank 1 +2.0% vs +1.0%".
test "--brief doesn't blame a fuel pump on normal figures" with scenarios {
  expect_brief(
    one_bank
      + rows_like("750,25,90,@,1")
      + rows_like("1800,35,90,@,2")
      + rows_like("2600,20,90,@,2")
      + rows_like("2000,75,90,@,12"),
    "Weak fuel pump or clogged filter (score 5), because climb is lean: bank 1 +12.0%.",
  )
}

test "--brief counts ties that no drive would settle" with scenarios {
  expect_brief(
    one_bank
      + rows_like("750,25,90,@,20")
      + rows_like("1800,35,90,@,6")
      + rows_like("2600,20,90,@,4")
      + rows_like("2000,75,90,@,2"),
    "Vacuum leak (score 8), because idle is lean: bank 1 +20.0%. Tied with 2 more.",
  )
}

test "--brief lists what's unknown if there's no likely cause" with scenarios {
  expect_brief(
    one_bank + rows_like("750,25,90,@,1") + rows_like("1800,35,90,@,2"),
    "Nothing that was measured points to a fault, but an unknown condition may hide one. "
      + "Log next: revving, climb, creep, sprint.",
  )
}

test "--brief clears a car that's normal in every condition" with scenarios {
  spots = [(750, 25), (1000, 65), (1800, 35), (2000, 75), (2600, 20), (3500, 80)]
  expect_brief(
    one_bank + spots.map(((rpm, load)) => rows_like("{rpm},{load},90,@,1")).join(""),
    "The trims are normal in every condition. Look next at spark, compression and engine mounts.",
  )
}

test "--brief isn't wrapped, and goes by a merged log and the owner's table" with scenarios {
  own_table = """
    fault Cracked air hose between the airflow sensor and the throttle
      affects every bank
      9 sprint is lean
      1 idle is lean
      4 idle is erratic
      4 cruise is lean
      check Flex the hose at idle, and watch the trim.
    """
  var log = "time,pid,value,units\n"
  for time in 0..40 {
    (rpm, long, swing) = if time < 20 { (750, 18, 7) } else { (1800, 12, 1) }
    log += "{time},coolant,90,°C\n{time},rpm,{rpm},rpm\n{time},load,25,%\n"
    log += "{time},ltft1,{long},%\n{time},stft1,{swing - time % 2 * 2 * swing},%\n"
  }

  with_tool(() => {
    write_file("mine.txt", own_table)
    expect run_command("--brief --merge --faults mine.txt", input: log) == CommandResult {
      stdout: "Cracked air hose between the airflow sensor and the throttle (score 9), because "
        + "idle is erratic: bank 1 ±7.0.\n",
    }
  })
}

test "a fault's name can't break the line of --brief" with scenarios {
  control = each("\u{1b}", "\u{1e}", "\u{85}", "\u{2028}", "\u{2029}")
  with_tool(() => {
    write_file("own.txt", "fault A{control}B\naffects one bank\n1 idle is lean\ncheck Look.")
    expect run_command("--brief lean.csv --faults own.txt").stdout
      == "A\u{fffd}B (score 1), because idle is lean: bank 1 +18.0%.\n"
  })
}

test "--brief changes neither the printed table nor a refusal" with scenarios {
  (options, exit_code) =
    each(("--print-faults", 0), ("log.csv", 1), ("--faults log.csv", 1), ("missing", 2))
  with_tool(() => {
    write_file("log.csv", "rpm,load,stft1,ltft1\n750,25,1,18\n")
    result = run_command("--brief {options}")
    expect result.exit_code == exit_code and result == run_command(options)
  })
}

test "--brief doesn't reassure me when no row was used" with scenarios {
  expect_brief(
    "rpm,load,coolant_c,stft1,ltft1,fuel_status\n{rows_like("800,20,40,@,25,CL")}"
      + "800,20,90,-1,25,OL\n800,20,90,1,25,OL\n800,20\n0,0,90,0,25,CL\n",
    "Used 0 of 24 rows. Set aside: 20 from a cold engine (below 70 °C), 1 with the engine stopped, "
      + "2 in open loop, 1 damaged (first at standard input:24).",
  )
}

test "--brief gives the hint to merge when no row was used" with scenarios {
  expect_brief(
    "time,{names}1.0,800,20,,,,\n# time,{names}1.1,,,90,2,,\n1.2,,,,,1,5\ntime,rpm,lo",
    "Used 0 of 4 rows. Set aside: 3 with a value missing, 1 damaged (first at standard input:6). "
      + merge_hint,
  )
}
