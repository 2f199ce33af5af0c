// The likely causes that the report gives for a log, and its next step.
import server/scenarios { run_command, write_file }
import ./main { sections, with_tool }
import ./samples { lean_idle, names, rows_like }

test "the owner's table is used, and each of its signs is cited" with scenarios {
  own_table = """
    fault Split hose
      affects every bank
      5 idle is lean
      1 idle is erratic
      2 climb is richer than idle
      1 sprint is normal
      check Look behind the throttle.
    """
  expected = """
    Likely causes
    1. Split hose (score 5)
       yes    idle is lean: bank 1 +18.0%
       no     idle is erratic: bank 1 ±1.0
       yes    climb is richer than idle: bank 1 -2.0% vs +18.0%
       ?      sprint is normal: no data
    """

  with_tool(() => {
    write_file("own.txt", own_table)
    write_file("hill.csv", names + rows_like("2000,70,90,2,@,-2"))
    expect run_command("lean.csv hill.csv --faults own.txt").stdout.contains(expected)
  })
}

// Three leaks score 3 each, and the two faults that are lean everywhere score 1.
test "--all lists the weaker matches too" with scenarios {
  log = names + lean_idle + rows_like("2000,70,90,2,@,11") + rows_like("2000,30,90,2,@,14")
  with_tool(() => {
    expect run_command("", input: log).stdout.contains("--all adds 2 more matches.")
    expect run_command("--all", input: log).stdout.count("(score ") == 5
  })
}

test "--all adds no checks, and one bank drops the signs about the other" with scenarios {
  own_table = """
    fault Split hose
      affects every bank
      4 idle is lean
      check Flex the hose.
    fault Worn gasket
      affects one bank
      3 idle is lean
      2 idle is leaner than the other bank
      check Spray the gasket.
    fault Stuck valve
      affects every bank
      1 idle is lean
      1 idle is steady
      check Tap the valve.
    fault Loose cap
      affects every bank
      3 idle is lean
      1 idle is erratic
      check Tighten the cap.
    """
  expected = """
    2. Worn gasket (score 3)
       yes    idle is lean: bank 1 +18.0%
    3. Stuck valve (score 2)
       yes    idle is lean: bank 1 +18.0%
       yes    idle is steady: bank 1 ±1.0
    4. Loose cap (score 1)
       yes    idle is lean: bank 1 +18.0%
       no     idle is erratic: bank 1 ±1.0

    Next, check in this order, and stop at the first that finds something
     - Split hose: Flex the hose.
     - Worn gasket: Spray the gasket.
     - Stuck valve: Tap the valve.
    """
  log = "rpm|load|coolant_c|fuel_status|stft1|ltft1|stft2|ltft2\n"
    + rows_like("800|20|90|2|@|18|-100|-100")

  with_tool(() => {
    write_file("mine.txt", own_table)
    expect run_command("--all --banks 1 --faults mine.txt", input: log).stdout
      .ends_with("{expected}\n")
  })
}

test "cold rows change nothing but the count of rows" with scenarios {
  cold = "{each(800, 2000)},20,{each("-40", "69.999")},2,25,25\n".repeat(40)
  warm: Text = each("", lean_idle)
  with_tool(() => {
    with_cold = run_command("", input: names + cold + warm).stdout
    without = run_command("", input: names + warm).stdout
    expect with_cold.cut_text("\n\n").1 == without.cut_text("\n\n").1
    expect with_cold.contains("Likely causes") == not warm.is_empty()
  })
}

test "the car is cleared only when every condition was recorded" with scenarios {
  spots = [(800, 20), (800, 70), (2000, 20), (2000, 70), (3000, 20), (3000, 70)]
  left_out = each(0..=spots.size)
  var log: Text = names
  for index, (rpm, load) in spots {
    if index != left_out { log += rows_like("{rpm},{load},90,2,@,2") }
  }

  with_tool(() => {
    output = run_command("", input: log).stdout
    expect output.contains("normal in every condition") == (left_out == spots.size)
    expect output.contains("may hide one") == (left_out < spots.size)
  })
}

test "trims that no fault explains are still called abnormal" with scenarios {
  with_tool(() => {
    expect run_command("", input: names + rows_like("800,70,90,2,@,15")).stdout
      .contains("abnormal, but no fault in the table fits")
  })
}

test "a lean idle leads to a drive, and its result leads to checks" with scenarios {
  (revving_trim, first_check) = each((3, "Vacuum leak: Smoke-test"), (17, "Low fuel pressure"))
  with_tool(() => {
    first = run_command("lean.csv").stdout
    expect first.contains("Next, a test drive: once it's warm, hold 2,600 rpm")
    expect first.contains(" - Vacuum leak predicts that revving is richer than idle.\n")
    expect first.contains(" - Clogged injector predicts that revving is like idle.\n")

    write_file("drive.csv", names + rows_like("2600,20,90,2,@,{revving_trim}"))
    expect run_command("lean.csv drive.csv").stdout.contains("finds something\n - {first_check}")
  })
}

const or_first = "Or first, with the engine warm, log what could change the leading cause\n"

test "checks are followed by the drives that could put a V6's fuel pump ahead" with scenarios {
  log = names.replace("\n", ",stft2,ltft2\n")
    + "1800,30,90,2,-1,3.6,-1,3.6\n1800,30,90,2,1,3.6,1,3.6\n".repeat(10)
    + "1800,75,90,2,-1,10.7,-1,10.7\n1800,75,90,2,1,10.7,1,10.7\n".repeat(10)
  with_tool(() => {
    expect run_command("", input: log).stdout.ends_with(
      "shouldn't sag.\n{or_first}"
        + " - idle: let the engine idle while parked outdoors\n"
        + " - sprint: accelerate firmly in a low gear, above 2,400 rpm but short of full throttle\n"
    )
  })
}

test "the checks for a lean sprint are followed by the drives that could change the lead"
    with scenarios {
  with_tool(() => {
    expect run_command("", input: names + rows_like("4000,90,90,2,@,18")).stdout.ends_with(
      "The trim under load should fall.\n{or_first}"
        + " - idle: let the engine idle while parked outdoors\n"
        + " - climb: drive up a long hill in a high gear, at 1,500 to 2,200 rpm\n"
    )
  })
}

test "faults that tie whatever is logged get only their checks" with scenarios {
  with_tool(() => {
    expect run_command("", input: names + lean_idle + rows_like("2600,20,90,2,@,4")).stdout
      .ends_with("look for soot around its joints.\n")
  })
}

test "a normal idle leads to logging the other conditions" with scenarios {
  with_tool(() => {
    output = run_command("", input: names + rows_like("800,20,90,2,@,0")).stdout
    expect output.contains("log what's unknown\n - revving: ") and output.count("\n - ") == 5
  })
}

test "I'm not sent to rev again for a bank that can't change the answer" with scenarios {
  log = "rpm,load,coolant_c,stft1,ltft1,stft2,ltft2\n"
    + rows_like("800,20,90,@,18,@,18")
    + rows_like("1600,80,90,@,18,@,18")
    + rows_like("2600,20,90,@,10,,")
  with_tool(() => {
    step = sections(run_command("", input: log))[4]
    expect step.starts_with("Next, check in this order")
    expect step.ends_with(
      "{or_first.trim()} - cruise: drive steadily on a level road at 1,500 to 2,200 rpm"
    )
  })
}
