// These tests run the real main on a simulated machine.
import server/scenarios { CommandResult, run_command, start_command, write_file }
import ./samples { lean_idle, names, rows_like }

pub fn with_tool(scene: fn()) {
  scenarios.run(main, autostart: false, files: [("lean.csv", names + lean_idle)], scene)
}

pub const merge_hint = "If the logger writes one sensor at a time, pass --merge."

pub const no_status = "Some rows have no fuel status, so open-loop rows may be among those used."

// The opening paragraph, the table and the rest of a report, without their layout.
pub fn sections(result: CommandResult) -> List<Text> {
  result.stdout.split_text("\n\n").map(section => section.words().list().join(" "))
}

// The opening paragraph and the table of a merged log's report.
pub fn merged_report(log: Str, options: Str = "") -> List<Text> {
  write_file("log.csv", log)
  sections(run_command("--merge log.csv {options}".trim()))
}

pub fn refusal(exit_code: u8, message: Str) -> CommandResult {
  CommandResult { exit_code, stderr: "fuel-trim: {message}\n" }
}

test "every row is accounted for, and every condition is listed" with scenarios {
  others = "800,20,69,2,9,9\n0,0,90,2,9,9\n3000,90,90,4,0,9\n800,,90,2,9,9\n1500,30,90,2,1,1\n80"
  expected = """
    Used 21 of 26 rows. Set aside: 1 from a cold engine (below 70 °C), 1 with the engine stopped, 1 in
    open loop, 1 with a value missing, 1 damaged (first at standard input:27).

    Condition  RPM        Load  Bank 1 trim (readings)
    idle       400-1199   <60%  +18.0% ±1.0 lean (20)
    creep      400-1199   60%+  not recorded
    cruise     1200-2399  <60%  too few readings (1)
    climb      1200-2399  60%+  not recorded
    revving    2400+      <60%  not recorded
    sprint     2400+      60%+  not recorded

    Abnormal: idle
    Unknown:  creep, cruise, climb, revving, sprint
    """

  with_tool(() => {
    expect run_command("", input: names + lean_idle + others).stdout.starts_with(expected)
  })
}

test "a file of several pieces is read as standard input is" with scenarios {
  log = names + lean_idle.repeat(800) + "oops"
  with_tool(() => {
    write_file("large", log)
    expect run_command("large").stdout.replace("large:", "standard input:").words().list()
      == run_command("", input: log).stdout.words().list()
  })
}

test "a second bank that wasn't logged shows as not recorded" with scenarios {
  with_tool(() => {
    expect run_command("lean.csv --banks 2").stdout.contains("lean (20)   not recorded")
  })
}

test "the owner of an engine with one bank is told how to drop bank 2" with scenarios {
  filler = each("-100", "99.2", "", "0")
  log = names.replace("\n", ",stft2,ltft2\n") + lean_idle.replace("\n", ",{filler},{filler}\n")
  with_tool(() => {
    expect run_command("", input: log).stdout.contains("pass --banks 1")
    expect run_command("--banks 1", input: log) == run_command("--banks 1 lean.csv")
  })
}

test "a log that can't be used is refused" with scenarios {
  with_tool(() => {
    expect run_command("lean.csv x") == refusal(2, "x: no such file or folder")
    expect run_command("", input: "")
      == refusal(1, "standard input: expected a CSV header, such as rpm,load,coolant_c,stft1,ltft1")

    expect run_command("", input: "rpm,load,stft1,ltft1\n") == refusal(
      1,
      "standard input:1: no column holds coolant temperature. If one does, name it coolant",
    )

    expect run_command("lean.csv --banks 3").exit_code == 2
  })
}

test "a log whose fuel status is written as 2.0 is used" with scenarios {
  with_tool(() => {
    expect run_command("", input: names + lean_idle.replace(",2,", ",2.0,"))
      == run_command("lean.csv")
  })
}

test "a reader that goes away ends the tool with 141" with scenarios {
  with_tool(() => {
    process = start_command("lean.csv")
    process.close_output()
    expect process.wait_for_exit(1m) == 141
  })
}

test "the owner's table is used, and each of its signs is cited" with scenarios {
  own_table = """
    fault Split hose
      affects every bank
      5 idle is lean
      1 idle is erratic
      2 climb is richer than idle
      1 sprint is normal
      check Look behind the throttle.
    """
  expected = """
    Likely causes
    1. Split hose (score 5)
       yes    idle is lean: bank 1 +18.0%
       no     idle is erratic: bank 1 ±1.0
       yes    climb is richer than idle: bank 1 -2.0% vs +18.0%
       ?      sprint is normal: no data
    """

  with_tool(() => {
    write_file("own.txt", own_table)
    write_file("hill.csv", names + rows_like("2000,70,90,2,@,-2"))
    expect run_command("lean.csv hill.csv --faults own.txt").stdout.contains(expected)
  })
}

test "the printed table can be passed back, and a mistake in it is located" with scenarios {
  with_tool(() => {
    printed = run_command("--print-faults").stdout
    write_file("own.txt", printed)
    expect run_command("lean.csv --faults own.txt") == run_command("lean.csv")

    write_file("own.txt", "oops\n" + printed)
    expect run_command("lean.csv --faults own.txt")
      == refusal(1, "own.txt:1: expected \"fault\" and a name")
  })
}

// Three leaks score 3 each, and the two faults that are lean everywhere score 1.
test "--all lists the weaker matches too" with scenarios {
  log = names + lean_idle + rows_like("2000,70,90,2,@,11") + rows_like("2000,30,90,2,@,14")
  with_tool(() => {
    expect run_command("", input: log).stdout.contains("--all adds 2 more matches.")
    expect run_command("--all", input: log).stdout.count("(score ") == 5
  })
}

test "cold rows change nothing but the count of rows" with scenarios {
  cold = "{each(800, 2000)},20,{each("-40", "69.999")},2,25,25\n".repeat(40)
  warm: Text = each("", lean_idle)
  with_tool(() => {
    with_cold = run_command("", input: names + cold + warm).stdout
    without = run_command("", input: names + warm).stdout
    expect with_cold.cut_text("\n\n").1 == without.cut_text("\n\n").1
    expect with_cold.contains("Likely causes") == not warm.is_empty()
  })
}

test "a coolant sensor at the top of its scale gives missing values" with scenarios {
  with_tool(() => {
    write_file("c.csv", names + lean_idle.replace(",90,", ",215,") + "750,20,214.9,2,-1,18\n")
    write_file(
      "f.csv",
      names.replace("_c", "_f")
        + lean_idle.replace(",90,", ",419.0,")
        + "750,20,418.9,2,-1,18\n750,20,215,2,-1,18\n",
    )

    output = run_command("c.csv f.csv").stdout
    expect output.starts_with("Used 3 of 43 rows. Set aside: 40 with a value missing.\n")
    expect output.contains("too few readings (3)") and not output.contains("Likely causes")
  })
}

test "the car is cleared only when every condition was recorded" with scenarios {
  spots = [(800, 20), (800, 70), (2000, 20), (2000, 70), (3000, 20), (3000, 70)]
  left_out = each(0..=spots.size)
  var log: Text = names
  for index, (rpm, load) in spots {
    if index != left_out { log += rows_like("{rpm},{load},90,2,@,2") }
  }

  with_tool(() => {
    output = run_command("", input: log).stdout
    expect output.contains("normal in every condition") == (left_out == spots.size)
    expect output.contains("may hide one") == (left_out < spots.size)
  })
}

test "trims that no fault explains are still called abnormal" with scenarios {
  with_tool(() => {
    expect run_command("", input: names + rows_like("800,70,90,2,@,15")).stdout
      .contains("abnormal, but no fault in the table fits")
  })
}

test "a lean idle leads to a drive, and its result leads to checks" with scenarios {
  (revving_trim, first_check) = each((3, "Vacuum leak: Smoke-test"), (17, "Low fuel pressure"))
  with_tool(() => {
    first = run_command("lean.csv").stdout
    expect first.contains("Next, a test drive: once it's warm, hold 2,600 rpm")
    expect first.contains(" - Vacuum leak predicts that revving is richer than idle.\n")
    expect first.contains(" - Clogged injector predicts that revving is like idle.\n")

    write_file("drive.csv", names + rows_like("2600,20,90,2,@,{revving_trim}"))
    expect run_command("lean.csv drive.csv").stdout.contains("finds something\n - {first_check}")
  })
}

const or_first = "Or first, with the engine warm, log what could change the leading cause\n"

test "checks are followed by the drives that could put a V6's fuel pump ahead" with scenarios {
  log = names.replace("\n", ",stft2,ltft2\n")
    + "1800,30,90,2,-1,3.6,-1,3.6\n1800,30,90,2,1,3.6,1,3.6\n".repeat(10)
    + "1800,75,90,2,-1,10.7,-1,10.7\n1800,75,90,2,1,10.7,1,10.7\n".repeat(10)
  with_tool(() => {
    expect run_command("", input: log).stdout.ends_with(
      "shouldn't sag.\n{or_first}"
        + " - idle: let the engine idle while parked outdoors\n"
        + " - sprint: accelerate firmly in a low gear, above 2,400 rpm but short of full throttle\n"
    )
  })
}

test "the checks for a lean sprint are followed by the drives that could change the lead"
    with scenarios {
  with_tool(() => {
    expect run_command("", input: names + rows_like("4000,90,90,2,@,18")).stdout.ends_with(
      "The trim under load should fall.\n{or_first}"
        + " - idle: let the engine idle while parked outdoors\n"
        + " - climb: drive up a long hill in a high gear, at 1,500 to 2,200 rpm\n"
    )
  })
}

test "faults that tie whatever is logged get only their checks" with scenarios {
  with_tool(() => {
    expect run_command("", input: names + lean_idle + rows_like("2600,20,90,2,@,4")).stdout
      .ends_with("look for soot around its joints.\n")
  })
}

test "a normal idle leads to logging the other conditions" with scenarios {
  with_tool(() => {
    output = run_command("", input: names + rows_like("800,20,90,2,@,0")).stdout
    expect output.contains("log what's unknown\n - revving: ") and output.count("\n - ") == 5
  })
}

test "the report says what it had to assume" with scenarios {
  with_tool(() => {
    expect run_command("lean.csv").stdout.contains("Only bank 1 was logged")
    expect not run_command("lean.csv --banks 1").stdout.contains("Only bank 1 was logged")
    expect run_command("", input: names + "800,20,90,,1,2").stdout.contains("no fuel status")
    expect not run_command("lean.csv").stdout.contains("no fuel status")
  })
}

test "I'm not sent to rev again for a bank that can't change the answer" with scenarios {
  log = "rpm,load,coolant_c,stft1,ltft1,stft2,ltft2\n"
    + rows_like("800,20,90,@,18,@,18")
    + rows_like("1600,80,90,@,18,@,18")
    + rows_like("2600,20,90,@,10,,")
  with_tool(() => {
    step = sections(run_command("", input: log))[4]
    expect step.starts_with("Next, check in this order")
    expect step.ends_with(
      "{or_first.trim()} - cruise: drive steadily on a level road at 1,500 to 2,200 rpm"
    )
  })
}

test "a log from Windows, with tabs, decimal commas and °F, is read" with scenarios {
  log = "\u{feff}RPM;LOAD_PCT;ECT (°F);FUELSYS1;SHRTFT1;LONGFT1\n"
    + rows_like("812,5;21,9;190,4;CL;@,0;2,5")
    + "812,5;21,9;157,9;CL;0,0;25,0\n"
  with_tool(() => {
    report = sections(run_command("--banks 2", input: log.replace(";", "\t").replace("\n", "\r\n")))
    expect report[0] == "Used 20 of 21 rows. Set aside: 1 from a cold engine (below 70 °C)."
    expect report[1].contains("idle 400-1199 <60% +2.5% ±1.0 normal (20) not recorded")
    expect report[2] == "Unknown: idle, creep, cruise, climb, revving, sprint"
  })
}

test "--all adds no checks, and one bank drops the signs about the other" with scenarios {
  own_table = """
    fault Split hose
      affects every bank
      4 idle is lean
      check Flex the hose.
    fault Worn gasket
      affects one bank
      3 idle is lean
      2 idle is leaner than the other bank
      check Spray the gasket.
    fault Stuck valve
      affects every bank
      1 idle is lean
      1 idle is steady
      check Tap the valve.
    fault Loose cap
      affects every bank
      3 idle is lean
      1 idle is erratic
      check Tighten the cap.
    """
  expected = """
    2. Worn gasket (score 3)
       yes    idle is lean: bank 1 +18.0%
    3. Stuck valve (score 2)
       yes    idle is lean: bank 1 +18.0%
       yes    idle is steady: bank 1 ±1.0
    4. Loose cap (score 1)
       yes    idle is lean: bank 1 +18.0%
       no     idle is erratic: bank 1 ±1.0

    Next, check in this order, and stop at the first that finds something
     - Split hose: Flex the hose.
     - Worn gasket: Spray the gasket.
     - Stuck valve: Tap the valve.
    """
  log = "rpm|load|coolant_c|fuel_status|stft1|ltft1|stft2|ltft2\n"
    + rows_like("800|20|90|2|@|18|-100|-100")

  with_tool(() => {
    write_file("mine.txt", own_table)
    expect run_command("--all --banks 1 --faults mine.txt", input: log).stdout
      .ends_with("{expected}\n")
  })
}

test "a table is refused at a condition that isn't known" with scenarios {
  with_tool(() => {
    write_file("mine.txt", "fault Split hose\naffects every bank\n4 parked is lean\ncheck Flex it.")
    result = run_command("--faults mine.txt lean.csv")
    expect result.exit_code == 1 and result.stdout == ""
    expect result.stderr.starts_with("fuel-trim: mine.txt:3: ")
  })
}
