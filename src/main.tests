// These tests run the real main on a simulated machine, for its files, options and exit codes. Its
// helpers also serve the tests of each other subject, such as brief.tests and pooling.tests.
import server/scenarios { CommandResult, run_command, start_command, write_file }
import ./samples { lean_idle, names, rows_like }

pub fn with_tool(scene: fn()) {
  scenarios.run(main, autostart: false, files: [("lean.csv", names + lean_idle)], scene)
}

pub const merge_hint = "If the logger writes one sensor at a time, pass --merge."

pub const no_status = "Some rows have no fuel status, so open-loop rows may be among those used."

// The opening paragraph, the table and the rest of a report, without their layout.
pub fn sections(result: CommandResult) -> List<Text> {
  result.stdout.split_text("\n\n").map(section => section.words().list().join(" "))
}

// The opening paragraph and the table of a merged log's report.
pub fn merged_report(log: Str, options: Str = "") -> List<Text> {
  write_file("log.csv", log)
  sections(run_command("--merge log.csv {options}".trim()))
}

pub fn refusal(exit_code: u8, message: Str) -> CommandResult {
  CommandResult { exit_code, stderr: "fuel-trim: {message}\n" }
}

test "every row is accounted for, and every condition is listed" with scenarios {
  others = "800,20,69,2,9,9\n0,0,90,2,9,9\n3000,90,90,4,0,9\n800,,90,2,9,9\n1500,30,90,2,1,1\n80"
  expected = """
    Used 21 of 26 rows. Set aside: 1 from a cold engine (below 70 °C), 1 with the engine stopped, 1 in
    open loop, 1 with a value missing, 1 damaged (first at standard input:27).

    Condition  RPM        Load  Bank 1 trim (readings)
    idle       400-1199   <60%  +18.0% ±1.0 lean (20)
    creep      400-1199   60%+  not recorded
    cruise     1200-2399  <60%  too few readings (1)
    climb      1200-2399  60%+  not recorded
    revving    2400+      <60%  not recorded
    sprint     2400+      60%+  not recorded

    Abnormal: idle
    Unknown:  creep, cruise, climb, revving, sprint
    """

  with_tool(() => {
    expect run_command("", input: names + lean_idle + others).stdout.starts_with(expected)
  })
}

test "a file of several pieces is read as standard input is" with scenarios {
  log = names + lean_idle.repeat(800) + "oops"
  with_tool(() => {
    write_file("large", log)
    expect run_command("large").stdout.replace("large:", "standard input:").words().list()
      == run_command("", input: log).stdout.words().list()
  })
}

test "a second bank that wasn't logged shows as not recorded" with scenarios {
  with_tool(() => {
    expect run_command("lean.csv --banks 2").stdout.contains("lean (20)   not recorded")
  })
}

test "the owner of an engine with one bank is told how to drop bank 2" with scenarios {
  filler = each("-100", "99.2", "", "0")
  log = names.replace("\n", ",stft2,ltft2\n") + lean_idle.replace("\n", ",{filler},{filler}\n")
  with_tool(() => {
    expect run_command("", input: log).stdout.contains("pass --banks 1")
    expect run_command("--banks 1", input: log) == run_command("--banks 1 lean.csv")
  })
}

test "a log that can't be used is refused" with scenarios {
  with_tool(() => {
    expect run_command("lean.csv x") == refusal(2, "x: no such file or folder")
    expect run_command("", input: "")
      == refusal(1, "standard input: expected a CSV header, such as rpm,load,coolant_c,stft1,ltft1")

    expect run_command("", input: "rpm,load,stft1,ltft1\n") == refusal(
      1,
      "standard input:1: no column holds coolant temperature. If one does, name it coolant",
    )

    expect run_command("lean.csv --banks 3").exit_code == 2
  })
}

test "a log whose fuel status is written as 2.0 is used" with scenarios {
  with_tool(() => {
    expect run_command("", input: names + lean_idle.replace(",2,", ",2.0,"))
      == run_command("lean.csv")
  })
}

test "a reader that goes away ends the tool with 141" with scenarios {
  with_tool(() => {
    process = start_command("lean.csv")
    process.close_output()
    expect process.wait_for_exit(1m) == 141
  })
}

test "the printed table can be passed back, and a mistake in it is located" with scenarios {
  with_tool(() => {
    printed = run_command("--print-faults").stdout
    write_file("own.txt", printed)
    expect run_command("lean.csv --faults own.txt") == run_command("lean.csv")

    write_file("own.txt", "oops\n" + printed)
    expect run_command("lean.csv --faults own.txt")
      == refusal(1, "own.txt:1: expected \"fault\" and a name")
  })
}

test "a coolant sensor at the top of its scale gives missing values" with scenarios {
  with_tool(() => {
    write_file("c.csv", names + lean_idle.replace(",90,", ",215,") + "750,20,214.9,2,-1,18\n")
    write_file(
      "f.csv",
      names.replace("_c", "_f")
        + lean_idle.replace(",90,", ",419.0,")
        + "750,20,418.9,2,-1,18\n750,20,215,2,-1,18\n",
    )

    output = run_command("c.csv f.csv").stdout
    expect output.starts_with("Used 3 of 43 rows. Set aside: 40 with a value missing.\n")
    expect output.contains("too few readings (3)") and not output.contains("Likely causes")
  })
}

test "the report says what it had to assume" with scenarios {
  with_tool(() => {
    expect run_command("lean.csv").stdout.contains("Only bank 1 was logged")
    expect not run_command("lean.csv --banks 1").stdout.contains("Only bank 1 was logged")
    expect run_command("", input: names + "800,20,90,,1,2").stdout.contains("no fuel status")
    expect not run_command("lean.csv").stdout.contains("no fuel status")
  })
}

test "a log from Windows, with tabs, decimal commas and °F, is read" with scenarios {
  log = "\u{feff}RPM;LOAD_PCT;ECT (°F);FUELSYS1;SHRTFT1;LONGFT1\n"
    + rows_like("812,5;21,9;190,4;CL;@,0;2,5")
    + "812,5;21,9;157,9;CL;0,0;25,0\n"
  with_tool(() => {
    report = sections(run_command("--banks 2", input: log.replace(";", "\t").replace("\n", "\r\n")))
    expect report[0] == "Used 20 of 21 rows. Set aside: 1 from a cold engine (below 70 °C)."
    expect report[1].contains("idle 400-1199 <60% +2.5% ±1.0 normal (20) not recorded")
    expect report[2] == "Unknown: idle, creep, cruise, climb, revving, sprint"
  })
}

test "a table is refused at a condition that isn't known" with scenarios {
  with_tool(() => {
    write_file("mine.txt", "fault Split hose\naffects every bank\n4 parked is lean\ncheck Flex it.")
    result = run_command("--faults mine.txt lean.csv")
    expect result.exit_code == 1 and result.stdout == ""
    expect result.stderr.starts_with("fuel-trim: mine.txt:3: ")
  })
}
