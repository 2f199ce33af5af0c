// These tests run the real main on a simulated machine.
import server/scenarios { CommandResult, run_command, start_command, write_file }

const names = "rpm,load,coolant_c,fuel_status,stft1,ltft1\n"
const lean_idle = "800,20,90,2,9,10\n810,21,90,2,7,10\n".repeat(10)

fn with_tool(scene: fn()) {
  scenarios.run(main, autostart: false, files: [("lean.csv", names + lean_idle)], scene)
}

fn refusal(exit_code: u8, message: Str) -> CommandResult {
  CommandResult { exit_code, stderr: "fuel-trim: {message}\n" }
}

test "every row is accounted for, and every condition is listed" with scenarios {
  others = "800,20,69,2,9,9\n0,0,90,2,9,9\n3000,90,90,4,0,9\n800,,90,2,9,9\n1500,30,90,2,1,1\n80"
  expected = """
    Used 21 of 26 rows. Set aside: 1 from a cold engine (below 70 °C), 1 with the engine
    stopped, 1 in open loop, 1 with a value missing, 1 damaged (first at standard input:27).

    Condition  RPM        Load  Bank 1 trim (readings)
    idle       400-1199   <60%  +18.0% ±1.0 lean (20)
    creep      400-1199   60%+  not recorded
    cruise     1200-2399  <60%  too few readings (1)
    climb      1200-2399  60%+  not recorded
    revving    2400+      <60%  not recorded
    sprint     2400+      60%+  not recorded
    """

  with_tool(() => {
    expect run_command("", input: names + lean_idle + others).stdout.starts_with(expected)
  })
}

test "logs with different columns are pooled" with scenarios {
  with_tool(() => {
    write_file("more.csv", "stft1;ltft1;ect;load;rpm\r\n8,0;10;158;20;800\r\n50;0;157,9;20;800\r\n")
    expect run_command("lean.csv more.csv --coolant-unit f").stdout
      .contains("+18.0% ±1.0 lean (21)")
  })
}

test "a second bank that wasn't logged shows as not recorded" with scenarios {
  with_tool(() => {
    expect run_command("lean.csv --banks 2").stdout.contains("lean (20)   not recorded")
  })
}

test "a log that can't be used is refused" with scenarios {
  with_tool(() => {
    expect run_command("lean.csv x") == refusal(2, "x: no such file or folder")
    expect run_command("", input: "")
      == refusal(1, "standard input: expected a CSV header, such as rpm,load,coolant_c,stft1,ltft1")

    expect run_command("", input: "rpm,load,stft1,ltft1\n") == refusal(
      1,
      "standard input:1: no column holds coolant temperature. If one does, name it coolant",
    )

    expect run_command("lean.csv --banks 3").exit_code == 2
  })
}

test "a reader that goes away ends the tool with 141" with scenarios {
  with_tool(() => {
    process = start_command("lean.csv")
    process.close_output()
    expect process.wait_for_exit(1m) == 141
  })
}
