// Whole logs with --merge, and the hints to pass it. merger.tests has the rules for each row.
import server/scenarios { run_command, write_file }
import ./engine { Unusable }
import ./layouts { Hints }
import ./logs { Contents, Remarks, read_log }
import ./main { merge_hint, merged_report, no_status, refusal, sections, with_tool }
import ./polls { any_polled_log }
import ./samples { lean_idle, names, rows_like }
import ./trips { any_complete_log, damaged }

test "a wide log that's mostly blank is merged, as its clock passes the hour" with scenarios {
  var rows: List<Text> = []
  for round in 0..42 {
    if round % 20 == 0 { rows.push(",,158,,,") }
    (rpm, trim) = if round < 20 { (800, -16) } else { (2600, -3) }
    status = if round is 20 | 21 { "OL" } else { "CL" }
    rows.extend(["{rpm},,,,,", ",20,,,,", ",,,{status},,", ",,,,{trim},"])
    rows.push(",,,,,{round % 2 * 4 - 2}")
  }

  var log = "time,Engine RPM (rpm),load,Engine Coolant Temperature (°F),fuel_status,ltft1,stft1\n"
  for number, row in rows {
    tenths = 502 + 2 * number
    minute = if tenths < 600 { "9:59" } else { "10:00" }
    log += "{minute}:{(tenths % 600 / 10).zero_pad(2)}.{tenths % 10}00,{row}\n"
  }

  with_tool(() => {
    report = merged_report(log)
    expect report[0] == "Merged by time. Used 40 of 42 rows. Set aside: 2 in open loop."
    expect report[1].contains("idle 400-1199 <60% -16.0% ±2.0 rich (20)")
    expect report[1].contains("revving 2400+ <60% -3.0% ±2.0 normal (20)")
    expect report[3].starts_with("Likely causes 1. Purge valve stuck open (score 5)")
  })
}

test "a value is carried until it's stale, to the thousandth of a second" with scenarios {
  log = """
    seconds,rpm,load,coolant_c,fuel_status,stft1,ltft1,stft2,ltft2
    1799400000,800,20,90,2,,5,,5
    1799400001,,,,,1,,,
    1799400002,,,,,,,1,
    1799400003.0009,,,,,2,,,
    1799400003.001,,,,,3,,,
    1799400026,,,,4,,,,
    1799400029,1500,20,,,1,5,,
    1799400030,,,,,2,,,
    1799400030.001,,,,,3,,,
    1799400031,,,69.9,,,,,
    1799400031,,,,,1,,,
    1799400031,,,70,,,,,
    1799400031.5,,,,,,,1,
    """
  with_tool(() => {
    report = merged_report(log)
    expect report[0]
      == "Merged by time. Used 4 of 9 rows. Set aside: 1 from a cold engine (below "
        + "70 °C), 1 in open loop, 3 with a value missing. {no_status}"
    expect report[1].contains("idle 400-1199 <60% too few readings (2) too few readings (1)")
    expect report[1].contains("cruise 1200-2399 <60% too few readings (1) not recorded")
  })
}

test "values are forgotten at each log, header, damaged row and step back in time" with scenarios {
  log = """
    time,rpm,load,coolant_c,fuel_status,stft1,ltft1
    10,800,20,90,2,,5
    10.1,,,N/A,,1,-
    10.2,,,215,,,
    10.3,,,,,1,
    10.4,,,90,,,99.2
    10.5,,,,,1,
    10.6,,,,,1,5
    10.5,800,20,,2,1,5
    11,,,90,,,
    soon,,,,,,
    11.2,800,20,,2,1,5
    11.3,,,90,,1,
    time,rpm,load,coolant_c,fuel_status,stft1,ltft1
    11.4,800,20,,2,1,5
    11.5,,,90,,1,
    """
  with_tool(() => {
    write_file("b.csv", "time,{names}11.6,800,20,,2,1,5\n")
    report = merged_report(log, "b.csv")
    expect report[0]
      == "Merged by time. Used 4 of 11 rows. Set aside: 6 with a value missing, "
        + "1 damaged (first at log.csv:11)."
    expect report[1].contains("idle 400-1199 <60% too few readings (4) creep")
  })
}

test "a log can't be merged without exactly one time column" with scenarios {
  with_tool(() => {
    expect run_command("--merge lean.csv") == refusal(
      1,
      "lean.csv:1: --merge needs a column named time, seconds, time (s) or time (sec)",
    )
    expect run_command("--merge", input: "Time (s),seconds,{names}")
      == refusal(1, "standard input:1: two columns hold the time. Rename the one to ignore")
  })
}

test "a long log is merged, with a bank for each that it names" with scenarios {
  var rows: List<Text> = ["Engine coolant temperature;69;℃"]
  for round in 0..23 {
    if round is 3 | 13 { rows.push("Engine coolant temperature;88;℃") }
    rows.extend(["Engine RPM;{760 + round};rpm", "Calculated engine load value;22.4;%"])
    if round % 5 == 0 { rows.push("Vehicle speed;0;km/h") }
    for (bank, long, short) in [(1, 18, round % 2 * 4 - 1), (2, 17, 2 - round % 2 * 2)] {
      rows.push("Long term fuel % trim - Bank {bank};{long};%")
      rows.push("Short term fuel % trim - Bank {bank};{short};%")
    }
  }

  var log = "\"SECONDS\";\"PID\";\"VALUE\";\"UNITS\";\n"
  for number, row in rows {
    time = "{54_000 + (number + 1) / 8}.{((number + 1) % 8 * 125).zero_pad(3)}"
    log += "\"{time}\";\"{row.replace(";", `";"`)}\";\n"
  }

  with_tool(() => {
    report = merged_report(log)
    expect report[0]
      == "Merged by time. Used 40 of 46 rows. Set aside: 6 from a cold engine "
        + "(below 70 °C). {no_status}"
    expect report[1].contains("idle 400-1199 <60% +19.0% ±2.0 lean (20) +18.0% ±1.0 lean (20)")
    expect report[3].starts_with("Likely causes 1. Vacuum leak, both banks (score 5)")
  })
}

test "each of a long log's coolant rows has its own unit" with scenarios {
  log = """
    time,pid,value,units
    1.0,Engine RPM,800,rpm
    1.1,load,20,%
    1.2,ltft1,5,%
    1.3,coolant,100,°F
    1.4,stft1,1,%
    1.5,coolant,100,°C
    0.2,Battery voltage,NO DATA,V
    1.6,stft1,1,%
    1.7,coolant,157,
    1.8,stft1,1,%
    1.9,coolant_c,90,
    2.0,stft1,2,%
    2.1,Engine RPM,NO DATA,rpm
    2.2,stft1,1,%
    """
  with_tool(() => {
    expect merged_report(log, "--coolant-unit f")[0]
      == "Merged by time. Used 2 of 6 rows. Set "
        + "aside: 2 from a cold engine (below 70 °C), 1 with a value missing, 1 damaged (first at "
        + "log.csv:14). {no_status}"
  })
}

const long_log = "time,pid,value,units\n1.0,rpm,800,rpm\n1.1,load,20,%\n1.2,coolant,100,°C\n"
  + "1.3,ltft1,5,%\n1.4,stft1,1,%\n"

test "a long log is refused at a coolant row with no unit, or for a sensor it lacks"
    with scenarios {
  with_tool(() => {
    write_file("log.csv", long_log.replace("°C", ""))
    expect run_command("--merge log.csv") == refusal(
      1,
      "log.csv:4: this coolant row has no unit. Pass --coolant-unit c or --coolant-unit f",
    )

    write_file("log.csv", long_log.replace("load", "Last"))
    expect run_command("--merge log.csv") == refusal(
      1,
      "log.csv: no column holds engine load, and no row's pid names it. If one does, call it load",
    )
  })
}

test "without --merge, the refusal of a long header names it" with scenarios {
  (log, line) = each((long_log, 1), ("pid;value\n", 1), ("{names}time,pid,value,load\n", 2))
  with_tool(() => {
    expect run_command("", input: log) == refusal(
      1,
      "standard input:{line}: this log gives one sensor at a time, by its pid and value. Pass --merge",
    )
  })
}

test "without --merge, a later long header is still a damaged row" with scenarios {
  with_tool(() => {
    expect run_command("", input: "{names}time,pid,value,units\n{lean_idle}").stdout
      .starts_with("Used 20 of 21 rows. Set aside: 1 damaged (first at standard input:2).\n")
  })
}

const sparse_log = "time,{names}1.0,800,20,,,,\n1.1,,,90,2,,\n1.2,,,,,1,5\n"

test "a log with times and no usable row gets a hint to merge" with scenarios {
  with_tool(() => {
    expect sections(run_command("", input: sparse_log))[0]
      == "Used 0 of 3 rows. Set aside: 3 with a value missing. {merge_hint}"
  })
}

test "the hint to merge goes by all the logs, and needs each of its three reasons" with scenarios {
  (options, first, second, is_hinted) = each(
    ("", "{names},,,,,\n", "{names}time,{names}", true),
    ("", "time,seconds,{names}", "{names},,,,,\n800,20,30,2,1,1\n", true),
    ("", sparse_log, names + lean_idle, false),
    ("", sparse_log.replace("time", "clock"), names, false),
    ("", "time,{names}1,800,20,30,2,1,1\noops\n", names, false),
    (" --merge", sparse_log.replace("1.2", "9"), "time,{names}", false),
  )

  with_tool(() => {
    write_file("a", first)
    write_file("b", second)
    result = run_command("a b{options}")
    expect result.exit_code == 0 and sections(result)[0].ends_with(merge_hint) == is_hinted
  })
}

test "a target idle that's named in another script isn't the engine's speed" with scenarios {
  polls = "T,Coolant (ºC),90\nT,fuel_status,CL\nT,rpm,2600\nT,Целевой ХХ (rpm),750\n"
    + "T,目标怠速 (rpm),750\nT,ΔRPM,750\nT,load,20\nT,ltft1,3\nT,stft1,@"
  with_tool(() => {
    report = merged_report("time,pid,value\n{rows_like(polls)}")
    expect report[0] == "Merged by time. Used 20 of 20 rows."
    expect report[1].contains("revving 2400+ <60% +3.0% ±1.0 normal (20)")
    expect report[2].starts_with("Normal: revving Unknown: idle, creep, cruise, climb, sprint")
  })
}

fn Remarks.counts(self) -> (Size, Size, Bool) { (@incomplete, @damaged, @lacks_fuel_status) }

test "a merged log is read as the rows that a slow search fills in" (seed: u64, cut: u8) {
  (log, filled) = any_polled_log(seed)
  trace(log)
  written = ["", "\u{feff}"][cut % 2] + log.replace("\n", ["\n", "\r\n"][cut / 2 % 2])
  (found, expected) = (
    read_log(written, merges: true, feed: :pieces(20 + Int(cut))).contents(),
    read_log(filled).contents(),
  )
  expect found.totals == expected.totals
  expect found.remarks.counts() == expected.remarks.counts()
}

test "the generated polled logs have plenty of rows that are used, and that are cold" {
  var pooled = Contents {}
  for seed in 0..20 {
    pooled.add(read_log(any_polled_log(u64(seed)).0, merges: true).contents())
  }

  expect pooled.totals.readings - pooled.totals.unusable.sum() >= 50
  expect pooled.totals.unusable[Int(Unusable.cold)] >= 25
}

test "merging changes no sum of a log that has every value" (seed: u64, hints: Hints) {
  log = any_complete_log(seed)
  trace(log)
  (merged, plain) = (read_log(log, hints, merges: true).contents(), read_log(log, hints).contents())
  expect (merged.totals, merged.usable) == (plain.totals, plain.usable)
  expect merged.remarks.has_second_bank == plain.remarks.has_second_bank
}

test "a polled log with damaged bytes is read or refused alike, however it's cut" (
  seed: u64,
  hints: Hints,
  cut: u8,
) {
  bytes = damaged(any_polled_log(seed).0, seed)
  expect read_log(bytes, hints, merges: true)
    == read_log(bytes, hints, merges: true, feed: :pieces(20 + Int(cut)))
}
