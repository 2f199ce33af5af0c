// First rows, rows of units, and the other lines that may give the coolant another unit.
import server/scenarios { run_command, write_file }
import ./logs { read_log }
import ./main { no_status, refusal, sections, with_tool }
import ./samples { lean_idle, log_starts, names, rows_like, timed_names }

test "a row of units is set aside, and so is a damaged row that mentions a sensor" with scenarios {
  row = each("rpm,%,°C,,%,%", "800,20,NO DATA,2,1,2,load")
  with_tool(() => {
    expect run_command("", input: "{names}{row}\n{lean_idle}").stdout
      .starts_with("Used 20 of 21 rows. Set aside: 1 damaged (first at standard input:2).")
  })
}

test "a row of units that contradicts --coolant-unit is refused" with scenarios {
  log = "rpm,load,coolant,fuel_status,stft1,ltft1\n1/min,%,°F,,%,%\n{lean_idle}"
  with_tool(() => {
    expect run_command("--coolant-unit c", input: log) == refusal(
      1,
      "standard input:2: this row gives the coolant another unit than its header or --coolant-unit",
    )
  })
}

test "a row of units stops a wrong --coolant-unit, though one of its units is 1" with scenarios {
  log =
    "time,rpm,load,coolant,stft1,ltft1,lambda\ns,rpm,%,°F,%,%,1\n{rows_like("T,800,20,100,@,15,1")}"
  with_tool(() => {
    write_file("log.csv", log)
    expect run_command("--coolant-unit c log.csv") == refusal(
      1,
      "log.csv:2: this row gives the coolant another unit than its header or --coolant-unit",
    )
  })
}

test "a row of units isn't a header for having rpm in it" with scenarios {
  with_tool(() => {
    write_file(
      "a.csv",
      "Time,Engine RPM,Desired Idle,Engine Load,Coolant (°C),STFT B1,LTFT B1\ns,rpm,rpm,%,°C,%,%\n"
        + rows_like("T,800,750,20,90,@,2"),
    )
    write_file(
      "b.csv",
      "time,rpm,load,coolant_c,stft1,ltft1\ns,rpm,%,deg,%,%\n{rows_like("T,1800,30,90,@,3")}",
    )

    result = run_command("a.csv b.csv")
    expect result.stderr == ""
    report = sections(result)
    expect report[0] == "Used 40 of 42 rows. Set aside: 2 damaged (first at a.csv:2). {no_status}"
    expect report[2].starts_with("Normal: idle, cruise Unknown:")
  })
}

test "a later header's first row is found past a blank line and a comment" with scenarios {
  log = """
    time,rpm,load,coolant,stft1,ltft1
    s,rpm,%,°C,%,%
    1,800,20,90,1,2
    time,coolant,rpm,load,stft1,ltft1,lambda

    # resumed
    s,deg F,rpm,%,%,%,1
    2,100,800,20,1,25,1
    """
  with_tool(() => {
    expect run_command("--merge --coolant-unit c", input: log) == refusal(
      1,
      "standard input:7: this row gives the coolant another unit than its header or --coolant-unit",
    )
  })
}

test "a row of units is refused just when it contradicts the header" {
  (stated, listed) = (each(CoolantUnit.all), each(CoolantUnit.all))
  (speed, quote, separator) = (each("rpm", "1/min", ""), each("", "\""), each(",", ";"))
  for spelling in listed.spellings.words() {
    units = [speed, "%", "°{spelling}", "%", "%"].map(unit => quote + unit + quote).join(",")
    log = "rpm,load,ect_{stated.name},stft1,ltft1\n{units}\n800,20,90,1,2".replace(",", separator)
    readings = read_log(log).contents().totals.readings catch Problem(_) { 0 }
    expect readings == Int(listed == stated)
  }
}

test "a row of units isn't checked if stray separators make it resemble a header" {
  (start, merges) = each(log_starts[..2])
  expect read_log("{start}s,rpm,%,F,%,%\n", merges: merges).refused_line() == 3
  expect read_log("{start}s,rpm;load,%,F,%,%\n", merges: merges).refused_line() is none
}

test "a garbled row with a stray c isn't a row of units, once the first row is past" {
  log = "ltft1;ect_f;rpm;load;fuel_status;stft1\n;;;;;\n c ;c;--;\rO91;cl;e6.7\n"
  expect read_log(log).contents().remarks.damaged == 1
}

// All that's above the first row of a header, which may not be the log's first.
fn above_first_row(line: Str) -> List<Text> {
  [
    "{line}\n",
    "# note\n{line}\r\n\r\n# note\n \t\n",
    "{line}\n{line}\n",
    "{timed_names}\n{"1,800,20,90,1,2\n".repeat(63)}{line}\n",
    "{line}\n{"\n".repeat(70)}",
  ]
}

// The coolant's field is the fourth, where the @ is.
const first_rows: List<Text> = [
  "s,1/min,%,@,%,1",
  "1,800,20,@,1,2",
  ",,,@,,",
  "s,,,@",
  "s,1/min,1,@,1,1,1,1",
  "s,\"Hg,1,@,%,%",
  "\"h,m,s\",,,@,,",
]

test "a header's first row is refused just when its coolant's field is the other unit" {
  set_time_limit(120s)
  (stated, merges) = (each(CoolantUnit.all), each(false, true))
  (unit, spellings) = each(
    (CoolantUnit.c, ["c", "°C", "ºC", "℃", " [deg. C] ", "\"Celsius\""]),
    (CoolantUnit.f, ["f", "°F", "ºF", "℉", " [deg. F] ", "\"Fahrenheit\""]),
  )

  for above in above_first_row(timed_names.replace("_c", each("", "_{stated.name}"))) {
    expected: Size? = if unit == stated { none } else { above.count("\n") + 1 }
    for row in first_rows {
      for spelling in spellings {
        log = "{above}{row.replace("@", spelling)}\n2,800,20,100,1,25\n"
        found = read_log(log, Hints { coolant_unit: stated }, merges: merges, feed: :pieces(1000))
        expect (log, found.refused_line()) == (log, expected)
      }
    }
  }
}

test "below the first row, a bare F in the coolant's column only damages its row" {
  above = each("1,800,20,90,1,2", "1,800,20,90,1,2 ", "1,,,,,", "noise")
  log = "{timed_names}\n{above}\n{each(first_rows).replace("@", "F")}\n"
  expect read_log(log, merges: each(false, true)).refused_line() is none
}

// Only after a byte-order mark can a field that's read as blank be taken for a unit.
test "an incomplete first row is checked for the other unit only without --merge" {
  log = "note,ect_c,time,rpm,load,stft1,ltft1\n\u{feff}\"a,F,b\",,1,800,20,1,2\n"
  expect read_log(log, merges: false).refused_line() == 2
  expect read_log(log, merges: true).refused_line() is none
}

// Each way to put `speed` in one or more of a row's fields.
fn rows_with_speed(speed: Str, other: Str) -> List<Text> {
  List.filled_by(63, places => {
    List.filled_by(6, at => "{if ((places + 1) >> at) % 2 == 1 { speed } else { other }}").join(",")
  })
}

test "a first row whose only names are just rpm costs only itself" {
  set_time_limit(120s)
  (above, merges) = (each(above_first_row(timed_names)), each(false, true))
  (speed, other) =
    each(("rpm", "%"), (" RPM", "deg"), ("\"rpm\"", ""), ("[rpm]", "1"), ("rpm", "\"Hg"))
  below = "2,800,20,90,1,25\n"
  for row in rows_with_speed(speed, other) {
    // With rpm for its time alone, the row reads as it would with any other word there.
    alike: Text = if row[1..].contains(speed) { "noise" } else { row.replace(speed, "noise") }
    expected = read_log("{above}{alike}\n{below}", merges: merges, feed: :pieces(1000))
    expect (row, read_log("{above}{row}\n{below}", merges: merges, feed: :pieces(1000)))
      == (row, expected)
  }
}

test "a row with rpm is refused with the other unit, with any other name, or below the first row" {
  rows = each(
    "s,rpm,rpm,F,1,1",
    "time,pid,value,F,rpm",
    "s,rpm,rpm,Wasser (°F),%,%",
    "s,rpm,load,deg,1,1",
    "s,Engine RPM,%,deg,%,%",
    "s,rpm,\"STFT, B1\",deg,%,%",
    "noise\ns,rpm,%,deg,%,%",
    "1,800,20,90,1,2\ns,rpm,rpm,°C,%,%",
  )

  expect read_log("{timed_names}\n{rows}\n", merges: each(false, true)).refused_line()
    == 2 + rows.count("\n")
}

// A header whose coolant is in this column, then a line with `field` there, and a row at 100
// degrees.
fn resumed_log(unit: CoolantUnit, separator: Str, column: Size, others: Str, field: Str) -> Text {
  var lines: List<List<Text>> = [
    ["rpm", "load", "stft1", "ltft1"],
    List.filled(4, "{others}"),
    ["800", "20", "1", "25"],
  ]
  lines[0].insert(column, "ect_{unit.name}")
  lines[1].insert(column, field)
  lines[2].insert(column, "100")
  lines.map(line => line.join(separator) + "\n").join("")
}

test "a row with no numbers is refused just when the coolant's column has the other unit's sign" {
  stated = each(CoolantUnit.all)
  (unit, sign) = each((CoolantUnit.c, "°C"), (:c, "℃"), (:f, "°F"), (:f, "℉"))
  expected: Size? = if unit == stated { none } else { 2 }
  (separator, column) = (each(",", ";", "\t"), each(0..5))
  for others in ["Kurz 1", "", "Luft (°F)", "Luft (°C)", "\"Bank{separator} 1\"", `Druck ("Hg)`] {
    for field in ["{sign}", "Wasser ({sign})", "\"Wasser{separator} {sign}\"", "\"Wasser {sign}"] {
      log = resumed_log(stated, separator, column, others, field)
      expect (log, read_log(log).refused_line()) == (log, expected)

      // Latin-1
      expect (log, read_log(log.bytes.replace("°", [0xb0])).refused_line()) == (log, expected)
    }
  }
}

test "a row with a number, or with no sign, is only damaged, unless it's a first row of units" {
  (others, field) = each(
    ("800", "100 °F"),
    (`"-1,5"`, "°F"),
    ("1799373925", "°F"),
    ("Kurz", "Fehler"),
    ("Kurz", "ВодаF"),  // Its last letter but one ends with the byte that's ° in Latin-1.
  )

  log = resumed_log(:c, ",", each(0..5), others, field)
  (first, some(rest)) = log.cut('\n') else panic("it has three lines")
  expect read_log("{first}\n,,,,\n{rest}").contents().remarks.damaged == 1
  if field == "°F" {
    expect read_log(log).refused_line() == 2
  } else {
    expect read_log(log).contents().remarks.damaged == 1
  }
}

test "a comment is refused just when a field names the coolant with the other unit" {
  (stated, unit) = (each(CoolantUnit.all), each(CoolantUnit.all))
  expected: Size? = if unit == stated { none } else { 2 }
  (separator, column) = (each(",", ";", "\t"), each(0, 2, 4))
  for name in vocabulary.spellings(:coolant) {
    for suffix in unit.spellings.words() {
      for field in ["{name}_{suffix}", " {name} (°{suffix})", "\"{name}{separator} {suffix}\""] {
        log = resumed_log(stated, separator, column, "outside 40 °F or 4 °C", field)
        (first, some(rest)) = log.cut('\n') else panic("it has three lines")
        expect (log, read_log("{first}\n# {rest}").refused_line()) == (log, expected)
        expect (log, read_log("{first}\n# {rest.replace(name, "oil")}").refused_line())
          == (log, none)
      }
    }
  }
}

test "a comment on the weather is skipped" with scenarios {
  with_tool(() => {
    expect run_command("", input: "{names}# outside it was 40 °F\n{lean_idle}")
      == run_command("lean.csv")
  })
}

test "a comment on ΔCoolant in °F is refused below a Celsius header" with scenarios {
  with_tool(() => {
    expect run_command("", input: "{names}800,20,90,2,1,18\n# ΔCoolant (°F)\n800,20,90,2,-1,18\n")
      == refusal(
        1,
        "standard input:3: this comment looks like a new header. Remove its # or the whole line",
      )
  })
}

test "a log that resumes in °F under a header that isn't known is refused" with scenarios {
  (resumed, complaint) = each(
    (
      "Drehzahl,Last,Wasser (°F),Kurz,Lang",
      "this row gives the coolant another unit than its header or --coolant-unit",
    ),
    (
      "# rpm,load,coolant_f",
      "this comment looks like a new header. Remove its # or the whole line",
    ),
  )

  log = "rpm,load,coolant_c,stft1,ltft1\n750,20,90,-1,2\n750,20,90,1,2\n{resumed}\n"
    + "750,20,100,-1,20\n750,20,100,1,20\n".repeat(10)
  with_tool(() => {
    write_file("log.csv", log)
    expect run_command("log.csv") == refusal(1, "log.csv:4: {complaint}")
  })
}

test "a degree sign isn't a letter, however it's written" {
  in_utf8 = "° º ˚ ᵒ Â° Âº Ã‚Â° ï¿½ \u{fffd}".words().map(sign => copy sign.bytes)
  unit = each(CoolantUnit.all)
  for sign in in_utf8 + [[0xb0], [0xba]] {
    expect vocabulary.recognize(concat(["Coolant (", sign, "{unit.name})"]))?.coolant_unit == unit
    expect of_long_row(SensorName { sensor: :coolant }, concat([sign, unit.name]), Hints {}) == unit
  }
}
