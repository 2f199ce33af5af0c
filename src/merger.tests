import ./logs { merged_lines }

const wide = "time,rpm,load,coolant_c,stft1,ltft1"

fn refusal(log: Str, hints: Hints = Hints {}) -> Problem? {
  _ = merged_lines(log, hints) catch Problem(problem) { return problem }
  none
}

test "the time has four names" {
  name = each("time", "SECONDS", "Time (s)", "\"time (sec)\"")
  expect merged_lines(wide.replace("time", name) + "\n1,800,20,90,1,2") == "90"
}

expect merged_lines(wide.replace("time", "Time (ms)")) fails Problem.no_time
expect merged_lines("# only a comment") fails Problem.no_header

test "a row with no short-term trim isn't counted" {
  expect merged_lines("{wide}\n1,800,20,90,{each("", "N/A", "99", "-100")},2") == ""
}

test "blank lines and comments forget nothing" {
  between: Text = each("", "# load", "#{wide}", "#1.5,,,20,,")
  expect merged_lines("{wide}\n1,800,20,90,,2\n{between}\n2,,,,1,") == "90"
}

test "a damaged row is counted, and forgets everything" {
  row = each(
    ",,,,,",
    "1,,,,",
    "1,,,,,,",
    "1,,,216,,",
    "1,,,,,\"",
    "0:00:01,,,,,load",
    "1799400000,,load",
  )
  expect merged_lines("{wide}\n1,800,20,90,,2\n{row}\n2,,,,1,") == "damaged incomplete"
}

test "a line that might make cold rows look warm is still refused" {
  (line, problem) = each(
    ("17,rpm,load,coolant_f,stft1,ltft1", Problem.no_time),
    ("Zeit,Drehzahl,Last,Wasser (°F),Kurz,Lang", :other_coolant_unit),
    ("0:00:01,1/min,%,F,%,%", :other_coolant_unit),
    ("# coolant_f", :commented_header),
    ("# rpm,load,coolant_c,stft1,ltft1", :commented_header),
  )

  expect refusal("{wide}\n{line}\n2,800,20,100,1,2") == problem
}

// All that a reading needs but its short-term trim.
const long = "time,pid,value,units\n1,Engine RPM,800,rpm\n1,load,20,%\n1,ltft1,5,%\n1,ect,90,°C\n"
const poll = "2,stft1,1,%\n"

test "a long row for another sensor is skipped, time and all" {
  row = each(
    "0,Speed,5,km/h",
    "9,Battery,NO DATA,V",
    "soon,Turbo speed,N/A,rpm",
    ",,,",
    "0,stft2,x,%",
  )
  expect merged_lines("{long}{row}\n{poll}", Hints { has_two_banks: false }) == "90"
}

test "a damaged long row isn't taken for a header" {
  row = each(
    "soon,Engine RPM,800,rpm",
    ",Engine RPM,N/A,rpm",
    "soon,coolant_c,-,",
    "soon,load,20,rpm",
    "Engine RPM,800,rpm",
    "1,Engine RPM,NO DATA,rpm",
    "1,fuel_status,3,",
    "1,rpm,load,coolant_f,stft1,ltft1",
    "\"1\",\"rpm\",\"load",
    "1,Speed,0,km1,ect,20,°C",  // Skipping this would leave the warm value standing.
  )

  expect merged_lines("{long}{row}\n{poll}") == "damaged incomplete"
}

test "a coolant row's unit comes from its units or its name, or else from the user" {
  (row, given, expected) = each(
    ("ect,100,℉", CoolantUnit.c, "37"),
    ("ect,100,\"deg. C\"", :f, "100"),
    ("ect_f,100,", :c, "37"),
    ("ect_c,100,°C", :f, "100"),
    ("ect,100,", :f, "37"),
    ("ect,100,-", :c, "100"),
    ("ect,215,°F", :c, "101"),
    ("ect,215,°C", :f, "incomplete"),
  )

  expect merged_lines("{long}1,{row}\n{poll}", Hints { coolant_unit: given }) == expected
}

test "a coolant row whose unit is in doubt is refused" {
  start = each("1,ect", "soon,ect")
  value = each("100", "", "NO DATA")
  expect refusal("{long}{start},{value},") == :no_row_unit
  expect refusal("{long}{start}_c,{value},°F") == :two_row_units
  expect refusal("{long}{start}_c,{value},{each("K", "%", "°")}", Hints { coolant_unit: :c })
    == :unknown_row_unit
}

test "a long log is refused if it never names a sensor that it needs" {
  sensor = each(Sensor.rpm, :load, :coolant, :stft1, :ltft1, :stft2, :ltft2)
  rows = Sensor.all.filter(other => other != sensor).map(other => "{other.name};;1\n").join("")
  log = "PID;Value;Seconds\n{rows}"
  hints = Hints { coolant_unit: :c }
  expect refusal(log, hints) == :never_named(sensor)
  expect refusal("{log}{sensor.name};NO DATA;1", hints) is none
  expect (refusal(log, Hints { ..hints, has_two_banks: false }) is none) == (sensor.bank == "2")
}

test "a later header may be of either form, and forgets everything" {
  first: Text = each(long, "{wide}\n1,800,20,90,,5\n", "time,pid,value,a,b,c\n1,rpm,800,,,\n")
  later: Text = each(
    "time,pid,value,units\n{poll}2,rpm,800,\n2,load,20,\n2,ltft1,5,\n2,ect,100,F\n{poll}",
    "value;pid;time\n1;stft1;2\n800;rpm;2\n20;load;2\n5;ltft1;2\n100;ect_f;2\n1;stft1;2\n",
    "time,rpm,load,ect_f,stft1,ltft1\n2,,,,1,\n2,800,20,100,1,5\n",
  )

  expect merged_lines(first + later) == "incomplete 37"
}

test "a header with all of a wide one's columns is wide" {
  expect merged_lines("{wide},pid,value\n1,800,20,90,1,2,ect_c,20") == "90"
}

test "a header that can't be used is refused below a long one" {
  (line, problem) = each(
    ("pid,value,units", Problem.no_time),
    ("time,pid,value,value", :repeated_label(:value)),
    ("time,pid,\"value,units", :no_header),
    ("time,rpm,load,coolant_f", :missing(:stft1)),
    ("#time,value,pid,units", :commented_header),
    ("#{wide}", :commented_header),
  )

  expect refusal("{long}{line}\n{poll}") == problem
}

expect merged_lines("{long}#time,pid,value,units\n# 1,coolant_f,100,\n{poll}") == "90"
