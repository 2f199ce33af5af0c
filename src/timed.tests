const wide = "time,rpm,load,coolant_c,stft1,ltft1"

// A word for each line that counts: a reading's temperature, or why it was set aside.
fn outcomes(log: Str, hints: Hints = Hints {}) -> Text {
  var merger = Merger(hints), words = List<Text>()
  for line in log.lines() {
    found = merger.add_line(line) catch BadRow(bad) {
      words.push(bad.name)
      continue
    }

    if found is some(reading) { words.push("{reading.coolant_celsius}") }
  }

  _ = merger.finish()
  words.join(" ")
}

test "the time has four names" {
  name = each("time", "SECONDS", "Time (s)", "\"time (sec)\"")
  expect outcomes(wide.replace("time", name) + "\n1,800,20,90,1,2") == "90"
}

expect outcomes(wide.replace("time", "Time (ms)")) fails Problem.no_time
expect outcomes("# only a comment") fails Problem.no_header

test "a row with no short-term trim isn't counted" {
  expect outcomes("{wide}\n1,800,20,90,{each("", "N/A", "99", "-100")},2") == ""
}

test "blank lines and comments forget nothing" {
  between: Text = each("", "# load", "#{wide}", "#1.5,,,20,,")
  expect outcomes("{wide}\n1,800,20,90,,2\n{between}\n2,,,,1,") == "90"
}

test "a damaged row is counted, and forgets everything" {
  row = each(
    ",,,,,",
    "1,,,,",
    "1,,,,,,",
    "1,,,216,,",
    "1,,,,,\"",
    "0:00:01,,,,,load",
    "1799400000,,load",
  )
  expect outcomes("{wide}\n1,800,20,90,,2\n{row}\n2,,,,1,") == "damaged incomplete"
}

test "a line that might make cold rows look warm is still refused" {
  (line, problem) = each(
    ("17,rpm,load,coolant_f,stft1,ltft1", Problem.no_time),
    ("Zeit,Drehzahl,Last,Wasser (°F),Kurz,Lang", :other_coolant_unit),
    ("0:00:01,1/min,%,F,%,%", :other_coolant_unit),
    ("# coolant_f", :commented_header),
    ("# rpm,load,coolant_c,stft1,ltft1", :commented_header),
  )

  found = outcomes("{wide}\n{line}\n2,800,20,100,1,2") catch Problem(e) { e.message() }
  expect found == problem.message()
}
