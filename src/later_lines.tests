// Later headers, even marred or hidden ones, and the rows and comments that only resemble them.
import server/scenarios { run_command, write_file }
import ./engine { Unusable }
import ./logs { Contents, read_log }
import ./main { merged_report, refusal, with_tool }
import ./samples { all_names, log_starts, names, rows_like, timed_names }
import ./sensors { Sensor }

test "a second header can change the columns and their units" {
  Contents { totals, remarks, .. } = read_log(
    "rpm,load,ect_c,stft1,ltft1\n800,20,100,1,2\nload;rpm;ect_f;stft1;ltft1\n20;800;100;1;2\n"
  ).contents()

  expect (totals.readings, totals.unusable[Int(Unusable.cold)], remarks.damaged) == (2, 1, 0)
}

test "a damaged row costs only itself, whichever sensor it names" {
  sensor = each(Sensor.all)
  row = "800,20,90,2,1,2,3,4"
  for word in vocabulary.spellings(sensor) {
    for column in 0..8 {
      var cells = row.split(',').list()
      cells[column] = word
      for line in [cells.join(","), "\"{cells.join(`","`)}\"", "\"{cells.join(",")}"] {
        expect read_log("{all_names}\n{line}\n{row}").contents()
          == read_log("{all_names}\nnoise\n{row}").contents()
      }
    }
  }
}

// With no number or unit in it, a later line that names just one sensor is taken for a header.
expect read_log("{all_names}\nnoise\nRPM,Last,Temperatur,Status,K1,L1,K2,L2\n")
  .contents() fails :missing(:coolant)

test "below a wide header, a long one that names a sensor needs its labels unbroken" {
  expect read_log("{timed_names}\ntime;pid;\"val,ue\";load\n", merges: true)
    .contents() fails :needs_merge
}

test "below a long header, a line with a time is a row whatever it names" with scenarios {
  polls = "T,coolant,90,°C\nT,fuel_status,CL,\nT,rpm,800,rpm\nT,load,20,%\nT,ltft1,3,%\nT,stft1,@,%"
  log = "time,pid,value,units\n{rows_like(polls)}"
    + "21,rpm,load,coolant_f,stft1,ltft1\n22,800,20,100,1,25\n23,stft1,1,%\n"
  with_tool(() => {
    report = merged_report(log)
    expect report[0]
      == "Merged by time. Used 20 of 23 rows. Set aside: 1 with a value missing, "
        + "2 damaged (first at log.csv:122)."
    expect report[1].contains("idle 400-1199 <60% +3.0% ±1.0 normal (20)")
  })
}

// A header as a logger might leave it: after half a row, or with a stray byte anywhere in it.
fn marred_headers(written: Str) -> List<Text> {
  var headers = List<Text>()
  row = `"7","800","20",90,"1","2"`
  for end in 0..=row.size { headers.push(row[..end] + written) }
  for stray in ["\"", "\r", "\n", "\0", "\u{feff}", "#", " ", ",", ";"] {
    for at in 0..=written.size { headers.push(written[..at] + stray + written[at..]) }
  }

  headers
}

// Under the first header, the later row would pass for a warm one.
test "a cold row adds to no sum, however the header above it is marred" {
  later = each("time,rpm,load,ect_f,stft1,ltft1", "time,rpm,ect_c,load,stft1,ltft1")
  quote = each("", "\"")
  warm = "time,rpm,load,ect_c,stft1,ltft1\n7,800,20,90,1,2\n"
  for marred in marred_headers(quote + later.replace(",", "{quote},{quote}") + quote) {
    contents = read_log("{warm}{marred}\n8,800,20,100,1,25\n").contents() catch _ { continue }
    expect (marred, contents.totals.sums) == (marred, read_log(warm).contents().totals.sums)
  }
}

// Under the first header, or with its last temperature, the later rows would pass for warm ones.
test "a cold row adds to no sum when it's merged, however the header above it is marred" {
  warm = each(
    "time,rpm,load,ect_c,stft1,ltft1\n7,800,20,90,1,2\n",
    "time,pid,value,units\n7,rpm,800,\n7,load,20,\n7,ect,90,C\n7,ltft1,2,\n7,stft1,1,\n",
  )

  (later, rows) = each(
    ("time,rpm,load,ect_f,stft1,ltft1", "8,800,20,100,,25\n8,,,,1,\n"),
    ("time,pid,value,units", "8,ect,100,F\n8,stft1,9,\n"),
    ("time,value,pid,units", "8,100,ect,F\n8,9,stft1,\n"),
  )

  for marred in marred_headers(later) {
    contents = read_log("{warm}{marred}\n{rows}", merges: true).contents() catch _ { continue }
    expect (marred, contents.totals.sums)
      == (marred, read_log(warm, merges: true).contents().totals.sums)
  }
}

test "cold rows aren't read in the old unit when a new header can't be read" with scenarios {
  (start, complaint) = each(
    (`"12","80"time"`, "this header has a stray quote or carriage return"),
    (`Vacuum ("Hg)`, "this header has a stray quote or carriage return"),
    ("#", "this comment looks like a new header. Remove its # or the whole line"),
  )

  log = "time,{names}0,800,20,90,2,1,0\n"
    + "{start},rpm,load,coolant_f,fuel_status,stft1,ltft1\n"
    + "0,800,20,100,2,1,25\n".repeat(20)
  with_tool(() => {
    expect run_command("", input: log) == refusal(1, "standard input:3: {complaint}")
  })
}

// Headers in which only these two names are known.
fn headers_naming(first: Str, second: Str) -> List<Text> {
  with_commas: List<Text> = [
    "{first},{second}",
    "Zeit,{first},Wasser,17, {second} ",
    "Zeit,\"{first},{second}",
    "\"{first[..2]}, {first[2..]}\",\"{second[..2]}, {second[2..]}\",Wasser,17",
  ]

  [",", ";", "\t", "|"].flat_map(separator => with_commas.map(line => line.replace(",", separator)))
    + ["Zeit, s;{first};{second};Kurz, 1, %;Lang, 1, %"]
}

test "a changed header that names two sensors is never ignored, with or without a #" {
  set_time_limit(120s)
  (start, merges) = each(log_starts)
  mark = each("", "#", " ## ")
  for first in Sensor.all {
    for second in Sensor.all.filter(sensor => sensor != first) {
      for line in headers_naming(first.name, second.name) {
        log = "{start}{mark}{line}\n"
        expect (log, read_log(log, merges: merges).refused_line()) == (log, start.count("\n") + 1)
      }
    }
  }
}

test "a header behind a # is refused, though it can't be read" with scenarios {
  (above, comment, cold_row) = each(
    (
      "rpm,load,coolant_c,stft1,ltft1\n800,20,90,-1,0\n800,20,90,1,0",
      "# rpm,load,Water Temp (°F),stft1,ltft1",
      "800,20,100,@,15",
    ),
    (
      "coolant_c,rpm,load,stft1,ltft1\n90,800,20,-1,0\n90,800,20,1,0",
      "# end of logcoolant_f,rpm,load,stft1,ltft1",
      "100,800,20,@,15",
    ),
  )

  with_tool(() => {
    write_file("log.csv", "{above}\n{comment}\n{rows_like(cold_row)}")
    expect run_command("log.csv") == refusal(
      1,
      "log.csv:4: this comment looks like a new header. Remove its # or the whole line",
    )
  })
}

expect read_log("{all_names}\n#rpm;load;coolant_f\n").refused_line() == 2
expect read_log("{all_names}\n# \"rpm\", load, coolant\n").refused_line() == 2
expect read_log("{all_names}\n# rpm;load,oil\n").refused_line() == 2

test "a comment in another script can't hide a header" {
  layout = layouts.wide(header.read("rpm,load,coolant_c,stft1,ltft1"), Hints {})
  comment = each("# конецcoolant_f,Drehzahl", "# 负荷 load,转速 rpm,水温 ect℃,短 stft1,长 ltft1")
  expect check_comment(comment, :untimed(layout), Hints {}) fails :commented_header
  check_comment("# Целевой ХХ (rpm),load", :untimed(layout), Hints {})
}

test "a comment is skipped unless it might change the header" {
  comment: Text = each("# load", "# {all_names}", "#800,20,90,2,1,2,3,4")
  rows = "800,20,90,2,1,2,3,4\n"
  expect read_log("#rpm,load,ect_f,stft1,ltft1\n{all_names}\n{comment}\n{rows}").contents()
    == read_log("{all_names}\n{rows}").contents()
}

test "a comment is skipped if it names one sensor, however often" {
  (start, merges) = each(log_starts)
  name = each(Sensor.all).name
  expect read_log("{start}# time,{name},{name},oil\n", merges: merges)
    == read_log("{start}\n", merges: merges)
}

test "a comment is skipped if it repeats the header" {
  line = each(timed_names, `"Time, s","Engine RPM, rpm","Load, %","ECT, °C","STFT, B1","LTFT, B1"`)
  (mark, merges) = (each("#", " # "), each(false, true))
  expect read_log("{line}\n{mark}{line}\n", merges: merges).refused_line() is none
}
