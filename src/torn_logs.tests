// Logs that were cut short.
import server/scenarios { run_command, write_file }
import ./logs { read_log }
import ./main { no_status, sections, with_tool }
import ./samples { log_starts, rows_like, timed_names }

test "a log that ends in half a header or half a long row is still read" with scenarios {
  polls = "T,coolant,90,°C\nT,rpm,2600,rpm\nT,load,20,%\nT,ltft1,3,%\nT,stft1,@,%"
  with_tool(() => {
    write_file(
      "wide.csv",
      "time,rpm,load,coolant_c,stft1,ltft1\n{rows_like("T,800,20,90,@,2")}time,rpm,lo",
    )
    write_file("long.csv", "time,pid,value,units\n{rows_like(polls)}31,coolant,90,°")
    result = run_command("--merge wide.csv long.csv")
    expect result.stderr == ""
    report = sections(result)
    expect report[0]
      == "Merged by time. Used 40 of 42 rows. Set aside: 2 damaged (first at wide.csv:22). "
        + no_status
    expect report[2].starts_with("Normal: idle, revving Unknown:")
  })
}

// What may follow a log's first reading, without `--merge` and with it.
const wide_sequel = "# {timed_names}\r\n# rpm,load_absolute\n# ect_fan\n"
  + "\"Time\";\"Engine RPM\";\"Load\";\"ECT (°F)\";\"STFT1\";\"LTFT1\";\"STFT2\";\"LTFT2\"\r\n"
  + "s;rpm;%;°F;%;%;%;%\r\n2;800;20;190;1;2;3;4\r\n{timed_names}\n3,800,20,Fault,1,2\n"

const long_sequel = "time,pid,value,units\n# time,pid,value,units\n4,ect,90,°C\n4,ect_f,190,deg F\n"

test "a sound log that's cut short is never refused for it" {
  (start, merges) = each(log_starts)
  log = "{start}{timed_names}\n{wide_sequel}{if merges { long_sequel } else { "" }}"
  for end in start.size..=log.size {
    expect (end, read_log(log.bytes[..end], merges: merges).refused_line()) == (end, none)
  }
}

test "a last line reads as if it had its line feed, but is damaged where that would be refused" {
  set_time_limit(120s)
  (start, merges) = each(log_starts)
  for line in (wide_sequel + long_sequel + "s,rpm,%,°F,%,%\n4,ect,90").lines() {
    for end in 1..=line.size {
      torn = concat([start, line.bytes[..end]])
      var expected = read_log(concat([torn, "\n"]), merges: merges)
      if expected.refused_line() is not none {
        expected = read_log("{start}noise\n", merges: merges)
      }

      expect (line, end, read_log(torn, merges: merges)) == (line, end, expected)
    }
  }
}

expect read_log("# note\ntime,rpm,lo", merges: each(false, true)).refused_line() == 2
