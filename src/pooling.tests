// Several logs of one car, and the trims that never moved in one of them.
import server/scenarios { run_command, write_file }
import ./main { sections, with_tool }
import ./samples { lean_idle, names, rows_like }

test "logs with different columns are pooled" with scenarios {
  with_tool(() => {
    write_file("more.csv", "stft1;ltft1;ect;load;rpm\r\n8,0;10;158;20;800\r\n50;0;157,9;20;800\r\n")
    expect run_command("lean.csv more.csv --coolant-unit f").stdout
      .contains("+18.0% ±1.0 lean (21)")
  })
}

test "many logs add up to one that has all their rows" with scenarios {
  trips = List.filled_by(
    9,
    trip => rows_like("{400 * trip},{10 * trip},90,2,@,{trip}") + "800,20,9,,1,1\n,,,,,\n",
  )
  with_tool(() => {
    for number, trip in trips { write_file("{number}", names + trip) }
    expect run_command("0 1 2 3 4 5 6 7 8") == run_command("", input: names + trips.join(""))
  })
}

test "a log that's named twice counts once" with scenarios {
  with_tool(() => {
    write_file("ten.csv", names + "750,20,90,2,-1,18\n750,20,90,2,1,18\n".repeat(5))
    write_file("road.csv", names + rows_like("1800,30,90,2,@,2"))
    output = run_command("ten.csv road.csv ten.csv").stdout
    expect output.starts_with("Used 30 of 30 rows.\n")
    expect output.contains("too few readings (10)") and not output.contains("Likely causes")
  })
}

// The logs are alike but for their names, and each has one damaged row.
test "each spelling of a name is read once, in its first place" (picks: [u8; 4]) with scenarios {
  named = picks.map(pick => ["a", "./a", "copy", "A"][pick % 4])
  count = Set.of(picks.map(pick => pick % 4)).size
  with_tool(() => {
    for name in ["a", "copy", "A"] { write_file(name, "{names}800,20,90,2,1,2\noops\n") }
    expect run_command(named.join(" ")).stdout.starts_with(
      "Used {count} of {2 * count} rows. Set aside: {count} damaged (first at {named[0]}:3)."
    )
  })
}

test "the first log with a problem is named, though a later one is read sooner" with scenarios {
  with_tool(() => {
    write_file("long.csv", names + lean_idle.repeat(20) + "oops\n")
    write_file("short.csv", names + "oops\n")
    expect run_command("lean.csv long.csv short.csv").stdout
      .contains("2 damaged (first at long.csv:402)")

    write_file("long.csv", names + lean_idle.repeat(20) + "rpm,load,stft1,ltft1\n")
    expect run_command("lean.csv long.csv missing").stderr.starts_with("fuel-trim: long.csv:402: ")
  })
}

const frozen_notice = "Trims that never moved in a log were left out."

test "a dead log doesn't hide a lean one" with scenarios {
  with_tool(() => {
    write_file(
      "dead.csv",
      names + "750,20,90,2,0,0\n".repeat(400) + "1800,30,90,2,0,0\n".repeat(20),
    )
    write_file("road.csv", names + "1800,30,90,2,1,8\n".repeat(5))
    output = run_command("dead.csv lean.csv road.csv").stdout
    expect output.starts_with("Used 445 of 445 rows. {frozen_notice}\n")
    expect output.contains("idle       400-1199   <60%  +18.0% ±1.0 lean (20)\n")
    expect output.contains("cruise     1200-2399  <60%  too few readings (5)\n")
    expect output.contains("1. Vacuum leak (score 3)")
  })
}

// What one log has of one bank in one condition.
table Trace     | rows: Size | trim: Int | wander: Int | is_dead: Bool = false {
  absent        | 0          | 0         | 0
  brief         | 19         | 0         | 0
  healthy       | 20         | 2         | 1
  lean          | 20         | 18        | 1
  pegged        | 20         | -20       | 0
  dead          | 20         | 0         | 0           | true
  dead_and_lean | 30         | 19        | 0           | true
}

// The rows of a log with these traces on each bank, at idle and then in a cruise.
fn traced_rows(traces: [[Trace; 2]; 2], keeps_dead: Bool) -> Text {
  var text = ""
  for condition, banks in traces {
    for row in 0..30 {
      trims = banks.map(each => {
        if row >= each.rows or (each.is_dead and not keeps_dead) { return "," }
        "{each.wander * (row % 2)},{each.trim}"
      })

      text += "{800 + 1000 * condition},20,90,2,{trims.join(",")}\n"
    }
  }

  text
}

test "logs are judged as if their dead trims were blank" (logs: [[[Trace; 2]; 2]; 3], size: u8)
    with scenarios {
  given = logs[..1 + size % 3]
  columns = names.replace("\n", ",stft2,ltft2\n")
  with_tool(() => {
    for number, log in given { write_file("{number}", columns + traced_rows(log, true)) }
    found = sections(run_command(["0", "1", "2"][..given.size].join(" ")))
    whole =
      sections(run_command("", input: columns + given.map(log => traced_rows(log, true)).join("")))
    live =
      sections(run_command("", input: columns + given.map(log => traced_rows(log, false)).join("")))

    expect found[2..] == live[2..]
    expect found[1].replace("trim never moved", "not recorded")
      == live[1].replace("trim never moved", "not recorded")
    expect found[1].count("not recorded") == whole[1].count("not recorded")
    expect found[0] == if found[1] == whole[1] { whole[0] } else { "{whole[0]} {frozen_notice}" }
  })
}
