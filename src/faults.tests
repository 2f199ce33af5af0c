fn table_with(line: Str) -> Text {
  "fault A  leak\n  affects one bank\n  3 idle is lean\n  {line}\n  check Look.\n  check Listen.\n"
}

fn complaint(text: Str) -> Text {
  _ = parse(text) catch e { return "{e.line}: {e.message}" }
  "accepted"
}

expect parse(standard_table).size == 13

test "a fault is read with all of its parts" {
  [fault] = parse("\u{feff}" + table_with("# a comment")) else panic("there's one fault")
  expect fault == Fault {
    name: "A leak",
    reach: :one_bank,
    signs: [Sign { weight: 3, condition: :idle, expected: :mixture(:lean) }],
    check: "Look. Listen.",
  }
}

test "a sign reads back as the report words it" (sign: Sign) {
  text = table_with("{sign.weight} {sign.words()}")
  if sign.expected is :compared(_, :condition(other)) and other == sign.condition {
    expect complaint(text) == "4: a condition can't be compared with itself"
  } else {
    expect parse(text)[0].signs[1] == sign
  }
}

test "a wrong line is named" {
  (line, start) = each(
    ("0 idle is lean", "4: a sign starts with a weight"),
    ("idle is lean", "4: expected affects, check, or a sign"),
    ("1 parked is lean", "4: \"parked\" isn't one of the conditions"),
    ("1 idle is like the bank", "4: \"the bank\" isn't one of the conditions"),
    ("1 idle is", "4: expected lean"),
    ("affects every bank", "4: this fault already says"),
  )

  expect complaint(table_with(line)).starts_with(start)
}

test complaint {
  "# nothing"                        => "0: the table has no faults"
  "3 idle is lean"                   => "1: expected \"fault\" and a name"
  "fault A\naffects both"            => "2: a fault affects \"every bank\" or \"one bank\""
  "fault A\n1 idle is normal"        => "1: this fault needs a sign that's lean, rich or erratic"
  "fault A\n1 idle is lean"          => "1: this fault needs a check"
  "fault A\n1 idle is lean\ncheck B" => "1: this fault needs to say what it affects"
}

expect complaint(table_with("").repeat(2)) == "7: an earlier fault has this name"
