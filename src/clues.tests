fn clues_in(line: Str) -> List<Clue> { Clue.all.filter(clue => anywhere(line, clue)) }

test clues_in {
  "s,rpm,%"        => []
  "800,20,load"    => [:more_than_rpm]
  "s,rpm,rpm"      => [:more_than_a_bare_name]
  "ect_f"          => [:more_than_a_bare_name, :more_than_rpm]
  "ect,ect_f"      => [:more_than_a_bare_name, :more_than_rpm, :two_names]
  "rpm,load"       => [:two_sensors, :more_than_a_bare_name, :more_than_rpm, :two_names]
  "time,pid,pid"   => [:two_names]
  "time,value,pid" => [:two_names, :pid_and_value]
}

test "each way to split a line finds names that the other misses" {
  (quoted, mixed) = (`"STFT, B1","LTFT, B1"`, "oil,rpm;load,oil")
  expect in_fields(quoted, :two_sensors) and not in_fragments(quoted, :two_sensors)
  expect in_fragments(mixed, :two_sensors) and not in_fields(mixed, :two_sensors)
}
