import ./fields

test read {
  "0"                       => 0
  " 12.5 "                  => 12_500
  "12,5"                    => 12_500
  "1799400003.0009"         => 1_799_400_003_000
  "9999999999.999999999999" => 9_999_999_999_999
  "9:59:50.200"             => 35_990_200
  "09:59:50"                => 35_990_000
  "100:00:00,0019"          => 360_000_001
  "9999999999:59:59.999"    => 35_999_999_999_999_999
  ""                        => none
  "."                       => none
  "N/A"                     => none
  "+1"                      => none
  "-0"                      => none
  "1e3"                     => none
  "1.2.3"                   => none
  "1.2345x"                 => none
  "10000000000"             => none
  "00000000001"             => none
  "10000000000:00:00"       => none
  "59:50"                   => none
  ":59:50"                  => none
  "1:2:03"                  => none
  "1:02:3"                  => none
  "1:60:00"                 => none
  "1:00:60"                 => none
  "1:00:00:00"              => none
  "1.5:00:00"               => none
}

test "a time reads back the same on a clock and in seconds" (time: u32) {
  (seconds, decimals) = (Int(time) / 1000, (Int(time) % 1000).zero_pad(3))
  clock = "{seconds / 3600}:{(seconds / 60 % 60).zero_pad(2)}:{(seconds % 60).zero_pad(2)}"
  expect read("{seconds}.{decimals}") == Int(time)
  expect read("{clock}.{decimals}") == Int(time)
}

test "short seconds are read as any unsigned number is" (picks: List<u8>) {
  text = picks.first_items(6).map(pick => "0199., e"[pick % 8])
  expect read(text) == fields.thousandths(text)
}
