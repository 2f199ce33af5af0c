#!/bin/sh
# Merges a long log and a wide one of 1.5 million rows each, or 42 hours at ten a second. Each has to
# give the report of a log with every value, in the memory that a tenth of it takes.
set -eu
export LC_ALL=C

awk 'BEGIN {
  srand(1)
  split("rpm load coolant_c ltft1 stft1", names)
  print "rpm,load,coolant_c,ltft1,stft1" > "full.csv"
  print "time,rpm,load,coolant_c,ltft1,stft1" > "wide.csv"
  print "\"SECONDS\";\"PID\";\"VALUE\";\"UNITS\"" > "long.csv"
  for (round = 0; round < 300000; round++) {
    row = int(rand() * 3600) "," int(rand() * 100) "," (60 + int(rand() * 40))
    row = row "," int(rand() * 30) "," (int(rand() * 9) - 4)
    print row > "full.csv"
    split(row, values, ",")
    for (at = 1; at <= 5; at++) {
      time = sprintf("%.1f", (5 * round + at) / 10)
      print time substr(",,,,,", 1, at) values[at] substr(",,,,", at) > "wide.csv"
      printf "\"%s\";\"%s\";\"%s\";\"\"\n", time, names[at], values[at] > "long.csv"
    }
  }
}'

words() { tr '\n' ' '; }
{ printf 'Merged by time. '; "$PROGRAM" full.csv; } | words > expected
for log in wide.csv long.csv; do
  "$PROGRAM" --merge "$log" | words | cmp expected -
done

if ! env time -f %M true 2> /dev/null; then
  echo "memory wasn't measured, since that takes GNU time"
  exit 0
fi

for log in wide.csv long.csv; do
  head -n 150001 "$log" > tenth.csv
  env time -f %M -o tenth.kb "$PROGRAM" --merge tenth.csv > /dev/null
  env time -f %M -o whole.kb "$PROGRAM" --merge "$log" > /dev/null
  echo "$log took $(cat whole.kb) KB, and a tenth of it $(cat tenth.kb) KB"
  [ "$(cat whole.kb)" -le "$(($(cat tenth.kb) + 1024))" ]
done
