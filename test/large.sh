#!/bin/sh
# Runs half a million rows, or 14 hours of driving at ten a second, through the built program's
# real vector code, and compares its table with one that awk works out a row at a time.
set -eu
export LC_ALL=C

awk 'BEGIN {
  srand(1)
  print "rpm,load,coolant_c,fuel_status,stft1,ltft1,stft2,ltft2" > "large.csv"
  for (row = 0; row < 500003; row++) {
    rpm = int(rand() * 3600); load = int(rand() * 100); coolant = 60 + int(rand() * 40)
    status = rand() < 0.1 ? 4 : 2
    condition = 2 * ((rpm >= 1200) + (rpm >= 2400)) + (load >= 60)
    line = rpm "," load "," coolant "," status
    for (bank = 0; bank < 2; bank++) {
      short = int(rand() * 19600) - 9800; long = 1500 * condition - 7000 * bank
      if (rand() < 0.05) { line = line ",-,-"; continue }
      line = line sprintf(",%.2f,%.2f", short / 100, long / 100)
      if (coolant < 70 || rpm < 400 || status != 2) continue
      trim = short + long; cell = 2 * condition + bank
      count[cell]++; sum[cell] += trim; squares[cell] += trim * trim
    }
    print line > "large.csv"
  }
  for (cell = 0; cell < 12; cell++) {
    mean = sum[cell] / count[cell]
    spread = sqrt(squares[cell] / count[cell] - mean * mean)
    tenths = mean < 0 ? -int(-mean / 10 + 0.5) : int(mean / 10 + 0.5)
    printf "%+.1f %.1f %d\n", tenths == 0 ? 0 : tenths / 10, spread / 100, count[cell]
  }
}' > expected

"$PROGRAM" large.csv > out
grep -o '[-+][0-9.]*% ±[0-9.]* [a-z, ]*([0-9,]*)' out | tr -cd '0-9.+ \n-' | tr -s ' ' > found
diff expected found

# The same rows give the same report when they're quoted, have more decimals, or come from a pipe.
sed 's/,/";"/g; s/\./,/g; s/.*/"&"/' large.csv | "$PROGRAM" | diff out -
sed 's/\.[0-9]*/&000/g' large.csv | awk '{ printf "%s\r\n", $0 }' > decimals.csv
"$PROGRAM" decimals.csv | diff out -

# So they do when they're in 51 files, which are read on all cores.
awk 'NR == 1 { names = $0; next }
  NR % 10000 == 2 { close(part); part = "part" NR ".csv"; print names > part }
  { print > part }' large.csv
"$PROGRAM" part*.csv | diff out -
