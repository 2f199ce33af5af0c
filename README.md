# Fuel Trim Detective

`fuel-trim` reads a car's OBD-II logs, and averages the fuel trim by engine speed, load and cylinder
bank. It ranks the faults that fit the pattern, with the evidence for each, and suggests the test
drive or the check that would separate them.

    stet build -o tmp/fuel-trim
    tmp/fuel-trim examples/driveway.csv

The sample car was only logged at idle, where two faults look alike. Here is part of its report:

    Condition  RPM        Load  Bank 1 trim (readings)  Bank 2 trim (readings)
    idle       400-1199   <60%  +19.0% ±1.8 lean (40)   +18.2% ±1.7 lean (40)
    creep      400-1199   60%+  not recorded            not recorded
    ...
    1. Vacuum leak, both banks (score 5)
       yes    idle is lean: bank 1 +19.0%, bank 2 +18.2%
    ...
    Next, a test drive: once it's warm, hold 2,600 rpm in neutral while parked outdoors. ...
     - Vacuum leak predicts that revving is richer than idle.
     - Low fuel pressure or too much ethanol predicts that revving is like idle.

Add the log of that drive, and the vacuum leak pulls ahead:

    tmp/fuel-trim examples/driveway.csv examples/drive.csv

Such a drive is chosen among the conditions that could change which of the leading faults comes first.
When none of those would settle a contradiction between them, the report gives their checks, and then
those conditions.

Logs are pooled, so don't mix those from before and after a repair. `--help` lists the options. The
exit code is 0 after any report, 1 for a log or a table that's refused, 2 for a wrong option or a
file that can't be read, and 3 if output was lost.

## One line for a message

`--brief` prints one unwrapped line in place of the report:

    $ tmp/fuel-trim --brief examples/driveway.csv
    Vacuum leak, both banks (score 5), because idle is lean: bank 1 +19.0%, bank 2 +18.2%. Tied with 1 more. Log next: revving.

It has the first likely cause, its heaviest sign that's marked `yes`, how many other causes share first
place, and any conditions that the report asks you to log. If none of that sign's figures is abnormal,
it cites one of the cause's lean, rich or erratic signs instead. With no likely cause, the line begins
with what the report says in place of the list. When no row was used, it's just the report's opening
paragraph, which says why. `--all` makes no difference to it.

## Logs

A log is CSV with a row for each moment, separated by commas, semicolons or tabs. Longer names, such
as `Engine Coolant Temperature (°F)`, are recognized too, and other columns are ignored. Letters of every
script count in a name, so `ΔRPM` isn't `rpm`.

| Column | Holds |
|-|-|
| `rpm`, `load` | engine speed, and calculated load in percent |
| `coolant_c` or `coolant_f` | coolant temperature |
| `stft1`, `ltft1` | bank 1's short-term and long-term trim in percent, which are added together |
| `stft2`, `ltft2` | the same for bank 2, if there is one |
| `fuel_status` | optional: OBD-II's number, or words such as `CL` and `Open loop` |

Rows are set aside, and counted, if the engine is below 70 °C, stopped or in open loop, or if they're
incomplete or damaged. A coolant at 215 °C or 419 °F, the top of the scale, is a missing value. A
condition needs 20 readings. Its trim is lean from +10%, rich from -10%, and erratic from a spread (the
standard deviation, shown as ±) of 6.

Where a log alone would show `trim never moved`, its readings are left out of that condition and bank.
So the report can depend on how the rows are split into files.

A later header replaces the first. A row of units just below a header counts as one damaged row. So that
cold rows don't pass for warm, a log is refused if:
- the coolant's field in the first row below a header is the other unit, such as `°F`, `deg F` or `F`
- a damaged row with no numbers has the other unit's sign in the coolant's column
- a comment below a header names that column with the other unit
- a comment below a header has fields that name two different sensors, even a harmless `# rpm, load`,
  unless it reads as the current header.

A log may have been cut short. So below a header, a last line with no line feed, at which the log would
be refused, counts as one damaged row.

**Limits.**
- A later header that nothing here recognizes, such as `Drehzahl,Last,Wasser,Kurz,Lang`, leaves the old
  columns and unit in force. If it moved the columns or changed the unit, cold rows can pass for warm. The
  other unit's sign, such as `°F`, gives such a header away if it's in the old coolant's column, but not
  if the header has a number, such as a timestamp, or says `°f` or `deg F`.
- A comment that names fewer than two sensors can still hide a header. So can a line just below a
  header, if its only known name is `rpm`.
- A unit that isn't known, such as `Grad F`, goes unnoticed in a row of units.
- A header that's glued to half a row isn't split from it. The rows below it may all count as damaged,
  or the log may be refused. Put the header on a line of its own.
- A comma in a number is a decimal one, so `"2,600"` rpm is 2.6, and a stopped engine.
- A name that's repeated is read once, but a copy of a log, or another spelling of its path, counts
  again.

## Logs that give one sensor at a time

An adapter polls one sensor at a time, and many apps log it that way. `--merge` reads two forms of such
a log. **Wide** has the columns above, mostly blank:

    time,rpm,load,coolant_c,stft1,ltft1
    9:59:50.2,,,90,,
    9:59:50.4,812,,,,
    9:59:50.6,,22,,,
    9:59:50.8,,,,,18
    9:59:51.0,,,,-1,

**Long** has the columns `pid`, `value` and optionally `units`:

    "SECONDS";"PID";"VALUE";"UNITS"
    "12.4";"Engine coolant temperature";"90";"°C"
    "12.5";"Engine RPM";"812";"rpm"
    "12.6";"Calculated engine load value";"22";"%"
    "12.7";"Long term fuel % trim - Bank 1";"18";"%"
    "12.8";"Short term fuel % trim - Bank 1";"-1";"%"

`pid` takes the names that columns do, and rows for other sensors are skipped. The sensors that a log
names count as its columns. A coolant row's unit comes from `units` or its name, or else from
`--coolant-unit`. The log is refused at a row that has none, an unknown one, or two that disagree.

Both forms need exactly one column named `time`, `seconds`, `time (s)` or `time (sec)`, and a later header
may be of either. A time is `H:MM:SS` or up to ten digits of seconds, and three of its decimals count. A
row whose time or value can't be read is damaged.

Each row with a short-term trim is one reading, and the report counts only those and damaged rows. A value
that it lacks comes from the latest row that gave one, if that's at most 3 seconds older, or 30 for the
coolant. A short-term trim is never carried. A coolant at the top of its scale, or a trim of 99% to 100%
either way, wipes that sensor's value. All values are forgotten at each log, header and damaged row, and
when the time goes back.

**Limits.**
- A carried value may date from just before a change of speed or load, so a slow adapter in stop-and-go
  traffic can make a trim look erratic.
- A long log that ends when it has named just one of bank 2's trims is refused for lacking the other.
  `--banks 1` reads it.

## The table of faults

The table has 13 faults, and its first lines explain its format and scoring. To use your own:

    tmp/fuel-trim --print-faults > tmp/faults.txt
    tmp/fuel-trim --faults tmp/faults.txt examples/driveway.csv

A score comes from rules of thumb, and isn't a probability. Do the check before you buy a part.

## What's proved, and what's tested

Proofs cover the calls that return. An overflow or an index out of range is checked at run time, and
stops the program. `stet prove --list-claims` lists the claims themselves.

**Reading a log.** A fast reader takes the ordinary lines, and a plain one takes the rest. `numerals`,
`splitting` and `meaning` in src/ say what a line means.
- Proved, for a line with no quotes: it means the same, and adds the same to the totals, whichever
  reader takes it. It's cold just when its temperature, with all of its decimals, is below 70 °C or
  158 °F. A row with no temperature, or with one at the top of the scale, adds to no condition's sums.
- Proved: a log is read in pieces, and every whole line in a piece is found. Both readers go by the same
  header.
- For a line with quotes, the proofs start from its fields. Finding those is only tested.
- Only tested: telling headers from comments and damaged rows, finding each sensor's column and the
  coolant's unit, refusing a line that gives the other unit, and deciding how many banks there are. All
  that's proved about cold rows and normal conditions depends on that.
- Only tested: that a log isn't refused at a torn last line, on logs that are cut at every byte.
- Only tested: joining a line that two pieces share, giving each line to just one reader and its
  reading to the totals, and that the fast reader does take the ordinary rows. The readers are
  compared on generated logs of up to 6,000 rows and 259 columns, and on shorter ones with damaged
  bytes.

**Merging,** from the rows as they were read.
- Proved: each value in a merged reading is the latest that the rows gave, is fresh, and wasn't wiped or
  forgotten when the time went back. A short-term trim is the row's own, and no value of a row's own is
  replaced. A row with a short-term trim always gives a reading, unless it lacks a value even then.
- Proved: reading a header, or setting a row aside as damaged, forgets every value.
- Proved: a line adds to no condition's sums unless its merged temperature is warm. A coolant's field is
  taken for cold just when it's below 70 °C or 158 °F, with all of its decimals.
- Only tested: reading times, speeds, loads and fuel statuses, telling headers from rows, finding each
  field's sensor and unit, giving each row to the merge, and starting afresh for each log. All that's
  proved about merging depends on that. Generated logs of both forms are compared with a slow search back
  through their rows.
- Only tested: that a log with every value gives the same sums with and without `--merge`, that memory
  doesn't grow with the rows, and the hints to pass `--merge`.

**Adding up.**
- Proved: the masked SIMD counts, sums and sums of squares are the plain version's, and never wrap.
- Proved: adding a reading, a batch or another log changes each total by just what its readings
  would add one at a time. A cold reading leaves every condition's sums as they were.
- Proved: an average or a spread is the nearest tenth to the exact one. Twenty readings always give
  both, unless they're all the same and round to less than 20% either way.
- Proved: the trims that never moved in a log are left out of its sums, and no others are. Pooling adds up
  what remains, and every average and spread comes from that alone.
- Only tested: that logs read on several cores are each pooled once, even if a name is repeated, and
  when the report says that trims were left out. The built program's table matches awk's on half a
  million rows.

**Ranking,** with any table of faults. A symptom is a sign that says lean, rich or erratic. The leading
faults are the first three, and any more that tie for first.
- Proved: a fault is ranked, on the banks that it could affect, if it shows a symptom there and scores
  above 0. Each one that's ranked does both, has the signs and the score that the table gives it,
  and comes before any that scores less. All that tie for first are among the leading faults.
- Proved: a sign that wasn't measured changes no score, and one that says "normal" or "steady" earns
  nothing unless it fits on each of the fault's banks.
- Proved: a condition is normal only if each bank was measured there, from at least 20 readings, and
  none was abnormal. The sentence that clears the car is chosen only if all six are normal.
- Proved: for each leading fault, or each ranked one with `--all`, the report's text has one of its
  symptoms, with the bank and the abnormal figure that was measured.
- Only tested: how that symptom is worded, that it's under the fault's name, that no other fault is
  printed, the table of trims and the list of normal conditions, the rest of the report's words,
  printing it, reading the table of faults, that ties keep its order, and that nothing is listed twice.
- Only tested: that the right fault comes first, on made-up cars. The sample logs are made up too,
  and no real car's log has been tried.

**Choosing a drive.** The first fault's rivals are the other leading faults, and no others. So a
condition that you aren't asked to log may still put some other fault first.
- Proved: a test drive that separates faults is in a condition that's not yet measured on every bank. Each
  pair of predictions comes from the two faults' own signs, and no log can fit both on one bank.
- Proved: some result of that drive would change the leading cause.
- Proved: once that drive is measured on every bank, one of the pair has missed on some bank, provided that
  what was measured before still is.
- Proved: there is such a drive whenever a condition could change the leading cause, and the
  contradictions that it would settle are worth a rival's gap in score. No other such condition does that
  for more rivals. But where several of a rival's signs contradict the same sign, only the first is
  counted, so an edited table can miss a drive.
- Proved: a condition is found able to change the leading cause just when some result of logging it would
  leave a rival above 0, and ahead of the first fault or newly level with it.
- Only tested: that the report asks these of the leading faults and prints the answers, that the
  easiest of equal drives is chosen, and the list of checks.

**The line of `--brief`,** with any table of faults.
- Proved: it ends with a line feed, and has no other, nor a carriage return.
- Proved: if any row was used and any fault is ranked, the line begins with the first. It cites a sign of
  that fault which fits on some bank, and at least one of the figures that it gives is abnormal.
- Only tested: how the cause and the sign are worded, that the report prints the same ones, that the sign
  is the heaviest, the count of ties, what to log, the line with no likely cause or no used row, and that
  Unicode's line breaks in a fault's name are replaced. On 600 generated cars and tables, the line is
  compared with one that's copied out of the printed report.

## Speed

Logs are streamed, one on each core. Without `--merge`, each is read 64 lines at a time, with a line
in each lane of a vector: `lines` finds them, `grid` transposes them, `columns` lines up their fields,
`cells` reads those, and `batches` makes them into readings. A line that's in any doubt goes to the
plain reader in `logs`, so a change to what a row means has to be made in both, and in `meaning`.

`bench/make_logs.py FOLDER` writes a thousand half-hour trips, with 18 million rows in 2.1 GB. With
those in the page cache, on an AMD EPYC:

| | Time | Peak memory |
|-|-|-|
| Four cores, with AVX-512 | 0.08 s | 7 MB |
| Four cores, with AVX2 | 0.16 s | 7 MB |
| One core, with AVX-512 | 0.29 s | 4 MB |

Lines are about ten times slower to read if they have a doubled quote, a space after a number, a
fuel status such as `2.0`, or an engine speed of 10,000 rpm or more.

With `--merge`, `merger` reads one line at a time, and `memory` keeps each sensor's latest value. One
core takes 0.2 s for 1.5 million wide rows, and 0.6 s for as many quoted long ones, in 3 MB.

A line is held in memory whole. A damaged one of 20 million commas or zero bytes takes 24 MB.
