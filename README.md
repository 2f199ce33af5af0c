# Fuel Trim Detective

`fuel-trim` helps you find out why an engine runs roughly, before you replace any parts. You record a
log with an adapter in the car's diagnostic (OBD-II) port. The program ranks the faults that fit the log,
shows the evidence for each, and suggests a test drive or a check that would tell them apart.

It goes by the **fuel trim**, which is the percentage of fuel that the engine's computer adds or takes away
to keep the mixture right. If it has to add a lot, the engine is getting too much air or too little fuel,
and is called **lean**. If it has to take a lot away, the engine is **rich**. A **bank** is a group of
cylinders with a trim of its own. A V engine has two banks, and most others have one.

Different faults show at different speeds and loads. A vacuum leak, for example, makes an engine lean at
idle, and matters less as the engine draws more air. So the program averages the trim in six **conditions**,
from idle to a sprint, and compares the pattern with each fault's **signs**, such as "idle is lean".

## Trying it

From the project's folder, build the program and run it on a sample log:

    stet build -o tmp/fuel-trim
    tmp/fuel-trim examples/driveway.csv

It prints this report:

    Used 40 of 60 rows. Set aside: 20 from a cold engine (below 70 °C).

    Condition  RPM        Load  Bank 1 trim (readings)  Bank 2 trim (readings)
    idle       400-1199   <60%  +19.0% ±1.8 lean (40)   +18.2% ±1.7 lean (40)
    creep      400-1199   60%+  not recorded            not recorded
    cruise     1200-2399  <60%  not recorded            not recorded
    climb      1200-2399  60%+  not recorded            not recorded
    revving    2400+      <60%  not recorded            not recorded
    sprint     2400+      60%+  not recorded            not recorded

    Abnormal: idle
    Unknown:  creep, cruise, climb, revving, sprint

    Likely causes
    1. Vacuum leak, both banks (score 5)
       yes    idle is lean: bank 1 +19.0%, bank 2 +18.2%
       yes    idle is like the other bank: bank 1 +19.0% vs +18.2%, bank 2 +18.2% vs +19.0%
       ?      cruise is richer than idle: no data
       ?      revving is richer than idle: no data
       ?      climb is richer than idle: no data
    1. Low fuel pressure or too much ethanol, both banks (score 5)
       yes    idle is lean: bank 1 +19.0%, bank 2 +18.2%
       ?      cruise is lean: no data
       ?      climb is lean: no data
       yes    idle is like the other bank: bank 1 +19.0% vs +18.2%, bank 2 +18.2% vs +19.0%
       ?      revving is like idle: no data
       ?      climb is like idle: no data

    Next, a test drive: once it's warm, hold 2,600 rpm in neutral while parked outdoors. Log both banks
    for at least 20 readings, and run this again with the old and new logs.
     - Vacuum leak predicts that revving is richer than idle.
     - Low fuel pressure or too much ethanol predicts that revving is like idle.
    Or check the first cause now: Smoke-test the intake, or pinch off the PCV, purge and brake booster
    hoses one at a time while parked at idle. The trim drops when the leak is closed off.

At idle, the computer adds 19.0% more fuel on bank 1, give or take 1.8, over 40 readings. Two faults explain
that equally well, and the signs that would tell them apart are marked `?`, since this car was only logged
at idle. Add the log of a test drive, and the vacuum leak comes first alone, with a score of 10:

    tmp/fuel-trim examples/driveway.csv examples/drive.csv

A score comes from rules of thumb, and isn't a probability. Do the check before you buy a part.

The report lists the **leading** faults, which are the first three and any more that tie for first. `--all`
lists the rest too. The test drive is chosen among the conditions that could change which leading fault comes
first. When none of those would settle a contradiction between the faults, the report gives their checks, and
then those conditions.

All the logs that you name are added together, so don't mix those from before and after a repair. `--help`
lists the options. The exit code is 0 after any report, 1 for a log or a table that's refused, 2 for a wrong
option or a file that can't be read, and 3 if output was lost.

## One line for a message

`--brief` prints one unwrapped line in place of the report:

    $ tmp/fuel-trim --brief examples/driveway.csv
    Vacuum leak, both banks (score 5), because idle is lean: bank 1 +19.0%, bank 2 +18.2%. Tied with 1 more. Log next: revving.

It has the first likely cause, its heaviest sign that's marked `yes`, how many other causes share first
place, and any conditions that the report asks you to log. If none of that sign's figures is abnormal,
it cites one of the cause's lean, rich or erratic signs instead. With no likely cause, the line begins
with what the report says in place of the list. When no row was used, it's just the report's opening
paragraph, which says why. `--all` makes no difference to it.

**Limits.** When any row was used, `--brief` drops the report's warnings. It won't tell you that most rows
were damaged, or that only one bank was logged.

## Logs

A log is CSV with a row for each moment, separated by commas, semicolons or tabs. Longer names, such
as `Engine Coolant Temperature (°F)`, are recognized too, and other columns are ignored. Letters of every
script count in a name, so `ΔRPM` isn't `rpm`.

| Column | Holds |
|-|-|
| `rpm`, `load` | engine speed, and calculated load in percent |
| `coolant_c` or `coolant_f` | coolant temperature |
| `stft1`, `ltft1` | bank 1's short-term and long-term trim in percent, which are added together |
| `stft2`, `ltft2` | the same for bank 2, if there is one |
| `fuel_status` | optional: OBD-II's number, or words such as `CL` and `Open loop` |

Rows are set aside, and counted, if the engine is below 70 °C, stopped or in open loop, or if they're
incomplete or damaged. In open loop, the computer isn't correcting the mixture, so its trims say nothing.
A coolant at 215 °C or 419 °F, the top of the scale, is a missing value.

Each row that's used is a reading, and a condition needs 20 of them. Its trim is lean from +10%, rich
from -10%, and erratic from a spread (the standard deviation, shown as ±) of 6.

A working trim always wanders a little, so a log in which it stands still is taken for dead. Where a log
alone would show `trim never moved`, its readings are left out of that condition and bank. So the report
can depend on how the rows are split into files.

A later header replaces the first. A row of units just below a header counts as one damaged row. So that
cold rows don't pass for warm, a log is refused at a line that suggests other columns or another unit than
its header's. Below a Celsius header, that includes a row of units with `°F` for the coolant, and even a
harmless comment such as `# rpm, load`. [NOTES.md](NOTES.md) has the exact rules.

A log may have been cut short. So below a header, a last line with no line feed, at which the log would
be refused, counts as one damaged row.

**Limits.**
- A later header that nothing here recognizes, such as `Drehzahl,Last,Wasser,Kurz,Lang`, leaves the old
  columns and unit in force. If it moved the columns or changed the unit, cold rows can pass for warm. The
  other unit's sign, such as `°F`, gives such a header away if it's in the old coolant's column, but not
  if the header has a number, such as a timestamp, or says `°f` or `deg F`. Nor does `ºF`, with the
  ordinal sign that looks like a degree.
- A comment that names fewer than two sensors can still hide a header. So can a line just below a
  header, if its only known name is `rpm`.
- A unit that isn't known, such as `Grad F`, goes unnoticed in a row of units. A row of units behind a
  `#` isn't checked.
- A header that's glued to half a row isn't split from it. The rows below it may all count as damaged,
  or the log may be refused. Put the header on a line of its own.
- A log with semicolons or tabs is refused if every name has an unquoted comma, as in `Engine load, %`.
- In logs that were joined into one file, a later comment after a byte-order mark isn't taken for a
  comment. It counts as a damaged row, or is read as a header and may get the log refused.
- A comma in a number is a decimal one, so `"2,600"` rpm is 2.6, and a stopped engine.
- An exponent, as in `1.4E-14`, or a Unicode minus sign damages its row, which can tilt an average.
- Only the first fuel system's status is read, so bank 2's trims may be used while it's in open loop.
- One wild trim can make a condition erratic, and look like a misfire.
- A dead log that's cut short inside its last number no longer counts as dead, and can hide a fault.
- A log that's named twice is read once, but a copy of it, or another spelling of its path, counts again.

## Logs that give one sensor at a time

An adapter polls one sensor at a time, and many apps log it that way. `--merge` reads two forms of such
a log. **Wide** has the columns above, mostly blank:

    time,rpm,load,coolant_c,stft1,ltft1
    9:59:50.2,,,90,,
    9:59:50.4,812,,,,
    9:59:50.6,,22,,,
    9:59:50.8,,,,,18
    9:59:51.0,,,,-1,

**Long** has the columns `pid`, `value` and optionally `units`:

    "SECONDS";"PID";"VALUE";"UNITS"
    "12.4";"Engine coolant temperature";"90";"°C"
    "12.5";"Engine RPM";"812";"rpm"
    "12.6";"Calculated engine load value";"22";"%"
    "12.7";"Long term fuel % trim - Bank 1";"18";"%"
    "12.8";"Short term fuel % trim - Bank 1";"-1";"%"

`pid` takes the names that columns do, and rows for other sensors are skipped. The sensors that a log
names count as its columns. A coolant row's unit comes from `units` or its name, or else from
`--coolant-unit`. The log is refused at a row that has none, an unknown one, or two that disagree.

Both forms need exactly one column named `time`, `seconds`, `time (s)` or `time (sec)`, and a later header
may be of either. A time is `H:MM:SS` or up to ten digits of seconds, and three of its decimals count. A
row whose time or value can't be read is damaged.

Each row with a short-term trim is one reading, and the report counts only those and damaged rows. A value
that it lacks comes from the latest row that gave one, if that's at most 3 seconds older, or 30 for the
coolant. A short-term trim is never carried. A coolant at the top of its scale, or a trim of 99% to 100%
either way, wipes that sensor's value. All values are forgotten at each log, header and damaged row, and
when the time goes back.

**Limits.**
- A carried value may date from just before a change of speed or load, so a slow adapter in stop-and-go
  traffic can make a trim look erratic.
- A long log that ends when it has named just one of bank 2's trims is refused for lacking the other.
  `--banks 1` reads it.
- If a long log has two names for one sensor, the later row wins.
- A fuel status that's polled less often than every 3 seconds lets rows in open loop through.
- Another sensor's row with too many fields, as an unquoted GPS position has, is damaged, so every value is
  forgotten.
- Below a long header, a header that's stamped with a time, such as `17,rpm,load,coolant_f,stft1,ltft1`, is
  read as a row.

## The table of faults

The table has 13 faults, and its first lines explain its format and scoring. To use your own:

    tmp/fuel-trim --print-faults > tmp/faults.txt
    tmp/fuel-trim --faults tmp/faults.txt examples/driveway.csv

## What's proved, and what's only tested

What's proved has been checked by Stet's compiler for every possible input. What's only tested has been
tried on examples, many of them generated. The proofs are about the answers that the program gives: a number
that overflows, or an index that's out of range, would stop it instead. `stet prove` checks the proofs,
`stet prove --list-claims` lists their exact statements, and `stet test --scripts` runs the tests.

**Nothing proves that the first fault is the one your car has.** That's only tested on made-up cars. The
sample logs are made up too, and no real car's log has been tried.

### Reading a log

It's proved that:
- A row's speed, load and trims are read as they're written, to three decimals. The program has a fast way to
  read ordinary rows and a plain way for the rest, and a row adds the same to the totals either way, under
  the same header.
- A row is cold just when its temperature, with all of its decimals, is below 70 °C or 158 °F.
- A cold row adds nothing to any average. Nor does one with no temperature, or one at the top of the scale.
- A file is read a piece at a time, and every whole line in a piece is found.

Those proofs take for granted that the log's structure was understood, and that's only tested. It includes
telling headers from comments and damaged rows, finding each sensor's column and the coolant's unit, refusing
a line that gives the other unit, splitting a row that has quotes, and deciding how many banks there are.

It's also only tested that each line is counted exactly once, even if it spans two pieces, that ordinary rows
do take the fast way, and that a log that's cut short isn't refused at its torn line. The two ways are
compared on generated logs of up to 6,000 rows and 259 columns, and on shorter ones with damaged bytes.

### Merging

Once the rows have been read, it's proved that:
- Each value in a merged reading is the latest that the rows gave, is fresh, and wasn't wiped or forgotten.
  A header, a damaged row and a step back in time each forget every value.
- A short-term trim is the row's own, and no value of a row's own is replaced.
- A row with a short-term trim always gives a reading, unless it still lacks a value.
- A row adds nothing to any average unless its merged temperature is at least 70 °C or 158 °F.

Reading those rows is only tested: their times, speeds, loads and fuel statuses, which sensor and unit each
value has, that every row is merged, and that each log starts afresh. It's also only tested that a log with
every value gives the same sums with and without `--merge`, that memory doesn't grow with the rows, and when
you're told to pass `--merge`.

### Averages

It's proved that:
- The counts and sums, which are worked out 64 readings at a time, are exactly what adding one reading at a
  time would give.
- An average or a spread is the nearest tenth to the exact one for those readings. Twenty readings always
  give both, unless they're all the same and round to less than 20% either way.
- The trims that never moved in a log are left out, and no others are. Every average and spread comes from
  what remains.
- A condition is normal only if each bank was measured there, from at least 20 readings, and none was lean,
  rich or erratic. The sentence that clears the car is chosen only if all six are normal.

It's only tested that each log you name is counted once, and when the report says that trims were left out.
The printed table is compared with one that awk works out from half a million rows.

### Likely causes

With any table of faults, it's proved that:
- A fault is ranked just when it scores above 0 and shows a symptom, which is a sign that says lean, rich or
  erratic and fits the log, on a bank that the fault could affect.
- Each fault has the signs and the score that the table gives it, and comes before any that scores less. All
  that tie for first are among the leading faults.
- A sign that wasn't measured changes no score. One that says "normal" or "steady" earns nothing unless it
  fits on each of the fault's banks.
- For each leading fault, or each ranked one with `--all`, the report's text has one of its symptoms, with
  the bank and the abnormal figure that was measured.

The rest of the report's wording and layout is only tested, including that the symptom is under the right
fault, that no other fault is printed, and that none is listed twice. So is reading the table of faults, and
that ties keep its order.

### The test drive

The first fault's rivals are the other leading faults, and no others. So a condition that you aren't asked to
log may still put some other fault first. It's proved that:
- A drive that's meant to separate faults is in a condition that's not yet measured on every bank, and some
  result of it would change the leading cause.
- Each pair of predictions comes from the two faults' own signs, and they can't both come true on one bank.
  Once you add that drive, measured on every bank, one of the pair has missed on some bank, provided that what
  was measured before still is.
- Such a drive is found whenever a condition could change the leading cause, and the contradictions that it
  would settle are worth enough points for a rival to catch up. No other such condition does that for more
  rivals. But where several of a rival's signs contradict the same sign, only the first is counted, so an
  edited table can miss a drive.
- A condition is said to be able to change the leading cause just when some result of logging it would leave
  a rival above 0, and ahead of the first fault or newly level with it.

It's only tested that the report asks these questions of the leading faults and prints the answers, that the
easiest of equal drives is chosen, and that the right checks are listed.

### The line of `--brief`

With any table of faults, it's proved that:
- It's one line, which ends with a line feed, and has no other, nor a carriage return.
- If any row was used and any fault is ranked, the line begins with the first fault. It cites a sign of that
  fault which fits on some bank, with at least one abnormal figure.

The rest of the line is only tested, including that its sign is the heaviest, its count of ties, what it asks
you to log, and that Unicode's line breaks in a fault's name are replaced. For 600 generated cars and tables,
it's compared with a line that's copied out of the full report.

## Speed

Logs are streamed, one on each core.

`bench/make_logs.py FOLDER` writes a thousand half-hour trips, with 18 million rows in 2.1 GB. With
those in the page cache, on an AMD EPYC:

| | Time | Peak memory |
|-|-|-|
| Four cores, with AVX-512 | 0.08 s | 7 MB |
| Four cores, with AVX2 | 0.16 s | 7 MB |
| One core, with AVX-512 | 0.29 s | 4 MB |

Lines are about ten times slower to read if they have a doubled quote, a space after a number, a
fuel status such as `2.0`, or an engine speed of 10,000 rpm or more.

With `--merge`, one core takes 0.2 s for 1.5 million wide rows, and 0.6 s for as many quoted long ones,
in 3 MB.

A line is held in memory whole. A damaged one of 20 million commas or zero bytes takes 24 MB.

## Finding your way in src/

| Job | Modules |
|-|-|
| Following a log | `pieces` reads the file, and `logs` follows its lines. `problems` words each refusal. |
| Headers | `vocabulary` knows the names, `header` finds them, and `layouts` says where each value is. `roster` keeps the sensors that a log has named. |
| Lines below a header | `later_lines` tells a new header from a row or a comment, by the names that `clues` finds. `units` looks for the other coolant unit. |
| Reading rows the plain way | `fields` splits a row, `sensors` reads each value, and `logs` makes the reading. |
| Reading 64 rows at a time | `lines` finds them, `grid` puts one in each lane of a vector, `columns` lines up their fields, `cells` reads those, and `batches` makes the readings. |
| `--merge` | `merger` reads the rows, `times` reads their times, and `memory` keeps each sensor's latest value. |
| Averages | `tally` and `sums` add up the readings by `engine`'s conditions, and `summary` judges them. |
| Answers | `faults` reads the table, `diagnosis` ranks it, `advice` and `outcomes` choose the next step, and `report` words it all. |

A row that's in any doubt is left to the plain way. Both ways are proved against `numerals`, `splitting` and
`meaning`, which never run. So a change to what a row means has to be made in both, and in `meaning`.
