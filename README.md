# Fuel Trim Detective

`fuel-trim` reads a car's OBD-II logs, and averages the fuel trim by engine speed, load and cylinder
bank. It ranks the faults that fit the pattern, with the evidence for each, and suggests the test
drive or the check that would separate them.

    stet build -o tmp/fuel-trim
    tmp/fuel-trim examples/driveway.csv

The sample car was only logged at idle, where two faults look alike. Here is part of its report:

    Condition  RPM        Load  Bank 1 trim (readings)  Bank 2 trim (readings)
    idle       400-1199   <60%  +19.0% ±1.8 lean (40)   +18.2% ±1.7 lean (40)
    creep      400-1199   60%+  not recorded            not recorded
    ...
    1. Vacuum leak, both banks (score 5)
       yes    idle is lean: bank 1 +19.0%, bank 2 +18.2%
    ...
    Next, a test drive: once it's warm, hold 2,600 rpm in neutral while parked outdoors. ...
     - Vacuum leak predicts that revving is richer than idle.
     - Low fuel pressure or too much ethanol predicts that revving is like idle.

Add the log of that drive, and the vacuum leak pulls ahead:

    tmp/fuel-trim examples/driveway.csv examples/drive.csv

Logs are pooled, so don't mix those from before and after a repair. `--help` lists the options. The
exit code is 0 after any report, 1 for a header or a table that's refused, 2 for a wrong option or a
file that can't be read, and 3 if output was lost.

## Logs

A log is CSV with a row for each moment, separated by commas, semicolons or tabs. Longer names, such
as `Engine Coolant Temperature (°F)`, are recognized too, and other columns are ignored.

| Column | Holds |
|-|-|
| `rpm`, `load` | engine speed, and calculated load in percent |
| `coolant_c` or `coolant_f` | coolant temperature |
| `stft1`, `ltft1` | bank 1's short-term and long-term trim in percent, which are added together |
| `stft2`, `ltft2` | the same for bank 2, if there is one |
| `fuel_status` | optional: OBD-II's number, or words such as `CL` and `Open loop` |

Rows are set aside, and counted, if the engine is below 70 °C, stopped or in open loop, or if they're
incomplete or damaged. A condition needs 20 readings. Its trim is lean from +10%, rich from -10%, and
erratic from a spread (the standard deviation, shown as ±) of 6.

## The table of faults

The table has 13 faults, and its first lines explain its format and scoring. To use your own:

    tmp/fuel-trim --print-faults > tmp/faults.txt
    tmp/fuel-trim --faults tmp/faults.txt examples/driveway.csv

A score comes from rules of thumb, and isn't a probability. Do the check before you buy a part.

## What's proved, and what's tested

Proved, for calls that return:
- The vector code never labels a reading below 70 °C with a driving condition, and converting from
  Fahrenheit never makes a cold reading warm. Reading the log into that code, which drops a
  temperature's decimals, and adding up by its labels, are only tested.
- With any table, every ranked fault holds an abnormal measurement that's in the table of trims.
- A condition is normal only if each bank was measured there, from at least 20 readings, and none was
  abnormal. A sign that wasn't measured scores nothing.
- A drive to separate faults is in a condition that's not yet measured on every bank, and no log can
  fit both predictions of a pair on one bank. That the drive then settles them is only tested.

Only tested:
- The masked SIMD counts, sums and sums of squares equal a plain version's exactly, at the edges of
  vectors and batches and with the largest trims. The built program's table also matches awk's on
  half a million rows.
- The vector reader gives the same totals and counts of bad rows as the plain, line-by-line one, on a
  sample and on generated logs in many styles. Logs that are read on several cores add up as one does.
- The averages and spreads, the order of the ranking, and the report's words.
- That the right fault comes first, on made-up cars. The sample logs are made up too, and no real
  car's log has been tried.

## Speed

Logs are streamed, one on each core. Each is read 64 lines at a time, with a line in each lane of a
vector: `lines` finds them, `grid` transposes them, `columns` lines up their fields, `cells` reads
those, and `batches` makes them into readings. A line that's in any doubt goes to the plain reader in
`logs`, so a change to what a row means has to be made in both.

`bench/make_logs.py FOLDER` writes a thousand half-hour trips, with 18 million rows in 2.1 GB. With
those in the page cache, on an AMD EPYC:

| | Time | Peak memory |
|-|-|-|
| Four cores, with AVX-512 | 0.08 s | 7 MB |
| Four cores, with AVX2 | 0.16 s | 7 MB |
| One core, with AVX-512 | 0.29 s | 4 MB |

Lines are about ten times slower to read if they have a doubled quote, a space after a number, or an
engine speed of 10,000 rpm or more.
