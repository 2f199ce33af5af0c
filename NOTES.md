# Notes

## Rules that must always hold
1. The fast sample counts and fixed-point sums are exactly those of the plain version.
2. A reading from a cold engine never supports a diagnosis.
3. Every fault that's suggested cites something abnormal that was measured in my log.
4. A driving condition that wasn't recorded never counts as normal, nor for or against any fault.
5. When I'm sent on a drive to separate two faults, it's one that my log lacks, and the two faults
   can't both be right about it.
6. Trims that would show as never moving in their own log never make a condition normal, nor count for
   or against a fault.
7. If one more condition could change the leading cause, I'm given something to log.
8. A merged reading has only values that are fresh, not forgotten, and the latest that my log gave.
9. If every row has a readable time and every value, the diagnosis is the same with and without
   `--merge`.
10. `--brief` names the same first cause as the full report, and any figure in its line is the report's.
11. `--brief` always gives exactly one line.
12. A changed header that names two sensors is never ignored, with or without a `#`. Below a long header,
    a line with a readable time is a row, whatever it names.
13. A drive that's meant to separate faults can always change the leading cause.
14. Cutting a sound log short, anywhere after its first whole reading, never gets it refused at the
    torn line.

## Other rules

### Rows and names
- Blank lines and comments, which start with `#`, are skipped. A quoted field can't span lines.
- A blank, `-`, `N/A` or `NaN` is a missing value. So is a trim of 99% to 100% either way, which cars
  report for a bank that they lack.
- A row that lacks one bank's trims still counts for the other. One with no fuel status is used.
- In a name, bytes that aren't UTF-8 are taken for Latin-1, and `º`, `ᵒ`, `Â°`, `Âº`, `Ã‚Â°` and `ï¿½` are
  degree signs.
- The coolant's unit is never guessed, and the header's wins over `--coolant-unit`.
- If several logs have a damaged row or can't be used, the first on the command line is named. A name
  that's repeated there keeps its first place.

### Lines below a header
- **Later headers.** The log is refused at one that can't be read. A line that's neither a sound row nor a
  header is a damaged row, and the old header goes on.
  - Below a wide header, a line that isn't a sound row is a header if it names two sensors, or the coolant
    with its unit, or one sensor without being a row of numbers or of units.
  - With `--merge`, such a line is also a header if it has `pid` and `value`, and one sensor isn't enough
    if it has a readable time. A header that's stamped with a time, such as
    `17,rpm,load,coolant_f,stft1,ltft1`, is refused there for having no time column.
  - Below a long header, a line with no readable time is a header if it has two different names of sensors
    or of the long form's columns. With a number for its value, it has to name two sensors and have another
    number of fields.
- **First rows and rows of units.** A wide header's first row is the next line that isn't blank or a
  comment. It's not a header if its only sensors' names are just `rpm`, whatever their capitals, spaces and
  punctuation. The log is refused if the field in the coolant's column:
  - is the other unit in a first row, whatever else the row holds, or further down in a row of units,
    which has a percent unit and no number
  - has the other unit's sign in a damaged row in which no field is a number. The signs are °F or ℉, and
    °C or ℃, with the ° in UTF-8 or Latin-1.
- **Refused comments.** The log is refused at a comment that:
  - could be read as a different header, of either form with `--merge`
  - has fields that name two different sensors, by any separator, unless it reads as the current header
  - is below a wide header, and has a field that's a known coolant name with the other unit, even if that
    takes leaving out its letters of other scripts, as in `# ΔCoolant (°F)`.

### Trims and banks
- A row's trim is rounded to hundredths of a percent before it's added up. Averages and spreads are
  rounded to tenths, and judged as they're shown. Every row weighs the same, whatever its time.
- One trim is leaner or richer than another if their averages are at least 5 points apart.
- A trim that never moves in 20 or more readings of a condition is unknown, unless it's pegged at 20%
  or more either way. That's judged in each log, and again in what remains once they're pooled. If nothing
  remains, the cell says `trim never moved`. Those rows count as used, and the opening paragraph says that
  trims were left out only if the table would be different with them.
- An engine has two banks if any log has columns for bank 2, unless `--banks` says otherwise. With
  one bank, signs about the other are dropped. The report points to `--banks` if bank 2 has no
  columns, or if only bank 1 was measured.

### Faults and the next step
- A sign on which the banks disagree scores nothing.
- A separating drive has to be able to bring a leading rival level with the first fault, counting only
  signs on which they contradict each other, on a bank that they share.
- A condition could change the leading cause if it's not measured on every bank, and some averages and
  spreads on all the banks that it lacks, with everything else unchanged, would leave a leading rival
  scoring above 0 and either ahead of the first fault or newly level with it. The same fault on the
  other bank is a rival too, and `--all` adds none.
- With no suspect, every condition that's still unmeasured is suggested.

### `--brief`
- A figure is abnormal if it's a lean or rich average, on either side of a `vs`, or an erratic spread. When
  the heaviest `yes` sign has none, the evidence is the heaviest `yes` sign that says lean, rich or erratic,
  or if there's none, the heaviest such `partly`. The first wins a tie.
- The same fault on the other bank counts as another cause in a tie.

### `--merge`
- The names of the time, `pid`, `value` and `units` are matched as sensors' are, whatever their capitals,
  spaces and punctuation. A header is refused if it has two of one that it needs.
- A header is long if it has `pid` and `value`, and lacks a column that a wide one needs. Without
  `--merge`, it's refused if it's the first or names a sensor, and is otherwise a damaged row.
- A time may have a decimal comma. Its minutes and seconds have two digits each and are below 60, and its
  hours have up to ten digits. A clock that passes midnight goes back.
- A row whose only short-term trims are missing isn't a reading and isn't counted.
- A fuel status that can't be read damages its row, whatever else the row lacks.
- With `--banks 1`, bank 2's sensors are other sensors.
- The sensors that a log names are those of all its long rows and wide headers together. A long row with
  the wrong number of fields, or a stray quote, is damaged whichever sensor it's for, and names none. Any
  other row names its sensor, even if its time or value is missing or can't be read.
- Only the coolant's `units` are read, and `-`, `N/A` and `NaN` there are no unit. A long coolant row with
  no unit is refused even if its time or value is missing or can't be read.
- Without `--merge`, if no row was used, some had a value missing and some header has a time column, the
  opening paragraph ends by suggesting `--merge`.
