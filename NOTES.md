# Notes

## Open questions
- **Is a line with a readable time a header, below a long one, if it names two sensors?** Such a line, as
  in `17,rpm,load,coolant_f,stft1,ltft1`, looks like two long rows that ran together, so it's still read
  as a row. Wide rows below it are then damaged, or skipped as other sensors'. Rule 12 could be read as
  asking for a refusal.
- **Should `# ΔCoolant (°F)` be refused below a Celsius header?** It names another sensor, yet such
  comments were refused, and the ticket says that they still are. So it is.

## Rules that must always hold
1. The fast sample counts and fixed-point sums are exactly those of the plain version.
2. A reading from a cold engine never supports a diagnosis.
3. Every fault that's suggested cites something abnormal that was measured in my log.
4. A driving condition that wasn't recorded never counts as normal, nor for or against any fault.
5. When I'm sent on a drive to separate two faults, it's one that my log lacks, and the two faults
   can't both be right about it.
6. Trims that would show as never moving in their own log never make a condition normal, nor count for
   or against a fault.
7. If one more condition could change the leading cause, I'm given something to log.
8. A merged reading has only values that are fresh, not forgotten, and the latest that my log gave.
9. If every row has a readable time and every value, the diagnosis is the same with and without
   `--merge`.
10. `--brief` names the same first cause as the full report, and any figure in its line is the report's.
11. `--brief` always gives exactly one line.
12. A changed header that names two sensors is never ignored, with or without a `#`.
13. A drive that's meant to separate faults can always change the leading cause.
14. Cutting a sound log short, anywhere after its first whole reading, never gets it refused at the
    torn line.

## Other rules
- A row's trim is rounded to hundredths of a percent before it's added up. Averages and spreads are
  rounded to tenths, and judged as they're shown. Every row weighs the same, whatever its time.
- One trim is leaner or richer than another if their averages are at least 5 points apart.
- A trim that never moves in 20 or more readings of a condition is unknown, unless it's pegged at 20%
  or more either way. That's judged in each log, whose readings are then left out of that condition and
  bank, and again in what remains. If nothing remains, the cell says `trim never moved`.
- Rows that are left out that way still count as used. The opening paragraph says that trims were left
  out only if the table would be different with them.
- A blank, `-`, `N/A` or `NaN` is a missing value, and so is a trim of 99% to 100% either way, which
  cars report for a bank that they lack, and a coolant at 215 °C or 419 °F, which is a failed sensor's
  reading. Without `--merge`, nothing is carried over from an earlier row.
- A row that lacks one bank's trims still counts for the other. One with no fuel status is used.
- The coolant's unit is never guessed. The header's unit wins over `--coolant-unit`. A row of units
  counts as damaged, and the log is refused if that row gives the coolant another unit.
- Each wide header has a first row, which is the next line that isn't blank or a comment. The log is
  refused if the coolant's field there is the other unit, whatever else the row holds.
- Letters of every script count in the name of a column or a `pid`, so `ΔRPM` is another sensor. Bytes
  that aren't UTF-8 are taken for Latin-1. `º`, `ᵒ`, `Â°`, `Âº`, `Ã‚Â°` and `ï¿½` are degree signs.
- Blank lines and comments, which start with `#`, are skipped. A later header replaces the first. A quoted
  field can't span lines.
- A line that isn't a sound row is a header if it names two sensors, or the coolant with its unit,
  or one sensor without being a row of numbers or of units. Any other is a damaged row, and the old
  header goes on. So is a wide header's first row, if its only sensors' names are just `rpm`, whatever
  their capitals, spaces and punctuation.
- A log is refused at any of these below a header, since that header might make cold rows look warm:
  - a header that can't be read
  - a comment that's a different header, or has a field that's a known coolant name with the other unit,
    even if that takes leaving out its letters of other scripts
  - a comment whose fields name two different sensors, by any separator, unless it reads as the current
    header. That holds below a long header too.
  - a damaged row in which no field is a number, and whose field in the coolant's column has the other
    unit's sign: °F or ℉, °C or ℃. The ° may be in UTF-8 or Latin-1.
- Below a header, a last line with no line feed, at which the log would be refused, is one damaged row.
- An engine has two banks if any log has columns for bank 2, unless `--banks` says otherwise. With
  one bank, signs about the other are dropped. The report points to `--banks` if bank 2 has no
  columns, or if only bank 1 was measured.
- A sign on which the banks disagree scores nothing. Nor does "normal" or "steady" earn anything
  until each of the fault's banks was measured. A fault is listed only if its score is above 0.
- The leading faults are the first three, and any more that tie for first.
- A separating drive, with predictions, is chosen among the conditions that could change the leading
  cause. It has to be able to bring a leading rival level with the first fault, counting only signs on
  which they contradict each other, on a bank that they share. With no such drive, their checks are
  suggested, followed by each of those conditions.
- A condition could change the leading cause if it's not measured on every bank, and some averages and
  spreads on all the banks that it lacks, with everything else unchanged, would leave a leading rival
  scoring above 0 and either ahead of the first fault or newly level with it. The same fault on the
  other bank is a rival too, and `--all` adds none.
- With no suspect, every condition that's still unmeasured is suggested.
- A name that's repeated on the command line is read once, in its first place.
- If several logs have a damaged row or can't be used, the first on the command line is named.

## Other rules for `--brief`
- When no row was used, the line is the report's opening paragraph, unwrapped, and nothing more.
- The heaviest `yes` sign is the evidence whenever one of its figures is abnormal: a lean or rich average,
  on either side of a `vs`, or an erratic spread. Otherwise the evidence is the heaviest `yes` sign that
  says lean, rich or erratic, or if there's none, the heaviest such `partly`. The first wins a tie.
- The same fault on the other bank counts as another cause in a tie.

## Other rules for `--merge`
- The names of the time, `pid`, `value` and `units` are matched as sensors' are, whatever their capitals,
  spaces and punctuation. A header is refused if it has two of one that it needs.
- A header is long if it has `pid` and `value`, and lacks a column that a wide one needs.
- A time may have a decimal comma. Its minutes and seconds have two digits each and are below 60, and its
  hours have up to ten digits. A clock that passes midnight goes back, so all values are forgotten.
- A row whose only short-term trims are missing, or at 99% to 100%, isn't a reading and isn't counted.
- A fuel status that can't be read damages its row, whatever else the row lacks.
- With `--banks 1`, bank 2's sensors are other sensors.
- A long row with the wrong number of fields, or a stray quote, is damaged whichever sensor it's for, and
  names none. Any other row names its sensor, even if its time or value is missing or can't be read.
- The sensors that a log names are those of all its long rows and wide headers together.
- `-`, `N/A` and `NaN` in `units` are no unit. Only the coolant's `units` are read.
- A long coolant row with no unit is refused even if its time or value is missing or can't be read.
- Below a long header, a line is a header if it has two different names of sensors or of the long form's
  columns, unless it has a readable time. With a number for its value, it has to name two sensors and have
  another number of fields.
- Below a wide header, a line that has `pid` and `value` is a header too. One that has a readable time
  isn't made a header by a single sensor's name. But a wide header that's stamped with a time, such as
  `17,rpm,load,coolant_f,stft1,ltft1`, is refused for having no time column.
- A comment that could be read as a different header, of either form, is refused.
- Without `--merge`, a long header is refused if it's the first or names a sensor. Any other is a
  damaged row.
- Without `--merge`, if no row was used, some had a value missing and some header has a time column, the
  opening paragraph ends by suggesting `--merge`.
