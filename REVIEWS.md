# Reviews

## 2027-01-08, of 95838d2

**Tried.** Two separate models, which aren't committed, agreed with the built program on all of these:
- The counts and the table, on 4,000 logs: plain, wide and long, with quotes, four separators, odd
  numbers, later headers, over 250 columns, and times at the edge of being stale.
- The ranking, the brief line's cause and ties, and a spot check for conditions missing after the checks,
  on 4,000 cars with trims at the limits.

By hand: each stated limit, rows and comments that resemble headers, joined logs, odd tables, links, pipes,
and a file cut or replaced while it's read. 3,000 logs were read with a limit of 64 open files. Ten million
rows, 100,000 headers, and damaged lines of up to 30 MB each took under 2 s. Nothing panicked.

### Bugs, worst first

The inputs use this helper, which repeats a row with `@` as -1, 0 and 1 in turn, and `T` as its number:

    rows() { for i in $(seq $1); do printf "$2\n" | sed "s/@/$((i % 3 - 1))/; s/^T/$i/"; done; }

**1. A header that's glued to a comment is skipped, and cold rows get a healthy car a vacuum leak.** That's
what `cat` makes of two logs, if the first ends in a comment with no line feed.

    { echo coolant_c,rpm,load,stft1,ltft1; rows 30 90,800,20,@,0; printf '# end of log'
      echo coolant_f,rpm,load,stft1,ltft1; rows 150 100,800,20,@,15; } | tmp/main

- Right: a refusal, as when the first column is `time`, or 150 cold rows, as with the line feed. SPEC.md
  says that cold readings never support a diagnosis. README's limits allow that only under a header with
  unknown names, and say of a glued one that its rows count as damaged or the log is refused.
- Got: exit 0, `Used 180 of 180 rows`, idle `+12.5% ±5.6 lean (180)` and `1. Vacuum leak (score 3)`. No row
  is counted as cold or damaged. Cold rows are used with no change of unit too, if the headers are
  `rpm,load,coolant_c,…` and then `rpm,coolant_c,load,…`, and the rows are at 30 °C and 80% load.

**2. In a long log, another sensor passes for the engine's speed if its name is in another alphabet.** Here
it's the target idle speed, in Russian. `目标怠速 (rpm)` and `ΔRPM` are taken for the engine's speed too.

    { echo time,pid,value
      rows 30 'T,coolant_c,90\nT,rpm,2600\nT,Целевой ХХ (rpm),750\nT,load,20\nT,ltft1,3\nT,stft1,@'
    } | tmp/main --merge

- Right: revving is normal and idle is not recorded, as with the name `Target idle (rpm)`. README says that
  other sensors' rows are skipped, and SPEC.md that an unrecorded condition never counts as normal.
- Got: `Normal:   idle` from 30 readings, and revving not recorded, with no warning. A wide log with such a
  column is refused: `two columns hold engine speed`.

**3. A row of units gets a sound log refused if two of its columns are in rpm,** with or without `--merge`.

    { echo 'Time,Engine RPM,Desired Idle,Engine Load,Coolant (°C),STFT B1,LTFT B1'
      echo 's,rpm,rpm,%,°C,%,%'; rows 30 T,800,750,20,90,@,18; } | tmp/main

- Right: `Used 30 of 31 rows` and a lean idle, as when the second `rpm` is `1/min`. NOTES.md says that a row
  of units counts as damaged, and this one names one sensor, not two.
- Got: exit 1, `standard input:2: no column holds coolant temperature. If one does, name it coolant`. The
  header has that column, so the advice can't help.

**4. The order of a fault's signs decides whether there's a separating drive.** This is minor. It takes an
edited table, in which two of a rival's signs contradict the same sign of the first fault.

    printf '%s\n' 'fault A' 'affects every bank' '9 idle is lean' '1 cruise is normal' 'check a' \
      'fault B' 'affects every bank' '1 idle is lean' '1 cruise is rich' '9 cruise is lean' 'check b' \
      > tmp/two.txt
    { echo rpm,load,coolant_c,stft1,ltft1; rows 30 800,20,90,@,18; } | tmp/main --faults tmp/two.txt

- Right: a test drive at cruise, with both predictions, as when B's two cruise signs are swapped. NOTES.md
  promises one, since a lean cruise makes it 8 for B and 7 for A, on contradicting signs alone.
- Got: the checks, and no predictions. Cruise is still listed after them.

### For the owner to decide

Each of these was seen. They follow the rules as written, and some were settled before, but could hurt.

- **Nothing to log, though one drive would change the answer.** A one-bank log with only a cruise at +12%
  gets `Low fuel pressure or too much ethanol (score 1)`, two checks and no drive. Add an idle at +22%, and
  the vacuum leak comes first. Rule 7 only looks at faults that already lead.
- **`--brief` drops the report's warnings.** With six normal conditions, it says `The trims are normal in
  every condition` though only bank 1 was logged, which may be half of a V engine. It says the same when
  3,000 of 3,180 rows were damaged. A log with no readable row, such as one in UTF-16, gets `Nothing that
  was measured points to a fault`, and all six conditions to log.
- **A dead log that's cut short hides a fault again.** 400 idle rows at a constant 2.3 are left out, and a
  second log of 30 at +18% is lean. Cut the first one's last `2.3` to `2`, with no line feed, and idle is
  `+3.4% ±4.0 normal (430)`, with no warning.
- **A long log may have two names for one sensor,** which a wide one is refused for. The later row wins.
  `Engine coolant temperature (°C)` at 40 and then `ECT (°C)` at 90 give a vacuum leak. A load of 20% and
  then `Engine load,70,Nm` turn idle into creep, since only the coolant's units are read.
- **A slowly polled status lets open loop through.** A log that says `OL` every 10 seconds, and never `CL`,
  gets a vacuum leak with `--merge`. The report warns that some rows have no status, and `--brief` doesn't.
- **A carried speed can make up a misfire.** With the speed polled every 4 seconds, and idle at +8% and
  cruise at -8% taking turns every 5, the answer is `Ignition misfire (score 3)`.
- **An unknown later header lets cold rows pass for warm.** Beside README's cases, so does `Wasser (ºF)`,
  with the ordinal sign that looks like a degree.
- **A log that's also reached by a link counts twice,** so ten readings give a diagnosis.

## 2027-01-08, of 21381c6

The code is the same as above, so those four bugs are still open. This review looked elsewhere.

**Tried.**
- The next step, on about 3,100 two-bank cars with a suspect, half of them with gaps in one bank. A separate
  model, which isn't committed, tried a grid of results for each missing condition. It found bug 4, and no
  drive that was missed and no wrong list of conditions after the checks.
- The fast reader against the plain one, on 3,000 logs with quoted fields and stray quotes, separators,
  carriage returns and invalid bytes. Every report was the same.
- By hand: commented headers, rows of units, commas in names, byte-order marks, two fuel systems, a piped or
  CRLF table, one of 1,300 faults, the report piped back in, and closed or full streams.
- Half a million rows of 46 columns took up to 5 s when all were damaged, and 14 s when all were comments.
  Nothing panicked.

### Bugs, worst first

The inputs use this helper, which is the one above, except that it replaces every `@` in a row:

    rows() { for i in $(seq $1); do printf "$2\n" | sed "s/@/$((i % 3 - 1))/g; s/^T/$i/"; done; }

**1. A later header behind a `#` is skipped if it would be refused without it, and cold rows get a healthy
car a vacuum leak.** Unlike the last review's bug 1, it's on a line of its own.

    { echo rpm,load,coolant_c,stft1,ltft1; rows 30 800,20,90,@,0
      echo '# rpm,load,Water Temp (°F),stft1,ltft1'; rows 150 800,20,100,@,15; } | tmp/main

- Right: a refusal at line 32, as without the `#`, or with `coolant_f` for that name. NOTES.md refuses both a
  header that can't be read and a comment that's a different header, and rule 2 bars cold readings. README's
  limit is for a header that nothing recognizes, and this one has four known names.
- Got: exit 0, `Used 180 of 180 rows`, idle `+12.5% ±5.6 lean (180)` and `1. Vacuum leak (score 3)`, with no
  row counted as cold or damaged. It's the same if the name is a bare `coolant`, and with `--merge` if
  there's a time column.

**2. A row of units that says °F is ignored if another column's unit is `1`,** as a ratio's may be.

    { echo time,rpm,load,coolant,stft1,ltft1,lambda; echo 's,rpm,%,°F,%,%,1'
      rows 30 T,800,20,100,@,15,1; } | tmp/main --coolant-unit c

- Right: `this row gives the coolant another unit`, as when that `1` is `-`. NOTES.md says that a log is
  refused if its row of units gives the coolant another unit. That's the only guard against a wrong
  `--coolant-unit`, and one option serves all the logs.
- Got: exit 0, one damaged row, and `1. Vacuum leak (score 3)` from an engine at 38 °C.

**3. A log with semicolons or tabs is refused if each of its names has a comma before the unit.**

    { echo 'Time, s;Engine RPM, rpm;Engine load, %;Coolant, °C;STFT B1, %;LTFT B1, %'
      rows 30 'T;800;20;90;@;18'; } | tmp/main

- Right: `Used 30 of 30 rows` and a lean idle, as when the first name is just `Time`, or the names are
  quoted. README allows both separators, and a comma needs no quotes with them.
- Got: exit 1, `no column holds coolant temperature. If one does, name it coolant`. The header has that
  column.

**4. With one bank missing from a condition, I'm sent on a drive that can't change the answer, and not told
of the one that can.** This is with the standard table.

    { echo rpm,load,coolant_c,stft1,ltft1,stft2,ltft2; rows 30 800,20,90,@,18,@,18
      rows 30 1600,80,90,@,18,@,18; rows 30 2600,20,90,@,10,,; } | tmp/main

- Right: the checks, and then cruise. NOTES.md gives a separating drive only if it could bring a rival
  level. Low fuel pressure leads the vacuum leak by 4 to 3, and bank 1's revving has already counted against
  the one and for the other, so bank 2's can only keep or widen the gap. A cruise at +5% does put the vacuum
  leak first.
- Got: a drive at revving, where `Low fuel pressure or too much ethanol predicts that revving is like idle`,
  a sign that the same report marks `no`. Cruise isn't asked for, and `--brief` says `Log next: revving.` With
  bank 2's revving added at each whole trim from -40% to +40%, steady or erratic, the first cause never changed.

**5. A row of units with a single `rpm` gets a sound log refused, unless it also has a `%` and a known unit
for the coolant.** The last review's bug 3 took two.

    { echo time,rpm,load,coolant_c,stft1,ltft1; echo 's,rpm,%,deg,%,%'
      rows 30 T,800,20,90,@,18; } | tmp/main

- Right: `Used 30 of 31 rows`, as when `deg` is `°C`. NOTES.md says that a row of units counts as damaged,
  and that one sensor's name doesn't make it a header.
- Got: exit 1, `standard input:2: no column holds coolant temperature`. So do `s,rpm,%,Grad C,%,%`,
  `s,rpm,%,,%,%` and `s,rpm,,°C,,`.

**6. A comment after a byte-order mark is only a comment on the first line.** This is minor. It takes `cat`
of two logs that each begin that way.

    log() { printf '\357\273\277# Sensors: time, rpm, load, coolant\n'
      echo rpm,load,coolant_c,stft1,ltft1; rows 30 800,20,90,@,18; }
    { log; log; } | tmp/main

- Right: `Used 60 of 60 rows`, as without the marks, or as two files. NOTES.md says that comments are
  skipped, and a later header may have the mark.
- Got: exit 1, `standard input:33: the coolant column has no unit`. A comment that names no sensor is
  counted as a damaged row.

### For the owner to decide

Each of these was seen. They follow the rules as written, but could hurt.

- **One wild reading makes up a misfire.** Among 200 idle rows within 1% of zero, a single short-term trim of
  -96% gives `±6.8 erratic` and `1. Ignition misfire (score 3)`, with no warning.
- **Only the first fuel system's status is read.** With `Fuel System 1 Status` at `CL` and `Fuel System 2
  Status` at `OL`, bank 2's open-loop +18% gives `Intake gasket leak, bank 2`, with no warning of open loop.
- **An unknown later header needn't change the unit to let cold rows through.** README's limit speaks only of
  that. Below `rpm,load,coolant_c,…`, the header `Drehzahl,Wasser (°C),Last,Kurz,Lang` has its load of 80 read
  as the temperature, and rows at 30 °C give a vacuum leak.
- **A row of units behind a `#` isn't checked.** In bug 2, `# s,rpm,%,°F,%,%,-` gives the vacuum leak too, and
  no damaged row.
- **Some ways of writing a number damage only some rows, which tilts the average.** With Unicode's minus sign,
  each row with a negative trim is set aside, so +3.0% becomes +3.5%. `1.4E-14` is damaged too. Only the
  full report counts them.
- **One other sensor can void a long log.** An unquoted `GPS,52.5,13.4` in each round of polls makes the merge
  forget every value, and no row is used.
