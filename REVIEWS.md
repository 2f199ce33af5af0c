# Reviews

## 2027-01-08, of 95838d2

**Tried.** Two separate models, which aren't committed, agreed with the built program on all of these:
- The counts and the table, on 4,000 logs: plain, wide and long, with quotes, four separators, odd
  numbers, later headers, over 250 columns, and times at the edge of being stale.
- The ranking, the brief line's cause and ties, and a spot check for conditions missing after the checks,
  on 4,000 cars with trims at the limits.

By hand: each stated limit, rows and comments that resemble headers, joined logs, odd tables, links, pipes,
and a file cut or replaced while it's read. 3,000 logs were read with a limit of 64 open files. Ten million
rows, 100,000 headers, and damaged lines of up to 30 MB each took under 2 s. Nothing panicked.

### Bugs, worst first

The inputs use this helper, which repeats a row with `@` as -1, 0 and 1 in turn, and `T` as its number:

    rows() { for i in $(seq $1); do printf "$2\n" | sed "s/@/$((i % 3 - 1))/; s/^T/$i/"; done; }

**1. A header that's glued to a comment is skipped, and cold rows get a healthy car a vacuum leak.** That's
what `cat` makes of two logs, if the first ends in a comment with no line feed.

    { echo coolant_c,rpm,load,stft1,ltft1; rows 30 90,800,20,@,0; printf '# end of log'
      echo coolant_f,rpm,load,stft1,ltft1; rows 150 100,800,20,@,15; } | tmp/main

- Right: a refusal, as when the first column is `time`, or 150 cold rows, as with the line feed. SPEC.md
  says that cold readings never support a diagnosis. README's limits allow that only under a header with
  unknown names, and say of a glued one that its rows count as damaged or the log is refused.
- Got: exit 0, `Used 180 of 180 rows`, idle `+12.5% ±5.6 lean (180)` and `1. Vacuum leak (score 3)`. No row
  is counted as cold or damaged. Cold rows are used with no change of unit too, if the headers are
  `rpm,load,coolant_c,…` and then `rpm,coolant_c,load,…`, and the rows are at 30 °C and 80% load.

**2. In a long log, another sensor passes for the engine's speed if its name is in another alphabet.** Here
it's the target idle speed, in Russian. `目标怠速 (rpm)` and `ΔRPM` are taken for the engine's speed too.

    { echo time,pid,value
      rows 30 'T,coolant_c,90\nT,rpm,2600\nT,Целевой ХХ (rpm),750\nT,load,20\nT,ltft1,3\nT,stft1,@'
    } | tmp/main --merge

- Right: revving is normal and idle is not recorded, as with the name `Target idle (rpm)`. README says that
  other sensors' rows are skipped, and SPEC.md that an unrecorded condition never counts as normal.
- Got: `Normal:   idle` from 30 readings, and revving not recorded, with no warning. A wide log with such a
  column is refused: `two columns hold engine speed`.

**3. A row of units gets a sound log refused if two of its columns are in rpm,** with or without `--merge`.

    { echo 'Time,Engine RPM,Desired Idle,Engine Load,Coolant (°C),STFT B1,LTFT B1'
      echo 's,rpm,rpm,%,°C,%,%'; rows 30 T,800,750,20,90,@,18; } | tmp/main

- Right: `Used 30 of 31 rows` and a lean idle, as when the second `rpm` is `1/min`. NOTES.md says that a row
  of units counts as damaged, and this one names one sensor, not two.
- Got: exit 1, `standard input:2: no column holds coolant temperature. If one does, name it coolant`. The
  header has that column, so the advice can't help.

**4. The order of a fault's signs decides whether there's a separating drive.** This is minor. It takes an
edited table, in which two of a rival's signs contradict the same sign of the first fault.

    printf '%s\n' 'fault A' 'affects every bank' '9 idle is lean' '1 cruise is normal' 'check a' \
      'fault B' 'affects every bank' '1 idle is lean' '1 cruise is rich' '9 cruise is lean' 'check b' \
      > tmp/two.txt
    { echo rpm,load,coolant_c,stft1,ltft1; rows 30 800,20,90,@,18; } | tmp/main --faults tmp/two.txt

- Right: a test drive at cruise, with both predictions, as when B's two cruise signs are swapped. NOTES.md
  promises one, since a lean cruise makes it 8 for B and 7 for A, on contradicting signs alone.
- Got: the checks, and no predictions. Cruise is still listed after them.

### For the owner to decide

Each of these was seen. They follow the rules as written, and some were settled before, but could hurt.

- **Nothing to log, though one drive would change the answer.** A one-bank log with only a cruise at +12%
  gets `Low fuel pressure or too much ethanol (score 1)`, two checks and no drive. Add an idle at +22%, and
  the vacuum leak comes first. Rule 7 only looks at faults that already lead.
- **`--brief` drops the report's warnings.** With six normal conditions, it says `The trims are normal in
  every condition` though only bank 1 was logged, which may be half of a V engine. It says the same when
  3,000 of 3,180 rows were damaged. A log with no readable row, such as one in UTF-16, gets `Nothing that
  was measured points to a fault`, and all six conditions to log.
- **A dead log that's cut short hides a fault again.** 400 idle rows at a constant 2.3 are left out, and a
  second log of 30 at +18% is lean. Cut the first one's last `2.3` to `2`, with no line feed, and idle is
  `+3.4% ±4.0 normal (430)`, with no warning.
- **A long log may have two names for one sensor,** which a wide one is refused for. The later row wins.
  `Engine coolant temperature (°C)` at 40 and then `ECT (°C)` at 90 give a vacuum leak. A load of 20% and
  then `Engine load,70,Nm` turn idle into creep, since only the coolant's units are read.
- **A slowly polled status lets open loop through.** A log that says `OL` every 10 seconds, and never `CL`,
  gets a vacuum leak with `--merge`. The report warns that some rows have no status, and `--brief` doesn't.
- **A carried speed can make up a misfire.** With the speed polled every 4 seconds, and idle at +8% and
  cruise at -8% taking turns every 5, the answer is `Ignition misfire (score 3)`.
- **An unknown later header lets cold rows pass for warm.** Beside README's cases, so does `Wasser (ºF)`,
  with the ordinal sign that looks like a degree.
- **A log that's also reached by a link counts twice,** so ten readings give a diagnosis.
