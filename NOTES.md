# Notes

## Open questions
- **Is "speed" the engine's or the car's?** It's taken as the engine's, in rpm. Fuel trim follows
  airflow, which road speed says little about.
- **Which logs?** The spec names no format. The program reads CSV with a row for each moment, as
  OBD-II apps export it. No log from a real car was at hand.
- **When is an engine cold?** Here, when its coolant is below 70 °C (158 °F).

## Rules that must always hold
1. The fast sample counts and fixed-point sums are exactly those of the plain version.
2. A reading from a cold engine never supports a diagnosis.
3. Every fault that's suggested cites something abnormal that was measured in my log.
4. A driving condition that wasn't recorded never counts as normal, nor for or against any fault.
5. When I'm sent on a drive to separate two faults, it's one that my log lacks, and the two faults
   can't both be right about it.
