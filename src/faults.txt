# The table of faults. Edit a copy, and pass it with --faults FILE.
#
#   fault NAME
#     affects every bank | one bank
#     WEIGHT CONDITION is lean | normal | rich | erratic | steady
#     WEIGHT CONDITION is leaner than X | richer than X | like X
#     check HOW TO CONFIRM IT, on as many check lines as it takes
#
# A CONDITION is idle, creep, cruise, climb, revving or sprint. X is another condition, or
# "the other bank". A WEIGHT is from 1 to 9: a sign that fits adds it to the fault's score, and one
# that doesn't takes off twice as much. Faults that tie keep this order, so put common ones first.

# Unmetered air is a fixed amount, so its share shrinks as the engine breathes more.
fault Vacuum leak
  affects every bank
  3 idle is lean
  2 idle is like the other bank
  1 cruise is richer than idle
  2 revving is richer than idle
  2 climb is richer than idle
  check Smoke-test the intake, or pinch off the PCV, purge and brake booster hoses one at a time
  check while parked at idle. The trim drops when the leak is closed off.

fault Intake gasket leak
  affects one bank
  3 idle is lean
  2 idle is leaner than the other bank
  1 cruise is richer than idle
  2 revving is richer than idle
  2 climb is richer than idle
  check Mist water along the intake gasket and injector seals at idle. The trim and the idle
  check change when it finds the leak.

fault Exhaust leak before the oxygen sensor
  affects one bank
  3 idle is lean
  2 idle is leaner than the other bank
  1 cruise is richer than idle
  2 revving is richer than idle
  2 climb is richer than idle
  check Listen for ticking at the exhaust manifold just after a cold start, and look for soot
  check around its joints.

# A dirty sensor misses a larger share of the air as the flow rises.
fault Dirty airflow sensor
  affects every bank
  3 climb is lean
  1 sprint is lean
  2 climb is like the other bank
  1 cruise is leaner than idle
  2 revving is leaner than idle
  2 climb is leaner than idle
  check Clean the mass airflow sensor with a cleaner that's made for it, and log the same drive
  check again. The trim under load should fall.

# The supply keeps up until the engine asks for a lot of fuel.
fault Weak fuel pump or clogged filter
  affects every bank
  1 climb is lean
  3 sprint is lean
  2 sprint is like the other bank
  2 sprint is leaner than climb
  1 idle is normal
  1 cruise is like idle
  2 revving is like idle
  check Have a passenger watch the fuel pressure during a hard pull. It shouldn't sag.

# These are wrong by the same share everywhere.
fault Low fuel pressure or too much ethanol
  affects every bank
  3 idle is lean
  1 cruise is lean
  1 climb is lean
  2 idle is like the other bank
  2 revving is like idle
  2 climb is like idle
  check Compare the fuel pressure at idle with the maker's figure. If it's right, try a tank of
  check fresh fuel.

fault Clogged injector
  affects one bank
  3 idle is lean
  1 cruise is lean
  1 climb is lean
  2 idle is leaner than the other bank
  2 revving is like idle
  2 climb is like idle
  check Run an injector balance test. A clogged injector drops the rail's pressure less than the
  check others do.

fault High fuel pressure
  affects every bank
  3 idle is rich
  1 cruise is rich
  1 climb is rich
  2 idle is like the other bank
  2 revving is like idle
  2 climb is like idle
  check Compare the fuel pressure at idle with the maker's figure, and look for a pinched return
  check line.

fault Oxygen sensor that reads rich
  affects one bank
  3 idle is rich
  1 cruise is rich
  1 climb is rich
  2 idle is richer than the other bank
  2 revving is like idle
  2 climb is like idle
  check Log the upstream oxygen sensor while coasting in gear. It should read fully lean within a
  check second or two.

# Unmetered fuel is a fixed amount too.
fault Purge valve stuck open
  affects every bank
  3 idle is rich
  2 idle is like the other bank
  1 cruise is leaner than idle
  2 revving is leaner than idle
  2 climb is leaner than idle
  check Pinch off the hose from the purge valve to the intake at idle. The trim should return
  check toward zero.

fault Leaking injector
  affects one bank
  3 idle is rich
  2 idle is richer than the other bank
  1 cruise is leaner than idle
  2 revving is leaner than idle
  2 climb is leaner than idle
  check See whether the fuel pressure holds for ten minutes after the engine stops, and look for
  check one sooty spark plug.

# These come and go, so they show in the spread. A weak spark gets worse under load.
fault Ignition misfire
  affects one bank
  3 idle is erratic
  1 climb is erratic
  check Read the misfire count of each cylinder. Swap the worst one's coil with a neighbor's, and
  check see whether the misfire follows it.

fault Sticking EGR or idle valve
  affects every bank
  3 idle is erratic
  2 climb is steady
  check With the engine off, look for carbon that holds the EGR valve, the idle valve or the
  check throttle off its seat.
