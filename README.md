# ramp-struts

Places gas struts on a folding wheelchair ramp, so that it takes little hand force in summer and winter. It tries each strut in a catalog, at any whole millimeter in the mounting areas, and picks the safe design with the least worst hand force. It prints the drilling positions, the force curves, and the angles at which the ramp moves by itself.

    stet build -o ramp-struts
    ./ramp-struts examples/job.json examples/struts.csv

The report begins:

    Fit 2 × GS28-300-1400.
    The worst hand force is 47.9 N, at -12.5°. Without struts it's 164.4 N.

    Drilling positions
      Van   sill bracket      x   14 mm      y  334 mm
      Ramp  side rail     along  451 mm  above   19 mm

Add `--step 1` for a row of forces at every degree. The exit code is 0 for a design, 1 if there's no safe one (each strut's reason is printed), and 2 for a mistake in the input. Most jobs take under a second. Areas that are meters across can take minutes, and there's no time limit.

## The job
Copy [examples/job.json](examples/job.json). Look at the van from the side, with `x` pointing out of the door and `y` up, from any datum. A point on the ramp is measured from the hinge, `along` the deck toward its tip and `above` it when the ramp is level. Positions are whole millimeters. The ramp is level at 0°, and upright at 90°.

| Field | Meaning |
|-|-|
| `mass_kg`, `center_of_mass` | All that swings, and where it balances |
| `hinge`, `handle` | The hand pushes at right angles to the line between these |
| `lowered_deg`, `stowed_deg` | The ends of the swing, from -90 to 180 |
| `coldest_c`, `hottest_c` | The struts' own temperature. A parked van gets far hotter than the air |
| `strut_count` | How many struts share the load. They're alike, and have the same holes |
| `van_areas`, `ramp_areas` | Rectangles in which a hole's center may go, edges included |
| `clear_space` | Rectangles in the van that no strut may touch, or `[]` |
| `hinge_friction_nm` | Optional, and 0 by default |
| `stroke_margin_mm` | Stroke left unused at each end. Optional, and 10 by default |
| `hold_down_n` | The least force at the handle that lifts the lowered ramp. Optional, and 10 by default |

## The catalog
Copy [examples/struts.csv](examples/struts.csv), whose figures are made up. A report gives only the strut's name, so struts with different figures need different names. Lengths are between the centers of the end fittings. `extended_n` and `compressed_n` are the gas's push at 20 °C, and `friction_n` is the seals' drag in either direction. The push is taken to be a straight line between those two, and in proportion to the absolute temperature. The ramp is taken to move slowly, on a level van, with no wind.

## How sure it is
The checked angles are both ends of the swing and every whole degree between them.

**Checked on every run.** A design is printed only if it passes a safety check. It's proved that a placement passes if and only if it keeps these rules:
- Both holes are whole millimeters, inside a mounting area.
- The strut doesn't bottom out, overextend or use its stroke margin, at any checked angle.
- No point of the strut's center line touches the clear space, grown on each side by half the strut's thickness, at any checked angle.
- The lowered ramp is held down by at least `hold_down_n`, and never by less than 0.05 N·m, with no help from friction, at every whole degree Celsius from the coldest to the hottest. So it doesn't rise by itself.

**Proved.**
- The clear space is checked where the job puts it. The strut runs from the van's hole to the ramp's, once that's turned about the hinge, and its length is the distance between them.
- At 20 °C, the push at each end of the stroke is the catalog's. Every degree of warmth adds to the push.
- The worst hand force is the largest calculated force at any checked angle, in either direction and at any of those temperatures. No checked angle is harder than the one that's named with it. Rounding a hand force for print never makes it smaller.
- The ranges in which the ramp falls, stays or rises cover each checked angle once, and agree with the calculated forces at each.
- The design is for the given job, with a strut from the catalog. Struts that share a name in an accepted catalog have the same figures.

**Where the proofs stop.** They go by the calculated positions and forces, which are rounded to a micrometer and a millinewton. They take as given the turning of a point by an angle, the formulas for the weight, the push, the lever arm and friction, and how those add up to a hand force for all the struts on a given day. They begin after the files are read, and end before the numbers become text. They don't show that a run finishes, or that it can't crash.

**Only tested.** Most of these are judged by a model in test/support, which uses energy in place of moments and calls none of the program's calculations.
- The positions and forces, against worked examples and the model.
- The printed holes, margins, angles, charts and table. They're read back from the report and worked out again, on small random jobs, at the ends of the ranges, and for the built program on 150 random jobs of a real size.
- That no safe design is more than 0.1 N lighter, that "no safe design" is said only when there's none, and the reasons for it. Small random jobs are compared with trying every pair of holes. On those of a real size, the model tries holes 15 mm apart, and every pair within 8 mm of the printed one.
- That the 0.05 N·m covers rounding, on random jobs of a real size. It may not for struts far stronger or stiffer than a van's.
- Reading the files, and the exit codes.

It doesn't check the strength of the brackets, or whether the strut hits anything but the clear space. Nothing has been compared with a real ramp.
