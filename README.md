# ramp-struts

Places gas struts on a folding wheelchair ramp, so that it takes little hand force in summer and winter. It tries each strut in a catalog, at any whole millimeter in the mounting areas, and picks the safe design with the least worst hand force. It prints the drilling positions, the force curves, and the angles at which the ramp moves by itself.

    stet build -o ramp-struts
    ./ramp-struts examples/job.json examples/struts.csv

The report begins:

    Fit 2 × GS28-300-1400.
    The worst hand force is 47.9 N, at -12.5°. Without struts it's 164.4 N.

    Drilling positions
      Van   sill bracket      x   14 mm      y  334 mm
      Ramp  side rail     along  451 mm  above   19 mm

The opening lines end with whichever of these apply, with or without tolerances:

    Warning: the ramp is no lighter with these struts.
    Warning: the stowed ramp can fall by itself.

The second goes by the rounded forces, so it can be wrong, either way, for a ramp that's within rounding of falling. That's a few hundredths of a newton-meter for a van's struts, but more for far stronger ones.

Add `--step 1` for a row of forces at every degree. The exit code is 0 for a design, 1 if there's no safe one (each strut's reason is printed), 2 for a mistake in the input, and 3 if the output can't be written, as to a full disk or a closed pipe. Most jobs take under a second, or up to about ten with a drill tolerance of 5 mm. Areas that are meters across can take minutes, and so can a strut that's thinner than the drill's play. A catalog of about 250 struts can take ten seconds or more at any drill tolerance above 0. A very thin strut beside a clear space of no width can take 15 seconds or more. There's no time limit.

## The job
Copy [examples/job.json](examples/job.json). Look at the van from the side, with `x` pointing out of the door and `y` up, from any datum. A point on the ramp is measured from the hinge, `along` the deck toward its tip and `above` it when the ramp is level. Positions are whole millimeters. The ramp is level at 0°, and upright at 90°.

| Field | Meaning |
|-|-|
| `mass_kg`, `center_of_mass` | All that swings, and where it balances |
| `hinge`, `handle` | The hand pushes at right angles to the line between these |
| `lowered_deg`, `stowed_deg` | The ends of the swing, from -90 to 180 |
| `coldest_c`, `hottest_c` | The struts' own temperature. A parked van gets far hotter than the air |
| `strut_count` | How many struts share the load. They're alike, and have the same holes |
| `van_areas`, `ramp_areas` | Rectangles in which a hole's center may go, edges included |
| `clear_space` | Rectangles in the van that no strut may touch, or `[]` |
| `hinge_friction_nm` | Optional, and 0 by default |
| `stroke_margin_mm` | Stroke left unused at each end. Optional, and 10 by default |
| `hold_down_n` | The least force at the handle that lifts the lowered ramp. Optional, and 10 by default |
| `drill_tolerance_mm` | How far each hole may land from its mark, either way, in each of its two coordinates. A whole number up to 5, and 0 by default |
| `gas_loss_pct` | How much of the catalog's push an old strut may have lost. A whole number up to 50, and 0 by default |

Between checked angles, a strut can dip into the clear space (1 mm has been seen), so draw that a few millimeters larger.

## The catalog
Copy [examples/struts.csv](examples/struts.csv), whose figures are made up. A report gives only the strut's name, so struts with different figures need different names. Lengths are between the centers of the end fittings. `extended_n` and `compressed_n` are the gas's push at 20 °C, and `friction_n` is the seals' drag in either direction. The push is taken to be a straight line between those two, and in proportion to the absolute temperature. The ramp is taken to move slowly, on a level van, with no wind.

No cell may hold a line break, even a heading or a cell in an ignored column, since two ditto marks (`"`) would make one cell of the row between them. Such a catalog is refused, with the line on which the first such cell begins. Quoted commas, doubled quotes and CRLF endings are accepted. A catalog that's cut off in its last cell can still be accepted.

An optional column, `tolerance_pct`, says how far a new strut's push may be from the catalog's, either way. It's a whole number up to 25, and a blank cell is 0. If there's no such column, a heading that contains `toler` in any case, such as `Tolerance %`, is refused as a misspelling. To keep one like `length_tolerance_mm`, add a `tolerance_pct` column, which may be blank. Other columns are ignored, so a misspelling without `toler`, such as `tol_pct` or `tolrance`, still leaves every strut at 0%.

## Tolerances
Drills wander, new struts differ from their catalog, and old ones lose gas. [This job](examples/job_with_tolerances.json) is the example with two more lines, and [its catalog](examples/struts_with_tolerances.csv) gives each strut a `tolerance_pct` of 5.

    "drill_tolerance_mm": 2,
    "gas_loss_pct": 10,

A *build* is any whole-millimeter landing of both holes, with any push from (100 − tolerance − loss)% to (100 + tolerance)% of the catalog's. Friction doesn't vary, and all of a ramp's struts are off alike. A design is safe only if every build is, and all of a hole's landings are in one mounting area. The one whose worst build is lightest is chosen.

    ./ramp-struts examples/job_with_tolerances.json examples/struts_with_tolerances.csv

That picks another strut, and the report gains a third line and a section:

    Fit 2 × GS18-250-600.
    The worst hand force is 57.6 N, at -12.5°. Without struts it's 164.4 N.
    Within the tolerances it can reach 76.6 N, at -12.5°.
    …
    Within the tolerances
      Each hole may be 2 mm off, and the push from 85% to 105% of the catalog's.
      Each strut stops at least 11.1 mm from bottoming out, and 65.7 mm from full extension.
      Without friction, the lowered ramp is held down by at least 10.1 N.
      It can rise by itself from 43°.
      It can fall by itself up to 68°.

Those new figures are the worst of any build, at any of the job's temperatures. The rest are for the marked holes and the catalog's push.

## Stand-ins
If the chosen strut is out of stock, `--stand-ins` says what else to order for the same holes.

    ./ramp-struts --stand-ins examples/job.json examples/struts.csv

The same report then ends with:

    Stand-ins for the same holes
      GS22-300-1000: up to 86.1 N, at -9°
      GS22-250-800: up to 105.7 N, at -5°
      GS18-250-600: up to 122.1 N, at -4°

A stand-in has to be as safe as a design, wherever the drill lands. So a strut of the right length is still left out, without a word, if it would enter the clear space, or wouldn't leave the lowered ramp held down by `hold_down_n`. Swap all of the ramp's struts together. The rest of the report is only about the chosen strut, and a stand-in may let the ramp rise or fall by itself at other angles. Under its line, each gets the warnings that it would get as the design in those holes. With a `stowed_deg` of 80, the example has:

      GS18-250-600: up to 121.6 N, at -6°
        Warning: the stowed ramp can fall by itself.

The force is the worst of any build at any of the job's temperatures, with the stand-in's own `tolerance_pct`. Five are shown at most, lightest first, and forces that print the same go in catalog order. A repeated strut is shown once, as it's first spelled. With no stand-in, the section says `None in this catalog.` With no design, the option changes nothing.

Every build of every strut that fits is worked out. Each of those struts adds about 0.05 s with a drill tolerance of 2 mm, and about a second with 5 mm.

## How sure it is
The checked angles are both ends of the swing and every whole degree between them. The proofs cover each whole percent of push. With no tolerances, a design has just one build.

**Checked on every run.** A design or a stand-in is printed only if it passes a safety check. It's proved that a placement passes if and only if every build of it keeps these rules:
- Both holes are whole millimeters, inside a mounting area, and one area has all of a hole's landings.
- The strut doesn't bottom out, overextend or use its stroke margin, at any checked angle.
- No point of the strut's center line touches the clear space, grown on each side by half the strut's thickness, at any checked angle.
- The lowered ramp is held down by at least `hold_down_n`, and never by less than 0.05 N·m, with no help from friction, at every whole degree Celsius from the coldest to the hottest. Worked out again without rounding, it's still held down by 0.001 N·m. So it doesn't rise by itself.

**Too close to call.** A placement with less than that 0.001 N·m is turned down, as one that "doesn't leave the lowered ramp held down". The larger margins go by the rounded figures, so a placement that's within the rounding of one may be taken or turned down. For a van's struts, that's a few hundredths of a newton-meter. In general it's about 0.002 mm × (the ramp's weight + the struts' total push × (1 + *r* / their length) + their total stiffness × *r*), where *r* is the distance from the hinge to the ramp's hole. For eight struts of 70,000 N in the example's holes, that's up to 5 N·m.

**Proved.**
- The clear space is checked where the job puts it. The strut runs from the van's hole to the ramp's, once that's turned about the hinge, and its length is the distance between them.
- At 20 °C, the push at each end of the stroke is the build's percentage of the catalog's. Every degree of warmth adds to the catalog's push, and a warmer or stronger strut never pushes less.
- For the marked holes and the catalog's push, the worst hand force is the largest at any checked angle, in either direction and at any of the job's temperatures. No checked angle is harder than the one that's named with it. Rounding a hand force for print never makes it smaller.
- For those same holes and push, the ranges in which the ramp falls, stays or rises cover each checked angle once, and agree with the calculated forces at each.
- The force within the tolerances is the largest of any build, and its angle is the lowest at which a build needs it.
- "It can rise by itself from" gives the lowest checked angle at which any build rises, and "It can fall by itself up to" the highest at which any falls. If the report says "never", no build does.
- A design or a stand-in has the warning that the stowed ramp can fall if and only if some build of it falls at the stowed angle, by the calculated forces. Printing it, and the warning that the ramp is no lighter, are only tested.
- No build has less spare stroke, or is held down less firmly, than the margins that are calculated for the tolerances. That some build has that little is only tested.
- The design is for the given job, with a strut from the catalog. Struts that share a name in an accepted catalog have the same figures.
- A stand-in is a strut from the catalog that doesn't share the chosen one's name, and keeps the rules above for the same job and holes. No build of it needs more than its calculated force, and some build needs that much at the angle that's given.
- There are five stand-ins at most. Apart from repeats, another strut that's safe in those holes is left out only if five rank ahead of it or tie with it. That the ranking puts the lightest first is only tested.

**Where the proofs stop.** They go by the calculated positions and forces, which are rounded to a micrometer and a millinewton. They take as given the turning of a point by an angle, the formulas for the weight, the push, the lever arm and friction, and how those add up to a hand force for all of a build's struts on a given day. They take the unrounded moments on the lowered ramp as given too. They begin after the files are read, and end before the numbers become text. They don't show that a run finishes, or that it can't crash.

**Only tested.** Most of these are judged by a model in test/support, which uses energy in place of moments and calls none of the program's calculations.
- The positions and forces, against worked examples and the model.
- The printed holes, warnings, margins, angles, charts and table. They're read back from the report and worked out again, on small random jobs, at the ends of the ranges, and for the built program on 190 random jobs of a real size, 40 of them with tolerances.
- That no safe design is more than 0.1 N lighter, that "no safe design" is said only when there's none, and the reasons for it. Small random jobs are compared with trying every pair of holes. On those of a real size, the model tries holes 15 mm apart, and every pair within 8 mm of the printed one.
- That `--stand-ins` leaves the rest of the report and the exit code alone, that a repeated strut is shown once as it's first spelled, that the lightest come first with ties in catalog order, and the section's printed figures and warnings. They're checked on the same kinds of random jobs.
- That an approved ramp stays down by the model too, with no allowance for rounding, at the last gram that it's approved for. The sizes, pushes and stiffnesses are drawn from the whole of their ranges.
- That jobs without tolerances keep the designs that they had before, on the example, ten random jobs and one with an exact touch.
- That a strut which just touches a clear space doesn't stall the search, at seven angles and every drill tolerance.
- Reading the files, that no row of a catalog is lost, which spellings count as one name, and the exit codes.

It doesn't check the strength of the brackets, or whether the strut hits anything but the clear space. Nothing has been compared with a real ramp.
