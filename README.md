# ramp-struts

This command helps a workshop fit gas struts to a van's folding wheelchair ramp, so that the ramp takes little hand force in summer and winter. You describe the ramp and list the struts that you can buy. It tries each strut at any whole millimeter in your mounting areas, and picks the safe design whose worst hand force is least.

## Getting a design
Build the program, and run it on a job and a catalog of struts. These commands run as shown from this folder.

    stet build -o ramp-struts
    ./ramp-struts examples/job.json examples/struts.csv

The report begins with the strut to order and where to drill.

    Fit 2 × GS28-300-1400.
    The worst hand force is 47.9 N, at -12.5°. Without struts it's 164.4 N.

    Drilling positions
      Van   sill bracket      x   14 mm      y  334 mm
      Ramp  side rail     along  451 mm  above   19 mm

It goes on to give the safety margins, the angles at which the ramp moves by itself, and the hand force through the swing on the coldest and hottest days. The table of forces has a row every five degrees, and `--step 1` gives it one for every degree.

A safe design can still be a poor one. It's printed anyway, and its opening lines end with whichever of these warnings apply.

    Warning: the ramp is no lighter with these struts.
    Warning: the stowed ramp can fall by itself.

If there's no safe design, the program says what stops each strut.

For your own ramp, copy the two example files and change them as described below.

## Before you drill
In a safe design, the strut never bottoms out, overextends or enters the wheelchair's clear space at any *checked angle*. Those are both ends of the swing and every whole degree between them. The lowered ramp also stays down by itself, even on the hottest day. Keep these limits in mind.

- Between checked angles, a strut can dip into the clear space (1 mm has been seen), so draw that a few millimeters larger.
- The program doesn't check the strength of the brackets, or whether the strut hits anything but the clear space.
- It allows for a wandering drill and for weak or strong struts only if you give it [tolerances](#tolerances).
- The warning that the stowed ramp can fall goes by rounded forces. So it can be wrong, either way, for a ramp that's within [rounding](#rounding) of falling. That's a few hundredths of a newton-meter for a van's struts, but more for far stronger ones.
- The ramp is taken to move slowly, on a level van, with no wind.
- Nothing has been compared with a real ramp.

## The job
Copy [examples/job.json](examples/job.json). Look at the van from the side, with `x` pointing out of the door and `y` up, from any datum. A point on the ramp is measured from the hinge, `along` the deck toward its tip and `above` it when the ramp is level. Positions are whole millimeters. The ramp is level at 0°, and upright at 90°.

| Field | Meaning |
|-|-|
| `mass_kg`, `center_of_mass` | All that swings, and where it balances |
| `hinge`, `handle` | The hand pushes at right angles to the line between these |
| `lowered_deg`, `stowed_deg` | The ends of the swing, from -90 to 180 |
| `coldest_c`, `hottest_c` | The struts' own temperature. A parked van gets far hotter than the air |
| `strut_count` | How many struts share the load. They're alike, and have the same holes |
| `van_areas`, `ramp_areas` | Rectangles in which a hole's center may go, edges included |
| `clear_space` | Rectangles in the van that no strut may touch, or `[]` |
| `hinge_friction_nm` | Optional, and 0 by default |
| `stroke_margin_mm` | Stroke left unused at each end. Optional, and 10 by default |
| `hold_down_n` | The least force at the handle that lifts the lowered ramp. Optional, and 10 by default |
| `drill_tolerance_mm` | How far each hole may land from its mark, either way, in each of its two coordinates. A whole number up to 5, and 0 by default |
| `gas_loss_pct` | How much of the catalog's push an old strut may have lost. A whole number up to 50, and 0 by default |

## The catalog
Copy [examples/struts.csv](examples/struts.csv), whose figures are made up. A strut may be listed twice, but a report gives only its name, so struts with different figures need different names.

Lengths are between the centers of the end fittings. `extended_n` and `compressed_n` are the gas's push at 20 °C, and `friction_n` is the seals' drag in either direction. The push is taken to be a straight line between those two, and in proportion to the absolute temperature.

No cell may hold a line break, even a heading or a cell in an ignored column, since two ditto marks (`"`) would make one cell of the row between them. Such a catalog is refused, with the line on which the first such cell begins. Quoted commas, doubled quotes and CRLF endings are accepted.

A catalog that's cut off in its last cell can still be accepted, so check that its last row is whole.

An optional column, `tolerance_pct`, says how far a new strut's push may be from the catalog's, either way. It's a whole number up to 25, and a blank cell is 0. If there's no such column, a heading that contains `toler` in any case, such as `Tolerance %`, is refused as a misspelling. To keep one like `length_tolerance_mm`, add a `tolerance_pct` column, which may be blank. Other columns are ignored, so a misspelling without `toler`, such as `tol_pct` or `tolrance`, still leaves every strut at 0%.

## Tolerances
Drills wander, new struts differ from their catalog, and old ones lose gas. [This job](examples/job_with_tolerances.json) is the example with two more lines, and [its catalog](examples/struts_with_tolerances.csv) gives each strut a `tolerance_pct` of 5.

    "drill_tolerance_mm": 2,
    "gas_loss_pct": 10,

A *build* is any whole-millimeter landing of both holes, with any push from (100 − tolerance − loss)% to (100 + tolerance)% of the catalog's. Friction doesn't vary, and all of a ramp's struts are off alike. A design is safe only if every build is, and all of a hole's landings are in one mounting area. The one whose worst build is lightest is chosen.

    ./ramp-struts examples/job_with_tolerances.json examples/struts_with_tolerances.csv

That picks another strut, and the report gains a third line and a section:

    Fit 2 × GS18-250-600.
    The worst hand force is 57.6 N, at -12.5°. Without struts it's 164.4 N.
    Within the tolerances it can reach 76.6 N, at -12.5°.
    …
    Within the tolerances
      Each hole may be 2 mm off, and the push from 85% to 105% of the catalog's.
      Each strut stops at least 11.1 mm from bottoming out, and 65.7 mm from full extension.
      Without friction, the lowered ramp is held down by at least 10.1 N.
      It can rise by itself from 43°.
      It can fall by itself up to 68°.

Those extra figures are the worst of any build, at any of the job's temperatures. The rest are for the marked holes and the catalog's push.

## Stand-ins
If the chosen strut is out of stock, `--stand-ins` says what else to order for the same holes.

    ./ramp-struts --stand-ins examples/job.json examples/struts.csv

The same report then ends with:

    Stand-ins for the same holes
      GS22-300-1000: up to 86.1 N, at -9°
      GS22-250-800: up to 105.7 N, at -5°
      GS18-250-600: up to 122.1 N, at -4°

A stand-in has to be as safe as a design, wherever the drill lands. So a strut of the right length is still left out, without a word, if it would enter the clear space, or wouldn't leave the lowered ramp held down by `hold_down_n`. Swap all of the ramp's struts together. The rest of the report is only about the chosen strut, and a stand-in may let the ramp rise or fall by itself at other angles. Under its line, each gets the warnings that it would get as the design in those holes. With a `stowed_deg` of 80, the example has:

      GS18-250-600: up to 121.6 N, at -6°
        Warning: the stowed ramp can fall by itself.

The force is the worst of any build at any of the job's temperatures, with the stand-in's own `tolerance_pct`. Five are shown at most, lightest first, and forces that print the same go in catalog order. A repeated strut is shown once, as it's first spelled. With no stand-in, the section says `None in this catalog.` With no design, the option changes nothing.

## Exit codes
| Code | Meaning |
|-|-|
| 0 | A design was printed, with or without warnings. |
| 1 | There's no safe design. |
| 2 | There's a mistake in the input. |
| 3 | The output can't be written, as to a full disk or a closed pipe. |

## How long it takes
Most jobs take under a second, or up to about ten with a drill tolerance of 5 mm. There's no time limit, and some jobs take longer.

- A catalog of about 250 struts can take ten seconds or more at any drill tolerance above 0.
- A very thin strut beside a clear space of no width can take 15 seconds or more.
- Areas that are meters across can take minutes, and so can a strut that's thinner than the drill's play.
- With `--stand-ins`, each strut that fits adds about 0.05 s at a drill tolerance of 2 mm, and about a second at 5 mm.

## How sure it is
The safety check is proved, and every design and stand-in has to pass it before it's printed. The worst forces, and the angles at which the ramp moves by itself, are proved to follow from the program's formulas. The formulas themselves are only tested. So are the search for the lightest design, the reading of the files and the printing.

### The safety check
It's proved that a strut in a pair of holes passes if and only if every build of it keeps these rules. The proofs cover each whole percent of push, and with no tolerances there's just one build.

- Both holes are whole millimeters, and one mounting area has all of a hole's landings.
- The strut doesn't bottom out, overextend or use its stroke margin at any checked angle.
- At no checked angle does the strut's center line touch the clear space, once that's grown on each side by half the strut's thickness.
- The lowered ramp is held down without friction, at every whole degree Celsius from the coldest to the hottest. It has `hold_down_n` to spare, and never less than 0.05 N·m. Worked out again without rounding, it still has 0.001 N·m, so it doesn't rise by itself.

### What else is proved
**The strut is where the job puts it, and pushes as the catalog says.**
- The design is for the given job, with a strut from the catalog. Struts that share a name in an accepted catalog have the same figures.
- The clear space is where the job says. The strut runs from the van's hole to the ramp's, once that's turned about the hinge, and its length is the distance between them.
- At 20 °C, the push at each end of the stroke is the build's percentage of the catalog's. Every degree of warmth adds to the catalog's push, and a warmer or stronger strut never pushes less.

**For the marked holes and the catalog's push, the worst is reported.**
- The worst hand force is the largest at any checked angle, in either direction and at any of the job's temperatures. It's needed at the angle that's named, and rounding it for print never makes it smaller.
- The ranges in which the ramp falls, stays or rises cover each checked angle once, and agree with the forces there.

**Within the tolerances, no build is worse than the report says.**
- The force is the largest of any build, and its angle is the lowest at which a build needs it.
- "It can rise by itself from" gives the lowest checked angle at which any build rises, and "It can fall by itself up to" the highest at which any falls. If the report says "never", no build does.
- No build has less spare stroke than is calculated, or is held down less firmly.
- A design or a stand-in is given the warning that the stowed ramp can fall just if some build of it falls there, by the rounded forces.

**A stand-in is safe in the same holes.**
- It's a strut from the catalog that doesn't share the chosen one's name, and it passes the safety check for the same job and holes.
- No build of it needs more than its force, and some build needs that much at the angle that's given.
- There are five at most. Apart from repeats, another safe strut is left out only if five rank ahead of it or tie with it.

### Where the proofs stop
The proofs begin after the files are read, and end before the numbers become text. They don't show that a run finishes, or that it can't crash.

They take the physics as given. That means the turning of a point by an angle, the formulas for the weight, the push, the lever arm and friction, and how those add up to a hand force. It also means the unrounded moments on the lowered ramp.

### What's only tested
Most of these tests judge the program by a separate model in test/support, which uses energy in place of moments and calls none of the program's calculations.

- **The physics** is compared with worked examples and the model. An approved ramp has to stay down in the model too, at the last gram that it's approved for, with sizes and pushes from the whole of their ranges.
- **The search** has to come within 0.1 N of the lightest safe design. It may say that there's none only when that's so, and has to give the right reasons. Small random jobs are compared with trying every pair of holes. On those of a real size, the model tries holes 15 mm apart, and every pair within 8 mm of the printed one.
- **The choice among designs that are about as light** is pinned for the example, ten random jobs and one in which a strut just touches a clear space. Such a touch is also tested not to stall the search, at seven angles and every drill tolerance.
- **The report** is read back, and its holes, warnings, margins, angles, charts and table are worked out again. That includes when the ramp is said to be no lighter, and that some build has margins as small as those for the tolerances. It's done on small random jobs, at the ends of the ranges, and on 190 random jobs of a real size, 40 of them with tolerances.
- **The list of stand-ins** is read back on the same kinds of random jobs. It has to put the lightest first with ties in catalog order, show a repeated strut once, and leave the rest of the report and the exit code alone.
- **Reading the files** is tested, including that no row of a catalog is lost and which spellings count as one name. So are the exit codes.

### Rounding
Positions are rounded to a micrometer and forces to a millinewton, and the proofs go by those figures. So a design that's within rounding of a margin may be taken or turned down. One that has less than 0.001 N·m holding it down without rounding is always turned down, as one that "doesn't leave the lowered ramp held down".

For a van's struts, rounding is worth a few hundredths of a newton-meter. For eight struts of 70,000 N in the example's holes, it's up to 5 N·m. In general it's about this much, where *r* is the distance from the hinge to the ramp's hole:

    0.002 mm × (the ramp's weight + the struts' total push × (1 + r / their length) + their total stiffness × r)

## Changing the program
[NOTES.md](NOTES.md) has the rules that must always hold, and the smaller ones that this page leaves out. Start reading at src/main.stet. Each module's first lines say what it's for. `stet prove --thorough` checks the proofs, and `stet test --thorough --scripts` runs all of the tests.
