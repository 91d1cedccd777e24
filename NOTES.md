# Notes

## Rules that must always hold
A *build* of a design is any whole-millimeter landing of both holes within `drill_tolerance_mm` of their marks, with any push that `tolerance_pct` and `gas_loss_pct` allow. A stand-in in the printed holes has builds too, and rules 1 to 3 cover them.

1. In no build does a strut bottom out or overextend at any checked angle.
2. In no build does any part of a strut enter the wheelchair's clear space at any checked angle.
3. In no build does the lowered ramp rise by itself, even on the hottest day and with no friction, for any input that's accepted.
4. Every hole is marked at whole millimeters, and all of its landings are inside one mounting area.
5. The printed forces and angles are those of the printed holes and strut, and nothing is understated: not the worst hand force, not a stand-in's force, and not how bad any build can be within the tolerances.
6. No safe design's worst build is more than 0.1 N lighter to use than the printed one's, and the workshop is told that there's no design only when there's none.
7. `--stand-ins` never changes the design, the rest of the report or the exit code.
8. A design or stand-in is warned that the stowed ramp can fall if and only if some build of it can, going by the rounded forces.
9. No row of an accepted catalog is lost.

## Other rules
- The ramp is one rigid piece. One with two leaves is entered as it's lifted, with its leaves folded together.
- A strut that overlaps the clear space when seen from the side enters it. It's as thick as its `diameter_mm` from end to end, and the clear space keeps its square corners when it's grown to allow for that.
- Rising by itself is refused only at the lowered angle. Higher up it's allowed and reported.
- "Rises" means toward stowed, and "falls" toward lowered, even past upright.
- The same files always give the same design. With a drill tolerance, a strut that just touches a clear space may lead to any design within 0.1 N of the best.
- A mounting area that's too small for the drill tolerance is passed over without a word, so long as another is large enough.
- Hand forces are printed to 0.1 N, rounded away from zero. Margins and strut lengths are rounded down.
- The force table always has both ends of the swing and the hardest angle for the marked holes and the catalog's push, whatever `--step` is.
- Two angles tie as the hardest only if their forces agree to a millinewton, and not just as printed.
- A chart's angles are labeled every ten columns from 0°, or at its first column if the swing passes none of those.
- An unknown field in a job is an error, since it could be a misspelled margin.
- Each number has a range that's far wider than a ramp needs, such as 10 m either way for a position. One outside it is refused, with its name and range.
- Spaces and tabs around a catalog's heading don't count. If several headings look like a misspelled `tolerance_pct`, the first is named.
- A line break in a cell is an LF or a CR. It's reported ahead of any mistake in a heading or a figure, but a quote that's never closed is refused as just that. Blank lines, and rows whose cells are all empty, are skipped.
- Struts' names that differ only in case, or in spaces at their ends, count as the same. So the chosen strut isn't its own stand-in under another spelling.
