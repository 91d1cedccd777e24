# Notes

## Open questions
- **May an exact touch change which of two equally light designs is printed?** It matters only where a strut just touches a clear space in its most promising holes, and is safe in others. With no drill tolerance, rule 8 wins: the search keeps its order, and can take about half a second where a millimeter either way takes a hundredth. With one, speed wins: the order gives way once the search is crawling, so it may end at another design within 0.1 N.
- **Should the warning that the stowed ramp can fall go by unrounded forces?** It goes by the rounded ones, so that it agrees with the rest of the report. So rule 11 can be wrong, either way, for a ramp that's within rounding of falling. That's a few hundredths of a newton-meter for a van's struts, but more for far stronger ones.

## Rules that must always hold
A *build* of a design is any whole-millimeter landing of both holes within `drill_tolerance_mm` of their marks, with any push that `tolerance_pct` and `gas_loss_pct` allow. A stand-in in the printed holes has builds too, and rules 1 to 3 cover them.

1. In no build does a strut bottom out or overextend at any checked angle.
2. In no build does any part of a strut enter the wheelchair's clear space at any checked angle.
3. In no build does the lowered ramp rise by itself, even on the hottest day and with no friction, for any input that's accepted.
4. Every hole is marked at whole millimeters, and all of its landings are inside one mounting area.
5. The printed forces and angles are those of the printed holes and strut, and the worst hand force is never understated.
6. No build is worse than the report's figures for the tolerances say.
7. No safe design's worst build is noticeably lighter to use than the printed one's, and the workshop is told that there's no design only when there's none.
8. Apart from warnings, a job and catalog without tolerances get the same answer as before there were any, unless the catalog is refused for a misspelled `tolerance_pct` or a line break in a cell.
9. `--stand-ins` never changes the design, the rest of the report or the exit code.
10. A stand-in's hand force is never understated.
11. A design or stand-in is warned that the stowed ramp can fall if and only if some build of it can.
12. No row of an accepted catalog is lost.

## Other rules
- The ramp is one rigid piece. One with two leaves is entered as it's lifted, with its leaves folded together.
- Everything is seen from the side, so a strut that overlaps the clear space in that view enters it.
- Friction gets no credit for holding the lowered ramp down, since it fades with wear. The ramp has to stay down on the coldest day too.
- Rising by itself is refused only at the lowered angle. Higher up it's allowed and reported, and so is a stowed ramp that falls by itself.
- "Rises" means toward stowed, and "falls" toward lowered, even past upright.
- A strut is as thick as its `diameter_mm` from end to end. The clear space is grown by half of that, with square corners, and touching it counts as entering it.
- Hand forces are printed to 0.1 N, rounded away from zero. Margins and strut lengths are rounded down.
- The force table always has both ends of the swing and the hardest angle for the marked holes and the catalog's push, whatever `--step` is.
- Two angles tie as the hardest only if their forces agree to a millinewton, and not just as printed.
- A mounting area that's too small for the drill tolerance is passed over without a word, so long as another is large enough.
- A chart's angles are labeled every ten columns from 0°, or at its first column if the swing passes none of those.
- If the best design is no lighter than the ramp without struts, it's still printed, with a warning.
- The same files always give the same design.
- An unknown field in a job is an error, since it could be a misspelled margin. Extra columns in a catalog are ignored, but if it has no `tolerance_pct`, the first heading that contains `toler` in any case is refused. Spaces and tabs around a heading don't count.
- A line break in a cell is an LF or a CR. It's reported ahead of any mistake in a heading or a figure, but a quote that's never closed is refused as just that. Blank lines, and rows whose cells are all empty, are skipped.
- A catalog may repeat a strut. Names that differ only in case, or in spaces at their ends, count as the same. So the chosen strut isn't its own stand-in under another spelling.
- A strut that's unsafe as a stand-in is left out without a word, even if it's only short of `hold_down_n`.
- Each number has a range that's far wider than a ramp needs, such as 10 m either way for a position. One outside it is refused, with its name and range.
- If a report or a list of reasons can't be written, as to a full disk or a closed pipe, the exit code is 3.
