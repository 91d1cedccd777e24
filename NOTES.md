# Notes

## Open questions
- **Is the ramp one rigid piece while it swings?** It's taken to be. A ramp with two leaves is entered as it's lifted, with its leaves folded together.
- **How near a limit may a design go?** The gentlest design usually sits right on one, and real struts differ from their catalog. So a job has margins, which default to 10 mm of unused stroke at each end, and 10 N at the handle to lift the lowered ramp. In the example, struts that push 7% harder than their catalog use up all of that 10 N. The workshop should confirm those figures.
- **Does the clear space have a width?** The spec gives none, so everything is seen from the side, and a strut that overlaps the clear space in that view is taken to enter it.
- **Is the ramp ever lowered onto a curb?** It has to stay down only at `lowered_deg`. The example's ramp is held down by 10 N there on the hottest day, but by 5.5 N if it rests level. The alternative is a range of lowered angles.
- **Should the stowed ramp have to stay up?** One that falls by itself is reported, and not refused, since it's taken to have a latch.
- **May a strut pass closer to a corner of the clear space?** The corners are grown square, so a 20 mm strut that misses one by 4 mm can be said to enter it. Round corners would allow those designs.
- **Should a long search give up?** It runs until it has the best design. Areas that are meters across can take minutes, most often with a tiny swing or a handle next to the hinge. The alternative is a limit, after which it prints the best safe design so far.

## Rules that must always hold
1. A strut never bottoms out or overextends at any checked angle.
2. No part of a strut enters the wheelchair's clear space at any checked angle.
3. The lowered ramp never rises by itself, even on the hottest day and with no friction.
4. Every hole is at whole millimeters, inside a mounting area.
5. The printed forces and angles are those of the printed holes and strut, and the worst hand force is never understated.
6. No safe design is noticeably lighter to use than the printed one, and the workshop is told that there's no design only when there's none.

## Other rules
- Friction gets no credit for holding the lowered ramp down, since it fades with wear. The ramp has to stay down on the coldest day too.
- Rising by itself is refused only at the lowered angle. Higher up it's allowed and reported, and so is a stowed ramp that falls by itself.
- "Rises" means toward stowed, and "falls" toward lowered, even past upright.
- A strut is as thick as its `diameter_mm` from end to end. The clear space is grown by half of that, with square corners, and touching it counts as entering it.
- Hand forces are printed to 0.1 N, rounded away from zero. Margins and strut lengths are rounded down.
- The force table always has both ends of the swing and the hardest angle, whatever `--step` is.
- A chart's angles are labeled every ten columns from 0°, or at its first column if the swing passes none of those.
- If the best design is no lighter than the ramp without struts, it's still printed, with a warning.
- The same files always give the same design.
- An unknown field in a job is an error, since it could be a misspelled margin. Extra columns in a catalog are ignored.
- A catalog may repeat a strut. Names that differ only in case, or in spaces at their ends, count as the same.
- Each number has a range that's far wider than a ramp needs, such as 10 m either way for a position. One outside it is refused, with its name and range.
- If a report or a list of reasons can't be written, as to a full disk or a closed pipe, the exit code is 3.
