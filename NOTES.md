# Notes

## Open questions
- **Is the ramp one rigid piece while it swings?** It's taken to be. A ramp with two leaves is entered as it's lifted, with its leaves folded together.
- **How near a limit may a design go?** The gentlest design usually sits right on one, and real struts differ from their catalog. So a job has margins, which default to 10 mm of unused stroke at each end, and 10 N at the handle to lift the lowered ramp. The workshop should confirm those figures.
- **Does the clear space have a width?** The spec gives none, so everything is seen from the side, and a strut that overlaps the clear space in that view is taken to enter it.

## Rules that must always hold
1. A strut never bottoms out or overextends at any checked angle.
2. No part of a strut enters the wheelchair's clear space at any checked angle.
3. The lowered ramp never rises by itself, even on the hottest day.
4. Every hole is at whole millimeters, inside a mounting area.
5. The printed forces and angles are those of the printed holes and strut, and the worst hand force is never understated.
6. No safe design is noticeably lighter to use than the printed one, and the workshop is told that there's no design only when there's none.
