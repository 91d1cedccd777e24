# Reviews

## 2027-01-08, of 3341c32
No bug found.

### What was tried
- 600 random jobs of a real size, with drill tolerances up to 2 mm, against a separate search of every pair of holes and every landing. None had a noticeably lighter design, and each of the 314 refusals was right. The worst forces, and the stand-ins with their order and angles, agreed with a separate calculation. One design was into its stroke margin by under 2 µm, which is rounding. `--stand-ins` changed nothing else.
- 2,000 jobs at the ends of the ranges, 500 with drill tolerances up to 5 mm, and 24 whose margins were raised until no design was left. None crashed. The slowest took 36 s.
- About 70 odd files: misspelled, quoted and repeated headings, byte-order marks, line endings, ways to write a number, control characters in names, the same content twice, and files cut short. Also a link, a pipe, the program's own output, and a full disk.

### For the owner to decide
These gaps could hurt a user, worst first. README.md or NOTES.md names all but the third.

1. **A stand-in can let the stowed ramp fall, with no warning.** Set the example's `stowed_deg` to 80. The report says that the ramp rises by itself there, and offers `GS18-250-600: up to 121.6 N`. With that strut, at -5 °C, it falls at every angle, so it drops when it's unlatched. A stand-in can also be heavier than no struts: 13 of the 286 random designs that were printed helped, yet offered such a one (107.7 N against 81.4 N). Should its line carry the design's two warnings?
2. **A tolerance under a heading like `tol_pct` is dropped.** Give the example's struts 15 under that heading. The program prints the design for exact struts and exits 0. At 65 °C, struts that are 15% strong lift that lowered ramp with 5.6 N to spare, even against friction. Should a run name the columns that it ignored?
3. **A catalog that's cut off in its last cell is accepted.** Remove the last two bytes of examples/struts_with_tolerances.csv. GS28-300-1400 then counts as 0%, and so is chosen for examples/job_with_tolerances.json. The file is still valid CSV, and the only sign is its missing last line break. Should that get a warning?
4. **An unsafe strut of the right length is left out without a word,** as NOTES.md asks about. Leaving it out is right: in the example's holes, a GS28-300 of 1800 N lifts the lowered ramp with 26 N to spare. But nothing tells the workshop not to order it.

### Smaller things
- An invisible character makes a new name. List the example's chosen strut again, with a zero-width space (U+200B) after its name, and it appears as its own stand-in. That row is also accepted with different figures. A line break at the end of a quoted name also makes a new one, but prints as `�`.
- Extra columns are ignored, but two with one heading, such as `note`, exit 2. A catalog that has `tolerance_pct` and uses semicolons or tabs is refused as a misspelling, which points at the wrong mistake.
- With a drill tolerance, a large catalog is slow, and README.md doesn't say so. The example at 2 mm took 19 s with 261 struts and 68 s with 1,044, against 0.1 s at 0 mm.
- As README.md warns, 0.05 N·m doesn't cover rounding for the strongest struts. With eight of up to 100 kN and a `hold_down_n` of 0, an approved ramp was 0.8 N·m short of staying down without friction. No van has such struts.
