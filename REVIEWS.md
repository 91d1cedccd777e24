# Reviews

## 2027-01-08, of 3341c32
No bug found.

### What was tried
- 600 random jobs of a real size, with drill tolerances up to 2 mm, against a separate search of every pair of holes and every landing. None had a noticeably lighter design, and each of the 314 refusals was right. The worst forces, and the stand-ins with their order and angles, agreed with a separate calculation. One design was into its stroke margin by under 2 µm, which is rounding. `--stand-ins` changed nothing else.
- 2,000 jobs at the ends of the ranges, 500 with drill tolerances up to 5 mm, and 24 whose margins were raised until no design was left. None crashed. The slowest took 36 s.
- About 70 odd files: misspelled, quoted and repeated headings, byte-order marks, line endings, ways to write a number, control characters in names, the same content twice, and files cut short. Also a link, a pipe, the program's own output, and a full disk.

### For the owner to decide
These gaps could hurt a user, worst first. README.md or NOTES.md names all but the third.

1. **A stand-in can let the stowed ramp fall, with no warning.** Set the example's `stowed_deg` to 80. The report says that the ramp rises by itself there, and offers `GS18-250-600: up to 121.6 N`. With that strut, at -5 °C, it falls at every angle, so it drops when it's unlatched. A stand-in can also be heavier than no struts: 13 of the 286 random designs that were printed helped, yet offered such a one (107.7 N against 81.4 N). Should its line carry the design's two warnings?
2. **A tolerance under a heading like `tol_pct` is dropped.** Give the example's struts 15 under that heading. The program prints the design for exact struts and exits 0. At 65 °C, struts that are 15% strong lift that lowered ramp with 5.6 N to spare, even against friction. Should a run name the columns that it ignored?
3. **A catalog that's cut off in its last cell is accepted.** Remove the last two bytes of examples/struts_with_tolerances.csv. GS28-300-1400 then counts as 0%, and so is chosen for examples/job_with_tolerances.json. The file is still valid CSV, and the only sign is its missing last line break. Should that get a warning?
4. **An unsafe strut of the right length is left out without a word,** as NOTES.md asks about. Leaving it out is right: in the example's holes, a GS28-300 of 1800 N lifts the lowered ramp with 26 N to spare. But nothing tells the workshop not to order it.

### Smaller things
- An invisible character makes a new name. List the example's chosen strut again, with a zero-width space (U+200B) after its name, and it appears as its own stand-in. That row is also accepted with different figures. A line break at the end of a quoted name also makes a new one, but prints as `�`.
- Extra columns are ignored, but two with one heading, such as `note`, exit 2. A catalog that has `tolerance_pct` and uses semicolons or tabs is refused as a misspelling, which points at the wrong mistake.
- With a drill tolerance, a large catalog is slow, and README.md doesn't say so. The example at 2 mm took 19 s with 261 struts and 68 s with 1,044, against 0.1 s at 0 mm.
- As README.md warns, 0.05 N·m doesn't cover rounding for the strongest struts. With eight of up to 100 kN and a `hold_down_n` of 0, an approved ramp was 0.8 N·m short of staying down without friction. No van has such struts.

## 2027-01-08, of 080fa95
One bug found: some small jobs take minutes. No wrong answer was found.

### Bug: a run takes minutes when a strut would just touch a clear space
**Input.** Add the row `GS15-250-400,585,335,400,520,15,30` to the end of examples/struts.csv, and set these fields in examples/job.json:

    "drill_tolerance_mm": 3,
    "van_areas": [{ "name": "post", "x": [-100, -40], "y": [150, 340] }],
    "ramp_areas": [{ "name": "rail", "along": [150, 900], "above": [40, 100] }],
    "clear_space": [
      { "name": "wheel", "x": [-1400, -55], "y": [380, 500] },
      { "name": "bay", "x": [-1400, -200], "y": [380, 1780] }
    ]

With the ramp stowed, the best-placed strut can land upright at x = -46, so an 18 mm one just touches the wheel.

**The right answer** is GS15-250-400, at up to 91.7 N, in about a second. With the wheel's edge at -54 or -56, the same design takes 0.5 s or 0.7 s. README.md allows minutes for areas that are meters across, or a strut that's thinner than the drill's play, and this job has neither.

**What it did.** It printed nothing for 578 s, and then gave that design. With a drill tolerance of 2 mm and the edge at -53, it took 146 s, against 0.3 s at most for -52 and -54. A similar job with no safe design took 218 s to say so at 2 mm, and at 5 mm was stopped after 8 minutes. The touch has to be exact, so it's rare, and none of the random jobs below stalled.

### What was tried
- Struts that just touch a clear space, and a millimeter to either side, with drill tolerances from 0 to 5 mm.
- 300 random jobs with drill tolerances up to 5 mm, overlapping areas, and clear spaces that are stepped, thin or a single point. The slowest took 26 s. For the 212 designs, a separate calculation agreed, to within rounding, with the strut's lengths and hand forces at every degree, the angles of self-motion, and the figures for the tolerances.
- 110 of those jobs with the datum moved, the catalog reversed, or the van areas repeated and the clear spaces cut in two. The worst force stayed within 0.1 N, and the reasons for a refusal were the same. Pre-drilled holes, as 220 areas of one point each, took 0.02 s.
- About 70 odd inputs, most of them job files: repeated, null, missing and misplaced fields, extra decimals, and control characters in area names. Also a spreadsheet's blank rows and columns, thousands marks, other encodings, and odd options.

### For the owner to decide
These follow the spec and tickets, but could hurt a user. The worst is first.

1. **Only a job with tolerances is warned that the stowed ramp can fall.** Give the example one van area, with `x` of [-50, -40] and `y` of [230, 340]. Its ramp falls at every angle, even stowed, but that shows only under "If the ramp is let go". With a `gas_loss_pct` of 1, the warning appears at the top. Should every such design get it?
2. **Ditto marks can drop struts from a catalog.** Add a `supplier` column to the example's catalog, with `Acme` in six rows and a lone `"` in the last two. As CSV, that's one cell that swallows the last row. So GS28-300-1400 is neither chosen nor offered as a stand-in, and the exit code is 0. Should a run say how many struts it read?
3. **A strut can enter the clear space between checked angles.** At every 0.1°, two of the 212 designs did, by 1.0 mm and 0.2 mm. The stroke has a margin, and the clear space has none. Should README.md say to draw it a few millimeters larger?
