// Reads a report as the workshop would, and works out its figures again from the printed holes.
import /src/catalog { Strut }
import /src/job { Job, RampSpot, VanSpot }
import ./model { Estimate, Forces, Holes, Model, Pose }
import ./plot

// What was expected of the output, and wasn't so.
pub data Mismatch { expected: Text }

pub type Printout {
  job: Job,
  pub readonly ramp: Model,
  pub readonly holes: Holes,
  sections: List<List<Text>>,
  tolerances: List<Text>?,  // Only a design with tolerances has this section.
}

type Section = summary | drilling | margins | self_motion | cold_chart | hot_chart | force_table
type Tenths = Decimal(1)

pub fn confirm(is_so: Bool, expected: Str) {
  if not is_so { fail Mismatch { expected } }
}

// Returns the numbers that stand in `line` where `pattern` has a #, in tenths.
fn numbers(line: Str, pattern: Str) -> List<Int> {
  (words, wanted) = (line.words().list(), pattern.words().list())
  expected = "'{line}' to read '{pattern}'"
  confirm(words.size == wanted.size, expected)
  var found = List<Int>()
  for i, word in words {
    if wanted[i].strip_prefix("#") is some(unit) {
      digits = word.strip_suffix(unit) else fail Mismatch { expected }
      number = Tenths.read(digits) else fail Mismatch { expected }
      found.push(number.units)
    } else {
      confirm(word == wanted[i], expected)
    }
  }

  found
}

// Each strut and area needs a name of its own, which is one word.
pub fn Printout.read(text: Str, job: Job, struts: [Strut]) -> Printout {
  var sections = text.split_text("\n\n").map(section => section.lines().map(line => "{line}"))
  confirm(sections.size >= Section.all.size, "every section")
  heading = sections[Int(Section.summary)][0]
  strut = struts.first_where(one => heading == "Fit {job.strut_count} × {one.name}.")
    else fail Mismatch { expected: "the job's number of a strut from the catalog" }
  ramp = Model(job, strut)
  is_exact = job.drill_tolerance_mm == 0 and ramp.percents() == (100, 100)
  tolerances: List<Text>? = if is_exact { none } else { sections.remove(Int(Section.margins) + 1) }
  confirm(sections.size == Section.all.size, "a section on the tolerances just if there are any")
  holes = read_holes(job, ramp, sections[Int(Section.drilling)])
  Printout { job, ramp, holes, sections, tolerances }
}

fn read_holes(job: Job, model: Model, lines: [Text]) -> Holes {
  van = job.van_areas.first_where(area => lines[1].words().has(area.name))
    else fail Mismatch { expected: "the name of a van area" }
  ramp = job.ramp_areas.first_where(area => lines[2].words().has(area.name))
    else fail Mismatch { expected: "the name of a ramp area" }
  tenths = numbers(lines[1], "Van {van.name} x # mm y # mm")
    + numbers(lines[2], "Ramp {ramp.name} along # mm above # mm")
  confirm(tenths.all(position => position % 10 == 0), "whole millimeters")
  holes = Holes {
    van: VanSpot { x: tenths[0] / 10, y: tenths[1] / 10 },
    ramp: RampSpot { along: tenths[2] / 10, above: tenths[3] / 10 },
  }

  confirm(model.areas(holes) == (van.name, ramp.name), "the first areas that hold every landing")
  holes
}

fn Printout.lines(self, section: Section) -> [Text] { @sections[Int(section)] }

// Fails unless the design is safe, and every figure is its own.
pub fn Printout.check(self, step: Int) {
  confirm(@ramp.first_broken_rule(@holes, :allow) is none, "a safe design")
  if @tolerances is some(lines) { @check_tolerances(lines) }
  hardest = @check_summary()
  @check_margins()
  @check_self_motion()
  @check_chart(:cold_chart, @job.coldest_c)
  @check_chart(:hot_chart, @job.hottest_c)
  @check_table(step, hardest)
}

fn is_rounded_down(tenths: Int, exact: Estimate) -> Bool {
  (exact.low * 10.0).floor() <= F64(tenths) <= (exact.high * 10.0).floor()
}

fn is_rounded_outward(tenths: Int, exact: Estimate) -> Bool {
  outward(exact.low * 10.0) <= F64(tenths) <= outward(exact.high * 10.0)
}

fn outward(value: F64) -> F64 {
  if value < 0.0 { value.floor() } else { value.ceil() }
}

fn Printout.worst_force(self) -> Estimate { @ramp.peak(pose => @ramp.worst_force_at(@holes, pose)) }

fn Printout.unaided_force(self) -> Estimate {
  @ramp.peak(pose => @ramp.unaided_forces(pose).largest())
}

// Returns the angle that's said to be the hardest.
fn Printout.check_summary(self) -> Int {
  lines = @lines(:summary)
  printed = numbers(lines[1], "The worst hand force is # N, at #°. Without struts it's # N.")
  worst = @worst_force()
  unaided = @unaided_force()
  hardest = @ramp.poses.first_where(pose => pose.angle == printed[1])
    else fail Mismatch { expected: "the hardest angle to be a checked one" }
  confirm(is_rounded_outward(printed[0], worst), "a worst force of {worst}")
  confirm(@ramp.worst_force_at(@holes, hardest).high >= worst.low, "another hardest angle")
  confirm(is_rounded_outward(printed[2], unaided), "{unaided} without struts")

  if @tolerances is none {
    @check_warnings(lines[2..], worst)
  } else {
    @check_warnings(lines[3..], @check_worst_build(lines[2]))
    can_fall = @last_fall() == @job.stowed_deg.units
    confirm(lines.has(fall_warning) == can_fall, "a warning just if the stowed ramp can fall")
  }

  hardest.angle
}

const no_lighter_warning = "Warning: the ramp is no lighter with these struts."
const fall_warning = "Warning: the stowed ramp can fall by itself."

// The lines have to be just the warnings that are due, given the force of the worst build.
fn Printout.check_warnings(self, lines: [Text], worst: Estimate) {
  both: List<Text> = [no_lighter_warning, fall_warning]
  confirm(lines == both.filter(warning => lines.has(warning)), "nothing but warnings, in order")
  if lines.has(no_lighter_warning) {
    confirm(worst.high >= @unaided_force().low, "no warning that it's no lighter")
  } else {
    confirm(worst.low < @unaided_force().high, "a warning that it's no lighter")
  }

  stowed = @ramp.poses[@ramp.poses.size - 1]
  @check_first_motion(:falls, [stowed], if lines.has(fall_warning) { stowed.angle } else { none })
}

fn Printout.forces_of_builds(self, pose: Pose) -> List<Forces> {
  @ramp.landings(@holes).flat_map(holes => copy @ramp.extreme_forces(holes, pose)[..])
}

fn Printout.worst_build_at(self, pose: Pose) -> Estimate {
  var worst = Estimate { low: 0.0, high: 0.0 }
  for forces in @forces_of_builds(pose) { worst = worst.max(forces.largest()) }
  worst
}

pub fn Printout.worst_build(self) -> Estimate { @ramp.peak(pose => @worst_build_at(pose)) }

// Returns the worst force of any build.
fn Printout.check_worst_build(self, line: Str) -> Estimate {
  printed = numbers(line, "Within the tolerances it can reach # N, at #°.")
  @check_worst_figures(line, printed[0], printed[1])
}

fn Printout.check_worst_figures(self, line: Str, force: Int, angle: Int) -> Estimate {
  worst = @worst_build()
  hardest = @ramp.poses.first_where(pose => pose.angle == angle)
    else fail Mismatch { expected: "a checked angle in '{line}'" }
  confirm(is_rounded_outward(force, worst), "a worst build of {worst}")
  confirm(@worst_build_at(hardest).high >= worst.low, "another angle in '{line}'")
  worst
}

// Returns the angle in a line, or none if the line is `denial`.
fn angle_in(line: Str, pattern: Str, denial: Str) -> Int? {
  if line == denial { none } else { numbers(line, pattern)[0] }
}

fn Printout.last_fall(self) -> Int? {
  lines = try @tolerances
  angle_in(lines[5], "It can fall by itself up to #°.", "  It never falls by itself.")
}

fn least(estimates: [Estimate]) -> Estimate {
  var found = estimates[0]
  for estimate in estimates { found = found.min(estimate) }
  found
}

fn Printout.check_tolerances(self, lines: [Text]) {
  confirm(lines.size == 6 and lines[0] == "Within the tolerances", "five lines on the tolerances")
  (weak, strong) = @ramp.percents()
  given =
    numbers(lines[1], "Each hole may be # mm off, and the push from #% to #% of the catalog's.")
  confirm(given == [@job.drill_tolerance_mm * 10, weak * 10, strong * 10], "the given tolerances")

  stroke = "Each strut stops at least # mm from bottoming out, and # mm from full extension."
  hold = "Without friction, the lowered ramp is held down by at least # N."
  landings = @ramp.landings(@holes)
  spare = landings.map(holes => @ramp.spare_stroke(holes))
  margins = [
    least(spare.map(ends => ends.0)),
    least(spare.map(ends => ends.1)),
    least(landings.map(holes => @ramp.least_holding(holes))),
  ]

  for i, printed in numbers(lines[2], stroke) + numbers(lines[3], hold) {
    confirm(is_rounded_down(printed, margins[i]), "a least margin of {margins[i]}")
  }

  first_rise = angle_in(lines[4], "It can rise by itself from #°.", "  It never rises by itself.")
  @check_first_motion(:rises, @ramp.poses, first_rise)
  @check_first_motion(:falls, @ramp.poses.reversed(), @last_fall())
}

// `angle` has to be that of the first of these poses in which any build moves that way.
fn Printout.check_first_motion(self, motion: Motion, poses: [Pose], angle: Int?) {
  others = Motion.all.filter(other => other != motion)
  for pose in poses {
    all = @forces_of_builds(pose)
    if angle == pose.angle {
      confirm(all.any(forces => motion.fits(forces)), "a build that {motion} at {pose.angle}")
      return
    }

    none_does = all.all(forces => others.any(other => other.fits(forces)))
    confirm(none_does, "no build that {motion} at {pose.angle}")
  }

  confirm(angle is none, "a checked angle at which it {motion}")
}

fn Printout.check_margins(self) {
  lines = @lines(:margins)
  (cold, hot) = (@job.coldest_c, @job.hottest_c)
  stroke = "Each strut stops # mm from bottoming out, and # mm from full extension."
  hold = "Without friction, the lowered ramp is held down by # N at {cold} °C and # N at {hot} °C."
  (to_bottom, to_full) = @ramp.spare_stroke(@holes)
  holding = [cold, hot].map(celsius => @ramp.forces(@holes, @ramp.poses[0], celsius).holding)
  margins = [to_bottom, to_full, holding[0], holding[1]]
  for i, printed in numbers(lines[1], stroke) + numbers(lines[2], hold) {
    confirm(is_rounded_down(printed, margins[i]), "a margin of {margins[i]}")
  }
}

fn Printout.check_self_motion(self) {
  lines = @lines(:self_motion)[1..]
  hot = lines.find_last_where(line => line.starts_with("  At "))
    else fail Mismatch { expected: "what the ramp does on each day" }
  @check_stretches(lines[..hot], @job.coldest_c)
  @check_stretches(lines[hot..], @job.hottest_c)
}

// Together, the lines have to cover each checked angle once, in order.
fn Printout.check_stretches(self, lines: [Text], celsius: Int) {
  var covered = List<Int>()
  for i, line in lines {
    motion = Motion.all.first_where(one => line.contains(one.words))
      else fail Mismatch { expected: "a motion in '{line}'" }
    day = if i == 0 { "At {celsius} °C" } else { "" }
    range = if line.contains("from") { "from #° to #°" } else { "at #°" }
    ends = numbers(line, "{day} {motion.words} {range}")
    confirm(ends.all(end => @ramp.poses.any(pose => pose.angle == end)), "checked angles")
    for pose in @ramp.poses {
      if not ends[0] <= pose.angle <= ends[ends.size - 1] { continue }
      confirm(motion.fits(@ramp.forces(@holes, pose, celsius)), "another motion than '{line}'")
      covered.push(pose.angle)
    }
  }

  confirm(covered == @ramp.poses.map(pose => pose.angle), "one motion for each checked angle")
}

table Motion | words: Str {
  falls      | "it falls by itself"
  stays      | "it stays put"
  rises      | "it rises by itself"
}

fn Motion.fits(self, forces: Forces) -> Bool {
  match self {
    :falls => forces.lowering.high > 0.0
    :stays => forces.lowering.low <= 0.0 <= forces.raising.high
    :rises => forces.raising.low < 0.0
  }
}

fn Printout.check_chart(self, section: Section, celsius: Int) {
  lines = @lines(section)
  confirm(
    lines[0] == "Hand force at {celsius} °C (^ raising, v lowering, x both)",
    "a chart's title",
  )
  samples = @ramp.poses.map(pose => {
    plot.Sample { angle: pose.angle, forces: @ramp.forces(@holes, pose, celsius) }
  })

  plot.check(lines[1..], samples)
}

fn Printout.check_table(self, step: Int, hardest: Int) {
  lines = @lines(:force_table)
  _ = numbers(lines[1], "Strut Raising Lowering Raising Lowering Raising with")
  days = numbers(lines[2], "Angle length, mm at # °C at # °C at # °C at # °C no struts")
  (cold, hot) = (@job.coldest_c * 10, @job.hottest_c * 10)
  confirm(days == [cold, cold, hot, hot], "the coldest day's columns, and then the hottest's")

  always = [@job.lowered_deg.units, @job.stowed_deg.units, hardest]
  poses = @ramp.poses.filter(pose => pose.angle % (step * 10) == 0 or always.has(pose.angle))
  confirm(lines.size == 3 + poses.size, "{poses.size} rows of forces")
  for i, pose in poses { @check_row(lines[3 + i], pose) }
}

fn Printout.check_row(self, line: Str, pose: Pose) {
  row = numbers(line, "#° # # # # # #")
  length = @ramp.length(@holes, pose)
  confirm(row[0] == pose.angle, "another angle in '{line}'")
  confirm(is_rounded_down(row[1], length), "a length of {length} in '{line}'")

  cold = @ramp.forces(@holes, pose, @job.coldest_c)
  hot = @ramp.forces(@holes, pose, @job.hottest_c)
  unaided = @ramp.unaided_forces(pose)
  for i, force in [cold.raising, cold.lowering, hot.raising, hot.lowering, unaided.raising] {
    confirm(is_rounded_outward(row[2 + i], force), "a force of {force} in '{line}'")
  }
}

// `added` is what --stand-ins puts after the report. A repeated name may differ only in ASCII case.
// Returns how many stand-ins are shown.
pub fn Printout.check_stand_ins(self, added: Str, struts: [Strut]) -> Int {
  body = added.strip_prefix("\nStand-ins for the same holes\n  ")
    else fail Mismatch { expected: "the same report, and then a section on stand-ins" }
  var others = List<Strut>()
  var names: List<Text> = [@ramp.strut.name.lower_ascii()]
  for strut in struts {
    if not names.has(strut.name.lower_ascii()) { others.push(strut) }
    names.push(strut.name.lower_ascii())
  }

  var ranks = List<Rank>()
  if body != "None in this catalog.\n" {
    ranks = entries(body).map(entry => @check_stand_in(entry.line, entry.warnings, others))
  }

  confirm(ranks.size <= 5 and ranks.is_sorted(), "at most five stand-ins, in order")
  for position, strut in others {
    times = ranks.count(rank => rank.1 == position)
    confirm(times <= 1, "{strut.name} just once")
    swapped = @with_strut(strut)
    if times == 1 or swapped.ramp.first_broken_rule(@holes, :refuse) is not none { continue }
    force = outward(swapped.worst_build().high * 10.0).to_int() else panic("a force is finite")
    confirm(ranks.size == 5 and ranks[4] < (force, position), "{strut.name} as a stand-in")
  }

  ranks.size
}

// A stand-in's line, and those that are indented under it.
data Entry { line: Text, warnings: List<Text> = [] }

fn entries(body: Str) -> List<Entry> {
  var found = List<Entry>()
  for line in body.lines() {
    if line.strip_prefix("    ") is some(warning) and edit found.last() is some(entry) {
      entry.warnings.push(warning)
    } else {
      found.push(Entry { line })
    }
  }

  found
}

// A stand-in's printed force in tenths, and its position in the catalog.
type Rank = (Int, Int)

fn Printout.with_strut(self, strut: Strut) -> Printout {
  Printout { ..self, ramp: Model(@job, strut) }
}

fn Printout.check_stand_in(self, line: Str, warnings: [Text], others: [Strut]) -> Rank {
  position = others.find_where(strut => line.trim().starts_with("{strut.name}:"))
    else fail Mismatch { expected: "another strut, as it's first spelled, in '{line}'" }
  printed = numbers(line, "{others[position].name}: up to # N, at #°")
  swapped = @with_strut(others[position])
  confirm(swapped.ramp.first_broken_rule(@holes, :allow) is none, "a safe strut in '{line}'")
  swapped.check_warnings(warnings, swapped.check_worst_figures(line, printed[0], printed[1]))
  (printed[0], position)
}
