// Reads a report as the workshop would, and works out its figures again from the printed holes.
import /src/catalog { Strut }
import /src/job { Job, RampSpot, VanSpot }
import ./fitting { Fitting, Motion, fall_warning }
import ./mismatch { Mismatch, confirm }
import ./model { Estimate, Holes, Model, Pose }
import ./plot
import ./reading { is_rounded_down, is_rounded_outward, numbers }

pub type Printout {
  pub readonly job: Job,
  pub readonly ramp: Model,
  pub readonly holes: Holes,
  sections: List<List<Text>>,
  tolerances: List<Text>?,  // Only a design with tolerances has this section.
}

type Section = summary | drilling | margins | self_motion | cold_chart | hot_chart | force_table

// Each strut and area needs a name of its own, which is one word.
pub fn Printout.read(text: Str, job: Job, struts: [Strut]) -> Printout {
  var sections = text.split_text("\n\n").map(section => section.lines().map(line => "{line}"))
  confirm(sections.size >= Section.all.size, "every section")
  heading = sections[Int(Section.summary)][0]
  strut = struts.first_where(one => heading == "Fit {job.strut_count} × {one.name}.")
    else fail Mismatch { expected: "the job's number of a strut from the catalog" }
  ramp = Model(job, strut)
  is_exact = job.drill_tolerance_mm == 0 and ramp.percents() == (100, 100)
  tolerances: List<Text>? = if is_exact { none } else { sections.remove(Int(Section.margins) + 1) }
  confirm(sections.size == Section.all.size, "a section on the tolerances just if there are any")
  holes = read_holes(job, ramp, sections[Int(Section.drilling)])
  Printout { job, ramp, holes, sections, tolerances }
}

fn read_holes(job: Job, model: Model, lines: [Text]) -> Holes {
  van = job.van_areas.first_where(area => lines[1].words().has(area.name))
    else fail Mismatch { expected: "the name of a van area" }
  ramp = job.ramp_areas.first_where(area => lines[2].words().has(area.name))
    else fail Mismatch { expected: "the name of a ramp area" }
  tenths = numbers(lines[1], "Van {van.name} x # mm y # mm")
    + numbers(lines[2], "Ramp {ramp.name} along # mm above # mm")
  confirm(tenths.all(position => position % 10 == 0), "whole millimeters")
  holes = Holes {
    van: VanSpot { x: tenths[0] / 10, y: tenths[1] / 10 },
    ramp: RampSpot { along: tenths[2] / 10, above: tenths[3] / 10 },
  }

  confirm(model.areas(holes) == (van.name, ramp.name), "the first areas that hold every landing")
  holes
}

fn Printout.lines(self, section: Section) -> [Text] { @sections[Int(section)] }
pub fn Printout.fitting(self) -> Fitting { Fitting { ramp: @ramp, holes: @holes } }

// Fails unless the design is safe, and every figure is its own.
pub fn Printout.check(self, step: Int) {
  confirm(@ramp.first_broken_rule(@holes, :allow) is none, "a safe design")
  if @tolerances is some(lines) { @check_tolerances(lines) }
  hardest = @check_summary()
  @check_margins()
  @check_self_motion()
  @check_chart(:cold_chart, @job.coldest_c)
  @check_chart(:hot_chart, @job.hottest_c)
  @check_table(step, hardest)
}

fn Printout.worst_force(self) -> Estimate { @ramp.peak(pose => @ramp.worst_force_at(@holes, pose)) }

// Returns the angle that's said to be the hardest.
fn Printout.check_summary(self) -> Int {
  lines = @lines(:summary)
  printed = numbers(lines[1], "The worst hand force is # N, at #°. Without struts it's # N.")
  worst = @worst_force()
  unaided = @fitting().unaided_force()
  hardest = @ramp.poses.first_where(pose => pose.angle == printed[1])
    else fail Mismatch { expected: "the hardest angle to be a checked one" }
  confirm(is_rounded_outward(printed[0], worst), "a worst force of {worst}")
  confirm(@ramp.worst_force_at(@holes, hardest).high >= worst.low, "another hardest angle")
  confirm(is_rounded_outward(printed[2], unaided), "{unaided} without struts")

  if @tolerances is none {
    @fitting().check_warnings(lines[2..], worst)
  } else {
    @fitting().check_warnings(lines[3..], @check_worst_build(lines[2]))
    can_fall = @last_fall() == @job.stowed_deg.units
    confirm(lines.has(fall_warning) == can_fall, "a warning just if the stowed ramp can fall")
  }

  hardest.angle
}

// Returns the worst force of any build.
fn Printout.check_worst_build(self, line: Str) -> Estimate {
  printed = numbers(line, "Within the tolerances it can reach # N, at #°.")
  @fitting().check_worst_figures(line, printed[0], printed[1])
}

// Returns the angle in a line, or none if the line is `denial`.
fn angle_in(line: Str, pattern: Str, denial: Str) -> Int? {
  if line == denial { none } else { numbers(line, pattern)[0] }
}

fn Printout.last_fall(self) -> Int? {
  lines = try @tolerances
  angle_in(lines[5], "It can fall by itself up to #°.", "  It never falls by itself.")
}

fn least(estimates: [Estimate]) -> Estimate {
  var found = estimates[0]
  for estimate in estimates { found = found.min(estimate) }
  found
}

fn Printout.check_tolerances(self, lines: [Text]) {
  confirm(lines.size == 6 and lines[0] == "Within the tolerances", "five lines on the tolerances")
  (weak, strong) = @ramp.percents()
  given =
    numbers(lines[1], "Each hole may be # mm off, and the push from #% to #% of the catalog's.")
  confirm(given == [@job.drill_tolerance_mm * 10, weak * 10, strong * 10], "the given tolerances")

  stroke = "Each strut stops at least # mm from bottoming out, and # mm from full extension."
  hold = "Without friction, the lowered ramp is held down by at least # N."
  landings = @ramp.landings(@holes)
  spare = landings.map(holes => @ramp.spare_stroke(holes))
  margins = [
    least(spare.map(ends => ends.0)),
    least(spare.map(ends => ends.1)),
    least(landings.map(holes => @ramp.least_holding(holes))),
  ]

  for i, printed in numbers(lines[2], stroke) + numbers(lines[3], hold) {
    confirm(is_rounded_down(printed, margins[i]), "a least margin of {margins[i]}")
  }

  first_rise = angle_in(lines[4], "It can rise by itself from #°.", "  It never rises by itself.")
  @fitting().check_first_motion(:rises, @ramp.poses, first_rise)
  @fitting().check_first_motion(:falls, @ramp.poses.reversed(), @last_fall())
}

fn Printout.check_margins(self) {
  lines = @lines(:margins)
  (cold, hot) = (@job.coldest_c, @job.hottest_c)
  stroke = "Each strut stops # mm from bottoming out, and # mm from full extension."
  hold = "Without friction, the lowered ramp is held down by # N at {cold} °C and # N at {hot} °C."
  (to_bottom, to_full) = @ramp.spare_stroke(@holes)
  holding = [cold, hot].map(celsius => @ramp.forces(@holes, @ramp.poses[0], celsius).holding)
  margins = [to_bottom, to_full, holding[0], holding[1]]
  for i, printed in numbers(lines[1], stroke) + numbers(lines[2], hold) {
    confirm(is_rounded_down(printed, margins[i]), "a margin of {margins[i]}")
  }
}

fn Printout.check_self_motion(self) {
  lines = @lines(:self_motion)[1..]
  hot = lines.find_last_where(line => line.starts_with("  At "))
    else fail Mismatch { expected: "what the ramp does on each day" }
  @check_stretches(lines[..hot], @job.coldest_c)
  @check_stretches(lines[hot..], @job.hottest_c)
}

// Together, the lines have to cover each checked angle once, in order.
fn Printout.check_stretches(self, lines: [Text], celsius: Int) {
  var covered = List<Int>()
  for i, line in lines {
    motion = Motion.all.first_where(one => line.contains(one.words))
      else fail Mismatch { expected: "a motion in '{line}'" }
    day = if i == 0 { "At {celsius} °C" } else { "" }
    range = if line.contains("from") { "from #° to #°" } else { "at #°" }
    ends = numbers(line, "{day} {motion.words} {range}")
    confirm(ends.all(end => @ramp.poses.any(pose => pose.angle == end)), "checked angles")
    for pose in @ramp.poses {
      if not ends[0] <= pose.angle <= ends[ends.size - 1] { continue }
      confirm(motion.fits(@ramp.forces(@holes, pose, celsius)), "another motion than '{line}'")
      covered.push(pose.angle)
    }
  }

  confirm(covered == @ramp.poses.map(pose => pose.angle), "one motion for each checked angle")
}

fn Printout.check_chart(self, section: Section, celsius: Int) {
  lines = @lines(section)
  confirm(
    lines[0] == "Hand force at {celsius} °C (^ raising, v lowering, x both)",
    "a chart's title",
  )
  samples = @ramp.poses.map(pose => {
    plot.Sample { angle: pose.angle, forces: @ramp.forces(@holes, pose, celsius) }
  })

  plot.check(lines[1..], samples)
}

fn Printout.check_table(self, step: Int, hardest: Int) {
  lines = @lines(:force_table)
  _ = numbers(lines[1], "Strut Raising Lowering Raising Lowering Raising with")
  days = numbers(lines[2], "Angle length, mm at # °C at # °C at # °C at # °C no struts")
  (cold, hot) = (@job.coldest_c * 10, @job.hottest_c * 10)
  confirm(days == [cold, cold, hot, hot], "the coldest day's columns, and then the hottest's")

  always = [@job.lowered_deg.units, @job.stowed_deg.units, hardest]
  poses = @ramp.poses.filter(pose => pose.angle % (step * 10) == 0 or always.has(pose.angle))
  confirm(lines.size == 3 + poses.size, "{poses.size} rows of forces")
  for i, pose in poses { @check_row(lines[3 + i], pose) }
}

fn Printout.check_row(self, line: Str, pose: Pose) {
  row = numbers(line, "#° # # # # # #")
  length = @ramp.length(@holes, pose)
  confirm(row[0] == pose.angle, "another angle in '{line}'")
  confirm(is_rounded_down(row[1], length), "a length of {length} in '{line}'")

  cold = @ramp.forces(@holes, pose, @job.coldest_c)
  hot = @ramp.forces(@holes, pose, @job.hottest_c)
  unaided = @ramp.unaided_forces(pose)
  for i, force in [cold.raising, cold.lowering, hot.raising, hot.lowering, unaided.raising] {
    confirm(is_rounded_outward(row[2 + i], force), "a force of {force} in '{line}'")
  }
}
