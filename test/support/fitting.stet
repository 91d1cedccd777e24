// Judges what's printed about all the builds of one strut in one pair of holes. That's the same job
// for the design and for a stand-in.
import ./mismatch { Mismatch, confirm }
import ./model { Estimate, Forces, Holes, Model, Pose }
import ./reading { is_rounded_outward }

const no_lighter_warning = "Warning: the ramp is no lighter with these struts."
pub const fall_warning = "Warning: the stowed ramp can fall by itself."

pub data Fitting { ramp: read Model, holes: Holes }

pub table Motion | words: Str {
  falls          | "it falls by itself"
  stays          | "it stays put"
  rises          | "it rises by itself"
}

pub fn Motion.fits(self, forces: Forces) -> Bool {
  match self {
    :falls => forces.lowering.high > 0.0
    :stays => forces.lowering.low <= 0.0 <= forces.raising.high
    :rises => forces.raising.low < 0.0
  }
}

pub fn Fitting.unaided_force(self) -> Estimate {
  @ramp.peak(pose => @ramp.unaided_forces(pose).largest())
}

fn Fitting.forces_of_builds(self, pose: Pose) -> List<Forces> {
  @ramp.landings(@holes).flat_map(holes => copy @ramp.extreme_forces(holes, pose)[..])
}

fn Fitting.worst_build_at(self, pose: Pose) -> Estimate {
  var worst = Estimate { low: 0.0, high: 0.0 }
  for forces in @forces_of_builds(pose) { worst = worst.max(forces.largest()) }
  worst
}

pub fn Fitting.worst_build(self) -> Estimate { @ramp.peak(pose => @worst_build_at(pose)) }

// The force and angle are those in `line`, in tenths. Returns the worst force of any build.
pub fn Fitting.check_worst_figures(self, line: Str, force: Int, angle: Int) -> Estimate {
  worst = @worst_build()
  hardest = @ramp.poses.first_where(pose => pose.angle == angle)
    else fail Mismatch { expected: "a checked angle in '{line}'" }
  confirm(is_rounded_outward(force, worst), "a worst build of {worst}")
  confirm(@worst_build_at(hardest).high >= worst.low, "another angle in '{line}'")
  worst
}

// The lines have to be just the warnings that are due, given the force of the worst build.
pub fn Fitting.check_warnings(self, lines: [Text], worst: Estimate) {
  both: List<Text> = [no_lighter_warning, fall_warning]
  confirm(lines == both.filter(warning => lines.has(warning)), "nothing but warnings, in order")
  if lines.has(no_lighter_warning) {
    confirm(worst.high >= @unaided_force().low, "no warning that it's no lighter")
  } else {
    confirm(worst.low < @unaided_force().high, "a warning that it's no lighter")
  }

  stowed = @ramp.poses[@ramp.poses.size - 1]
  @check_first_motion(:falls, [stowed], if lines.has(fall_warning) { stowed.angle } else { none })
}

// `angle` has to be that of the first of these poses in which any build moves that way.
pub fn Fitting.check_first_motion(self, motion: Motion, poses: [Pose], angle: Int?) {
  others = Motion.all.filter(other => other != motion)
  for pose in poses {
    all = @forces_of_builds(pose)
    if angle == pose.angle {
      confirm(all.any(forces => motion.fits(forces)), "a build that {motion} at {pose.angle}")
      return
    }

    none_does = all.all(forces => others.any(other => other.fits(forces)))
    confirm(none_does, "no build that {motion} at {pose.angle}")
  }

  confirm(angle is none, "a checked angle at which it {motion}")
}
