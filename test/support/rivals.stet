// Looks for a design that the search should have found, by trying pairs of holes on the model.
import /src/catalog { Strut }
import /src/job { Job, RampSpot, Span, VanSpot }
import /src/safety { Rule }
import ./mismatch { Mismatch, confirm }
import ./model { Holes, Model }
import ./printout { Printout }
import ./scene { Scene }

// README.md promises that no safe design is lighter by more than this many newtons.
const tolerance = 0.1

// Every pair is tried that's within this many millimeters of the printed one.
const nearby = 8

// The holes to try. Each on the van is paired with each on the ramp.
data Grid { van: List<VanSpot>, ramp: List<RampSpot> }

// Returns both ends, and points that are `spacing` apart between them.
fn marks(span: Span, spacing: Int) -> List<Int> {
  List.filled_by((span.1 - span.0).ceil_div(spacing) + 1, i => min(span.0 + i * spacing, span.1))
}

fn van_spots(xs: Span, ys: Span, spacing: Int) -> List<VanSpot> {
  marks(xs, spacing).flat_map(x => marks(ys, spacing).map(y => VanSpot { x, y }))
}

fn ramp_spots(alongs: Span, aboves: Span, spacing: Int) -> List<RampSpot> {
  marks(alongs, spacing)
    .flat_map(along => marks(aboves, spacing).map(above => RampSpot { along, above }))
}

fn Grid.over(job: Job, spacing: Int) -> Grid {
  Grid {
    van: job.van_areas.flat_map(area => van_spots(area.x, area.y, spacing)),
    ramp: job.ramp_areas.flat_map(area => ramp_spots(area.along, area.above, spacing)),
  }
}

fn around(middle: Int) -> Span { (middle - nearby, middle + nearby) }

fn Grid.near(holes: Holes) -> Grid {
  Grid {
    van: van_spots(around(holes.van.x), around(holes.van.y), 1),
    ramp: ramp_spots(around(holes.ramp.along), around(holes.ramp.above), 1),
  }
}

fn Grid.find(self, is_wanted: fn(Holes) -> Bool) -> Holes? {
  for van in @van {
    for ramp in @ramp {
      if is_wanted(Holes { van, ramp }) { return Holes { van, ramp } }
    }
  }

  none
}

fn is_lighter_at(ramp: Model, holes: Holes, pose: model.Pose, force: F64) -> Bool {
  ramp.fits_stroke(holes, pose, :refuse)
    and ramp.extreme_forces(holes, pose).all(forces => forces.largest().high < force)
}

fn has_good_ends(ramp: Model, holes: Holes, force: F64) -> Bool {
  is_lighter_at(ramp, holes, ramp.poses[0], force)
    and is_lighter_at(ramp, holes, ramp.poses[ramp.poses.size - 1], force)
    and ramp.stays_down(holes, :refuse)
    and ramp.is_clear(holes, ramp.poses[ramp.poses.size - 1], :refuse)
}

fn has_good_swing(ramp: Model, holes: Holes, force: F64) -> Bool {
  ramp.poses.all(pose => is_lighter_at(ramp, holes, pose, force))
    and ramp.poses.all(pose => ramp.is_clear(holes, pose, :refuse))
}

// The ends of the swing and the farthest landings go first, since they rule out nearly every pair.
fn is_safe_and_lighter(ramp: Model, marks: Holes, force: F64) -> Bool {
  ramp.every_farthest_landing(marks, holes => has_good_ends(ramp, holes, force))
    and ramp.keeps(marks, :inside_areas, :refuse)
    and ramp.every_farthest_landing(marks, holes => has_good_swing(ramp, holes, force))
    and ramp.every_landing(marks, holes => has_good_swing(ramp, holes, force))
    and ramp.first_broken_rule(marks, :refuse) is none
}

fn check_none_lighter(ramp: Model, grid: Grid, force: F64) {
  if grid.find(holes => is_safe_and_lighter(ramp, holes, force)) is some(rival) {
    fail Mismatch { expected: "a design as light as that at {rival}" }
  }
}

// Fails if a safe design's worst build is noticeably lighter than the printed one's.
pub fn check_design(scene: Scene, printed: Printout, spacing: Int) {
  force = printed.fitting().worst_build().low - tolerance
  grid = Grid.over(scene.job, spacing)
  for strut in scene.struts { check_none_lighter(Model(scene.job, strut), grid, force) }
  check_none_lighter(printed.ramp, Grid.near(printed.holes), force)
}

// Fails if a strut can get past the rule that `reasons` says stops it.
pub fn check_refusal(scene: Scene, reasons: Str, spacing: Int) {
  lines = reasons.lines()
  confirm(lines.size == scene.struts.size, "a reason for each strut")
  grid = Grid.over(scene.job, spacing)
  for i, strut in scene.struts {
    (ramp, rule) = (Model(scene.job, strut), blamed_rule(strut, lines[i]))
    if grid.find(holes => gets_past(ramp, holes, rule)) is some(rival) {
      fail Mismatch { expected: "{strut.name} to keep {rule} at {rival}" }
    }
  }
}

// The quick checks go first, since a rule that's kept has to be tried at every landing.
fn gets_past(ramp: Model, holes: Holes, rule: Rule) -> Bool {
  if not ramp.poses.all(pose => ramp.fits_stroke(holes, pose, :refuse)) { return false }
  if not ramp.keeps(holes, rule, :refuse) { return false }
  broken = ramp.first_broken_rule(holes, :refuse) else return true
  Int(broken) > Int(rule)
}

fn blamed_rule(strut: Strut, line: Str) -> Rule {
  match line.trim_prefix(strut.name).trim() {
    "bottoms out or overextends, wherever it's mounted" => :within_stroke
    "enters the clear space, wherever its stroke fits" => :out_of_clear_space
    "doesn't leave the lowered ramp held down, wherever it fits" => :stays_down
    else => fail Mismatch { expected: "a reason for {strut.name} in '{line}'" }
  }
}
