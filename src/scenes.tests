// Random jobs that are small enough to solve by trying every pair of holes. The struts and the
// clear spaces are made to only just fit, so that the edge of each rule often runs through the
// areas.
import random { Rng }
import ./balance { Placement }
import ./builds
import ./catalog { Diameter, Length, Strut }
import ./hold_down
import ./job { Degrees, Job, Kilograms, NewtonMeters, RampArea, RampSpot, Span, VanArea, VanSpot }
import ./samples { plain_job, plain_placement }
import /test/support/scene { Scene }

fn around(edit rng: Rng, middle: Int) -> Span { (middle - rng.below(3), middle + rng.below(3)) }

data Tolerances { drill: Int = 0, gas_loss: Int = 0, struts: (Int, Int) = (0, 0) }

pub fn small(seed: u32) -> Scene {
  var rng = random.new(u64(seed))
  draw(edit rng, Tolerances {})
}

pub fn with_tolerances(seed: u32) -> Scene {
  var rng = random.new(u64(seed))
  tolerances = Tolerances {
    drill: rng.choice([0, 1, 1, 2]) else panic("there are four"),
    gas_loss: rng.below(51),
    struts: (rng.below(26), rng.below(26)),
  }

  draw(edit rng, tolerances)
}

// Adds struts that are much like the scene's own, so that some fit the same holes and some just
// don't. A few are repeats.
pub fn with_similar_struts(take scene: Scene, seed: u32) -> Scene {
  var rng = random.new(~u64(seed))
  for i in 0..14 {
    var strut = rng.choice(scene.struts) else panic("a scene has struts")
    strut.name = if i % 5 == 4 { strut.name.upper_ascii() } else { "similar-{i}" }
    match i % 5 {
      0 => strut.compressed_n =
        max(strut.extended_n, strut.compressed_n * rng.between(80, 110) / 100)
      1 => strut.diameter_mm = Diameter.units(rng.between(1, 400))
      2 => strut.extended_mm = Length.units(
        max(strut.compressed_mm.units + 1, strut.extended_mm.units + rng.between(-20, 40))
      )
      3 => strut.tolerance_pct = rng.between(0, min(strut.tolerance() + 2, 25))
      else => {}
    }

    scene.struts.push(strut)
  }

  rng.shuffle(edit scene.struts)
  scene
}

// Many landings get a short swing, so that trying them all stays quick.
table widest_swing(drill_tolerance: Int) -> Int {
  0    => 1300
  1    => 150
  else => 15
}

fn draw(edit rng: Rng, tolerances: Tolerances) -> Scene {
  reach = rng.choice([5, 60, 400]) else panic("there are three")
  hinge = VanSpot { x: rng.between(-50, 50), y: rng.between(0, 500) }
  van_hole = VanSpot {
    x: hinge.x + rng.between(-reach, reach),
    y: hinge.y + rng.between(-reach, reach),
  }

  ramp_hole = RampSpot { along: rng.between(0, 600), above: rng.between(-60, 60) }
  lowered = if rng.below(4) == 0 { rng.between(-900, 500) } else { rng.between(-300, 300) }

  coldest = rng.between(-20, 20)
  var job = Job {
    ..plain_job(),
    mass_kg: Kilograms.units(rng.between(5000, 80_000)),
    hinge,
    center_of_mass: RampSpot { along: rng.between(-50, 900), above: rng.below(100) },
    handle: RampSpot { along: rng.between(600, 1600), above: rng.between(-300, 300) },
    lowered_deg: Degrees.units(lowered),
    stowed_deg: Degrees.units(lowered + rng.between(1, widest_swing(tolerances.drill))),
    coldest_c: coldest,
    hottest_c: coldest + rng.below(70),
    strut_count: rng.between(1, 3),
    van_areas: [van_area(edit rng, van_hole), van_area(edit rng, van_hole)],
    ramp_areas: [ramp_area(edit rng, ramp_hole)],
    hinge_friction_nm: NewtonMeters.units(rng.below(3000)),
    stroke_margin_mm: rng.between(1, 10),
    hold_down_n: rng.below(20),
  }

  if rng.below(2) == 0 {
    beside = RampSpot { ..ramp_hole, above: ramp_hole.above + rng.between(-6, 6) }
    job.ramp_areas.push(ramp_area(edit rng, beside))
  }

  job = with_room(Job { ..job, gas_loss_pct: tolerances.gas_loss }, tolerances.drill)
  var middle = Placement { ..plain_placement(), van_hole, ramp_hole }
  if rng.below(2) == 0 {
    middle.strut.diameter_mm = Diameter.units(rng.between(1, 400))
  }

  for _ in 0..rng.below(4) { job.clear_space.push(space_near(edit rng, job, middle)) }
  struts: List<Strut> = [
    strut_for(edit rng, job, middle, tolerances.struts.0),
    strut_for(edit rng, job, middle, tolerances.struts.1),
  ]

  Scene(job, struts)
}

fn grown(span: Span, amount: Int) -> Span { (span.0 - amount, span.1 + amount) }

// Gives the job a drill tolerance, and grows its areas so that they allow the same marks.
fn with_room(take job: Job, drill: Int) -> Job {
  van_areas = job.van_areas.map(area => {
    VanArea { ..area, x: grown(area.x, drill), y: grown(area.y, drill) }
  })

  ramp_areas = job.ramp_areas.map(area => {
    RampArea { ..area, along: grown(area.along, drill), above: grown(area.above, drill) }
  })

  Job { ..job, van_areas, ramp_areas, drill_tolerance_mm: drill }
}

fn van_area(edit rng: Rng, near: VanSpot) -> VanArea {
  x = near.x + rng.between(-2, 2)
  VanArea { name: "bracket", x: around(edit rng, x), y: around(edit rng, near.y) }
}

fn ramp_area(edit rng: Rng, near: RampSpot) -> RampArea {
  RampArea {
    name: "rail",
    along: around(edit rng, near.along),
    above: around(edit rng, near.above),
  }
}

const directions = [(1, 0), (1, 1), (0, 1), (-1, 1), (-1, 0), (-1, -1), (0, -1), (1, -1)]

// Puts a space on any part of the strut, and slides it any way until the swing about grazes it.
fn space_near(edit rng: Rng, job: Job, middle: Placement) -> VanArea {
  axes = job.checked_angles().map(angle => middle.axis(job, angle))
  start = axes[rng.below(axes.size)]
  quarters = rng.below(5)
  x = (start.from.x * (4 - quarters) + start.to.x * quarters) / 4000
  y = (start.from.y * (4 - quarters) + start.to.y * quarters) / 4000
  size = rng.choice([0, 20, 150]) else panic("there are three")
  direction = directions[rng.below(directions.size)]
  var space = VanArea { name: "bay", x: (x - size, x + size), y: (y - size, y + size) }
  while not axes.all(axis => axis.clears(middle.strut.radius(), space.rectangle())) {
    space = shifted(space, direction, 1)
  }

  shifted(space, direction, job.drill_tolerance_mm + rng.between(-3, 3))
}

fn shifted(space: VanArea, direction: (Int, Int), steps: Int) -> VanArea {
  (x, y) = (direction.0 * steps, direction.1 * steps)
  VanArea { ..space, x: (space.x.0 + x, space.x.1 + x), y: (space.y.0 + y, space.y.1 + y) }
}

fn strut_for(edit rng: Rng, job: Job, middle: Placement, tolerance: Int) -> Strut {
  lengths = job.checked_angles().map(angle => middle.axis(job, angle).length() / 100)
  margin = job.stroke_margin_mm * 10 + job.drill_tolerance_mm * 30
  compressed = max((lengths.min() else 0) - margin - rng.between(-10, 40), 10)
  extended = max((lengths.max() else 0) + margin + rng.between(-10, 40), compressed + 1)

  // The push is either arbitrary, or about as much as the lowered ramp can stand.
  arms = builds.landings(job, middle).map(landing => {
    axis = landing.axis(job, job.lowered())
    if axis.length() > 0 { axis.lever_arm(job.pivot()) } else { 0 }
  })

  arm = arms.max() else panic("a hole can land on its mark")
  spare = balance.weight_moment(job, job.lowered()) - hold_down.required_moment(job)
  push = if arm > 0 and rng.below(3) > 0 {
    (spare / arm / job.strut_count * 293 / (273 + job.hottest_c) / (1000 + 10 * tolerance)).clamp(
      1,
      50_000,
    )
  } else {
    rng.between(1, 1500)
  }

  Strut {
    name: "random",
    extended_mm: Length.units(extended),
    compressed_mm: Length.units(compressed),
    extended_n: push - rng.below(push) * widest_swing(job.drill_tolerance_mm) / widest_swing(0) / 3,
    compressed_n: push,
    diameter_mm: middle.strut.diameter_mm,
    friction_n: rng.below(60),
    tolerance_pct: tolerance,
  }
}
