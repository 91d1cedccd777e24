// Random jobs that are small enough to solve by trying every pair of holes. The struts and the
// clear spaces are made to only just fit, so that the edge of each rule often runs through the
// areas.
import random { Rng }
import ./balance { Placement }
import ./builds
import ./catalog { Diameter, Length, Strut }
import ./hold_down
import ./job { Degrees, Job, Kilograms, NewtonMeters, RampArea, RampSpot, Span, VanArea, VanSpot }
import ./samples { plain_job, plain_placement }
import ./safety
import ./worst
import /test/support/scene { Scene }

fn between(edit rng: Rng, low: Int, high: Int) -> Int { low + rng.below(high - low + 1) }
fn around(edit rng: Rng, middle: Int) -> Span { (middle - rng.below(3), middle + rng.below(3)) }

data Tolerances { drill: Int = 0, gas_loss: Int = 0, struts: (Int, Int) = (0, 0) }

pub fn small(seed: u32) -> Scene {
  var rng = random.new(u64(seed))
  draw(edit rng, Tolerances {})
}

pub fn with_tolerances(seed: u32) -> Scene {
  var rng = random.new(u64(seed))
  tolerances = Tolerances {
    drill: rng.choice([0, 1, 1, 2]) else panic("there are four"),
    gas_loss: rng.below(51),
    struts: (rng.below(26), rng.below(26)),
  }

  draw(edit rng, tolerances)
}

// Adds struts that are much like the scene's own, so that some fit the same holes and some just
// don't. A few are repeats.
pub fn with_similar_struts(take scene: Scene, seed: u32) -> Scene {
  var rng = random.new(~u64(seed))
  for i in 0..14 {
    var strut = rng.choice(scene.struts) else panic("a scene has struts")
    strut.name = if i % 5 == 4 { strut.name.upper_ascii() } else { "similar-{i}" }
    match i % 5 {
      0 => strut.compressed_n =
        max(strut.extended_n, strut.compressed_n * between(edit rng, 80, 110) / 100)
      1 => strut.diameter_mm = Diameter.units(between(edit rng, 1, 400))
      2 => strut.extended_mm = Length.units(
        max(strut.compressed_mm.units + 1, strut.extended_mm.units + between(edit rng, -20, 40))
      )
      3 => strut.tolerance_pct = between(edit rng, 0, min(strut.tolerance() + 2, 25))
      else => {}
    }

    scene.struts.push(strut)
  }

  rng.shuffle(edit scene.struts)
  scene
}

// Many landings get a short swing, so that trying them all stays quick.
table widest_swing(drill_tolerance: Int) -> Int {
  0    => 1300
  1    => 150
  else => 15
}

fn draw(edit rng: Rng, tolerances: Tolerances) -> Scene {
  reach = rng.choice([5, 60, 400]) else panic("there are three")
  hinge = VanSpot { x: between(edit rng, -50, 50), y: between(edit rng, 0, 500) }
  van_hole = VanSpot {
    x: hinge.x + between(edit rng, -reach, reach),
    y: hinge.y + between(edit rng, -reach, reach),
  }

  ramp_hole = RampSpot { along: between(edit rng, 0, 600), above: between(edit rng, -60, 60) }
  lowered = if rng.below(4) == 0 {
    between(edit rng, -900, 500)
  } else {
    between(edit rng, -300, 300)
  }

  coldest = between(edit rng, -20, 20)
  var job = Job {
    ..plain_job(),
    mass_kg: Kilograms.units(between(edit rng, 5000, 80_000)),
    hinge,
    center_of_mass: RampSpot { along: between(edit rng, -50, 900), above: rng.below(100) },
    handle: RampSpot { along: between(edit rng, 600, 1600), above: between(edit rng, -300, 300) },
    lowered_deg: Degrees.units(lowered),
    stowed_deg: Degrees.units(lowered + between(edit rng, 1, widest_swing(tolerances.drill))),
    coldest_c: coldest,
    hottest_c: coldest + rng.below(70),
    strut_count: between(edit rng, 1, 3),
    van_areas: [van_area(edit rng, van_hole), van_area(edit rng, van_hole)],
    ramp_areas: [ramp_area(edit rng, ramp_hole)],
    hinge_friction_nm: NewtonMeters.units(rng.below(3000)),
    stroke_margin_mm: between(edit rng, 1, 10),
    hold_down_n: rng.below(20),
  }

  if rng.below(2) == 0 {
    beside = RampSpot { ..ramp_hole, above: ramp_hole.above + between(edit rng, -6, 6) }
    job.ramp_areas.push(ramp_area(edit rng, beside))
  }

  job = with_room(Job { ..job, gas_loss_pct: tolerances.gas_loss }, tolerances.drill)
  var middle = Placement { ..plain_placement(), van_hole, ramp_hole }
  if rng.below(2) == 0 {
    middle.strut.diameter_mm = Diameter.units(between(edit rng, 1, 400))
  }

  for _ in 0..rng.below(4) { job.clear_space.push(space_near(edit rng, job, middle)) }
  struts: List<Strut> = [
    strut_for(edit rng, job, middle, tolerances.struts.0),
    strut_for(edit rng, job, middle, tolerances.struts.1),
  ]

  Scene(job, struts)
}

fn grown(span: Span, amount: Int) -> Span { (span.0 - amount, span.1 + amount) }

// Gives the job a drill tolerance, and grows its areas so that they allow the same marks.
fn with_room(take job: Job, drill: Int) -> Job {
  van_areas = job.van_areas.map(area => {
    VanArea { ..area, x: grown(area.x, drill), y: grown(area.y, drill) }
  })

  ramp_areas = job.ramp_areas.map(area => {
    RampArea { ..area, along: grown(area.along, drill), above: grown(area.above, drill) }
  })

  Job { ..job, van_areas, ramp_areas, drill_tolerance_mm: drill }
}

fn van_area(edit rng: Rng, near: VanSpot) -> VanArea {
  x = near.x + between(edit rng, -2, 2)
  VanArea { name: "bracket", x: around(edit rng, x), y: around(edit rng, near.y) }
}

fn ramp_area(edit rng: Rng, near: RampSpot) -> RampArea {
  RampArea {
    name: "rail",
    along: around(edit rng, near.along),
    above: around(edit rng, near.above),
  }
}

const directions = [(1, 0), (1, 1), (0, 1), (-1, 1), (-1, 0), (-1, -1), (0, -1), (1, -1)]

// Puts a space on any part of the strut, and slides it any way until the swing about grazes it.
fn space_near(edit rng: Rng, job: Job, middle: Placement) -> VanArea {
  axes = job.checked_angles().map(angle => middle.axis(job, angle))
  start = axes[rng.below(axes.size)]
  quarters = rng.below(5)
  x = (start.from.x * (4 - quarters) + start.to.x * quarters) / 4000
  y = (start.from.y * (4 - quarters) + start.to.y * quarters) / 4000
  size = rng.choice([0, 20, 150]) else panic("there are three")
  direction = directions[rng.below(directions.size)]
  var space = VanArea { name: "bay", x: (x - size, x + size), y: (y - size, y + size) }
  while not axes.all(axis => axis.clears(middle.strut.radius(), space.rectangle())) {
    space = shifted(space, direction, 1)
  }

  shifted(space, direction, job.drill_tolerance_mm + between(edit rng, -3, 3))
}

fn shifted(space: VanArea, direction: (Int, Int), steps: Int) -> VanArea {
  (x, y) = (direction.0 * steps, direction.1 * steps)
  VanArea { ..space, x: (space.x.0 + x, space.x.1 + x), y: (space.y.0 + y, space.y.1 + y) }
}

fn strut_for(edit rng: Rng, job: Job, middle: Placement, tolerance: Int) -> Strut {
  lengths = job.checked_angles().map(angle => middle.axis(job, angle).length() / 100)
  margin = job.stroke_margin_mm * 10 + job.drill_tolerance_mm * 30
  compressed = max((lengths.min() else 0) - margin - between(edit rng, -10, 40), 10)
  extended = max((lengths.max() else 0) + margin + between(edit rng, -10, 40), compressed + 1)

  // The push is either arbitrary, or about as much as the lowered ramp can stand.
  arms = builds.landings(job, middle).map(landing => {
    axis = landing.axis(job, job.lowered())
    if axis.length() > 0 { axis.lever_arm(job.pivot()) } else { 0 }
  })

  arm = arms.max() else panic("a hole can land on its mark")
  spare = balance.weight_moment(job, job.lowered()) - hold_down.required_moment(job)
  push = if arm > 0 and rng.below(3) > 0 {
    (spare / arm / job.strut_count * 293 / (273 + job.hottest_c) / (1000 + 10 * tolerance)).clamp(
      1,
      50_000,
    )
  } else {
    between(edit rng, 1, 1500)
  }

  Strut {
    name: "random",
    extended_mm: Length.units(extended),
    compressed_mm: Length.units(compressed),
    extended_n: push - rng.below(push) * widest_swing(job.drill_tolerance_mm) / widest_swing(0) / 3,
    compressed_n: push,
    diameter_mm: middle.strut.diameter_mm,
    friction_n: rng.below(60),
    tolerance_pct: tolerance,
  }
}

// Returns a number from 1 to `most`, which is often of a far smaller order.
fn up_to(edit rng: Rng, most: Int) -> Int {
  between(edit rng, 1, most / (rng.choice([1, 1, 10, 1000]) else panic("there are four")))
}

fn either_way(edit rng: Rng, most: Int) -> Int {
  size = up_to(edit rng, most)
  between(edit rng, -size, size)
}

// Draws one placement of any size, strength and stiffness that's accepted. The strut fits, and the
// job asks for no margin to hold the ramp down.
pub fn of_any_size(edit rng: Rng) -> (Job, Placement) {
  lowered = between(edit rng, -900, 1799)
  coldest = between(edit rng, -100, 200)
  everywhere = (-10_000, 10_000)
  job = Job {
    ..plain_job(),
    center_of_mass: RampSpot {
      along: rng.between(-10_000, 10_000),
      above: either_way(edit rng, 10_000),
    },
    lowered_deg: Degrees.units(lowered),
    stowed_deg: Degrees.units(lowered + 1),
    coldest_c: coldest,
    hottest_c: between(edit rng, coldest, 200),
    strut_count: between(edit rng, 1, 8),
    van_areas: [VanArea { name: "van", x: everywhere, y: everywhere }],
    ramp_areas: [RampArea { name: "ramp", along: everywhere, above: everywhere }],
    stroke_margin_mm: 1,
    hold_down_n: 0,
    drill_tolerance_mm: rng.below(2),
    gas_loss_pct: rng.below(51),
  }

  loop {
    // The van's hole is measured from either the hinge or the ramp's hole.
    ramp_hole = RampSpot { along: either_way(edit rng, 9999), above: either_way(edit rng, 9999) }
    start = if rng.chance(0.5) { job.pivot() } else { job.locate(ramp_hole, lowered) }
    x = start.x / 1000 + either_way(edit rng, 9999)
    y = start.y / 1000 + either_way(edit rng, 9999)
    if max(x.abs(), y.abs()) > 9999 { continue }

    placement = Placement { ..plain_placement(), van_hole: VanSpot { x, y }, ramp_hole }
    (shortest, longest) = placement.length_range(job)
    spare = 10 + 30 * job.drill_tolerance_mm + up_to(edit rng, 2000)
    push = up_to(edit rng, 100_000)
    (compressed, extended) = (shortest / 100 - spare, longest / 100 + spare)
    if compressed < 10 or extended > 100_000 { continue }

    strut = Strut {
      ..placement.strut,
      extended_mm: Length.units(extended),
      compressed_mm: Length.units(compressed),
      extended_n: between(edit rng, 1, push),
      compressed_n: push,
      tolerance_pct: rng.below(26),
    }

    return (job, Placement { ..placement, strut })
  }
}

pub fn placements(strut: Strut, van: VanArea, ramp: RampArea) -> List<Placement> {
  var all = List<Placement>()
  for x in van.x.0..=van.x.1 {
    for y in van.y.0..=van.y.1 {
      for along in ramp.along.0..=ramp.along.1 {
        for above in ramp.above.0..=ramp.above.1 {
          (van_hole, ramp_hole) = (VanSpot { x, y }, RampSpot { along, above })
          all.push(Placement { strut, van_hole, ramp_hole })
        }
      }
    }
  }

  all
}

// Returns the worst force of each safe design for one strut, by trying every pair of holes.
pub fn safe_forces(job: Job, strut: Strut, van: VanArea, ramp: RampArea) -> List<Int> {
  placements(strut, van, ramp).filter_map(placement => {
    design = safety.approve(job, placement) catch _ { return none }
    worst.handling(design).force
  })
}

pub fn all_placements(job: Job, strut: Strut) -> List<Placement> {
  job.van_areas.flat_map(van => job.ramp_areas.flat_map(ramp => placements(strut, van, ramp)))
}
