import ./balance { Placement }
import ./brute_force
import ./catalog { Strut }
import ./geometry
import ./job { Degrees, RampArea, RampSpot, VanArea, VanSpot }
import ./safety
import ./samples { beside_a_wheel, example_job, example_struts, plain_job, plain_placement }
import ./swing

fn holes(placement: Placement) -> (VanSpot, RampSpot) { (placement.van_hole, placement.ramp_hole) }

// A search hides a lost pair, since one of its neighbors is usually about as light.
test "a long walk comes to every safe pair that's below its limit, once" {
  set_time_limit(120s)
  bay = VanArea { name: "bay", x: (-900, -15), y: (-400, 900) }
  job = Job { ..plain_job(), stowed_deg: 30, clear_space: [bay] }
  strut = plain_placement().strut
  limit = each(84.0, F64.infinity())

  var pairs = Walk(job, strut, Bounds(job, strut))
  var visited = Set<(VanSpot, RampSpot)>()
  while pairs.next_pair(limit) is some(pair) {
    expect not visited.has(holes(pair.placement(strut)))
    visited.add(holes(pair.placement(strut)))
  }

  expect pairs.visits > 10 * visits_per_lesson
  for placement in brute_force.all_placements(job, strut) {
    if visited.has(holes(placement)) { continue }
    skipped = safety.approve(job, placement) catch _ { continue }
    expect F64(swing.peak(skipped).force) / 1000.0 >= limit
  }
}

// Every design that's lighter than 302 N swings through the anchor.
test "a small clear space doesn't make a walk crawl" {
  set_time_limit(120s)
  var job = example_job()
  job.van_areas = [VanArea { name: "wall", x: (-700, 60), y: (230, 1200) }]
  job.ramp_areas[0].above = (-10, 150)
  job.clear_space.push(VanArea { name: "anchor", x: (70, 70), y: (520, 530) })

  strut = example_struts()[3]
  var pairs = Walk(job, strut, Bounds(job, strut))
  if each(false, true) { pairs.patience = :visits(0) }
  expect pairs.next_pair(302.0) is none
  expect pairs.visits < 50_000
}

// No pair is safe in these jobs, but this one would be with a thinner strut. The walk has to see
// that without trying the pairs one by one.
fn check_touch(job: Job, van_hole: VanSpot, ramp_hole: RampSpot) {
  strut = Strut { ..plain_placement().strut, compressed_mm: 50, extended_mm: 3000 }
  best = Placement { strut, van_hole, ramp_hole }
  thinner = Placement { ..best, strut: Strut { ..strut, diameter_mm: 19.9 } }
  expect safety.first_broken_rule(job, best) == :out_of_clear_space
  expect safety.first_broken_rule(job, thinner) is none

  var pairs = Walk(job, strut, Bounds(job, strut))
  if each(false, true) { pairs.patience = :visits(0) }  // This counts the visits of a scout.
  expect pairs.next_pair(F64.infinity()) is none
  expect pairs.visits < 500
}

// Returns a heavy ramp that swings just a tenth of a degree.
fn swinging_to(angle: Int, drill: Int) -> Job {
  Job {
    ..plain_job(),
    mass_kg: 1000,
    center_of_mass: RampSpot { along: 500, above: -500 },
    lowered_deg: Degrees.units(angle - 1),
    stowed_deg: Degrees.units(angle),
    ramp_areas: [RampArea { name: "rail", along: (0, 1000), above: (-500, 500) }],
    drill_tolerance_mm: drill,
  }
}

// Returns a spot on the ramp whose x is rounded to a whole millimeter at this angle, and that x.
fn on_a_whole_millimeter(angle: Int) -> (RampSpot, Int) {
  for above in 0..900 {
    for along in 700..900 {
      x = geometry.turned(along, above, angle).x
      if x % 1000 == 0 { return (RampSpot { along, above }, x / 1000) }
    }
  }

  panic("each angle that is tried has one")
}

type Part = side | tip

test "an upright strut that just touches doesn't make a walk crawl, at any angle" {
  set_time_limit(120s)
  (angle, drill) = (each(900, 853, 777, 600, 450, 300), each(0..6))
  (landing, x) = on_a_whole_millimeter(angle)
  var job = swinging_to(angle, drill)
  (van_x, height) = match each(Part.all) {
    :side => (x, (0, 100))
    :tip => (x + 200, (100, 2000))
  }

  (along, above) = (landing.along + drill, landing.above - drill)
  job.van_areas = [VanArea { name: "post", x: (van_x - 60, van_x + 2 * drill), y: (-300, -100) }]
  job.ramp_areas = [
    RampArea { name: "rail", along: (400, along + drill), above: (above - drill, above + 60) },
  ]

  job.clear_space = [VanArea { name: "wheel", x: (-1400, x - 10), y: height }]
  check_touch(job, VanSpot { x: van_x + drill, y: -200 }, RampSpot { along, above })
}

test "a level strut that just touches doesn't make a walk crawl" {
  set_time_limit(120s)
  drill = each(0..6)
  var job = swinging_to(1, drill)
  job.van_areas = [VanArea { name: "floor", x: (-500, -150), y: (-20, 40) }]
  job.ramp_areas = [RampArea { name: "rail", along: (150, 900), above: (-20, 40) }]
  job.clear_space = [VanArea { name: "step", x: (-50, 50), y: (-500, 30 - 2 * drill) }]
  check_touch(job, VanSpot { x: -300, y: 40 - drill }, RampSpot { along: 400, above: 40 - drill })
}

// The pairs on the rail are the more promising, but the best of them just touch the wheel.
test "with a drill tolerance, a walk soon gets past touching pairs to a safe one" {
  var job = beside_a_wheel()
  job.ramp_areas.push(RampArea { name: "lip", along: (450, 454), above: (30, 34) })
  job.clear_space.retain(space => space.name == "wheel")

  strut = example_struts()[3]
  var pairs = Walk(job, strut, Bounds(job, strut))
  expect pairs.next_pair(F64.infinity())?.above == (32, 32)
  expect pairs.patience == :visits(0) and pairs.visits < 2000
}
