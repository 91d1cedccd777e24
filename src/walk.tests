import ./balance { Placement }
import ./job { RampSpot, VanArea, VanSpot }
import ./safety
import ./samples { example_job, example_struts, plain_job, plain_placement }
import ./scenes
import ./swing

fn holes(placement: Placement) -> (VanSpot, RampSpot) { (placement.van_hole, placement.ramp_hole) }

// A search hides a lost pair, since one of its neighbors is usually about as light.
test "a long walk comes to every safe pair that's below its limit, once" {
  set_time_limit(120s)
  bay = VanArea { name: "bay", x: (-900, -15), y: (-400, 900) }
  job = Job { ..plain_job(), stowed_deg: 30, clear_space: [bay] }
  strut = plain_placement().strut
  limit = each(84.0, F64.infinity())

  var pairs = Walk(job, Bounds(job, strut))
  var visited = Set<(VanSpot, RampSpot)>()
  while pairs.next_pair(limit) is some(pair) {
    expect not visited.has(holes(pair.placement(strut)))
    visited.add(holes(pair.placement(strut)))
  }

  expect pairs.visits > 10 * visits_per_lesson
  for placement in scenes.all_placements(job, strut) {
    if visited.has(holes(placement)) { continue }
    skipped = safety.approve(job, placement) catch _ { continue }
    expect F64(swing.worst_force(skipped)) / 1000.0 >= limit
  }
}

// Every design that's lighter than 302 N swings through the anchor.
test "a small clear space doesn't make a walk crawl" {
  set_time_limit(120s)
  var job = example_job()
  job.van_areas = [VanArea { name: "wall", x: (-700, 60), y: (230, 1200) }]
  job.ramp_areas[0].above = (-10, 150)
  job.clear_space.push(VanArea { name: "anchor", x: (70, 70), y: (520, 530) })

  var pairs = Walk(job, Bounds(job, example_struts()[3]))
  expect pairs.next_pair(302.0) is none
  expect pairs.visits < 50_000
}
