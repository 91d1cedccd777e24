import ./brute_force
import ./job { VanArea }
import ./samples { plain_job, plain_placement }
import ./scenes
import ./search

test "each strut gets its own reason" {
  fits = plain_placement().strut
  struts: List<Strut> = [
    Strut { ..fits, name: "short", extended_mm: 600 },
    Strut { ..fits, name: "thick", diameter_mm: 200 },
    Strut { ..fits, name: "strong", extended_n: 900, compressed_n: 900 },
  ]

  job = Job { ..plain_job(), clear_space: [VanArea { name: "bay", x: (-900, -50), y: (0, 900) }] }
  expect search.best_design(job, struts) is none
  expect explain(job, struts).lines() == [
    "short   bottoms out or overextends, wherever it's mounted",
    "thick   enters the clear space, wherever its stroke fits",
    "strong  doesn't leave the lowered ramp held down, wherever it fits",
  ]
}

test "the obstacle is the last rule that any pair of holes gets as far as" (seed: u32) {
  set_time_limit(120s)
  scene = each(scenes.small(seed), scenes.with_tolerances(seed))
  (job, strut) = (scene.job, scene.struts[0])
  placements = brute_force.all_placements(job, strut)
  broken = placements.filter_map(placement => safety.first_broken_rule(job, placement))
  if broken.size < placements.size { return }

  expected: Obstacle = if broken.has(:stays_down) {
    :rising
  } else if broken.has(:out_of_clear_space) {
    :clear_space
  } else {
    :stroke
  }

  expect find(job, strut) == expected
}
