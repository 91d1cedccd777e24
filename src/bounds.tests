import ./brute_force
import ./geometry { Point, Segment }
import ./job { Span, VanArea }
import ./safety
import ./samples { plain_job, plain_placement }
import ./scenes
import ./swing
import /test/support/model { Model }

fn widened(span: Span, amount: Int) -> Span { (span.0 - amount, span.1 + amount / 3) }

// Returns bounds that look at every angle.
fn watchful(job: Job, strut: Strut) -> Bounds {
  var bounds = Bounds(job, strut)
  bounds.watched = bounds.unwatched
  bounds
}

test "no safe design is lighter than the bound of a block that holds it" (seed: u32) {
  set_time_limit(120s)
  scene = each(scenes.small(seed), scenes.with_tolerances(seed))
  (van, ramp) = (scene.job.van_areas[0], scene.job.ramp_areas[0])
  strut = scene.struts[0]
  lightest = brute_force.safe_forces(scene.job, strut, van, ramp).min() else return
  bounds = watchful(scene.job, strut)
  for van_growth in [0, 3, 40, 900] {
    for ramp_growth in [0, 3, 40, 900] {
      block = Block {
        x: widened(van.x, van_growth),
        y: widened(van.y, van_growth),
        along: widened(ramp.along, ramp_growth),
        above: widened(ramp.above, ramp_growth),
      }

      expect bounds.least_force(block, F64.infinity()) is some(least)
        and least <= F64(lightest) / 1000.0
    }
  }
}

test "the bound of one safe pair is just below its worst force" (seed: u32) {
  scene = scenes.small(seed)
  (van, ramp) = (scene.job.van_areas[0], scene.job.ramp_areas[0])
  pair = Block {
    x: (van.x.0, van.x.0),
    y: (van.y.1, van.y.1),
    along: (ramp.along.0, ramp.along.0),
    above: (ramp.above.1, ramp.above.1),
  }

  design = safety.approve(scene.job, pair.placement(scene.struts[0])) catch _ { return }
  force = F64(swing.peak(design).force) / 1000.0
  expect watchful(scene.job, scene.struts[0]).least_force(pair, F64.infinity()) is some(least)
    and force * 0.9 - 1.0 <= least <= force
}

type Offset = Int where -300 <= it <= 300

test "the range of lever arms holds the exact arm of each corner of a block" (
  van: (Offset, Offset),
  ramp: (Offset, Offset),
  sizes: (u8, u8, u8, u8),
) {
  block = Block {
    x: (van.0, van.0 + Int(sizes.0)),
    y: (van.1, van.1 + Int(sizes.1)),
    along: (ramp.0, ramp.0 + Int(sizes.2)),
    above: (ramp.1, ramp.1 + Int(sizes.3)),
  }

  holes = Bounds(plain_job(), plain_placement().strut).holes(block)
  arms = holes.lever_arms(holes.ramp.center, holes.ramp.center.minus(holes.van.center).size())
  for x in [block.x.0, block.x.1] {
    for y in [block.y.0, block.y.1] {
      for along in [block.along.0, block.along.1] {
        for above in [block.above.0, block.above.1] {
          axis = Segment { from: Point.from_mm(x, y), to: Point.from_mm(along, above) }
          if axis.length() == 0 { continue }
          expect arms.low <= millimeters(axis.lever_arm(plain_job().pivot())) <= arms.high
        }
      }
    }
  }
}

// Otherwise the search tries that hole with every hole at the other end, which can take minutes.
test "a block is ruled out if its best holes just touch the clear space" {
  strut = Strut { ..plain_placement().strut, compressed_mm: 100 }  // It's 20 mm thick.
  bay = VanArea { name: "bay", x: (-1400, -60), y: (0, 1400) }
  bounds = Bounds(Job { ..plain_job(), clear_space: [bay] }, strut)

  pillar = Block { x: (-200, -50), y: (20, 100), along: (300, 400), above: (0, 5) }
  expect bounds.least_force(pillar, F64.infinity()) is none
  expect bounds.least_force(Block { ..pillar, x: (-200, -49) }, F64.infinity()) is not none

  rail = Block { x: (0, 10), y: (-200, -100), along: (300, 400), above: (50, 90) }
  expect bounds.least_force(rail, F64.infinity()) is none
  expect bounds.least_force(Block { ..rail, above: (49, 90) }, F64.infinity()) is not none
}

test "a block is ruled out if, at some angle, all of its struts are in one clear space" (
  seed: u32,
) {
  set_time_limit(120s)
  scene = scenes.small(seed)
  (van, ramp) = (scene.job.van_areas[0], scene.job.ramp_areas[0])
  strut = scene.struts[0]
  block = Block { x: van.x, y: van.y, along: ramp.along, above: ramp.above }
  pairs = brute_force.placements(strut, van, ramp).map(placement => {
    model.Holes { van: placement.van_hole, ramp: placement.ramp_hole }
  })

  for space in scene.job.clear_space {
    alone = Model(Job { ..scene.job, clear_space: [space] }, strut)
    if alone.poses.any(pose => not pairs.any(holes => alone.is_clear(holes, pose, :allow))) {
      expect watchful(scene.job, strut).least_force(block, F64.infinity()) is none
    }
  }
}
