// Random jobs of the size and shape that a workshop would enter: several large mounting areas, a
// wheelchair bay inboard of the ramp, and a catalog of ordinary struts.
import random { Rng }
import /src/catalog { Diameter, Length, Strut }
import /src/job {
  Degrees, Job, Kilograms, NewtonMeters, RampArea, RampSpot, Span, VanArea, VanSpot,
}
import ./scene { Scene }

pub fn draw(seed: Int) -> Scene {
  var rng = random.new(u64(seed))
  hinge = VanSpot { x: rng.between(-3000, 3000), y: rng.between(-500, 900) }
  deck = rng.between(900, 1600)
  job = Job {
    mass_kg: Kilograms.units(rng.between(12_000, 60_000)),
    hinge,
    center_of_mass: RampSpot {
      along: rng.between(deck / 3, deck / 2),
      above: rng.between(-20, 80),
    },
    handle: RampSpot { along: deck, above: rng.between(-50, 200) },
    lowered_deg: Degrees.units(rng.between(-250, 0)),
    stowed_deg: Degrees.units(if rng.chance(0.5) { 900 } else { rng.between(750, 1050) }),
    coldest_c: rng.between(-15, 10),
    hottest_c: rng.between(35, 80),
    strut_count: rng.between(1, 2),
    van_areas: van_areas(edit rng, hinge),
    ramp_areas: List.filled_by(rng.between(2, 3), _ => rail(edit rng)),
    clear_space: clear_space(edit rng, hinge),
    hinge_friction_nm: NewtonMeters.units(rng.below(8000)),
    stroke_margin_mm: rng.between(1, 20),
    hold_down_n: rng.below(40),
  }

  Scene(job, List.filled_by(rng.between(1, 4), _ => strut(edit rng)))
}

// Returns the same job as `draw`, with tolerances.
pub fn with_tolerances(seed: Int, most_drill: Int) -> Scene {
  var rng = random.new(~u64(seed))
  var scene = draw(seed)
  scene.job.drill_tolerance_mm = rng.between(0, most_drill)
  scene.job.gas_loss_pct = if rng.chance(0.8) { rng.between(0, 15) } else { rng.between(0, 50) }
  for edit strut in scene.struts {
    if rng.chance(0.8) { strut.tolerance_pct = rng.between(0, 25) }
  }

  scene
}

// Returns a span that starts in `low..=high`, and is at least a quarter as wide as `widest`.
fn span(edit rng: Rng, low: Int, high: Int, widest: Int) -> Span {
  start = rng.between(low, high)
  (start, start + rng.between(widest / 4, widest))
}

fn van_areas(edit rng: Rng, hinge: VanSpot) -> List<VanArea> {
  (x, y) = (hinge.x, hinge.y)
  var areas: List<VanArea> = [
    VanArea {
      name: "sill",
      x: span(edit rng, x - 100, x, 150),
      y: span(edit rng, y - 200, y - 80, 120),
    },
    VanArea {
      name: "floor",
      x: span(edit rng, x - 800, x - 500, 600),
      y: span(edit rng, y - 100, y, 80),
    },
    VanArea {
      name: "pillar",
      x: span(edit rng, x - 200, x - 50, 150),
      y: span(edit rng, y, y + 500, 700),
    },
  ]

  rng.shuffle(edit areas)
  areas.truncate(rng.between(2, 3))
  areas
}

fn rail(edit rng: Rng) -> RampArea {
  RampArea {
    name: "rail",
    along: span(edit rng, -100, 500, 500),
    above: span(edit rng, -80, 40, 60),
  }
}

fn clear_space(edit rng: Rng, hinge: VanSpot) -> List<VanArea> {
  (back, floor) = (hinge.x - rng.between(20, 250), hinge.y + rng.between(-60, 20))
  var spaces: List<VanArea> = [
    VanArea { name: "bay", x: (back - 1300, back), y: (floor, floor + 1400) },
  ]
  if rng.chance(0.5) {
    height = span(edit rng, floor + 300, floor + 900, 200)
    spaces.push(VanArea { name: "push handles", x: (back, back + rng.below(150)), y: height })
  }

  spaces
}

fn strut(edit rng: Rng) -> Strut {
  stroke = rng.between(800, 4000)
  compressed = stroke + rng.between(600, 1200)
  push = rng.between(150, 2500)
  Strut {
    name: "GS",
    extended_mm: Length.units(compressed + stroke),
    compressed_mm: Length.units(compressed),
    extended_n: push,
    compressed_n: push + rng.below(push * 2 / 3),
    diameter_mm: Diameter.units(rng.choice([150, 180, 185, 220, 280]) else panic("there are five")),
    friction_n: rng.between(10, 90),
  }
}
