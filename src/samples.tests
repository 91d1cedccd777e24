// Jobs and struts for the tests of other modules.
import ./balance { Placement }
import ./catalog { Strut }
import ./job { Job, RampArea, RampSpot, Span, VanArea, VanSpot }

pub const job_json: Str = embed "../examples/job.json"
pub const catalog_csv: Str = embed "../examples/struts.csv"

pub fn example_job() -> Job {
  job.parse(job_json) catch _ { panic("the example is valid") }
}

pub fn example_struts() -> List<Strut> {
  catalog.parse(catalog_csv) catch _ { panic("the example is valid") }
}

// Returns the example, with just one area on the van and one on the ramp.
pub fn narrowed(x: Span, y: Span, along: Span, above: Span) -> Job {
  Job {
    ..example_job(),
    van_areas: [VanArea { name: "sill bracket", x, y }],
    ramp_areas: [RampArea { name: "side rail", along, above }],
  }
}

// Returns the example, with room for only the holes that it gets.
pub fn fixed_holes() -> Job { narrowed((14, 14), (334, 334), (451, 451), (19, 19)) }

// Returns the example, with room for only a pair of holes in which its stowed ramp falls.
pub fn falling_when_stowed() -> Job { narrowed((-40, -40), (251, 251), (427, 427), (-10, -10)) }

// Stowed, the best-placed strut can land upright at x = -44. So an 18 mm one just touches the
// wheel.
pub fn beside_a_wheel() -> Job {
  Job {
    ..example_job(),
    van_areas: [VanArea { name: "post", x: (-100, -40), y: (150, 340) }],
    ramp_areas: [RampArea { name: "rail", along: (150, 900), above: (40, 100) }],
    clear_space: [
      VanArea { name: "wheel", x: (-1400, -53), y: (380, 500) },
      VanArea { name: "bay", x: (-1400, -200), y: (380, 1780) },
    ],
    drill_tolerance_mm: 2,
  }
}

// A ramp that's easy to work out by hand. Its weight has a moment of 196.133 N·m when it's level.
pub fn plain_job() -> Job {
  Job {
    mass_kg: 40,
    hinge: VanSpot { x: 0, y: 0 },
    center_of_mass: RampSpot { along: 500, above: 0 },
    handle: RampSpot { along: 1000, above: 0 },
    lowered_deg: 0,
    stowed_deg: 90,
    coldest_c: 0,
    hottest_c: 20,
    strut_count: 2,
    van_areas: [VanArea { name: "bracket", x: (-10, 10), y: (-310, -290) }],
    ramp_areas: [RampArea { name: "rail", along: (390, 410), above: (0, 5) }],
    clear_space: [],
  }
}

// On that ramp, this strut is 500 mm long with an arm of 240 mm when lowered, and 700 mm long with
// no arm when stowed.
pub fn plain_placement() -> Placement {
  strut = Strut {
    name: "plain",
    extended_mm: 710,
    compressed_mm: 490,
    extended_n: 300,
    compressed_n: 300,
    diameter_mm: 20,
    friction_n: 25,
  }

  Placement {
    strut,
    van_hole: VanSpot { x: 0, y: -300 },
    ramp_hole: RampSpot { along: 400, above: 0 },
  }
}

// Puts another strut in the plain placement's holes.
pub fn with_strut(strut: Strut) -> Placement { Placement { ..plain_placement(), strut } }
