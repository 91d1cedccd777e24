// The moments on the lowered ramp, worked out without rounding a position or a force.
//
// The balance module rounds to a micrometer and a millinewton. Very strong or stiff struts magnify
// that until a ramp that rises by itself can seem to stay down.
import ./balance { Placement }
import ./builds
import ./catalog { Strength, Strut }
import ./geometry
import ./job { Celsius, Job }

// These are in nanonewton-meters. The lift is that of the catalog's push, at its rated temperature.
pub data Moments { weight: Int, lift: Int }

pub fn Moments.new(job: Job, placement: Placement) -> Moments {
  require balance.reaches(job, placement, job.lowered())

  // These are in millimeters from the hinge, and newtons.
  (strut, van, ramp) = (placement.strut, placement.van_hole, placement.ramp_hole)
  (x, y) = geometry.turned_mm(ramp.along, ramp.above, job.lowered())
  (run, rise) = (x - F64(van.x - job.hinge.x), y - F64(van.y - job.hinge.y))
  length = run.hypot(rise)
  (extended, compressed) = (F64(strut.extended()) / 1e3, F64(strut.compressed()) / 1e3)
  gain = F64(strut.compressed_n - strut.extended_n)
  push = F64(strut.extended_n) + gain * (extended - length) / (extended - compressed)
  center = geometry.turned_mm(job.center_of_mass.along, job.center_of_mass.above, job.lowered())
  Moments {
    weight: nanonewton_meters(F64(job.mass_kg.units) / 1e3 * 9.80665 * center.0),
    lift: nanonewton_meters(F64(job.strut_count) * push * (x * rise - y * run) / length),
  }
}

fn nanonewton_meters(newton_millimeters: F64) -> Int {
  (newton_millimeters * 1e6).round().to_int() else panic("the inputs' ranges limit a moment")
}

// Returns what the weight has left over after the struts' push.
pub fn Moments.net(self, temperature: Celsius, strength: Strength) -> i128 {
  rated = catalog.absolute(catalog.rated_temperature) * 100
  i128(@weight) - i128(@lift) * (catalog.absolute(temperature) * strength) / rated
}

// The same, at the temperature and strength that leave the least.
pub fn Moments.least_net(self, job: Job, strut: Strut) -> i128 {
  claim every temperature in job.coldest_c..=job.hottest_c, strength: Strength {
    if builds.is_strength(job, strut, strength) { @net(temperature, strength) >= result }
  } by {
    if builds.is_strength(job, strut, strength) {
      (low, high) = builds.extreme_conditions(job, strut)
      balance.scaling_keeps_between(
        catalog.absolute(low.temperature) * low.strength,
        catalog.absolute(temperature) * strength,
        catalog.absolute(high.temperature) * high.strength,
        @lift,
      )
    }
  }

  (low, high) = builds.extreme_conditions(job, strut)
  min(@net(low.temperature, low.strength), @net(high.temperature, high.strength))
}
