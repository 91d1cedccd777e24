// A block is a set of hole pairs: any hole in a rectangle on the van, with any in one on the ramp.
import ./balance { Placement }
import ./catalog { Strut }
import ./job { DrillTolerance, Job, RampSpot, Span, VanSpot, has_room }

pub data Block { x: Span, y: Span, along: Span, above: Span }

pub spec fn Block.has(self, van: VanSpot, ramp: RampSpot) -> Bool {
  @x.0 <= van.x <= @x.1
    and @y.0 <= van.y <= @y.1
    and @along.0 <= ramp.along <= @along.1
    and @above.0 <= ramp.above <= @above.1
}

// Returns blocks that together hold every pair of marks that the job allows.
pub fn all_of(job: Job) -> List<Block> {
  claim every van: VanSpot, ramp: RampSpot {
    if job.van_areas.any(area => area.holds(van, job.drill_tolerance_mm))
        and job.ramp_areas.any(area => area.holds(ramp, job.drill_tolerance_mm)) {
      any block in result { block.has(van, ramp) }
    }
  }

  tolerance = job.drill_tolerance_mm
  vans = job.van_areas.filter_map(area => inset(area.x, area.y, tolerance))
  ramps = job.ramp_areas.filter_map(area => inset(area.along, area.above, tolerance))
  vans.flat_map(((x, y)) => ramps.map(((along, above)) => Block { x, y, along, above }))
}

// Returns the part of an area in which a hole can be marked, if there's any.
fn inset(across: Span, up: Span, tolerance: DrillTolerance) -> (Span, Span)? {
  if not has_room(across, up, tolerance) { return none }
  ((across.0 + tolerance, across.1 - tolerance), (up.0 + tolerance, up.1 - tolerance))
}

fn width(span: Span) -> Int { span.1 - span.0 }

// Cuts the block across its longest side, where the van's sides count `van_weight` times their
// length. Returns none if it holds only one pair.
pub fn Block.halves(self, van_weight: F64) -> (Block, Block)? {
  claim if result is some((first, second)) {
    every van: VanSpot, ramp: RampSpot {
      @has(van, ramp) == (first.has(van, ramp) or second.has(van, ramp))
    }
  }

  claim if result is none { [@x, @y, @along, @above].all(span => span.0 == span.1) }

  van_side = max(width(@x), width(@y))
  ramp_side = max(width(@along), width(@above))
  if van_side > 0 and (ramp_side == 0 or F64(van_side) * van_weight >= F64(ramp_side)) {
    @van_halves()
  } else {
    @ramp_halves()
  }
}

// Cuts just the van's rectangle. Returns none if that holds only one hole.
fn Block.van_halves(self) -> (Block, Block)? {
  if width(@y) > width(@x) {
    (Block { ..self, y: lower_half(@y) }, Block { ..self, y: upper_half(@y) })
  } else if width(@x) > 0 {
    (Block { ..self, x: lower_half(@x) }, Block { ..self, x: upper_half(@x) })
  } else {
    none
  }
}

// Cuts just the ramp's rectangle. Returns none if that holds only one hole.
pub fn Block.ramp_halves(self) -> (Block, Block)? {
  if width(@above) > width(@along) {
    (Block { ..self, above: lower_half(@above) }, Block { ..self, above: upper_half(@above) })
  } else if width(@along) > 0 {
    (Block { ..self, along: lower_half(@along) }, Block { ..self, along: upper_half(@along) })
  } else {
    none
  }
}

fn lower_half(span: Span) -> Span { (span.0, span.0 + width(span) / 2) }
fn upper_half(span: Span) -> Span { (span.0 + width(span) / 2 + 1, span.1) }

// Puts a strut in the block's first pair of holes.
pub fn Block.placement(self, strut: Strut) -> Placement {
  Placement {
    strut,
    van_hole: VanSpot { x: @x.0, y: @y.0 },
    ramp_hole: RampSpot { along: @along.0, above: @above.0 },
  }
}
