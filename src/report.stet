// What the workshop reads. It's made from Designs alone, so it can't show an unchecked placement.
import printf
import unicode
import ./balance { Motion }
import ./builds
import ./chart { Sample }
import ./figures { celsius, degrees, hand_force }
import ./geometry { Angle }
import ./job { Celsius }
import ./safety { Design }
import ./stand_ins { StandIn }
import ./swing { Stretch }
import ./worst { Handling, Warning }

// The degrees between the rows of the force table.
pub type Step = Int where 1 <= it <= 90

pub fn text(design: Design, step: Step) -> Text {
  handling = worst.handling(design)
  var parts: List<Text> = [summary(design, handling), drilling(design), margins(design)]
  if builds.can_differ(design.job, design.placement.strut) {
    parts.push(tolerances(design, handling))
  }

  parts += [self_motion(design), force_curves(design), force_table(design, step)]
  parts.join("\n")
}

pub fn stand_in_list(found: [StandIn]) -> Text {
  var lines = List<Text>()
  for one in found {
    (force, angle) = (hand_force(one.handling.force), degrees(one.handling.hardest_angle))
    lines.push("{printf.replace_control_chars(one.strut().name)}: up to {force} N, at {angle}")
    for warning in one.handling.warnings { lines.push("  {warning_line(warning)}") }
  }

  body = if lines.is_empty() { "None in this catalog." } else { lines.join("\n") }
  section("Stand-ins for the same holes", body)
}

fn section(title: Str, body: Str) -> Text {
  "{title}\n" + body.lines().map(line => "  {line}\n").join("")
}

fn warning_line(warning: Warning) -> Text {
  match warning {
    :no_lighter => "Warning: the ramp is no lighter with these struts."
    :falls_when_stowed => "Warning: the stowed ramp can fall by itself."
  }
}

fn summary(design: Design, handling: Handling) -> Text {
  job = design.job
  as_marked = swing.peak(design)
  unaided = balance.worst_unaided_force(job)
  var lines: List<Text> = [
    "Fit {job.strut_count} × {printf.replace_control_chars(design.placement.strut.name)}.",
    "The worst hand force is {hand_force(as_marked.force)} N, at {degrees(as_marked.angle)}."
      + " Without struts it's {hand_force(unaided)} N.",
  ]

  if builds.can_differ(job, design.placement.strut) {
    (force, angle) = (hand_force(handling.force), degrees(handling.hardest_angle))
    lines.push("Within the tolerances it can reach {force} N, at {angle}.")
  }

  for warning in handling.warnings { lines.push(warning_line(warning)) }
  lines.join("\n") + "\n"
}

fn drilling(design: Design) -> Text {
  (van, ramp) = (design.placement.van_hole, design.placement.ramp_hole)
  tolerance = design.job.drill_tolerance_mm
  van_area = design.job.van_areas.first_where(area => area.holds(van, tolerance))
    else panic("a design's holes are inside areas")
  ramp_area = design.job.ramp_areas.first_where(area => area.holds(ramp, tolerance))
    else panic("a design's holes are inside areas")
  rows: List<List<Text>> = [
    ["Van", van_area.name, "x", "{van.x} mm", "y", "{van.y} mm"],
    ["Ramp", ramp_area.name, "along", "{ramp.along} mm", "above", "{ramp.above} mm"],
  ]

  table = unicode.format_table(rows, [:left, :left, :right, :right, :right, :right])
  section("Drilling positions", table)
}

fn margins(design: Design) -> Text {
  (to_bottom, to_full) = swing.spare_stroke(design)
  holding = [design.job.coldest_c, design.job.hottest_c].map(temperature => {
    "{figures.spare_force(swing.holding_force(design, temperature))} N at {celsius(temperature)}"
  })

  lines: List<Text> = [
    "Each strut stops {figures.length(to_bottom)} mm from bottoming out,"
      + " and {figures.length(to_full)} mm from full extension.",
    "Without friction, the lowered ramp is held down by {holding.join(" and ")}.",
  ]

  section("Margins", lines.join("\n"))
}

fn tolerances(design: Design, handling: Handling) -> Text {
  (job, strut) = (design.job, design.placement.strut)
  least = worst.least_margins(design)
  holding = figures.spare_force(balance.handle_force(job, least.holding_moment))
  lines: List<Text> = [
    "Each hole may be {job.drill_tolerance_mm} mm off, and the push from"
      + " {builds.weakest(job, strut)}% to {builds.strongest(strut)}% of the catalog's.",
    "Each strut stops at least {figures.length(least.to_bottom)} mm from bottoming out,"
      + " and {figures.length(least.to_full)} mm from full extension.",
    "Without friction, the lowered ramp is held down by at least {holding} N.",
    handling.rises_from.map(angle => "It can rise by itself from {degrees(angle)}.")
      else "It never rises by itself.",
    handling.falls_up_to.map(angle => "It can fall by itself up to {degrees(angle)}.")
      else "It never falls by itself.",
  ]

  section("Within the tolerances", lines.join("\n"))
}

fn self_motion(design: Design) -> Text {
  var rows = List<List<Text>>()
  for temperature in [design.job.coldest_c, design.job.hottest_c] {
    for i, stretch in swing.stretches(design, temperature) {
      day = if i == 0 { "At {celsius(temperature)}" } else { "" }
      rows.push([day, describe(stretch.motion), angle_range(stretch)])
    }
  }

  section("If the ramp is let go", unicode.format_table(rows, []))
}

fn describe(motion: Motion) -> Text {
  match motion {
    :falls => "it falls by itself"
    :stays => "it stays put"
    :rises => "it rises by itself"
  }
}

fn angle_range(stretch: Stretch) -> Text {
  if stretch.from == stretch.to { return "at {degrees(stretch.from)}" }
  "from {degrees(stretch.from)} to {degrees(stretch.to)}"
}

fn force_curves(design: Design) -> Text {
  cold = curve(design, design.job.coldest_c)
  hot = curve(design, design.job.hottest_c)
  scale = chart.Scale(cold + hot)
  section("Hand force at {celsius(design.job.coldest_c)} ({chart.legend})", scale.draw(cold))
    + "\n"
    + section("Hand force at {celsius(design.job.hottest_c)} ({chart.legend})", scale.draw(hot))
}

fn curve(design: Design, temperature: Celsius) -> List<Sample> {
  design.job.checked_angles().map(angle => {
    Sample { angle, forces: swing.forces(design, angle, temperature) }
  })
}

// Whatever the step, the table has both ends of the swing and its hardest angle.
fn force_table(design: Design, step: Step) -> Text {
  job = design.job
  (cold, hot) = (celsius(job.coldest_c), celsius(job.hottest_c))
  always = [job.lowered(), job.stowed(), swing.peak(design).angle]
  var rows: List<List<Text>> = [
    ["", "Strut", "Raising", "Lowering", "Raising", "Lowering", "Raising with"],
    ["Angle", "length, mm", "at {cold}", "at {cold}", "at {hot}", "at {hot}", "no struts"],
  ]

  for angle in job.checked_angles() {
    if angle % (step * 10) == 0 or always.has(angle) { rows.push(force_row(design, angle)) }
  }

  section(
    "Hand force in newtons (above zero is toward stowed, and below zero is toward lowered)",
    unicode.format_table(rows, List.filled(rows[0].size, unicode.Align.right)),
  )
}

fn force_row(design: Design, angle: Angle) -> List<Text> {
  cold = swing.forces(design, angle, design.job.coldest_c)
  hot = swing.forces(design, angle, design.job.hottest_c)
  [
    degrees(angle),
    figures.length(design.placement.axis(design.job, angle).length()),
    hand_force(cold.raising),
    hand_force(cold.lowering),
    hand_force(hot.raising),
    hand_force(hot.lowering),
    hand_force(balance.unaided_forces(design.job, angle).raising),
  ]
}
