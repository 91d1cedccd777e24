// What the workshop reads. It's made from a Design alone, so it can't show an unchecked placement.
import printf
import unicode
import ./balance
import ./figures { celsius, degrees, hand_force }
import ./geometry { Angle }
import ./safety { Design }
import ./swing

pub fn text(design: Design) -> Text {
  [summary(design), drilling(design), margins(design)].join("\n")
}

fn section(title: Str, body: Str) -> Text {
  "{title}\n" + body.lines().map(line => "  {line}\n").join("")
}

fn hardest_angle(design: Design) -> Angle {
  design.job.checked_angles().max_by(angle => swing.worst_force_at(design, angle))
    else panic("both ends of the swing are checked")
}

fn summary(design: Design) -> Text {
  job = design.job
  worst = swing.worst_force(design)
  unaided = job.checked_angles().map(angle => balance.unaided_forces(job, angle).largest()).max()
    else panic("both ends of the swing are checked")
  var lines: List<Text> = [
    "Fit {job.strut_count} × {printf.replace_control_chars(design.placement.strut.name)}.",
    "The worst hand force is {hand_force(worst)} N, at {degrees(hardest_angle(design))}."
      + " Without struts it's {hand_force(unaided)} N.",
  ]

  if worst >= unaided {
    lines.push("Warning: the ramp is no lighter with these struts.")
  }

  lines.join("\n") + "\n"
}

fn drilling(design: Design) -> Text {
  (van, ramp) = (design.placement.van_hole, design.placement.ramp_hole)
  van_area = design.job.van_areas.first_where(area => area.has(van))
    else panic("a design's holes are inside areas")
  ramp_area = design.job.ramp_areas.first_where(area => area.has(ramp))
    else panic("a design's holes are inside areas")
  rows: List<List<Text>> = [
    ["Van", van_area.name, "x", "{van.x} mm", "y", "{van.y} mm"],
    ["Ramp", ramp_area.name, "along", "{ramp.along} mm", "above", "{ramp.above} mm"],
  ]

  table = unicode.format_table(rows, [:left, :left, :right, :right, :right, :right])
  section("Drilling positions", table)
}

fn margins(design: Design) -> Text {
  (job, placement) = (design.job, design.placement)
  lengths = job.checked_angles().map(angle => placement.axis(job, angle).length())
  shortest = lengths.min() else panic("both ends of the swing are checked")
  longest = lengths.max() else panic("both ends of the swing are checked")
  holding = [job.coldest_c, job.hottest_c].map(temperature => {
    moment = balance.net_moment(job, placement, job.lowered(), temperature)
    "{figures.spare_force(moment / balance.handle_arm(job))} N at {celsius(temperature)}"
  })

  lines: List<Text> = [
    "Each strut stops {figures.length(shortest - placement.strut.compressed())} mm from bottoming"
      + " out, and {figures.length(placement.strut.extended() - longest)} mm from full extension.",
    "Without friction, the lowered ramp is held down by {holding.join(" and ")}.",
  ]

  section("Margins", lines.join("\n"))
}
