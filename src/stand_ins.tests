import ./job { Job, VanArea }
import ./samples { plain_job, plain_placement }

// Returns the plain strut, which pushes with 300 N, under another name and with another push.
fn pushing(name: Str, newtons: Int) -> Strut {
  Strut { ..plain_placement().strut, name, extended_n: newtons, compressed_n: newtons }
}

// The chosen strut is the plain one, with stroke to spare for a drill tolerance.
fn found_in(job: Job, struts: [Strut]) -> List<StandIn> {
  strut = Strut { ..plain_placement().strut, extended_mm: 720, compressed_mm: 480 }
  chosen = safety.approve(job, Placement { ..plain_placement(), strut }) catch _ {
    panic("the chosen strut is safe")
  }

  lightest(chosen, struts)
}

fn names(job: Job, struts: [Strut]) -> List<Text> {
  found_in(job, struts).map(one => "{one.strut().name}")
}

test "the five lightest are kept, lightest first" {
  struts = [240, 280, 220, 290, 260, 230, 250].map(push => pushing("{push}", push))
  expect names(plain_job(), struts) == ["290", "280", "260", "250", "240"]
  expect names(plain_job(), []).is_empty()
}

test "a repeated strut takes one place, as it's first spelled" {
  struts = ["Ab", "AB", "c", "ab\u{a0}", "Ab", "ab", "d"].map(name => pushing(name, 280))
  expect names(plain_job(), struts) == ["Ab", "c", "d"]
}

test "the chosen strut isn't a stand-in, however it's spelled" {
  struts = ["PLAIN", "plain", "twin"].map(name => pushing(name, 300))
  expect names(plain_job(), struts) == ["twin"]
}

test "forces that print the same stay in the catalog's order, even for the last place" {
  heavier = Strut { ..pushing("heavier", 280), extended_n: 279 }
  lighter = Strut { ..heavier, name: "lighter", extended_mm: 730 }  // Its push fades more slowly.
  [first, second] = found_in(plain_job(), [heavier, lighter]) else panic("both fit")
  expect figures.hand_force(first.handling.force) == figures.hand_force(second.handling.force)
  expect first.strut() == heavier and first.handling.force > second.handling.force

  others = ["a", "b", "c", "d"].map(name => pushing(name, 290))
  expect names(plain_job(), others + [heavier, lighter]) == ["a", "b", "c", "d", "heavier"]
}

test "a stand-in keeps the stroke margin wherever the drill lands" {
  roomy = Strut { ..pushing("roomy", 280), extended_mm: 720, compressed_mm: 480 }
  struts = [
    Strut { ..roomy, name: "short", extended_mm: 710 },
    Strut { ..roomy, name: "too short", extended_mm: 709.9 },
    Strut { ..roomy, name: "long", compressed_mm: 490 },
    Strut { ..roomy, name: "too long", compressed_mm: 490.1 },
    roomy,
  ]

  expect names(plain_job(), struts) == ["short", "long", "roomy"]

  var job = Job { ..plain_job(), drill_tolerance_mm: 1 }
  job.ramp_areas[0].above = (-1, 1)
  expect names(job, struts) == ["roomy"]
}

test "a strut of the right length is left out if it would enter the clear space" {
  job = Job { ..plain_job(), clear_space: [VanArea { name: "bay", x: (-900, -15), y: (0, 900) }] }
  thick = Strut { ..pushing("thick", 280), diameter_mm: 30 }
  expect names(job, [thick, Strut { ..thick, name: "thinner", diameter_mm: 29.9 }]) == ["thinner"]
}

// On the hottest day, 388 N leaves less than the job's 10 N holding the ramp down. 409 N lifts it.
test "a strut of the right length is left out if any build of it isn't held down" {
  loose = Strut { ..pushing("loose", 387), tolerance_pct: 10 }
  struts = [pushing("409", 409), pushing("388", 388), loose, pushing("387", 387)]
  expect names(plain_job(), struts) == ["387"]
  expect names(Job { ..plain_job(), hold_down_n: 0 }, struts).sorted() == ["387", "388"]
}

test "a strut that's left out doesn't use up a place" {
  struts = [390, 391, 392, 393, 394, 100].map(push => pushing("{push}", push))
  expect names(plain_job(), struts) == ["100"]
}
