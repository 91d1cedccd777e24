// Judges the section that --stand-ins adds, by trying each strut in the printed holes on the model.
import /src/catalog { Strut }
import ./fitting { Fitting }
import ./mismatch { Mismatch, confirm }
import ./model { Holes, Model }
import ./printout { Printout }
import ./reading { numbers, outward }

// A stand-in's line, and those that are indented under it.
data Entry { line: Text, warnings: List<Text> = [] }

// A stand-in's printed force in tenths, and its position in the catalog.
type Rank = (Int, Int)

// `added` is what the option puts after the report.
pub fn check(added: Str, printed: Printout, struts: [Strut]) {
  body = added.strip_prefix("\nStand-ins for the same holes\n  ")
    else fail Mismatch { expected: "the same report, and then a section on stand-ins" }
  others = other_struts(printed.ramp.strut, struts).map(strut => Model(printed.job, strut))
  var ranks = List<Rank>()
  if body != "None in this catalog.\n" {
    ranks = entries(body).map(entry => check_entry(entry, others, printed.holes))
  }

  confirm(ranks.size <= 5 and ranks.is_sorted(), "at most five stand-ins, in order")
  for position, ramp in others {
    times = ranks.count(rank => rank.1 == position)
    confirm(times <= 1, "{ramp.strut.name} just once")
    if times == 1 or ramp.first_broken_rule(printed.holes, :refuse) is not none { continue }
    worst = Fitting { ramp, holes: printed.holes }.worst_build()
    force = outward(worst.high * 10.0).to_int() else panic("a force is finite")
    confirm(ranks.size == 5 and ranks[4] < (force, position), "{ramp.strut.name} as a stand-in")
  }
}

// Leaves out the chosen strut and any repeats. A repeated name may differ only in ASCII case.
fn other_struts(chosen: Strut, struts: [Strut]) -> List<Strut> {
  var others = List<Strut>()
  var names: List<Text> = [chosen.name.lower_ascii()]
  for strut in struts {
    if not names.has(strut.name.lower_ascii()) { others.push(strut) }
    names.push(strut.name.lower_ascii())
  }

  others
}

fn entries(body: Str) -> List<Entry> {
  var found = List<Entry>()
  for line in body.lines() {
    if line.strip_prefix("    ") is some(warning) and edit found.last() is some(entry) {
      entry.warnings.push(warning)
    } else {
      found.push(Entry { line })
    }
  }

  found
}

fn check_entry(entry: Entry, others: [Model], holes: Holes) -> Rank {
  line = entry.line
  position = others.find_where(other => line.trim().starts_with("{other.strut.name}:"))
    else fail Mismatch { expected: "another strut, as it's first spelled, in '{line}'" }
  ramp = others[position]
  printed = numbers(line, "{ramp.strut.name}: up to # N, at #°")
  confirm(ramp.first_broken_rule(holes, :allow) is none, "a safe strut in '{line}'")
  fitting = Fitting { ramp, holes }
  fitting.check_warnings(entry.warnings, fitting.check_worst_figures(line, printed[0], printed[1]))
  (printed[0], position)
}
