// The gas struts that the workshop can buy, and how hard each one pushes.
import csv
import printf
import unicode
import ./geometry { Radius, micrometers_per_mm }
import ./job { Celsius }

// As in a job, these ranges are only there to keep the arithmetic from overflowing.
pub type Length = Decimal(1) where 1 <= it <= 10_000, "must be 1 to 10000"
pub type Diameter = Decimal(1) where 0 < it <= 1000, "must be above 0 and at most 1000"
pub type Force = Int where 1 <= it <= 100_000
pub type Friction = Int where 0 <= it <= 100_000
pub type Name = Text where not it.is_blank(), "can't be blank"

// The percentage by which a new strut's push may differ from the catalog's, either way.
pub type Tolerance = Int where 0 <= it <= 25

// A real strut's push, as a percentage of the catalog's.
pub type Strength = Int where 25 <= it <= 125

// What scales the catalog's push for one strut on one day.
pub data Conditions { temperature: Celsius, strength: Strength = 100 }

// Lengths are between the centers of the end fittings, and forces are at 20 °C.
pub data Strut {
  name: Name,
  extended_mm: Length,
  compressed_mm: Length,
  extended_n: Force,
  compressed_n: Force,
  diameter_mm: Diameter,
  friction_n: Friction,              // The seals resist movement in either direction by this much.
  tolerance_pct: Tolerance? = none,  // This is none for a blank cell.
}
  where compressed_mm < extended_mm, "compressed_mm must be below extended_mm",
    extended_n <= compressed_n, "compressed_n can't be below extended_n"

pub Strut is csv.Csv

pub fn Strut.tolerance(self) -> Tolerance { @tolerance_pct else 0 }

pub type Problem = empty | line_break(line: Int) | misspelled_tolerance(Text) | shared_name(Text)

Problem is Shown {
  fn text(self) -> LogLine {
    match self {
      :empty => "the catalog has no struts"
      :line_break(line) => "a quoted cell holds a line break, on line {line}"
      :misspelled_tolerance(heading) =>
        "the heading {heading} looks like a misspelled tolerance_pct"
      :shared_name(name) => "two different struts are named {name}"
    }
  }
}

// A reader can't be expected to tell two names apart if they have the same key.
pub fn Strut.name_key(self) -> Text { unicode.name_key(printf.replace_control_chars(@name)) }

// A report gives only a strut's name, so its design has to be safe with any strut of that name.
spec fn has_clear_names(struts: [Strut]) -> Bool {
  every one in struts, other in struts {
    if one.name_key() == other.name_key() { Strut { ..one, name: other.name } == other }
  }
}

// A cell that runs on to another line could swallow a row, as two ditto marks do. The first such
// cell begins on the same line as its row. Other mistakes are left for `csv.decode` to name.
fn check_line_breaks(text: Str) {
  var rows = csv.reader(text, ',')
  loop {
    has_row = rows.next() catch e {
      if e.line > rows.line { fail Problem.line_break(rows.line) }
      false
    }

    if not has_row { return }
    if rows.row.any(cell => cell.has('\n') or cell.has('\r')) { fail Problem.line_break(rows.line) }
  }
}

// This is just what csv's `trim_cells` removes, so that both agree on which columns there are.
const padding = ascii_set(" \t")

// An ignored column of tolerances would leave every strut at 0%.
fn check_headings(text: Str) {
  var rows = csv.reader(text, ',')
  if not rows.next() { return }
  headings = rows.row.map(heading => heading.trim_chars(padding))
  if headings.has("tolerance_pct") { return }
  if headings.first_where(heading => heading.lower_ascii().contains("toler")) is some(heading) {
    fail Problem.misspelled_tolerance(heading)
  }
}

pub fn parse(text: Str) -> List<Strut> {
  claim if succeeds { has_clear_names(result) }

  check_line_breaks(text)
  check_headings(text)
  options = csv.RecordOptions { allow_missing: ["tolerance_pct"], trim_cells: true }
  var struts = csv.decode<Strut>(text, ',', options)
  if struts.is_empty() { fail Problem.empty }

  // A blank cell has to agree with a namesake's 0.
  for edit strut in struts { strut.tolerance_pct = strut.tolerance() }

  by_name = Map.of(struts, strut => (strut.name_key(), strut))
  for strut in struts {
    namesake = by_name[strut.name_key()]
    if strut != (Strut { ..namesake, name: strut.name }) { fail Problem.shared_name(strut.name) }
  }

  struts
}

// Keeps the first listing of each strut, in the catalog's order.
pub fn without_repeats(struts: [Strut]) -> List<Strut> {
  claim every first in result { struts.has(first) }
  claim every strut in struts {
    any first in result { first.name_key() == strut.name_key() }
  }

  var firsts = List<Strut>(), seen = Set<Text>()
  for strut in struts {
    invariant every key in seen {
      any first in firsts { first.name_key() == key }
    }

    if seen.add(strut.name_key()) { firsts.push(strut) }
  }

  firsts
}

fn micrometers(tenths_of_mm: Int) -> Int { tenths_of_mm * (micrometers_per_mm / 10) }

// These are in micrometers.
pub fn Strut.extended(self) -> Int { micrometers(@extended_mm.units) }
pub fn Strut.compressed(self) -> Int { micrometers(@compressed_mm.units) }
pub fn Strut.radius(self) -> Radius { micrometers(@diameter_mm.units) / 2 }

// In hundredths of a kelvin.
pub fn absolute(temperature: Celsius) -> Int { temperature * 100 + 27_315 }

pub const rated_temperature: Celsius = 20

// Returns the gas's push in millinewtons, at a length in micrometers. It's a straight line between
// the catalog's two forces, and is in proportion to the absolute temperature.
pub fn Strut.push(self, length: Int, temperature: Celsius, strength: Strength = 100) -> Int {
  require @compressed() <= length <= @extended()

  // At 20 °C, each end of the stroke has that percentage of the catalog's own figure.
  claim if temperature == 20 and length == @extended_mm.units * 100 {
    result * 100 == @extended_n * 1000 * strength
  }

  claim if temperature == 20 and length == @compressed_mm.units * 100 {
    result * 100 == @compressed_n * 1000 * strength
  }

  gain = (@compressed_n - @extended_n) * 1000
  rated = @extended_n * 1000 + gain * (@extended() - length) / (@extended() - @compressed())
  rated * (absolute(temperature) * strength) / (absolute(rated_temperature) * 100)
}

pub proof fn pushes_harder_when_warm(strut: Strut, length: Int, cooler: Celsius, warmer: Celsius) {
  require strut.compressed() <= length <= strut.extended(), cooler <= warmer
  claim 0 < strut.push(length, cooler) <= strut.push(length, warmer)
  claim if cooler < warmer { strut.push(length, cooler) < strut.push(length, warmer) }
}

pub proof fn push_never_drops(
  strut: Strut,
  length: Int,
  cooler: Celsius,
  warmer: Celsius,
  weaker: Strength,
  stronger: Strength,
) {
  require strut.compressed() <= length <= strut.extended(), cooler <= warmer, weaker <= stronger
  claim strut.push(length, cooler, weaker) <= strut.push(length, warmer, stronger)

  prove absolute(cooler) * weaker <= absolute(warmer) * stronger
}
