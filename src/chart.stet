// Draws force curves with characters, so that they show in any terminal and can be printed.
import ./balance { HandForces }
import ./geometry { Angle }

pub data Sample { angle: Angle, forces: HandForces }

pub const legend = "^ raising, v lowering, x both"

const most_columns = 68
const most_rows = 12
const columns_per_label = 10

// Charts that are drawn to one scale can be compared by eye. Row 0 is 0 N, and column 0 is 0°.
pub type Scale {
  degrees_per_column: Int where it > 0,
  newtons_per_row: Int where it > 0,
  first_column: Int = 0,
  last_column: Int = 0,
  bottom_row: Int = 0,
  top_row: Int = 0,
}

// Returns a scale that has room for every sample, and for zero force.
pub fn Scale.new(samples: [Sample]) -> Scale {
  require not samples.is_empty()

  var first = samples[0].angle, last = samples[0].angle, lowest = 0, highest = 0
  for sample in samples {
    first = min(first, sample.angle)
    last = max(last, sample.angle)
    lowest = min(lowest, sample.forces.lowering)
    highest = max(highest, sample.forces.raising)
  }

  steps = Scale {
    degrees_per_column: max((last - first).ceil_div(most_columns * 10), 1),
    newtons_per_row: round_number((highest - lowest).ceil_div(most_rows * 1000)),
  }

  Scale {
    ..steps,
    first_column: steps.column(first),
    last_column: steps.column(last),
    bottom_row: steps.row(lowest),
    top_row: steps.row(highest),
  }
}

// Returns the first of 1, 2, 5, 10, 20, 50 and so on that's at least `least`.
fn round_number(least: Int) -> Int {
  var power = 1
  while 5 * power < least { power *= 10 }
  if power >= least { power } else if 2 * power >= least { 2 * power } else { 5 * power }
}

fn nearest(value: Int, step: Int) -> Int { (value + step / 2).floor_div(step) }
fn Scale.column(self, angle: Angle) -> Int { nearest(angle, @degrees_per_column * 10) }
fn Scale.row(self, millinewtons: Int) -> Int { nearest(millinewtons, @newtons_per_row * 1000) }

pub fn Scale.draw(self, samples: [Sample]) -> Text {
  raising = Set.of(samples.map(sample => (@column(sample.angle), @row(sample.forces.raising))))
  lowering = Set.of(samples.map(sample => (@column(sample.angle), @row(sample.forces.lowering))))
  indent = max(@row_label(@top_row).size, @row_label(@bottom_row).size)
  var lines = List<Text>()
  for row in reverse @bottom_row..=@top_row {
    var line = "{@row_label(row).pad_start(indent)} |"
    for column in @first_column..=@last_column {
      line += match (raising.has((column, row)), lowering.has((column, row))) {
        (true, true) => "x"
        (true, false) => "^"
        (false, true) => "v"
        (false, false) => if row == 0 { "-" } else { " " }
      }
    }

    lines.push(line)
  }

  for line in @angle_axis() { lines.push(" ".repeat(indent + 2) + line) }
  lines.map(line => "{line.trim_end()}\n").join("")
}

fn Scale.row_label(self, row: Int) -> Text { "{row * @newtons_per_row} N" }

// Returns a line of ticks, and a line with the angle of each one.
fn Scale.angle_axis(self) -> List<Text> {
  has_round_angle = @last_column - @last_column.floor_mod(columns_per_label) >= @first_column
  var ticks: Text = "", labels: Text = ""
  for column in @first_column..=@last_column {
    if column % columns_per_label == 0 or (column == @first_column and not has_round_angle) {
      labels = labels.pad_end(column - @first_column) + "{column * @degrees_per_column}°"
      ticks += "+"
    } else {
      ticks += "."
    }
  }

  [ticks, labels]
}
