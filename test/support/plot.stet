// Reads a printed chart by its own labels, and compares its marks with the model's forces.
import ./mismatch { Mismatch, confirm }
import ./model { Estimate, Forces }

// The angle is in tenths of a degree.
pub data Sample { angle: Int, forces: Forces }

data Row { newtons: Int, cells: Text }

fn whole_number(text: Str, unit: Str) -> Int {
  text.trim().trim_suffix(unit).to_int() else fail Mismatch { expected: "a number in '{text}'" }
}

// Fails unless each force has a mark in its nearest cell, and each mark stands for a force.
pub fn check(lines: [Text], samples: [Sample]) {
  edge = lines[0].find('|') else fail Mismatch { expected: "a chart" }
  rows = lines[..lines.size - 2].map(line => {
    Row { newtons: whole_number(line[..edge], " N"), cells: line[edge + 1..] }
  })

  columns = columns_of(samples, lines[lines.size - 1], edge + 1)
  check_curve(rows, columns, samples.map(sample => sample.forces.raising), '^')
  check_curve(rows, columns, samples.map(sample => sample.forces.lowering), 'v')
}

// Labels are ten columns apart. A chart that's too narrow for two has a column for each degree.
fn columns_of(samples: [Sample], label_line: Str, indent: Int) -> List<Int> {
  labels = label_line.words().map(word => whole_number(word, "°") * 10)
  width = if labels.size < 2 { 10 } else { (labels[1] - labels[0]) / 10 }
  first = nearest(samples[0].angle, width)
  var expected: Text = ""
  for angle in labels {
    expected = expected.pad_end(indent + angle / width - first) + "{angle / 10}°"
  }

  confirm(label_line == expected, "each angle's label under its column")
  samples.map(sample => nearest(sample.angle, width) - first)
}

fn nearest(angle: Int, width: Int) -> Int { (2 * angle + width).floor_div(2 * width) }

fn check_curve(rows: [Row], columns: [Int], forces: [Estimate], mark: u8) {
  reach = if rows.size < 2 { 0.5 } else { F64(rows[0].newtons - rows[1].newtons) / 2.0 }
  for i, force in forces {
    is_drawn = rows.any(row => row.is_near(force, reach) and row.shows(columns[i], mark))
    confirm(is_drawn, "a mark for {force} in column {columns[i]}")
  }

  for row in rows {
    var allowed = Set<Int>()
    for i, force in forces {
      if row.is_near(force, reach) { allowed.add(columns[i]) }
    }

    for column in 0..row.cells.size {
      if row.shows(column, mark) {
        confirm(allowed.has(column), "no mark at {row.newtons} N in column {column}")
      }
    }
  }
}

fn Row.is_near(self, force: Estimate, reach: F64) -> Bool {
  force.low - reach <= F64(@newtons) <= force.high + reach
}

fn Row.shows(self, column: Int, mark: u8) -> Bool {
  @cells.get(column) is some(cell) and (cell == mark or cell == 'x')
}
