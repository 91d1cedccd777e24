// Reads the figures in a printed line, and says whether they're an estimate's, rightly rounded.
import ./mismatch { Mismatch, confirm }
import ./model { Estimate }

type Tenths = Decimal(1)

// Returns the numbers that stand in `line` where `pattern` has a #, in tenths.
pub fn numbers(line: Str, pattern: Str) -> List<Int> {
  (words, wanted) = (line.words().list(), pattern.words().list())
  expected = "'{line}' to read '{pattern}'"
  confirm(words.size == wanted.size, expected)
  var found = List<Int>()
  for i, word in words {
    if wanted[i].strip_prefix("#") is some(unit) {
      digits = word.strip_suffix(unit) else fail Mismatch { expected }
      number = Tenths.read(digits) else fail Mismatch { expected }
      found.push(number.units)
    } else {
      confirm(word == wanted[i], expected)
    }
  }

  found
}

pub fn is_rounded_down(tenths: Int, exact: Estimate) -> Bool {
  (exact.low * 10.0).floor() <= F64(tenths) <= (exact.high * 10.0).floor()
}

pub fn is_rounded_outward(tenths: Int, exact: Estimate) -> Bool {
  outward(exact.low * 10.0) <= F64(tenths) <= outward(exact.high * 10.0)
}

pub fn outward(value: F64) -> F64 {
  if value < 0.0 { value.floor() } else { value.ceil() }
}
