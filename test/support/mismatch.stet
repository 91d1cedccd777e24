// How the judges in this folder say that the program printed something wrong.

// What was expected of the output, and wasn't so.
pub data Mismatch { expected: Text }

pub fn confirm(is_so: Bool, expected: Str) {
  if not is_so { fail Mismatch { expected } }
}
