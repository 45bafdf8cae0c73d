// The values that the catalog, transcripts and rulings have in common.

// Names a course, a department, a program or an institution, as in MATH-101. A code has only one
// spelling, so a ruling can't be missed because of a space or a lower-case letter.
pub type Code = Text where is_code(it), "must be 1 to 32 capital letters, digits or hyphens"

fn is_code(text: Str) -> Bool {
  1 <= text.size <= 32 and text.bytes.all(byte => byte is 'A'..='Z' | '0'..='9' | '-')
}

expect is_code("MATH-101")
expect not is_code("") and not is_code("math-101") and not is_code("MATH 101")
