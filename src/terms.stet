// The values that the catalog, transcripts and rulings have in common.
import unicode

// Names a course, a department, a program or an institution, as in MATH-101. A code has only one
// spelling, so a ruling can't be missed because of a space or a lower-case letter.
pub type Code = Text where is_code(it), "must be 1 to 32 capital letters, digits or hyphens"

fn is_code(text: Str) -> Bool {
  1 <= text.size <= 32 and text.bytes.all(byte => byte is 'A'..='Z' | '0'..='9' | '-')
}

expect is_code("MATH-101")
expect not is_code("") and not is_code("math-101") and not is_code("MATH 101")

// All credits are in this college's units.
pub type Credits = Decimal(2)
pub type CourseCredits = Credits where 0 < it <= 100

pub type Title = Text where is_label(it), "must be 1 to 120 characters, and not blank"
pub type Topics = List<Title> where it.size <= 50, "can have at most 50 topics"

fn is_label(text: Str) -> Bool {
  text.char_count() <= 120 and not unicode.trim(text).is_empty()
}

pub fn are_distinct<T: Key + Copy>(items: [T]) -> Bool {
  claim result == items.all_distinct(item => item)

  Set.of(items).size == items.size
}
