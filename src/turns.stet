// Where a row stands in its queue, and the cursor that leads on from there.
import codec
import json { Json }
import ./questions { Priority }
import ./state { Waiting }

// The most useful rows come first, and those that wait for a syllabus last. No two rows have the
// same turn. It's made only of what its row shows, so it stays put while the row does, and a cursor
// tells its reader nothing new.
pub data Turn is Json {
  rank: (Int, Int, Int, Int),
  student: Text,
  subject: (Int, Text, Text, Text),
}

pub Turn is Ordered

pub fn Turn.new(student: Str, row: Waiting) -> Turn {
  priority = row.priority else Priority { degree_credits: 0, coverage: 0, credits: 0 }
  Priority { degree_credits, coverage, credits } = priority
  is_held_up = row.status is :needs_syllabus
  Turn {
    rank: (Int(is_held_up), -degree_credits.units, -coverage, -credits.units),
    student,
    subject: match row.subject {
      :combination(each) => (0, each.institution, each.courses.join(" "), each.target)
      :course(each) => (1, each.institution, each.code, "")
    },
  }
}

pub fn Turn.cursor(self, desk: Str) -> Text { codec.base64_url(json.encode((Text(desk), self))) }

// Returns none for anything that isn't one of this desk's cursors.
pub fn Turn.from_cursor(cursor: Str, desk: Str) -> Turn? {
  bytes = try codec.from_base64_exact(cursor, codec.base64_url_safe)
  (owner, turn) = try json.try_decode<(Text, Turn)>(try bytes.utf8())
  if owner == desk { turn } else { none }
}
