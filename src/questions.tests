import ./catalog { Course }
import ./elective_credit { Policy }
import ./samples { combination, old_course, taught }
import ./transcript { OldCourse }

// Each suggestion for a course of 4 credits about a, b, c and d, as its courses and their coverage.
fn suggested(transcript: Transcript, known: Str = "NONE") -> List<Text> {
  var state = State()
  new = Course { title: "New", department: "ANY", credits: 4, topics: ["a", "b", "c", "d"] }
  state.catalog.put("T", new)
  Gaps(
    transcript,
    credit.tally(transcript, [], [], Policy { electives: none, withholdings: Map() }),
    [],
  )
    .suggestions(state, Set(), [combination(known, "T")])
    .map(each => "{each.combination.courses.join("+")} {each.priority.coverage}")
}

test "a student who passed nothing has no suggestions" {
  expect suggested([old_course("M1", grade: :f, topics: "a b c d")]).is_empty()
}

test "a pair has to be from one institution" {
  expect suggested([taught("M2", "a"), taught("M1", "b")]) == ["M1+M2 50"]
  expect suggested([taught("M1", "a"), OldCourse { ..taught("M2", "b"), institution: "CITY" }])
    == []
}

test "a pair is suggested beside its halves" {
  expect suggested([taught("M1", "a b"), taught("M2", "b c d")]) == ["M1+M2 100", "M2 75", "M1 50"]
  expect suggested([taught("M1", "a b"), taught("M2", "b")]) == ["M1 50"]
}

test "what's already known makes way for the next best" {
  alike = ["M1", "M2", "M3", "M4", "M5"].map(code => taught(code, "a b"))
  expect suggested(alike) == ["M1 50", "M2 50", "M3 50", "M4 50"]
  expect suggested(alike, known: "M2") == ["M1 50", "M3 50", "M4 50", "M5 50"]

  parts = [taught("M1", "a"), taught("M2", "b"), taught("M3", "c")]
  expect suggested(parts, known: "M1 M2") == ["M1+M3 50", "M2+M3 50"]
}
