import ./samples { combination, old_course }

// Each proposal for a course about a, b, c and d, as its courses and their coverage.
fn proposed(courses: [OldCourse], known: Str = "NONE") -> List<Text> {
  new = Course { title: "New", department: "ANY", credits: 4, topics: ["a", "B ", "c", "d", "D"] }
  Pool(copy courses)
    .proposals("T", new, each => each == combination(known, "T"))
    .map(each => "{each.combination.courses.join("+")} {each.coverage}")
}

fn taught(code: Str, topics: Str) -> OldCourse { old_course(code, topics: topics) }

test "a course has to cover half of the topics, in any case" {
  expect proposed([taught("M1", "A b x y z")]) == ["M1 50"]
  expect proposed([taught("M1", "a a x"), taught("M2", "")]).is_empty()
  expect proposed([]).is_empty()
}

test "a pair is proposed if it's from one institution and each half adds a topic" {
  expect proposed([taught("M2", "a"), taught("M1", "b")]) == ["M1+M2 50"]
  expect proposed([taught("M1", "a b"), taught("M2", "b c d")]) == ["M2 75", "M1 50", "M1+M2 100"]
  expect proposed([taught("M1", "a b"), taught("M2", "b")]) == ["M1 50"]
  expect proposed([taught("M1", "a"), OldCourse { ..taught("M2", "b"), institution: "CITY" }]) == []
}

test "what's already known makes way for the next best" {
  alike = ["M1", "M2", "M3", "M4"].map(code => taught(code, "a b"))
  expect proposed(alike) == ["M1 50", "M2 50", "M3 50"]
  expect proposed(alike, known: "M2") == ["M1 50", "M3 50", "M4 50"]

  parts = [taught("M1", "a"), taught("M2", "b"), taught("M3", "c")]
  expect proposed(parts, known: "M1 M2") == ["M1+M3 50"]
}

test "coverage counts only a combination's own courses" {
  pool = Pool([taught("M1", "a"), taught("M2", "b"), taught("M3", "c")])
  expect pool.coverage(combination("M1 M3", "T"), ["a", "b", "c"]) == 66
  expect pool.coverage(combination("M1", "T"), []) == 0
}
