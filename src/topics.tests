import ./samples { combination, old_course, taught }

// The coverage with which one course, or two together, are proposed for a course of 4 credits about
// a, b, c and d.
fn proposed(courses: [OldCourse]) -> Int? {
  new = Course { title: "New", department: "ANY", credits: 4, topics: ["a", "B ", "c", "d", "D"] }
  selection: Selection = if courses.size == 1 { :single(0) } else { :pair(0, 1) }
  var found: Int? = none
  Pool(copy courses)
    .compare([new])
    .each_proposal(selection, [0], (_, _, coverage) => { found = coverage })

  found
}

test "a course has to cover half of the topics, in any case" {
  expect proposed([taught("M1", "A b x y z")]) == 50
  expect proposed([taught("M1", "a a x")]) is none and proposed([taught("M2", "")]) is none
}

test "a pair is proposed if each half adds a topic" {
  expect proposed([taught("M2", "a"), taught("M1", "b")]) == 50
  expect proposed([taught("M1", "a b"), taught("M2", "b c d")]) == 100
  expect proposed([taught("M1", "a b"), taught("M2", "b")]) is none
}

test "a pair is proposed if each half has a topic, and there's room for the credits of both" {
  expect proposed([taught("M1", "a b"), old_course("L", 1, topics: "b")]) == 50
  expect proposed([taught("M1", "a b"), old_course("L", 1.01, topics: "b")]) is none
  expect proposed([taught("M1", "a b"), old_course("L", 1, topics: "x")]) is none
  expect proposed([taught("M1", "a"), old_course("L", 1, topics: "a")]) is none
}

test "coverage counts only a combination's own courses" {
  pool = Pool([taught("M1", "a"), taught("M2", "b"), taught("M3", "c")])
  expect pool.coverage(combination("M1 M3", "T"), ["a", "b", "c"]) == 66
  expect pool.coverage(combination("M1", "T"), []) == 0
}
