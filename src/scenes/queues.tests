// The departments' queues of questions, and the deans' queue of appeals.
import server/scenarios { becomes_true }
import ./helpers {
  College, SentCourse, Student, changed, first_half, five_courses, make_precedent, old_course,
  pages, restart, retire, ruling, second_half, summary, with_college,
}

with scenarios

const math_queue = "/departments/MATH/questions"

test "a department's queue has every student's questions, with the most useful first" {
  with_college(college => {
    _ = college.admit("ann", [old_course("S1", "sampling regression"), old_course("W1", "essays")])
    bo = college.admit("bo", [old_course("M1", first_half), old_course("M2", second_half)])
    expect college.queue()
      == ["M1+M2 CALC asked", "M1 CALC asked", "M2 CALC asked", "S1 STAT asked"]

    next = college.math.get("{math_queue}?limit=3").text_at("next")
    expect college.math.get("{math_queue}?from={next}").text_at("items.0.combination.target")
      == "STAT"
    expect college.english.get(math_queue).status() == 403
    expect bo.client.get(math_queue).status() == 403
    expect college.queue("ENGL") == ["W1 WRIT asked"]

    expect bo.act(college.math, "request_syllabus", "M1 M2").status() == 200
    expect college.queue()[3] == "M1+M2 CALC needs_syllabus"
    expect bo.act(college.math, "approve", "M1 M2").status() == 200
    expect college.queue() == ["S1 STAT asked"]
  })
}

test "the queues follow a change to a precedent, a program or the catalog" {
  with_college(college => {
    _ = college.admit("ann", [old_course("M1", first_half), old_course("S1", "sampling")])
    id = make_precedent(college.math, ruling("M1", "CALC"))
    expect becomes_true(5s, () => college.queue() == ["S1 STAT asked"])

    expect retire(college.math, id).status() == 200
    expect becomes_true(5s, () => college.queue() == ["M1 CALC asked", "S1 STAT asked"])

    college.set_degree([(5, "STAT"), (3, "WRIT")])
    expect becomes_true(5s, () => college.queue() == ["S1 STAT asked", "M1 CALC asked"])

    college.offer("STAT", 3, "sampling regression", department: "DATA")
    restart()
    expect becomes_true(5s, () => college.queue("DATA") == ["S1 STAT asked"])
    expect college.queue() == ["M1 CALC asked"]
  })
}

test "an appeal waits in the deans' queue" {
  with_college(college => {
    ann = college.admit("ann", [old_course("M1", first_half)])
    expect ann.act(college.math, "refuse").status() == 200
    expect ann.act(ann.client, "appeal").status() == 200
    expect summary(college.dean.get("/appeals"), "items", "status") == ["M1 CALC appealed"]
    expect college.math.get("/appeals").status() == 403 and college.queue().is_empty()

    expect ann.act(college.dean, "deny").status() == 200
    expect college.appeals() == 0
  })
}

test "an appeal about a course stays in the queue through other changes, until it's set aside" {
  with_college(college => {
    ann = college.admit_with_electives()
    college.withhold_and_appeal(ann, "REM")
    rita = college.registrar
    expect ann.act(college.math, "refuse").status() == 200
    expect ann.act(ann.client, "appeal").status() == 200
    expect college.appeals() == 2
    college.set_degree([(4, "CALC")])
    scenarios.wait(5s)
    expect college.appeals() == 2
    college.correct(ann, changed(five_courses(), "M1", m1 => m1.grade = "A"))
    expect college.appeals() == 1

    college.correct(ann, changed(five_courses(), "REM", rem => rem.grade = "A"))
    expect college.appeals() == 0 and ann.post(rita, drops_questions: true).status() == 201
  })
}

// MATH is asked about M1 for CALC, M1 for CALC2 and M2 for STAT, all with the same priority.
fn College.admit_with_three_questions(self, other_courses: [SentCourse] = []) -> Student {
  for (code, topic) in [("CALC", "limits"), ("CALC2", "limits"), ("STAT", "means")] {
    @offer(code, 4, topic)
  }

  @set_degree([(12, "CALC CALC2 STAT")])
  @admit(
    "ann",
    [old_course("M1", "limits", credits: 4), old_course("M2", "means", credits: 4)] + other_courses,
  )
}

test "a queue's next page has the question that was waiting, though another has been decided" {
  with_college(college => {
    ann = college.admit_with_three_questions()
    first = college.math.get("{math_queue}?limit=2")
    expect summary(first, "items", "status") == ["M1 CALC asked", "M1 CALC2 asked"]

    expect ann.act(college.math, "approve").status() == 200
    if each(false, true) { restart() }

    second = college.math.get("{math_queue}?limit=2&from={first.text_at("next")}")
    expect summary(second, "items", "status") == ["M2 STAT asked"]
  })
}

test "the appeals' next page has the one that was waiting, though another has been decided" {
  with_college(college => {
    ann = college.admit_with_electives()
    for code in ["ASL", "REM"] { college.withhold_and_appeal(ann, code) }

    first = college.dean.get("/appeals?limit=1")
    expect first.text_at("items.0.course.code") == "ASL"
    expect ann.act_on_course(college.dean, "deny", "ASL").status() == 200
    college.correct(ann, changed(five_courses(), "M1", m1 => m1.topics = ["other"]))

    second = college.dean.get("/appeals?limit=1&from={first.text_at("next")}")
    expect second.int_at("items.size") == 1 and second.text_at("items.0.course.code") == "REM"
  })
}

test "a queue's pages don't tell of referrals to another department" {
  with_college(college => {
    drawings = ["A1", "A2", "A3"]
    ann = college.admit_with_three_questions(drawings.map(code => old_course(code)))
    before = pages(college.math, math_queue).map(page => page.body)
    expect before.size == 3
    for code in drawings {
      expect ann.act(ann.client, "refer", code, "DRAW").status() == 200
      expect pages(college.math, math_queue).map(page => page.body) == before
    }
  })
}
