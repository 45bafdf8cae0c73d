// Which matches the service suggests, and how useful it reckons them to be.
import json { Json }
import server/scenarios
import ../combinations { Combination }
import ../questions { Priority }
import ../terms { Credits }
import ./helpers {
  College, SentCourse, Student, brief, first_half, make_precedent, old_course, outcome, ruling,
  second_half, summary, with_college,
}

with scenarios

data Queued is Json { combination: Combination, priority: Priority }

// Each question in the queue, as its courses, its degree credits, its coverage and its credits.
fn College.priorities(self) -> List<Text> {
  json.decode<List<Queued>>(@math.get("/departments/MATH/questions").json_at("items")).map(item => {
    Priority { degree_credits, coverage, credits } = item.priority
    "{item.combination.courses.join("+")} ({brief(degree_credits)}, {coverage}, {brief(credits)})"
  })
}

test "courses without a ruling go to the right departments, with the most useful first" {
  with_college(college => {
    ann = college.admit("ann", [
      old_course("S1", "Sampling regression"),
      old_course("M1", first_half),
      old_course("M2", second_half),
      old_course("W1", "essays citation"),
      old_course("W2", "essays citation", grade: "F"),
      old_course("P1", "pottery"),
    ])

    expect summary(ann.case(), "matches", "department") == [
      "M1+M2 CALC MATH",
      "W1 WRIT ENGL",
      "M1 CALC MATH",
      "M2 CALC MATH",
      "S1 STAT MATH",
    ]

    expect ann.awarded() == "0.00"
  })
}

test "nobody is asked about what a precedent settles, but they are about a near miss" {
  with_college(college => {
    _ = make_precedent(college.math, ruling("M1", "STAT"))
    ann = college.admit("ann", [old_course("M1", first_half), old_course("S1", "sampling")])
    expect ann.matches() == ["M1 STAT approved", "M1 CALC asked"]  // which is required
    expect college.admit("bo", [old_course("M1", grade: "D")]).matches() == ["M1 STAT asked"]
  })
}

test "an old course is in at most three suggestions at a time" {
  with_college(college => {
    for n in 1..=4 { college.offer("ALT-{n}", 5, "{first_half} {second_half}") }

    expect college.admit("ann", [old_course("M1", first_half)]).matches()
      == ["M1 CALC asked", "M1 ALT-1 asked", "M1 ALT-2 asked"]
  })
}

const all_chemistry = "atoms bonds gases acids"

test "a lecture is suggested with its lab, and earns nothing until it's approved" {
  with_college(college => {
    college.require_only("CHEM", 4, all_chemistry)
    lab = old_course("C1L", "atoms bonds", credits: 1)
    ann = college.admit("ann", [old_course("C1", all_chemistry), lab])
    expect college.priorities() == ["C1+C1L (4, 100, 4)", "C1 (3, 100, 3)", "C1L (1, 50, 1)"]
    expect ann.awarded() == "0.00"

    expect ann.act(college.math, "approve", "C1 C1L", "CHEM").status() == 200
    expect college.queue().is_empty()
    posted = ann.post(college.registrar)
    expect posted.json_at("credit.awarded") == "4.00" and posted.json_at("credit.earned") == "4.00"
  })
}

test "a lab that adds no topic isn't paired if it has too many credits, or none of the topics" {
  (topics, credits, expected) = each(
    ("atoms bonds", Credits(2), "C1 (3, 100, 3); C1L (2, 50, 2)"),
    ("safety", Credits(1), "C1 (3, 100, 3)"),
  )

  with_college(college => {
    college.require_only("CHEM", 4, all_chemistry)
    lab = old_course("C1L", topics, credits: credits)
    _ = college.admit("ann", [old_course("C1", all_chemistry), lab])
    expect college.priorities().join("; ") == expected
  })
}

fn lectures_and_labs() -> List<SentCourse> {
  [
    old_course("C1L", "atoms bonds", credits: 1),
    old_course("C1", "atoms bonds"),
    old_course("C2L", "gases acids", credits: 1),
    old_course("C2", "gases acids"),
  ]
}

fn every_order(courses: [SentCourse]) -> List<List<SentCourse>> {
  if courses.is_empty() { return [[]] }
  courses.flat_map(last => {
    every_order(courses.filter(course => course != last)).map(others => others + [last])
  })
}

test "the most useful pair is asked about first, in any order of the transcript" {
  with_college(college => {
    college.require_only("CHEM", 4, all_chemistry)
    ann = college.admit("ann", lectures_and_labs())
    orders = every_order(lectures_and_labs())
    expect orders.size == 24
    for courses in orders {
      college.correct(ann, courses)
      expect college.priorities()
        == ["C1+C2 (4, 100, 4)", "C1+C2L (4, 100, 4)", "C1L+C2 (4, 100, 4)", "C1+C1L (4, 50, 4)"]
    }
  })
}

test "a refusal brings up the next most useful pair" {
  with_college(college => {
    college.require_only("CHEM", 4, all_chemistry)
    ann = college.admit("ann", lectures_and_labs())
    expect ann.act(college.math, "refuse", "C1 C2", "CHEM").status() == 200
    expect college.priorities()
      == ["C1+C2L (4, 100, 4)", "C1L+C2 (4, 100, 4)", "C1+C1L (4, 50, 4)", "C2+C2L (4, 50, 4)"]
  })
}

test "a pair that earns more comes before one that covers more" {
  with_college(college => {
    college.require_only("CHEM", 4, all_chemistry)
    workshop = old_course("W", "gases acids", credits: 0.5)
    _ = college.admit("ann", [old_course("C1", "atoms bonds"), old_course("C2", "gases"), workshop])
    expect college.priorities()
      == ["C1+C2 (4, 75, 4)", "C1+W (3.5, 100, 3.5)", "C2+W (3.5, 50, 3.5)", "C1 (3, 50, 3)"]
  })
}

test "labs that cover everything don't crowd out the lecture" {
  with_college(college => {
    college.require_only("CHEM", 4, all_chemistry)
    labs = ["L1", "L2", "L3"].map(code => old_course(code, all_chemistry, credits: 1))
    _ = college.admit("ann", labs + [old_course("C1", "atoms bonds gases", credits: 4)])
    expect college.priorities()
      == ["C1 (4, 75, 4)", "L1+L2 (2, 100, 2)", "L1+L3 (2, 100, 2)", "L2+L3 (2, 100, 2)"]
  })
}

test "a referral that would meet a requirement comes first, though an award has its course" {
  with_college(college => {
    college.require_only("CHEM", 4, all_chemistry)
    _ = make_precedent(college.math, ruling("C1", "STAT"))
    ann = college.admit("ann", [old_course("C1"), old_course("C2", "gases acids")])
    expect ann.act(ann.client, "refer", "C1 C2", "CHEM").status() == 200
    expect college.priorities() == ["C1+C2 (4, 50, 4)", "C2 (3, 50, 3)"]

    expect ann.act(college.math, "approve", "C1 C2", "CHEM").status() == 200
    expect ann.case().json_at("credit.requirements.0.counted") == "4.00"
  })
}

// CHEM is worth 5 credits, and Ann took a lecture and a lab for it.
fn College.admit_chemist(self) -> Student {
  @require_only("CHEM", 5, "atoms bonds")
  @admit("ann", [
    old_course("LEC", "atoms bonds", credits: 4),
    old_course("LAB", "atoms", credits: 1),
  ])
}

test "a small award leaves open the questions about a better one" {
  with_college(college => {
    ann = college.admit_chemist()
    expect ann.act(college.math, "approve", "LAB", "CHEM").status() == 200
    expect ann.awarded() == "1.00"
    expect college.priorities() == ["LAB+LEC (4, 100, 5)", "LEC (3, 100, 4)"]
    expect outcome(ann.post(college.registrar)) == "409 questions_open"

    expect ann.act(college.math, "approve", "LEC", "CHEM").status() == 200
    expect ann.awarded() == "4.00"
    expect college.priorities() == ["LAB+LEC (1, 100, 5)"]
    expect ann.act(college.math, "approve", "LAB LEC", "CHEM").status() == 200
    expect ann.awarded() == "5.00"
    expect college.queue().is_empty()
  })
}

test "the best award leaves no question about a smaller one" {
  with_college(college => {
    ann = college.admit_chemist()
    expect ann.act(college.math, "approve", "LAB LEC", "CHEM").status() == 200
    expect college.queue().is_empty() and ann.post(college.registrar).status() == 201
  })
}

// A precedent accepts M1 for GEN, though it has the topics of CALC.
fn College.admit_with_m1_spent(self, wanted: [(Credits, Text)]) -> Student {
  @offer("CALC", 4, "limits")
  @offer("GEN", 4)
  @set_degree(wanted)
  _ = make_precedent(@math, ruling("M1", "GEN", minimum_grade: "F"))
  @admit("ann", [old_course("M1", "limits", credits: 4)])
}

test "a course that's spent outside the degree is suggested for a requirement" {
  with_college(college => {
    ann = college.admit_with_m1_spent([(4, "CALC")])
    expect ann.awards() == ["M1 GEN"] and ann.matches() == ["M1 GEN approved", "M1 CALC asked"]
    expect college.priorities() == ["M1 (4, 100, 4)"]

    expect ann.act(college.math, "approve").status() == 200 and ann.awards() == ["M1 CALC"]
    expect ann.case().json_at("credit.requirements.0.counted") == "4.00"
  })
}

test "a course that meets one requirement isn't suggested for another, which would add nothing" {
  with_college(college => {
    ann = college.admit_with_m1_spent([(4, "CALC"), (4, "GEN")])
    expect ann.matches() == ["M1 GEN approved"] and college.queue().is_empty()
  })
}
