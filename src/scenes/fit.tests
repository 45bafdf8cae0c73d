// Which of the accepted matches become awards. fit.tests has the search itself.
import server/scenarios
import ../terms { Credits }
import ./helpers { College, make_precedent, old_course, ruling, with_college }

with scenarios

// The first 30 courses meet the ten subjects between them, which leaves the last 10 for the
// requirement that takes any course.
test "a degree with a free choice of courses is met by 40 courses that are enough for it" {
  with_college(college => {
    codes = List.filled_by(40, n => "C{n}")
    var subjects = List.filled_by(10, at => List.filled(1, codes[at]))
    for n, code in codes {
      college.offer(code, 3, "sampling regression")
      _ = make_precedent(college.math, ruling(code, code))
      if n < 30 { subjects[n % 10].push_unique(code) }
      subjects[n / 2 % 10].push_unique(code)
    }

    var wanted: List<(Credits, Text)> = [(30, codes.join(" "))]
    for subject in subjects { wanted.push((9, subject.join(" "))) }
    college.set_degree(wanted)

    posted = college.admit("ann", codes.map(code => old_course(code))).post(college.registrar)
    counted = List.filled_by(11, at => posted.json_at("credit.requirements.{at}.counted"))
    expect counted.join(" ") == "30.00" + " 9.00".repeat(10)
  })
}

// This is README.md's example.
test "the fit's choice between two accepted matches can cost elective credit" {
  with_college(college => {
    ann = college.admit_with_electives()
    college.offer("LOGIC", 5)
    courses = [old_course("ASL", grade: "A", credits: 4), old_course("FILM", grade: "C-")]
    college.correct(ann, courses)
    for (code, awarded) in [("FILM", "7.00"), ("ASL", "4.00")] {
      expect ann.act(ann.client, "refer", code, "LOGIC").status() == 200
      expect ann.act(college.math, "approve", code, "LOGIC").status() == 200
      expect ann.awarded() == awarded
    }

    expect ann.lines() == ["ASL 4/0/0", "FILM 0/0/3 low_grade"]
  })
}

// CALC is required, electives need a C, and precedents accept each of these for it at any grade.
fn College.accept_for_calc(self, rivals: [Str]) {
  @require_only("CALC", 4, up_to: 60)
  for courses in rivals {
    _ = make_precedent(@math, ruling(courses, "CALC", minimum_grade: "F"))
  }
}

test "of two equal matches, the award goes to the one that couldn't be elective credit" {
  (low, high) = each(("M1", "M2"), ("M2", "M1"))
  with_college(college => {
    college.accept_for_calc(["M1", "M2"])
    ann = college.admit("ann", ["M1", "M2"].map(code => {
      old_course(code, grade: if code == low { "D" } else { "B" }, credits: 4)
    }))

    expect ann.awards() == ["{low} CALC"] and ann.lines().has("{high} 0/4/0")
    expect ann.awarded() == "8.00"

    expect ann.act_on_course(college.registrar, "withhold", high).status() == 200
    expect ann.awards() == ["{low} CALC"] and ann.awarded() == "4.00"
  })
}

test "spending low grades comes before using few courses, but only if there are electives" {
  with_college(college => {
    college.accept_for_calc(["M1 M2", "M3"])
    halves = ["M1", "M2"].map(code => old_course(code, grade: "D", credits: 2))
    ann = college.admit("ann", halves + [old_course("M3", credits: 4)])
    expect ann.awards() == ["M1+M2 CALC"] and ann.awarded() == "8.00"

    college.set_degree([(4, "CALC")])
    expect ann.awards() == ["M3 CALC"] and ann.awarded() == "4.00"
  })
}
