// Elective credit, which is given for what the awards leave.
import server/scenarios { Reply }
import ./helpers { fields, outcome, restart, with_college }

with scenarios

fn totals(reply: Reply) -> Text {
  "{reply.json_at("credit.elective")} of {reply.json_at("credit.awarded")}"
}

test "what no award takes is elective credit, which counts toward no requirement" {
  with_college(college => {
    ann = college.admit_with_electives()
    expect ann.matches() == ["M1 CALC asked"]
    expect ann.case().json_at("matches.0.priority.degree_credits") == "4.00"
    expect ann.lines() == ["M1 0/5/0", "ASL 0/4/0", "REM 0/3/0", "FILM 0/0/3 low_grade", "H1 0/0/0"]
    expect ann.case().json_at("credit.courses.4")
      == `{"institution":"CC","code":"H1","in_award":0.00,"elective":0.00,"lost":0.00}`
    expect totals(ann.case()) == "12.00 of 12.00"
    expect ann.case().json_at("credit.requirements.0.counted") == "0.00"

    expect ann.act(college.math, "approve").status() == 200
    case = ann.case()
    expect ann.lines()[0] == "M1 4/1/0" and totals(case) == "8.00 of 12.00"
    expect case.json_at("credit.requirements.0.counted") == "4.00"
    expect fields(case, "credit.unused", "code") == ["ASL", "REM", "FILM", "H1"]
  })
}

test "a refused question doesn't stop elective credit" {
  with_college(college => {
    ann = college.admit_with_electives()
    expect ann.act(college.math, "refuse").status() == 200 and ann.lines()[0] == "M1 0/5/0"
  })
}

test "electives stop at the program's limit, which never cuts an award" {
  with_college(college => {
    ann = college.admit_with_electives()
    expect ann.act(college.math, "approve").status() == 200
    college.set_degree([(4, "CALC")], up_to: 7.5)
    expect ann.lines()[..4]
      == ["M1 4/1/0", "ASL 0/2.5/1.5 over_limit", "REM 0/0/3 over_limit", "FILM 0/0/3 low_grade"]
    expect totals(ann.case()) == "3.50 of 7.50"

    college.set_degree([(4, "CALC")], up_to: 3)
    expect ann.lines()[0] == "M1 4/0/1 over_limit" and totals(ann.case()) == "0.00 of 4.00"

    college.set_degree([(4, "CALC")])
    expect totals(ann.case()) == "0.00 of 4.00"
    expect ann.lines() == [
      "M1 4/0/1 no_electives",
      "ASL 0/0/4 no_electives",
      "REM 0/0/3 no_electives",
      "FILM 0/0/3 no_electives",
      "H1 0/0/0",
    ]
  })
}

test "an award draws first on a course that could have no elective credit" {
  with_college(college => {
    ann = college.admit_with_electives()
    college.offer("LOGIC", 5)
    expect ann.act(ann.client, "refer", "ASL FILM", "LOGIC").status() == 200
    expect ann.act(college.math, "approve", "ASL FILM", "LOGIC").status() == 200
    expect ann.lines()[..4] == ["M1 0/5/0", "ASL 2/2/0", "REM 0/0/3 over_limit", "FILM 3/0/0"]
    expect totals(ann.case()) == "7.00 of 12.00"

    expect ann.act_on_course(college.registrar, "withhold", "ASL").status() == 200
    expect ann.lines()[..4]
      == ["M1 0/5/0", "ASL 4/0/0 (withheld)", "REM 0/2/1 over_limit", "FILM 1/0/2 low_grade"]
    expect totals(ann.case()) == "7.00 of 12.00"
  })
}

test "a statement keeps its elective credit, whatever becomes of the program" {
  with_college(college => {
    ann = college.admit_with_electives()
    posted = ann.post(college.registrar, drops_questions: true)
    expect totals(posted) == "12.00 of 12.00" and posted.int_at("credit.courses.size") == 5

    college.set_degree([(4, "CALC")])
    expect outcome(ann.act_on_course(college.registrar, "withhold", "REM")) == "409 posted"
    restart()
    expect ann.client.get("{ann.path}/statement").body == posted.body
    expect ann.case().json_at("credit") == posted.json_at("credit")
  })
}
