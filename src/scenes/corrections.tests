// A correction sets aside the decisions about a course whose facts it changes, and no others.
import server/scenarios
import ./helpers {
  SentCourse, changed, first_half, five_courses, make_precedent, old_course, only_m1, outcome,
  restart, ruling, summary, with_college,
}

with scenarios

test "correcting a course sets aside the rulings on it, and keeps the others" {
  with_college(college => {
    essays = old_course("W1", "essays")
    ann = college.admit("ann", [old_course("M1", first_half), essays])
    expect ann.act(college.math, "approve").status() == 200
    expect ann.act(college.english, "approve", "W1", "WRIT").status() == 200

    college.correct(ann, [essays, old_course("M1", first_half, grade: "D")])
    expect ann.matches() == ["W1 WRIT approved", "M1 CALC asked"]
    expect summary(ann.history(), "items", "action")[2] == "M1 CALC set_aside"
  })
}

test "mending a course's title sets nothing aside, but changing its grade does" {
  with_college(college => {
    college.require_only("CALC", 4, "limits", up_to: 60)
    _ = make_precedent(college.math, ruling("M1", "CALC", minimum_grade: "F"))
    m1 = SentCourse { ..old_course("M1", "limits", credits: 4), title: "Calculus" }
    ann = college.admit("ann", [SentCourse { ..m1, title: "Calculsu" }])
    expect ann.act(college.math, "revoke").status() == 200
    expect ann.act_on_course(college.registrar, "withhold", "M1").status() == 200

    college.correct(ann, [m1])
    expect ann.case().text_at("transcript.0.title") == "Calculus"
    expect ann.matches() == ["M1 CALC refused"] and ann.lines() == ["M1 0/0/4 withheld (withheld)"]
    expect ann.awarded() == "0.00" and ann.entries() == 2

    college.correct(ann, [SentCourse { ..m1, grade: "A" }])
    expect ann.awarded() == "4.00" and ann.entries() == 4
    for at in 2..4 {
      expect ann.history().text_at("items.{at}.action") == "set_aside"
    }
  })
}

test "a dean's grant outlasts another spelling of its course's topics, but not another topic" {
  with_college(college => {
    college.require_only("CALC", 4, "limits")
    m1 = old_course("M1", "x y", credits: 4)
    ann = college.admit("ann", [m1])
    expect ann.act(ann.client, "refer").status() == 200
    expect ann.act(college.math, "refuse").status() == 200
    expect ann.act(ann.client, "appeal").status() == 200
    expect ann.act(college.dean, "grant").status() == 200

    college.correct(ann, [SentCourse { ..m1, topics: ["y", " X", "x"] }])
    for _ in 0..2 {
      expect ann.case().json_at("transcript.0.topics") == `["y"," X","x"]`
      expect ann.matches() == ["M1 CALC granted"] and ann.awarded() == "4.00"
      restart()
    }

    college.correct(ann, [old_course("M1", "x z", credits: 4)])
    expect ann.matches().is_empty() and ann.awarded() == "0.00"
  })
}

test "faculty see nothing of a withholding, which a correction sets aside" {
  with_college(college => {
    ann = college.admit_with_electives()
    rita = college.registrar
    (his, hers) = (ann.version(college.math), ann.version(ann.client))
    expect ann.act_on_course(rita, "withhold", "M1").status() == 200
    expect ann.version(college.math) == his and ann.history_pages(college.math) == [""]
    expect outcome(ann.act_on_course(ann.client, "appeal", "M1", version: hers))
      == "409 case_changed"

    expect ann.act(college.math, "approve", version: his).status() == 200
    expect ann.lines()[0] == "M1 4/0/1 withheld (withheld)" and ann.awarded() == "11.00"

    college.correct(ann, changed(five_courses(), "M1", m1 => m1.grade = "A"))
    expect ann.lines()[0] == "M1 0/5/0"
    history = ann.history()
    expect history.int_at("items.size") == 4
    expect history.text_at("items.2.combination.target") == "CALC"
    expect history.text_at("items.3.course.code") == "M1"
    for at in 2..4 { expect history.text_at("items.{at}.action") == "set_aside" }
    expect ann.history_pages(college.math) == ["M1 CALC approve", "M1 CALC set_aside"]
  })
}

test "a withholding outlasts a correction to other courses, but not its own course's removal" {
  with_college(college => {
    ann = college.admit_with_electives()
    rita = college.registrar
    expect ann.act_on_course(rita, "withhold", "REM").status() == 200
    namesake = SentCourse { ..old_course("REM"), institution: "CITY" }
    college.correct(ann, [old_course("REM", grade: "C"), namesake])
    expect ann.lines() == ["REM 0/0/3 withheld (withheld)", "REM 0/3/0"]

    college.correct(ann, [namesake])
    college.correct(ann, five_courses())
    expect ann.lines()[2] == "REM 0/3/0" and ann.entries() == 2
  })
}

test "an approval outlasts a move to a program that doesn't need it" {
  with_college(college => {
    ann = college.admit_with_only_m1()
    expect ann.act(college.math, "approve").status() == 200
    college.set_degree([], code: "BA")
    expect ann.send_transcript(college.registrar, only_m1(), program: "BA").status() == 200

    expect ann.case().text_at("program") == "BA"
    expect ann.matches() == ["M1 CALC approved"] and ann.awarded() == "4.00"
    expect not ann.case().json_at("credit.awards.0").contains("requirement")
    expect ann.history_pages(ann.client) == ["M1 CALC approve"]
  })
}
