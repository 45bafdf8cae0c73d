// A dean hears an appeal against a refusal or a withholding, unless it's their own.
import json
import server/scenarios
import ./helpers {
  appoint, changed, first_half, five_courses, id_of, make_precedent, old_course, outcome, restart,
  retire, ruling, summary, three_courses, with_college,
}

with scenarios

test "a dean hears an appeal once, and granting it sets no precedent" {
  (decision, credits) = each(("grant", "3.00"), ("deny", "0.00"))
  with_college(college => {
    courses = [old_course("M1", first_half)]
    ann = college.admit("ann", courses)
    expect ann.act(ann.client, "appeal").status() == 409
    expect ann.act(college.math, "refuse").status() == 200
    expect ann.act(college.dean, decision).status() == 409
    expect ann.act(ann.client, "appeal").status() == 200
    for outsider in [ann.client, college.math, college.registrar] {
      expect ann.act(outsider, decision).status() == 403
    }

    expect ann.act(college.dean, decision).status() == 200 and ann.awarded() == credits
    expect ann.act(ann.client, "appeal").status() == 409
    expect ann.act(college.math, "revoke").status() == 409
    expect college.admit("bo", courses).matches() == ["M1 CALC asked"]
    expect college.precedents() == 0
  })
}

test "a precedent's refusal can be appealed, but not to oneself" {
  with_college(college => {
    refusal = ruling("M1", "CALC", "not_equivalent")
    _ = make_precedent(college.math, refusal)
    ann = college.admit("ann", [old_course("M1")])
    expect ann.act(ann.client, "appeal").status() == 200

    expect appoint(college.registrar, ann.client, "dean").status() == 200
    expect ann.act(ann.client, "grant").status() == 403
    expect ann.act(college.dean, "grant").status() == 200 and ann.matches() == ["M1 CALC granted"]
  })
}

test "a withholding stands while it's appealed, holds up the statement, and is decided once" {
  (decision, line, awarded) =
    each(("grant", "REM 0/3/0 (granted)", "12.00"), ("deny", "REM 0/0/3 withheld (denied)", "9.00"))

  with_college(college => {
    ann = college.admit_with_electives()
    college.withhold_and_appeal(ann, "REM")
    rita = college.registrar
    expect ann.lines()[2] == "REM 0/0/3 withheld (appealed)" and ann.awarded() == "9.00"
    expect college.dean.get("/appeals").json_at("items.0")
      == json.object()
        .put("student", id_of(ann.client))
        .object("course", json.object().put("institution", "CC").put("code", "REM"))
        .put("status", "appealed")
        .finish()
    expect outcome(ann.post(rita, drops_questions: true)) == "409 appeal_pending"
    expect college.queue() == ["M1 CALC asked"]
    expect outcome(ann.act_on_course(rita, "restore", "REM")) == "409 wrong_status"
    for outsider in [ann.client, college.math, rita] {
      expect outcome(ann.act_on_course(outsider, decision, "REM")) == "403 forbidden"
    }

    expect ann.act_on_course(college.dean, decision, "REM").status() == 200
    expect ann.lines()[2] == line and ann.awarded() == awarded and college.appeals() == 0
    for action in ["withhold", "restore", "appeal"] {
      expect outcome(ann.act_on_course(rita, action, "REM")) == "409 wrong_status"
    }

    for action in ["grant", "deny"] {
      expect outcome(ann.act_on_course(college.dean, action, "REM")) == "409 wrong_status"
    }

    expect ann.post(rita, drops_questions: true).json_at("credit.awarded") == awarded
    expect ann.lines()[2] == line
  })
}

test "a dean or a registrar may appeal in their own case, but not decide it" {
  with_college(college => {
    ann = college.admit_with_electives()
    rita = college.registrar
    for (code, role) in [("ASL", "registrar"), ("REM", "dean")] {
      expect appoint(rita, ann.client, role).status() == 200
      expect ann.act_on_course(rita, "withhold", code).status() == 200
      expect outcome(ann.act_on_course(ann.client, "appeal", code, note: "")) == "400 needs_note"
      for other in [college.math, college.dean] {
        expect outcome(ann.act_on_course(other, "appeal", code)) == "403 forbidden"
      }

      expect ann.act_on_course(ann.client, "appeal", code).status() == 200
      expect outcome(ann.act_on_course(ann.client, "grant", code)) == "403 forbidden"
    }
  })
}

test "a grant lifts neither the minimum grade nor the limit" {
  with_college(college => {
    ann = college.admit_with_electives()
    college.withhold_and_appeal(ann, "REM")
    for action in ["withhold", "appeal"] {
      expect ann.act_on_course(college.registrar, action, "FILM").status() == 200
    }

    for code in ["REM", "FILM"] {
      expect ann.act_on_course(college.dean, "grant", code).status() == 200
    }

    college.set_degree([(4, "CALC")], up_to: 10)
    expect ann.lines()[2..4] == ["REM 0/1/2 over_limit (granted)", "FILM 0/0/3 low_grade (granted)"]
  })
}

test "a dean doesn't hear an appeal against their own refusal, which waits for another" {
  rulings = each("refuse", "approve revoke")
  with_college(college => {
    ann = college.admit_with_one_question()
    for action in rulings.words() { expect ann.act(college.math, action).status() == 200 }
    expect ann.act(ann.client, "appeal").status() == 200
    expect appoint(college.registrar, college.math, "dean").status() == 200
    for decision in ["grant", "deny"] {
      expect ann.act(college.math, decision).status() == 403
      expect outcome(ann.act(college.math, decision, version: "old")) == "403 forbidden"
    }

    expect summary(college.math.get("/appeals"), "items", "status") == ["M1 CALC appealed"]
    expect outcome(ann.post(college.registrar)) == "409 appeal_pending"
    expect ann.act(college.dean, "grant").status() == 200 and ann.awarded() == "3.00"
  })
}

// By default, it covers Ann's M1 for CALC.
fn refusal(
  courses: Str = "M1",
  target: Str = "CALC",
  first_year: Int = 2020,
  last_year: Int = 2026,
  minimum_grade: Str = "F",
) -> Text {
  ruling(courses, target, "not_equivalent", first_year, last_year, minimum_grade)
}

test "a dean doesn't hear an appeal against their own precedent, even once it's retired" {
  is_retired = each(false, true)
  with_college(college => {
    ann = college.admit_with_one_question()
    id = make_precedent(college.math, refusal())
    expect ann.act(ann.client, "appeal").status() == 200
    if is_retired { expect retire(college.math, id).status() == 200 }

    expect appoint(college.registrar, college.math, "dean").status() == 200
    restart()
    expect ann.act(college.math, "deny").status() == 403
  })
}

test "a refusal still counts once it has been reconsidered or set aside" {
  is_corrected = each(false, true)
  with_college(college => {
    ann = college.admit_with_one_question()
    rita = college.registrar
    mia = college.hire("mia", "faculty", "MATH")
    expect ann.act(college.math, "refuse").status() == 200
    if is_corrected {
      college.correct(ann, changed(three_courses(), "M1", m1 => m1.grade = "A"))
      expect ann.act(mia, "refuse").status() == 200
    } else {
      expect ann.act(college.math, "reconsider").status() == 200
      expect ann.act(mia, "revoke").status() == 200
    }

    expect ann.act(ann.client, "appeal").status() == 200
    expect appoint(rita, college.math, "dean").status() == 200
    expect ann.act(college.math, "deny").status() == 403
  })
}

test "a dean hears an appeal if all that they refused was for other courses, grades or students" {
  with_college(college => {
    ann = college.admit_with_one_question()
    rita = college.registrar
    mia = college.hire("mia", "faculty", "MATH")
    bo = college.admit("bo", [old_course("M1", "limits")])
    expect bo.act(college.math, "refuse").status() == 200
    expect ann.act(ann.client, "refer", "A1 M1").status() == 200
    expect ann.act(college.math, "refuse", "A1 M1").status() == 200
    expect ann.act(college.math, "approve").status() == 200
    expect ann.act(mia, "revoke").status() == 200

    _ = make_precedent(mia, refusal())
    _ = make_precedent(college.math, refusal(minimum_grade: "B+"))
    _ = make_precedent(college.math, refusal("A1"))
    _ = make_precedent(college.math, refusal(target: "STAT"))
    _ = make_precedent(college.math, ruling("M1", "CALC"))
    expect ann.act(ann.client, "appeal").status() == 200
    expect appoint(rita, college.math, "dean").status() == 200
    expect ann.act(college.math, "deny").status() == 200
  })
}

test "a dean hears an appeal against a colleague's refusal, though they refused other years" {
  with_college(college => {
    ann = college.admit_with_one_question()
    mia = college.hire("mia", "faculty", "MATH")
    _ = make_precedent(college.math, refusal(first_year: 2000, last_year: 2001))
    expect ann.act(mia, "refuse").status() == 200 and ann.act(ann.client, "appeal").status() == 200
    expect appoint(college.registrar, college.math, "dean").status() == 200
    expect ann.act(college.math, "deny").status() == 200
  })
}

test "a dean doesn't hear an appeal about a course that they ever withheld" {
  since = each("nothing", "restored", "corrected")
  with_college(college => {
    ann = college.admit_with_electives()
    (rita, rex) = (college.registrar, college.hire("rex", "registrar"))
    bo = college.admit("bo", [old_course("REM")])
    expect ann.act_on_course(rita, "withhold", "REM").status() == 200
    if since == "restored" {
      expect ann.act_on_course(rita, "restore", "REM").status() == 200
    }

    if since == "corrected" {
      regraded = changed(five_courses(), "REM", rem => rem.grade = "A")
      expect ann.send_transcript(rex, regraded).status() == 200
    }

    if since != "nothing" {
      expect ann.act_on_course(rex, "withhold", "REM").status() == 200
    }

    expect ann.act_on_course(rex, "withhold", "ASL").status() == 200
    expect bo.act_on_course(rex, "withhold", "REM").status() == 200
    for (appellant, code) in [(ann, "REM"), (ann, "ASL"), (bo, "REM")] {
      expect appellant.act_on_course(rex, "appeal", code).status() == 200
    }

    expect appoint(rex, rita, "dean").status() == 200
    for decision in ["grant", "deny"] {
      expect outcome(ann.act_on_course(rita, decision, "REM", version: "old")) == "403 forbidden"
    }

    expect ann.act_on_course(rita, "grant", "ASL").status() == 200
    expect bo.act_on_course(rita, "grant", "REM").status() == 200
    expect college.appeals() == 1
    expect ann.act_on_course(college.dean, "grant", "REM").status() == 200
    expect ann.awarded() == "12.00"
  })
}
