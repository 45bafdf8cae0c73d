// A registrar keeps an old course from being elective credit. appeals.tests has the appeals.
import tasks
import server/scenarios
import ./helpers { appoint, id_of, outcome, with_college }

with scenarios

test "a registrar withholds a course, and restores it" {
  with_college(college => {
    ann = college.admit_with_electives()
    rita = college.registrar
    expect outcome(ann.act_on_course(rita, "withhold", "REM", note: " ")) == "400 needs_note"
    expect outcome(ann.act_on_course(rita, "restore", "REM")) == "409 wrong_status"
    expect ann.act_on_course(rita, "withhold", "REM").body
      == `{"institution":"CC","code":"REM","status":"withheld"}`
    expect ann.lines()[2] == "REM 0/0/3 withheld (withheld)" and ann.awarded() == "9.00"
    expect outcome(ann.act_on_course(rita, "withhold", "REM")) == "409 wrong_status"
    for code in ["H1", "NONE"] {
      expect outcome(ann.act_on_course(rita, "withhold", code)) == "400 not_passed"
    }

    expect outcome(ann.act_on_course(rita, "withhold", "ASL", "CITY")) == "400 not_passed"

    expect outcome(ann.act_on_course(ann.client, "restore", "REM")) == "403 forbidden"
    expect ann.act_on_course(rita, "restore", "REM", note: "").body
      == `{"institution":"CC","code":"REM"}`
    expect ann.lines()[2] == "REM 0/3/0" and ann.awarded() == "12.00"

    history = ann.history()
    expect history.int_at("items.size") == 2 and not history.contains("combination")
    for at, action in ["withhold", "restore"] {
      expect history.json_at("items.{at}.course") == `{"institution":"CC","code":"REM"}`
      expect history.text_at("items.{at}.action") == action
      expect history.text_at("items.{at}.by") == id_of(rita)
    }
  })
}

test "a withheld course has the first reason that applies, under any program" {
  with_college(college => {
    ann = college.admit_with_electives()
    for code in ["REM", "FILM"] {
      expect ann.act_on_course(college.registrar, "withhold", code).status() == 200
    }

    college.set_degree([(4, "CALC")], up_to: 1)
    expect ann.lines()[2..4] == ["REM 0/0/3 withheld (withheld)", "FILM 0/0/3 low_grade (withheld)"]

    college.set_degree([(4, "CALC")])
    expect ann.act_on_course(college.registrar, "withhold", "ASL").status() == 200
    expect ann.lines()[1] == "ASL 0/0/4 no_electives (withheld)"
  })
}

test "only a registrar withholds or restores, and never in their own case" {
  with_college(college => {
    ann = college.admit_with_electives()
    rita = college.registrar
    expect ann.act_on_course(rita, "withhold", "M1").status() == 200
    expect outcome(ann.act_on_course(rita, "set_aside", "M1")) == "403 forbidden"
    for role in ["student", "registrar"] {
      expect appoint(rita, ann.client, role).status() == 200
      for (code, action) in [("M1", "restore"), ("ASL", "withhold"), ("NONE", "withhold")] {
        for member in [ann.client, college.math, college.dean] {
          expect outcome(ann.act_on_course(member, action, code)) == "403 forbidden"
        }

        expect outcome(ann.act_on_course(college.art, action, code)) == "404 not_found"
      }
    }

    expect outcome(ann.act_on_course(rita, "approve", "M1")) == "400 bad_request"
    expect outcome(ann.act(rita, "withhold")) == "400 bad_request"
  })
}

test "an action on a course is checked in the same order as any other" {
  with_college(college => {
    ann = college.admit_with_electives()
    rita = college.registrar
    expect outcome(ann.act_on_course(college.art, "withhold", "H1", note: "")) == "400 needs_note"
    outdated = [college.art, college.dean, rita].map(member => {
      outcome(ann.act_on_course(member, "restore", "H1", version: "old"))
    })

    expect outdated == ["404 not_found", "403 forbidden", "409 case_changed"]
    current = ann.version(rita)
    expect outcome(ann.act_on_course(rita, "restore", "H1", version: current)) == "400 not_passed"

    retrying = rita.with_header("idempotency-key", "k")
    for _ in 0..2 {
      expect ann.act_on_course(retrying, "withhold", "REM", version: current).status() == 200
    }

    expect ann.entries() == 1

    expect ann.post(rita, drops_questions: true).status() == 201
    expect outcome(ann.act_on_course(rita, "restore", "H1", version: "old")) == "409 posted"
  })
}

test "of a restoring, an appeal and a posting at once, each is heard only if it still may be" {
  with_college(college => {
    ann = college.admit_with_electives()
    rita = college.registrar
    expect ann.act_on_course(rita, "withhold", "REM").status() == 200
    outcomes = simulate(only: [], () => tasks.map_index(3, i => match i {
      0 => outcome(ann.act_on_course(rita, "restore", "REM"))
      1 => outcome(ann.act_on_course(ann.client, "appeal", "REM"))
      else => outcome(ann.post(rita, drops_questions: true))
    }))

    expect [
      "200, 409 wrong_status, 201",
      "200, 409 posted, 201",
      "409 wrong_status, 200, 409 appeal_pending",
      "409 posted, 409 posted, 201",
    ].has(outcomes.join(", "))

    expect ann.awarded() == if outcomes[0] == "200" { "12.00" } else { "9.00" }
    expect college.appeals() == if outcomes[1] == "200" { 1 } else { 0 }
  })
}
