// A department's precedents, and the cases that they apply to.
import server/scenarios { becomes_true }
import ./helpers {
  appoint, first_half, make_precedent, old_course, only_m1, outcome, retire, ruling, sign_up,
  student, with_college,
}

with scenarios

test "only a course's department makes or retires a precedent for it" {
  with_college(college => {
    ann = sign_up("ann")
    pair = ruling("M2 M1", "CALC")
    id = make_precedent(college.math, pair)
    for outsider in [ann, college.english, college.dean, college.registrar] {
      expect outsider.post("/precedents", pair).status() == 403
      expect retire(outsider, id).status() == 403
    }

    backwards = ruling("M2 M1", "CALC", first_year: 2025, last_year: 2024)
    expect college.math.post("/precedents", backwards).status() == 400
    expect college.math.post("/precedents", ruling("M1 M1", "CALC")).status() == 400
    expect ann.get("/precedents").int_at("items.size") == 1
    expect ann.get("/precedents/{id}").json_at("combination.courses") == `["M1","M2"]`

    expect retire(college.math, id).json_at("is_retired") == "true"
  })
}

test "two old courses equal one new one, and aren't spent again" {
  with_college(college => {
    id = make_precedent(college.math, ruling("M1 M2", "CALC"))
    _ = make_precedent(college.math, ruling("M1", "STAT"))

    ann = college.admit("ann", [old_course("M1"), old_course("M2"), old_course("X", grade: "F")])
    case = ann.case()
    expect case.int_at("matches.size") == 2 and case.int_at("credit.awards.size") == 1
    expect case.json_at("credit.earned") == "6.00" and case.json_at("credit.awarded") == "5.00"
    expect case.text_at("credit.awards.0.precedent") == id
    expect case.text_at("credit.awards.0.requirement") == "Part 1"
    expect case.json_at("credit.requirements.0.counted") == "5.00"
    expect case.json_at("credit.unused") == `[{"institution":"CC","code":"X"}]`

    // Without the pair's precedent, M1 is free for the other.
    expect retire(college.math, id).status() == 200
    expect ann.case().text_at("credit.awards.0.combination.target") == "STAT"
  })
}

test "a precedent gives nothing outside its years and grades, and no more than was earned" {
  with_college(college => {
    _ = make_precedent(college.math, ruling("M1", "CALC"))
    expect college.admit("ann", [old_course("M1", year: 2020, grade: "C")]).awarded() == "3.00"
    expect college.admit("bo", [old_course("M1", year: 2019)]).awarded() == "0.00"
    expect college.admit("cy", [old_course("M1", year: 2025)]).awarded() == "0.00"
    expect college.admit("di", [old_course("M1", grade: "C-")]).awarded() == "0.00"
  })
}

test "the newest precedent that applies wins" {
  with_college(college => {
    ann = college.admit("ann", [old_course("M1", year: 2020)])
    bo = college.admit("bo", [old_course("M1", year: 2024)])
    _ = make_precedent(college.math, ruling("M1", "STAT"))

    since_2023 = ruling("M1", "STAT", "not_equivalent", first_year: 2023)
    _ = make_precedent(college.math, since_2023)
    expect ann.awarded() == "3.00" and bo.awarded() == "0.00"
    expect bo.case().text_at("matches.0.status") == "refused"
  })
}

test "an exception is for one student, until the department makes a precedent of it" {
  with_college(college => {
    courses = [old_course("M1", first_half)]
    (ann, bo) = (college.admit("ann", courses), college.admit("bo", courses))
    expect ann.act(college.math, "approve").status() == 200
    expect bo.act(college.math, "request_syllabus").status() == 200
    expect bo.awarded() == "0.00" and college.admit("cy", courses).awarded() == "0.00"
    expect college.precedents() == 0

    _ = make_precedent(college.math, ruling("M1", "CALC"))
    expect bo.matches() == ["M1 CALC approved"]

    // A ruling on one student outlasts a later precedent.
    refusal = ruling("M1", "CALC", "not_equivalent")
    _ = make_precedent(college.math, refusal)
    expect ann.awarded() == "3.00" and bo.awarded() == "0.00"
    expect bo.act(college.math, "reconsider").status() == 200 and bo.awarded() == "3.00"
  })
}

test "a professor can't decide their own case by making or retiring a precedent" {
  with_college(college => {
    ann = college.admit("ann", [old_course("M1", first_half)])
    expect appoint(college.registrar, ann.client, "faculty", "MATH").status() == 200
    acceptance = ruling("M1", "CALC")
    expect ann.client.post("/precedents", acceptance).status() == 403

    _ = make_precedent(college.math, acceptance)
    id = make_precedent(college.math, ruling("M1", "CALC", "not_equivalent"))
    expect retire(ann.client, id).status() == 403
    expect ann.awarded() == "0.00"

    // She may rule on other years, and on any once her own statement is posted.
    _ = make_precedent(ann.client, ruling("M1", "CALC", last_year: 2023))
    expect ann.post(college.registrar).json_at("credit.awarded") == "0.00"
    expect retire(ann.client, id).status() == 200
  })
}

test "a precedent answers a request for a syllabus, which is open again once it's retired" {
  with_college(college => {
    ann = college.admit_with_only_m1()
    expect ann.act(college.math, "request_syllabus").status() == 200
    id = make_precedent(college.math, ruling("M1", "CALC"))
    expect ann.matches() == ["M1 CALC approved"] and ann.case().text_at("matches.0.precedent") == id
    expect becomes_true(5s, () => college.queue().is_empty())
    expect outcome(ann.act(ann.client, "send_syllabus")) == "409 wrong_status"

    expect retire(college.math, id).status() == 200
    expect ann.matches() == ["M1 CALC needs_syllabus"] and ann.awarded() == "0.00"
    expect becomes_true(5s, () => college.queue() == ["M1 CALC needs_syllabus"])
  })
}

test "a precedent applies to its author if it came before their case, and they can't retire it" {
  with_college(college => {
    _ = college.admit_with_only_m1()
    id = make_precedent(college.math, ruling("M1", "CALC"))
    author = student(college.math)
    expect author.send_transcript(college.registrar, only_m1()).status() == 201
    expect author.awarded() == "4.00" and author.case().text_at("credit.awards.0.precedent") == id
    expect retire(author.client, id).status() == 403
  })
}
