// Who is shown what of a case. main.tests also tries each route as each kind of outsider.
import server/scenarios { Reply, TestClient }
import ./helpers {
  SentCourse, appoint, fields, first_half, id_of, make_precedent, old_course, outcome, ruling,
  sign_up, student, summary, with_college,
}

with scenarios

fn readers(members: [(Str, TestClient)], path: Str) -> Text {
  members
    .filter(((_, member)) => member.get(path).status() == 200)
    .map(((name, _)) => name)
    .join(" ")
}

test "each part of a case, and each queue, is shown to just the right people" {
  with_college(college => {
    ann = college.admit("ann", [old_course("M1", first_half)])
    members = [
      ("ann", ann.client),
      ("bo", sign_up("bo")),
      ("math", college.math),
      ("english", college.english),
      ("dean", college.dean),
      ("registrar", college.registrar),
    ]

    expect readers(members, "/departments/MATH/questions") == "math dean registrar"
    expect readers(members, "/departments/ENGL/questions") == "english dean registrar"
    expect readers(members, "/departments/deans/questions") == ""
    for path in ["/appeals", "/cases"] { expect readers(members, path) == "dean registrar" }

    expect ann.act(college.math, "approve").status() == 200
    expect ann.post(college.registrar).status() == 201
    for part in ["", "/history"] {
      expect readers(members, "{ann.path}{part}") == "ann math dean registrar"
    }

    expect readers(members, "{ann.path}/statement") == "ann dean registrar"
  })
}

test "another student can't tell a posted statement from none" {
  with_college(college => {
    (ann, bo) = (college.admit("ann", [old_course("M1")]), college.admit("bo", [old_course("M1")]))
    expect ann.post(college.registrar).status() == 201
    for part in ["", "/history", "/statement"] {
      expect ann.client.get("{ann.path}{part}").status() == 200
      peek = bo.client.get("{ann.path}{part}")
      expect peek.status() == 404 and peek.body == bo.client.get("/cases/nobody{part}").body
    }
  })
}

test "a dismissed registrar can't see a case again by repeating a request" {
  with_college(college => {
    rex = college.hire("rex", "registrar").with_header("idempotency-key", "k")
    (ann, courses) = (student(sign_up("ann")), [old_course("M1")])
    for _ in 0..2 {
      expect ann.send_transcript(rex, courses).contains("About M1")
    }

    expect appoint(college.registrar, rex, "student").status() == 200
    expect not ann.send_transcript(rex, courses).contains("About M1")
  })
}

fn course_codes(case: Reply) -> List<Text> { fields(case, "transcript", "code") }

fn has_credit(case: Reply) -> Bool { case.body.contains(`"credit":`) }

test "a department is shown only its own matches, with their old courses and their history" {
  with_college(college => {
    ann = college.admit_with_one_question()
    expect ann.act(college.math, "refuse").status() == 200
    expect ann.act(ann.client, "appeal").status() == 200
    expect college.art.get(ann.path).status() == 404

    _ = make_precedent(college.art, ruling("A1", "DRAW", first_year: 2000, last_year: 2001))
    art = college.art.get(ann.path)
    expect course_codes(art) == ["A1"] and summary(art, "matches", "status") == ["A1 DRAW asked"]
    expect art.json_at("matches.0") == ann.case().json_at("matches.1") and not has_credit(art)
    expect art.text_at("student") == id_of(ann.client)
    expect art.text_at("stage") == "open" and art.text_at("program") == "BSC"
    expect ann.history_pages(college.art) == [""]

    expect ann.act(college.art, "approve", "A1", "DRAW").status() == 200
    math = college.math.get(ann.path)
    expect course_codes(math) == ["M1"] and not has_credit(math)
    expect summary(math, "matches", "status") == ["M1 CALC appealed"]
    expect ann.history_pages(college.math) == ["M1 CALC refuse", "M1 CALC appeal"]
    expect ann.history_pages(college.art) == ["A1 DRAW approve"]

    for reader in [ann.client, college.registrar, college.dean] {
      whole = reader.get(ann.path)
      expect course_codes(whole) == ["M1", "A1", "H1"] and whole.int_at("matches.size") == 2
      expect whole.json_at("credit.awarded") == "3.00" and ann.history_pages(reader).size == 3
    }
  })
}

test "a department's courses keep the transcript's order, and a namesake from elsewhere is hidden" {
  with_college(college => {
    ann = college.admit_with_one_question()
    namesake = SentCourse { ..old_course("A1"), institution: "CITY" }
    college.correct(ann, [old_course("Z1"), namesake, old_course("M1"), old_course("A1")])
    for referred in ["A1", "A1 Z1"] {
      expect ann.act(ann.client, "refer", referred, "DRAW").status() == 200
    }

    art = college.art.get(ann.path)
    expect course_codes(art) == ["Z1", "A1"] and not art.contains("CITY")
  })
}

test "a department isn't shown a note to another about a course that they both have" {
  with_college(college => {
    ann = college.admit_with_one_question()
    expect ann.act(ann.client, "refer", "M1", "DRAW").status() == 200
    expect ann.act(college.math, "refuse").status() == 200
    expect ann.history_pages(college.art) == ["M1 DRAW refer"]
      and ann.history_pages(college.math) == ["M1 CALC refuse"]
  })
}

test "the history of a match that's gone is shown only to those who see everything" {
  with_college(college => {
    ann = college.admit_with_one_question()
    expect ann.act(ann.client, "refer", "A1").status() == 200
    college.correct(ann, [old_course("M1", "limits")])
    expect ann.history_pages(college.math) == [""]
    expect ann.history_pages(college.dean) == ["A1 CALC refer", "A1 CALC set_aside"]
  })
}

test "faculty aren't shown a statement, or any more of a case once it's posted" {
  with_college(college => {
    ann = college.admit_with_one_question()
    statement = "{ann.path}/statement"
    expect college.math.get(statement).status() == 403
    expect ann.act(college.math, "approve").status() == 200
    expect ann.post(college.registrar).status() == 201

    math = college.math.get(ann.path)
    expect math.text_at("stage") == "posted" and course_codes(math) == ["M1"]
    expect not has_credit(math) and college.math.get(statement).status() == 403
    for part in ["", "/history", "/statement"] {
      expect college.art.get("{ann.path}{part}").status() == 404
    }

    expect ann.client.get(statement).json_at("credit.awarded") == "3.00"
  })
}

test "a professor sees all of their own case" {
  with_college(college => {
    ann = college.admit_with_one_question()
    expect appoint(college.registrar, ann.client, "faculty", "ART").status() == 200
    expect ann.act(college.math, "approve").status() == 200
    expect ann.case().body == college.registrar.get(ann.path).body and ann.awarded() == "3.00"
    expect ann.history_pages(ann.client) == ["M1 CALC approve"]
    expect ann.post(college.registrar).body == ann.client.get("{ann.path}/statement").body
  })
}

test "a department's action doesn't tell it whether a course was passed, failed or never taken" {
  with_college(college => {
    ann = college.admit_with_one_question()
    for action in ["request_syllabus", "approve", "refuse", "reconsider", "revoke"] {
      replies = ["H1", "A1", "NONE", "H1 M1"].map(courses => ann.act(college.math, action, courses))
      expect replies.all(reply => outcome(reply) == "409 wrong_status")
      expect replies.all(reply => reply.body == replies[0].body)
    }

    expect outcome(ann.act(ann.client, "refer", "H1")) == "400 not_passed"
    expect outcome(ann.act(college.dean, "grant", "H1")) == "400 not_passed"
  })
}
