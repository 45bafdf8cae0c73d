// Checks that find every route by themselves, and run it on the real server. The tests of each
// subject are in scenes/.
import server/access_test { Customer }
import server/request_search
import server/scenarios { TestClient, anonymous }
import server/two_worlds
import ./scenes/helpers {
  College, SentCourse, Student, changed, first_half, log_in, make_precedent, old_course,
  open_college, outcome, ruling, scope, sign_up, student, three_courses, with_college, with_server,
}

with scenarios

fn with_precedent(scene: fn()) {
  with_college(college => {
    _ = make_precedent(college.english, ruling("W1", "WRIT"))
    scene()
  })
}

// A student whose case has been through each kind of step, and is still open. The next tests find
// every route by themselves. If one can't make a request work, send that route one here.
fn set_up_student(name: Str) -> Customer {
  college = College {
    registrar: log_in("rita"),
    dean: log_in("dora"),
    math: log_in("max"),
    english: log_in("eve"),
  }

  own_course = SentCourse { ..old_course("S1", "sampling"), title: "{name} S1" }
  admitted = college.admit(name, [old_course("M1", first_half), old_course("W1"), own_course])
  expect admitted.act(college.math, "request_syllabus").status() == 200
  expect admitted.act(admitted.client, "send_syllabus", note: "{name}'s syllabus").status() == 200

  // The precedent covers nobody, so each student is asked the same question.
  long_ago = scope(first_year: 2000, last_year: 2001)
  expect admitted.act(college.math, "refuse", precedent: long_ago).status() == 200
  expect admitted.act(admitted.client, "appeal").status() == 200
  expect admitted.act(college.dean, "grant").status() == 200
  for action in ["withhold", "restore", "withhold"] {
    expect admitted.act_on_course(college.registrar, action, "W1").status() == 200
  }

  expect admitted.act_on_course(admitted.client, "appeal", "W1").status() == 200
  expect admitted.act_on_course(college.dean, "deny", "W1").status() == 200
  expect admitted.act_on_course(college.registrar, "withhold", "S1").status() == 200

  _ = make_precedent(college.math, ruling("OTHER", "STAT"))

  _ = college.hire("{name}3", "faculty", "ART")

  change = "\{\"old_password\":\"{name} password\",\"new_password\":\"{name} password\"}"
  expect admitted.client.put("/me/password", change).status() == 200
  spare = log_in(name)
  Customer {
    people: [log_in(name)],
    staff: [college.registrar, college.dean, college.math, college.english],
    staff_only: [
      "GET /staff",
      "/members/*",
      "PUT /courses/*",
      "PUT /programs/*",
      "POST /precedents/*",
      "GET /cases",
      "PUT /cases/:student",
      "POST /cases/:student/statement",
      "/departments/*",
      "/appeals",
    ],
    leavers: [(spare, spare.new_request("POST", "/logout", ""))],
  }
}

test "each route keeps students apart" {
  set_time_limit(5m)
  access_test.run(with_precedent, set_up_student, [
    :shared("GET /courses/*"),
    :shared("GET /programs/*"),
    :shared("GET /precedents/*"),
    :untested("GET /cases/:student/statement"),  // The next test has it.
  ])
}

fn set_up_posted_student(name: Str) -> Customer {
  customer = set_up_student(name)
  admitted = student(customer.people[0])
  expect admitted.act(log_in("max"), "refuse", "S1", "STAT", note: none).status() == 200
  expect admitted.post(log_in("rita"), drops_questions: false).status() == 201
  customer
}

test "each route keeps students apart once their statements are posted" {
  set_time_limit(5m)
  access_test.run(with_precedent, set_up_posted_student, [
    :shared("GET /courses/*"),
    :shared("GET /programs/*"),
    :shared("GET /precedents/*"),
  ])
}

// Ann has a case with MATH in one world, and none in the other. Nothing that the outsiders are sent
// may differ, not even a refusal, a count or an id.
fn College.admit_secretly(
  self,
  edit worlds: two_worlds.Worlds,
  outsiders: [TestClient],
  is_posted: Bool,
) -> Student {
  ann = student(sign_up("ann"))
  _ = worlds.secretly(ann.client, outsiders, () => {
    courses = [old_course("M1", first_half), old_course("S1", "sampling")]
    expect ann.send_transcript(@registrar, courses).status() == 201
    expect ann.act(@math, "refuse").status() == 200
    expect ann.act(ann.client, "appeal").status() == 200
    if is_posted {
      expect ann.act(@dean, "grant").status() == 200
      expect ann.post(@registrar, drops_questions: true).status() == 201
    }

    ann.case()
  })

  worlds.also_get(["", "/history", "/statement"].map(part => "{ann.path}{part}"))
  worlds.also_get(["/departments/MATH/questions", "/departments/ENGL/questions?limit=1"])
  ann
}

test "another student can't tell that I have a case" {
  set_time_limit(5m)
  is_posted = each(false, true)
  two_worlds.run(with_server, worlds => {
    college = open_college()
    bo = college.admit("bo", [old_course("M1", first_half)])
    ann = college.admit_secretly(edit worlds, [bo.client, anonymous()], is_posted)
    expect ann.act(bo.client, "refer", "M1", "WRIT").status() == 404
    expect outcome(ann.act_on_course(bo.client, "restore", "S1")) == "404 not_found"
    expect bo.act(bo.client, "refer", "M1", "WRIT").status() == 200
    _ = make_precedent(college.english, ruling("W2", "WRIT"))
  })
}

// A precedent about one of my courses would give the department a match, and so that course.
test "a department with no match in my case can't tell that I have one" {
  set_time_limit(5m)
  is_posted = each(false, true)
  two_worlds.run(
    with_server,
    worlds => {
      college = open_college()
      _ = college.admit("bo", [old_course("W1", "essays"), old_course("W2", "citation")])
      ann = college.admit_secretly(edit worlds, [college.english], is_posted)
      expect ann.act(college.english, "approve", "M1", "WRIT").status() == 404
      expect outcome(ann.act_on_course(college.english, "restore", "S1")) == "404 not_found"
      _ = make_precedent(college.english, ruling("W3", "WRIT"))
    },
    except: ["POST /precedents"],
  )
}

// Ann has the same question for ART in both worlds, and the rest of her case differs, down to which
// courses she passed.
test "a department with a match in my case can't tell what else is in it" {
  set_time_limit(5m)
  two_worlds.run(
    with_server,
    worlds => {
      college = open_college()
      ann = college.admit_with_one_question()
      _ = worlds.secretly_either(
        ann.client,
        [college.art],
        () => {
          expect ann.act(college.math, "refuse").status() == 200
          expect ann.act(ann.client, "appeal").status() == 200
          ann.case()
        },
        () => {
          regraded = changed(three_courses(), "M1", m1 => m1.grade = "D")
          corrected = changed(regraded, "H1", h1 => h1 = old_course("H2", grade: "A"))
          college.correct(ann, corrected)
          expect ann.act(college.math, "approve").status() == 200
          college.withhold_and_appeal(ann, "A1")
          ann.case()
        },
      )

      expect ann.act(ann.client, "refer", "A1", "DRAW").status() == 200
      expect ann.act(college.art, "request_syllabus", "A1", "DRAW").status() == 200
      expect ann.act(college.art, "approve", "H2", "DRAW").status() == 409
      for (courses, status) in [("M1", 409), ("H2", 409), ("A1", 200)] {
        approval = ann.act(college.art, "approve", courses, "DRAW", note: none, precedent: scope())
        expect approval.status() == status
      }

      expect outcome(ann.act_on_course(college.art, "restore", "A1")) == "403 forbidden"
      worlds.also_get(["", "/history?limit=1", "/statement"].map(part => "{ann.path}{part}"))
      worlds.also_get(["/departments/ART/questions"])
    },
    except: ["POST /precedents"],
  )
}

// This fails if a generated request breaks a rule in state_rules.stet, causes a panic or gets
// a 500.
test "no sequence of requests breaks a rule" (seed: request_search.Seed) {
  set_time_limit(5m)
  request_search.run(with_precedent, seed, set_up_student)
}
