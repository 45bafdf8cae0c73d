// These tests run the real server on a simulated network, disk and clock.
import json { Json }
import tasks
import server/access_test { Customer }
import server/request_search
import server/scenarios { Reply, TestClient, anonymous, as_user, becomes_true, kill, start }
import server/two_worlds
import ./terms { Code, Credits }

with scenarios

const first_registrar: List<Text> = ["REGISTRAR_NAME=rita", "REGISTRAR_PASSWORD=rita password"]

fn with_server(scene: fn()) { scenarios.run(main, settings: first_registrar, scene) }

fn enter(path: Str, name: Str) -> TestClient {
  as_user(name).with_login(anonymous().post(path, "name={name}&password={name}+password", :form))
}

fn sign_up(name: Str) -> TestClient { enter("/join", name) }
fn log_in(name: Str) -> TestClient { enter("/login", name) }

fn id_of(member: TestClient) -> Text { member.get("/me").text_at("id") }

fn appoint(registrar: TestClient, member: TestClient, post: Str) -> Int {
  registrar.put("/members/{id_of(member)}/post", post).status()
}

// A small college, with a member in each post.
data College { registrar: TestClient, dean: TestClient, math: TestClient, english: TestClient }

fn hire(registrar: TestClient, name: Str, post: Str) -> TestClient {
  member = sign_up(name)
  expect appoint(registrar, member, post) == 200
  member
}

const calculus = `{"title":"Calculus","department":"MATH","credits":5,"topics":["limits","derivatives","integrals","series"]}`

const statistics =
  `{"title":"Statistics","department":"MATH","credits":3,"topics":["sampling","regression"]}`

const writing = `{"title":"Writing","department":"ENGL","credits":3,"topics":["essays","citation"]}`

const science_degree = `{"title":"Science","requirements":[`
  + `{"name":"Calculus","credits":5,"courses":["MATH-110"]},`
  + `{"name":"Writing","credits":3,"courses":["ENGL-100"]}]}`

fn open_college() -> College {
  registrar = log_in("rita")
  for (code, course) in [("MATH-110", calculus), ("MATH-150", statistics), ("ENGL-100", writing)] {
    expect registrar.put("/courses/{code}", course).status() == 200
  }

  expect registrar.put("/programs/BSC", science_degree).status() == 200
  College {
    registrar,
    dean: hire(registrar, "dora", `{"role":"dean"}`),
    math: hire(registrar, "max", `{"role":"faculty","department":"MATH"}`),
    english: hire(registrar, "eve", `{"role":"faculty","department":"ENGL"}`),
  }
}

// A course from STATE.
fn old_course(
  code: Str,
  topics: Str = "",
  year: Int = 2024,
  grade: Str = "B",
  credits: Credits = 3,
) -> Text {
  json.object()
    .put("institution", "STATE")
    .put("code", code)
    .put("title", "About {code}")
    .put("credits", credits)
    .put("year", year)
    .put("grade", grade)
    .put("topics", topics.words().map(topic => Text(topic)))
    .finish()
}

fn application(courses: [Text]) -> Text {
  `{"program":"BSC","transcript":[` + courses.join(",") + "]}"
}

data Student { client: TestClient, path: Text }

fn Student.case(self) -> Reply { @client.get(@path) }

fn College.admit(self, name: Str, courses: [Text]) -> Student {
  client = sign_up(name)
  path = "/cases/{id_of(client)}"
  expect @registrar.put(path, application(courses)).status() == 201
  Student { client, path }
}

// `courses` has spaces between its codes.
fn about(courses: Str, target: Str) -> json.Writer {
  codes = courses.words().map(code => Text(code))
  json
    .object()
    .object(
      "combination",
      json.object().put("institution", "STATE").put("courses", codes).put("target", target),
    )
}

// It covers a C or better, from 2020 to 2024.
fn ruling(courses: Str, target: Str, verdict: Str = "equivalent") -> Text {
  about(courses, target)
    .put("verdict", verdict)
    .put("first_year", 2020)
    .put("last_year", 2024)
    .put("minimum_grade", "C")
    .finish()
}

// Each item of the list at `list`, as its courses, its target and then its `field`.
fn summary(reply: Reply, list: Str, field: Str) -> List<Text> {
  List.filled_by(reply.int_at("{list}.size"), at => {
    courses = json.decode<List<Text>>(reply.json_at("{list}.{at}.combination.courses"))
    target = reply.text_at("{list}.{at}.combination.target")
    "{courses.join("+")} {target} {reply.text_at("{list}.{at}.{field}")}"
  })
}

fn Student.matches(self) -> List<Text> { summary(@case(), "matches", "status") }

const first_half = "limits derivatives"
const second_half = "integrals series"

// Has `member` act on this student's case, and returns the HTTP status.
fn Student.act(
  self,
  member: TestClient,
  action: Str,
  courses: Str = "M1",
  target: Str = "MATH-110",
  note: Str = "Because.",
) -> Int {
  body = about(courses, target).put("action", action).put("note", note).finish()
  member.post("{@path}/actions", body).status()
}

const without_waiting = `{"drop_open_questions":true}`

fn Student.post(self, member: TestClient, body: Str = `{}`) -> Reply {
  member.post("{@path}/statement", body)
}

fn brief(credits: Credits) -> Text { credits.text().without_trailing_zeros() }

// Ann's only match is M1 for CALC, which is a question for Max in MATH. Ada teaches in ART.
data Campus { college: College, max: TestClient, ada: TestClient, ann: Student }

fn three_courses(m1_grade: Str = "B") -> Text {
  application([
    old_course("M1", "limits", grade: m1_grade),
    old_course("A1"),
    old_course("H1", grade: "F"),
  ])
}

fn open_campus() -> Campus {
  college = open_college()
  (rita, client) = (college.registrar, sign_up("ann"))
  ann = Student { client, path: "/cases/{id_of(client)}" }
  calc = `{"title":"Calculus","department":"MATH","credits":3,"topics":["limits"]}`
  draw = `{"title":"Drawing","department":"ART","credits":3,"topics":["line"]}`
  degree = `{"title":"Science","requirements":[{"name":"Math","credits":3,"courses":["CALC"]}]}`
  expect rita.put("/courses/CALC", calc).status() == 200
  expect rita.put("/courses/DRAW", draw).status() == 200
  expect rita.put("/programs/BSC", degree).status() == 200
  expect rita.put(ann.path, three_courses()).status() == 201
  expect ann.matches() == ["M1 CALC asked"]

  ada = hire(rita, "ada", `{"role":"faculty","department":"ART"}`)
  Campus { college, max: college.math, ada, ann }
}

// Has `member` act on M1 for CALC.
fn Student.act_on_m1(self, member: TestClient, action: Str) -> Int {
  @act(member, action, "M1", "CALC")
}

// Returns the new precedent's id.
fn make_precedent(author: TestClient, body: Str) -> Text {
  made = author.post("/precedents", body)
  expect made.status() == 201
  made.text_at("id")
}

// A reply's status, and its error's code if it has one.
fn outcome(reply: Reply) -> Text {
  if reply.status() < 400 {
    "{reply.status()}"
  } else {
    "{reply.status()} {reply.text_at("error")}"
  }
}

// Has `member` take an action for CALC that names a version, and returns its outcome.
fn Student.act_at(
  self,
  version: Text?,
  member: TestClient,
  action: Str,
  courses: Str = "M1",
) -> Text {
  var body = about(courses, "CALC").put("action", action).put("note", "Because.")
  if version is some(named) { body = body.put("version", named) }
  outcome(member.post("{@path}/actions", body.finish()))
}

fn about_course(code: Str, action: Str, note: Str = "Because.") -> json.Writer {
  json.object()
    .put("institution", "STATE")
    .put("code", code)
    .put("action", action)
    .put("note", note)
}

fn Student.send(self, member: TestClient, take body: json.Writer) -> Reply {
  member.post("{@path}/electives", body.finish())
}

// Has `member` act on an old course, and returns the outcome.
fn Student.act_on(self, code: Str, member: TestClient, action: Str) -> Text {
  outcome(@send(member, about_course(code, action)))
}

const the_scope = `{"first_year":2022,"last_year":2025,"minimum_grade":"C"}`

fn with_college(scene: fn()) {
  with_server(() => {
    expect open_college().english.post("/precedents", ruling("W1", "ENGL-100")).status() == 201
    scene()
  })
}

// It covers nobody, so each student is asked the same question.
const long_ago = `{"first_year":2000,"last_year":2001,"minimum_grade":"C"}`

// A student whose case has been through each kind of step, and is still open. The next tests find
// every route by themselves. If one can't make a request work, send that route one here.
fn set_up_student(name: Str) -> Customer {
  college = College {
    registrar: log_in("rita"),
    dean: log_in("dora"),
    math: log_in("max"),
    english: log_in("eve"),
  }

  own_course = old_course("S1", "sampling").replace("About", name)
  student = college.admit(name, [old_course("M1", first_half), old_course("W1"), own_course])
  expect student.act(college.math, "request_syllabus") == 200
  expect student.act(student.client, "send_syllabus", note: "{name}'s syllabus") == 200
  refusal = about("M1", "MATH-110").put("action", "refuse").put("note", "Because.")
  for_all = refusal.raw("precedent", long_ago).finish()
  expect college.math.post("{student.path}/actions", for_all).status() == 200
  expect student.act(student.client, "appeal") == 200
  expect student.act(college.dean, "grant") == 200
  for action in ["withhold", "restore", "withhold"] {
    expect student.act_on("W1", college.registrar, action) == "200"
  }

  expect student.act_on("W1", student.client, "appeal") == "200"
  expect student.act_on("W1", college.dean, "deny") == "200"
  expect student.act_on("S1", college.registrar, "withhold") == "200"

  expect college.math.post("/precedents", ruling("OTHER", "MATH-150")).status() == 201

  _ = hire(college.registrar, "{name}3", `{"role":"faculty","department":"ART"}`)

  change = "\{\"old_password\":\"{name} password\",\"new_password\":\"{name} password\"}"
  expect student.client.put("/me/password", change).status() == 200
  spare = log_in(name)
  Customer {
    people: [log_in(name)],
    staff: [college.registrar, college.dean, college.math, college.english],
    staff_only: [
      "GET /staff",
      "/members/*",
      "PUT /courses/*",
      "PUT /programs/*",
      "POST /precedents/*",
      "GET /cases",
      "PUT /cases/:student",
      "POST /cases/:student/statement",
      "/departments/*",
      "/appeals",
    ],
    leavers: [(spare, spare.new_request("POST", "/logout", ""))],
  }
}

test "each route keeps students apart" {
  set_time_limit(5m)
  access_test.run(with_college, set_up_student, [
    :shared("GET /courses/*"),
    :shared("GET /programs/*"),
    :shared("GET /precedents/*"),
    :untested("GET /cases/:student/statement"),  // The next test has it.
  ])
}

fn set_up_posted_student(name: Str) -> Customer {
  customer = set_up_student(name)
  path = "/cases/{id_of(customer.people[0])}"
  refusal = about("S1", "MATH-150").put("action", "refuse").finish()
  expect log_in("max").post("{path}/actions", refusal).status() == 200
  expect log_in("rita").post("{path}/statement", `{"drop_open_questions":false}`).status() == 201
  customer
}

test "each route keeps students apart once their statements are posted" {
  set_time_limit(5m)
  access_test.run(with_college, set_up_posted_student, [
    :shared("GET /courses/*"),
    :shared("GET /programs/*"),
    :shared("GET /precedents/*"),
  ])
}

// Ann has a case with MATH in one world, and none in the other. Nothing that the outsiders are sent
// may differ, not even a refusal, a count or an id.
fn College.admit_secretly(
  self,
  edit worlds: two_worlds.Worlds,
  outsiders: [TestClient],
  is_posted: Bool,
) -> Student {
  client = sign_up("ann")
  ann = Student { client, path: "/cases/{id_of(client)}" }
  _ = worlds.secretly(client, outsiders, () => {
    courses = [old_course("M1", first_half), old_course("S1", "sampling")]
    expect @registrar.put(ann.path, application(courses)).status() == 201
    expect ann.act(@math, "refuse") == 200 and ann.act(client, "appeal") == 200
    if is_posted {
      expect ann.act(@dean, "grant") == 200
      expect ann.post(@registrar, without_waiting).status() == 201
    }

    ann.case()
  })

  worlds.also_get(["", "/history", "/statement"].map(part => "{ann.path}{part}"))
  worlds.also_get(["/departments/MATH/questions", "/departments/ENGL/questions?limit=1"])
  ann
}

test "another student can't tell that I have a case" {
  set_time_limit(5m)
  is_posted = each(false, true)
  two_worlds.run(with_server, worlds => {
    college = open_college()
    bo = college.admit("bo", [old_course("M1", first_half)])
    ann = college.admit_secretly(edit worlds, [bo.client, anonymous()], is_posted)
    expect ann.act(bo.client, "refer", "M1", "ENGL-100") == 404
    expect ann.act_on("S1", bo.client, "restore") == "404 not_found"
    expect bo.act(bo.client, "refer", "M1", "ENGL-100") == 200
    expect college.english.post("/precedents", ruling("W2", "ENGL-100")).status() == 201
  })
}

// A precedent about one of my courses would give the department a match, and so that course.
test "a department with no match in my case can't tell that I have one" {
  set_time_limit(5m)
  is_posted = each(false, true)
  two_worlds.run(
    with_server,
    worlds => {
      college = open_college()
      _ = college.admit("bo", [old_course("W1", "essays"), old_course("W2", "citation")])
      ann = college.admit_secretly(edit worlds, [college.english], is_posted)
      expect ann.act(college.english, "approve", "M1", "ENGL-100") == 404
      expect ann.act_on("S1", college.english, "restore") == "404 not_found"
      expect college.english.post("/precedents", ruling("W3", "ENGL-100")).status() == 201
    },
    except: ["POST /precedents"],
  )
}

// Ann has the same question for ART in both worlds, and the rest of her case differs, down to which
// courses she passed.
test "a department with a match in my case can't tell what else is in it" {
  set_time_limit(5m)
  two_worlds.run(
    with_server,
    worlds => {
      Campus { college, max, ada, ann } = open_campus()
      _ = worlds.secretly_either(
        ann.client,
        [ada],
        () => {
          expect ann.act_on_m1(max, "refuse") == 200 and ann.act_on_m1(ann.client, "appeal") == 200
          ann.case()
        },
        () => {
          corrected = three_courses(m1_grade: "D").replace("H1", "H2").replace(`"F"`, `"A"`)
          expect college.registrar.put(ann.path, corrected).status() == 200
          expect ann.act_on_m1(max, "approve") == 200
          expect ann.act_on("A1", college.registrar, "withhold") == "200"
          expect ann.act_on("A1", ann.client, "appeal") == "200"
          ann.case()
        },
      )

      expect ann.act(ann.client, "refer", "A1", "DRAW") == 200
      expect ann.act(ada, "request_syllabus", "A1", "DRAW") == 200
      expect ann.act(ada, "approve", "H2", "DRAW") == 409
      for (courses, status) in [("M1", 409), ("H2", 409), ("A1", 200)] {
        approval = about(courses, "DRAW").put("action", "approve").raw("precedent", the_scope)
        expect ada.post("{ann.path}/actions", approval.finish()).status() == status
      }

      expect ann.act_on("A1", ada, "restore") == "403 forbidden"
      worlds.also_get(["", "/history?limit=1", "/statement"].map(part => "{ann.path}{part}"))
      worlds.also_get(["/departments/ART/questions"])
    },
    except: ["POST /precedents"],
  )
}

// This fails if a generated request breaks a rule in state.stet, causes a panic or gets a 500.
test "no sequence of requests breaks a rule" (seed: request_search.Seed) {
  set_time_limit(5m)
  request_search.run(with_college, seed, set_up_student)
}
