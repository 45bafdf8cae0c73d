// What the scenes in this folder share. A scene runs the real server on a simulated network, disk
// and clock.
//
// A helper that takes the `member` who sends a request returns the reply, for the scene to judge.
// College's methods set a scene up, and expect their own requests to succeed. The bodies are
// written here, and not from the server's types, so that a scene can send a bad one and notices a
// change to the API.
import json { Json }
import server/scenarios { Reply, TestClient, anonymous, as_user, kill, start }
import ../credit { Award }
import ../elective_credit { CourseLine }
import ../main
import ../terms { Credits }

// Rita is the first registrar.
pub fn with_server(scene: fn()) {
  scenarios.run(
    main.main,
    settings: ["REGISTRAR_NAME=rita", "REGISTRAR_PASSWORD=rita password"],
    scene,
  )
}

pub fn restart() {
  kill()
  start([])
}

fn words(text: Str) -> List<Text> { text.words().map(word => Text(word)) }

// Members

fn enter(path: Str, name: Str) -> TestClient {
  as_user(name).with_login(anonymous().post(path, "name={name}&password={name}+password", :form))
}

pub fn sign_up(name: Str) -> TestClient { enter("/join", name) }
pub fn log_in(name: Str) -> TestClient { enter("/login", name) }
pub fn id_of(member: TestClient) -> Text { member.get("/me").text_at("id") }

data SentPost is Json { role: Text, department: Text? }

pub fn appoint(
  member: TestClient,
  appointee: TestClient,
  role: Str,
  department: Text? = none,
) -> Reply {
  member.put("/members/{id_of(appointee)}/post", json.encode(SentPost { role, department }))
}

// The college

// Its staff are Rita, Dora, Max, Eve and Ada, in this order. A post is a stranger's until it's
// filled.
pub data College {
  registrar: TestClient,
  dean: TestClient = TestClient {},
  math: TestClient = TestClient {},
  english: TestClient = TestClient {},
  art: TestClient = TestClient {},
}

// Each half of CALC's topics.
pub const first_half = "limits derivatives"
pub const second_half = "integrals series"

// Keep the catalog ahead of the staff. In the other order, main.tests's search of requests took
// four times as long.
pub fn open_college() -> College {
  var college = College { registrar: log_in("rita") }
  college.offer("CALC", 5, "{first_half} {second_half}")
  college.offer("STAT", 3, "sampling regression")
  college.offer("WRIT", 3, "essays citation", department: "ENGL")
  college.offer("DRAW", 3, "line", department: "ART")
  college.set_degree([(5, "CALC"), (3, "WRIT")])

  college.dean = college.hire("dora", "dean")
  college.math = college.hire("max", "faculty", "MATH")
  college.english = college.hire("eve", "faculty", "ENGL")
  college.art = college.hire("ada", "faculty", "ART")
  college
}

pub fn with_college(scene: fn(College)) { with_server(() => scene(open_college())) }

pub fn College.hire(self, name: Str, role: Str, department: Text? = none) -> TestClient {
  member = sign_up(name)
  expect appoint(@registrar, member, role, department).status() == 200
  member
}

// Adds or replaces a new course. `topics` has spaces between them.
pub fn College.offer(self, code: Str, credits: Int, topics: Str = "", department: Str = "MATH") {
  course = json.object()
    .put("title", "About {code}")
    .put("department", department)
    .put("credits", credits)
    .put("topics", words(topics))
  expect @registrar.put("/courses/{code}", course.finish()).status() == 200
}

data SentRequirement is Json { name: Text, credits: Credits, courses: List<Text> }
data SentElectives is Json { minimum_grade: Text, up_to: Credits }

data SentProgram is Json {
  title: Text,
  requirements: List<SentRequirement>,
  electives: SentElectives?,
}

// Each requirement is its credits and its courses, and they're named "Part 1" and so on. With
// `up_to`, the degree has electives, which need a C.
pub fn College.set_degree(
  self,
  wanted: [(Credits, Text)],
  up_to: Credits? = none,
  code: Str = "BSC",
) {
  requirements = List.filled_by(wanted.size, at => {
    (credits, courses) = wanted[at]
    SentRequirement { name: "Part {at + 1}", credits, courses: words(courses) }
  })

  electives = up_to.map(limit => SentElectives { minimum_grade: "C", up_to: limit })
  degree = SentProgram { title: "Science", requirements, electives }
  expect @registrar.put("/programs/{code}", json.encode(degree)).status() == 200
}

// Offers a course in MATH, and makes it the degree's only requirement.
pub fn College.require_only(
  self,
  code: Str,
  credits: Int,
  topics: Str = "",
  up_to: Credits? = none,
) {
  @offer(code, credits, topics)
  @set_degree([(Credits(credits), Text(code))], up_to)
}

// Transcripts

pub data SentCourse is Json {
  institution: Text = "CC",
  code: Text,
  title: Text,
  credits: Credits,
  year: Int,
  grade: Text,
  topics: List<Text>,
}

// `topics` has spaces between them.
pub fn old_course(
  code: Str,
  topics: Str = "",
  year: Int = 2024,
  grade: Str = "B",
  credits: Credits = 3,
) -> SentCourse {
  SentCourse { code, title: "About {code}", credits, year, grade, topics: words(topics) }
}

// The same transcript, with a change to one of its courses.
pub fn changed(
  take courses: List<SentCourse>,
  code: Str,
  change: fn(edit SentCourse),
) -> List<SentCourse> {
  change(edit courses[courses.find_where(course => course.code == code) else panic("no {code}")])
  courses
}

// `path` is that of their case.
pub data Student { client: TestClient, path: Text }

// They have no case until a registrar sends a transcript.
pub fn student(client: TestClient) -> Student { Student { client, path: "/cases/{id_of(client)}" } }

pub fn Student.send_transcript(
  self,
  member: TestClient,
  courses: [SentCourse],
  program: Str = "BSC",
) -> Reply {
  body = json.object()
    .put("program", program)
    .raw_list("transcript", courses.map(course => json.encode(course)))
  member.put(@path, body.finish())
}

pub fn College.admit(self, name: Str, courses: [SentCourse]) -> Student {
  admitted = student(sign_up(name))
  expect admitted.send_transcript(@registrar, courses).status() == 201
  admitted
}

pub fn College.correct(self, admitted: Student, courses: [SentCourse]) {
  expect admitted.send_transcript(@registrar, courses).status() == 200
}

pub fn only_m1() -> List<SentCourse> { [old_course("M1", "limits", credits: 4)] }

// Ann took only M1, which is a question about CALC. Both are worth the 4 credits that she needs.
pub fn College.admit_with_only_m1(self) -> Student {
  @require_only("CALC", 4, "limits")
  ann = @admit("ann", only_m1())
  expect ann.matches() == ["M1 CALC asked"]
  ann
}

pub fn three_courses() -> List<SentCourse> {
  [old_course("M1", "limits"), old_course("A1"), old_course("H1", grade: "F")]
}

// Ann's only match is M1 for CALC, which is all that her degree needs.
pub fn College.admit_with_one_question(self) -> Student {
  @require_only("CALC", 3, "limits")
  ann = @admit("ann", three_courses())
  expect ann.matches() == ["M1 CALC asked"]
  ann
}

pub fn five_courses() -> List<SentCourse> {
  [
    old_course("M1", "limits", credits: 5),
    old_course("ASL", grade: "A", credits: 4),
    old_course("REM", grade: "C"),
    old_course("FILM", grade: "C-"),
    old_course("H1", grade: "F"),
  ]
}

// Ann earned 15 credits, and her only match is M1 for CALC. Her degree needs that course's 4
// credits, and has electives up to 12.
pub fn College.admit_with_electives(self) -> Student {
  @require_only("CALC", 4, "limits", up_to: 12)
  @admit("ann", five_courses())
}

// Precedents

// `courses` has spaces between its codes.
fn about(courses: Str, target: Str) -> json.Writer {
  combination = json.object().put("institution", "CC").put("courses", words(courses))
  json.object().object("combination", combination.put("target", target))
}

// The body of a new precedent.
pub fn ruling(
  courses: Str,
  target: Str,
  verdict: Str = "equivalent",
  first_year: Int = 2020,
  last_year: Int = 2024,
  minimum_grade: Str = "C",
) -> Text {
  about(courses, target)
    .put("verdict", verdict)
    .put("first_year", first_year)
    .put("last_year", last_year)
    .put("minimum_grade", minimum_grade)
    .finish()
}

// The `precedent` of an action.
pub fn scope(first_year: Int = 2022, last_year: Int = 2025, minimum_grade: Str = "C") -> Text {
  json.object()
    .put("first_year", first_year)
    .put("last_year", last_year)
    .put("minimum_grade", minimum_grade)
    .finish()
}

// Returns the new precedent's id.
pub fn make_precedent(author: TestClient, body: Str) -> Text {
  made = author.post("/precedents", body)
  expect made.status() == 201
  made.text_at("id")
}

pub fn retire(member: TestClient, id: Str) -> Reply { member.post("/precedents/{id}/retire", "") }

pub fn College.precedents(self) -> Int { @dean.get("/precedents").int_at("items.size") }

// Decisions

// `precedent` is JSON. Whatever is none is left out.
pub fn Student.act(
  self,
  member: TestClient,
  action: Str,
  courses: Str = "M1",
  target: Str = "CALC",
  note: Str? = "Because.",
  version: Text? = none,
  precedent: Str? = none,
) -> Reply {
  var body = about(courses, target).put("action", action)
  if note is some(text) { body = body.put("note", text) }
  if version is some(named) { body = body.put("version", named) }
  if precedent is some(wanted) { body = body.raw("precedent", wanted) }
  member.post("{@path}/actions", body.finish())
}

data SentCourseAction is Json {
  institution: Text,
  code: Text,
  action: Text,
  note: Text,
  version: Text?,
}

pub fn Student.act_on_course(
  self,
  member: TestClient,
  action: Str,
  code: Str,
  institution: Str = "CC",
  note: Str = "Because.",
  version: Text? = none,
) -> Reply {
  member.post("{@path}/electives", json.encode(SentCourseAction {
    institution,
    code,
    action,
    note,
    version,
  }))
}

// The registrar withholds a course, and the student appeals.
pub fn College.withhold_and_appeal(self, admitted: Student, code: Str) {
  expect admitted.act_on_course(@registrar, "withhold", code).status() == 200
  expect admitted.act_on_course(admitted.client, "appeal", code).status() == 200
}

data SentPosting is Json { drop_open_questions: Bool?, version: Text? }

// Posts their statement.
pub fn Student.post(
  self,
  member: TestClient,
  drops_questions: Bool? = none,
  version: Text? = none,
) -> Reply {
  member.post("{@path}/statement", json.encode(SentPosting {
    drop_open_questions: drops_questions,
    version,
  }))
}

// Reading replies

// A reply's status, and its error's code if it has one.
pub fn outcome(reply: Reply) -> Text {
  if reply.status() < 400 {
    "{reply.status()}"
  } else {
    "{reply.status()} {reply.text_at("error")}"
  }
}

// Each item of the list at `list`, as its courses, its target and then its `field`.
pub fn summary(reply: Reply, list: Str, field: Str) -> List<Text> {
  List.filled_by(reply.int_at("{list}.size"), at => {
    courses = json.decode<List<Text>>(reply.json_at("{list}.{at}.combination.courses"))
    target = reply.text_at("{list}.{at}.combination.target")
    "{courses.join("+")} {target} {reply.text_at("{list}.{at}.{field}")}"
  })
}

// The `field` of each item of the list at `list`.
pub fn fields(reply: Reply, list: Str, field: Str) -> List<Text> {
  List.filled_by(reply.int_at("{list}.size"), at => reply.text_at("{list}.{at}.{field}"))
}

// Follows `next` from a list's first page to its last.
pub fn pages(reader: TestClient, path: Str, limit: Int = 1) -> List<Reply> {
  var replies = List<Reply>(), from = ""
  loop {
    page = reader.get("{path}?limit={limit}&from={from}")
    replies.push(page)
    if not page.body.contains(`"next":`) { return replies }
    from = page.text_at("next")
  }
}

pub fn Student.case(self) -> Reply { @client.get(@path) }
pub fn Student.matches(self) -> List<Text> { summary(@case(), "matches", "status") }
pub fn Student.awarded(self) -> Text { @case().json_at("credit.awarded") }
pub fn Student.version(self, reader: TestClient) -> Text { reader.get(@path).text_at("version") }

// Each award, as its courses and its target.
pub fn Student.awards(self) -> List<Text> {
  json.decode<List<Award>>(@case().json_at("credit.awards")).map(award => {
    "{award.combination.courses.join("+")} {award.combination.target}"
  })
}

// Each old course's line, as its code, in_award/elective/lost, any reason, and any status.
pub fn Student.lines(self) -> List<Text> {
  json.decode<List<CourseLine>>(@case().json_at("credit.courses")).map(line => {
    var text = "{line.code} {brief(line.in_award)}/{brief(line.elective)}/{brief(line.lost)}"
    if line.reason is some(reason) { text += " {reason.name}" }
    if line.status is some(status) { text += " ({status.name})" }
    text
  })
}

pub fn brief(credits: Credits) -> Text { credits.text().without_trailing_zeros() }

pub fn Student.history(self) -> Reply { @client.get("{@path}/history") }
pub fn Student.entries(self) -> Int { @history().int_at("items.size") }

// The actions on each page of their history, when `reader` asks for one at a time.
pub fn Student.history_pages(self, reader: TestClient) -> List<Text> {
  pages(reader, "{@path}/history").map(page => summary(page, "items", "action").join("; "))
}

pub fn College.queue(self, department: Str = "MATH") -> List<Text> {
  summary(@registrar.get("/departments/{department}/questions"), "items", "status")
}

pub fn College.appeals(self) -> Int { @dean.get("/appeals").int_at("items.size") }
