// What the scenes in this folder share. A scene runs the real server on a simulated network, disk
// and clock.
//
// A helper that takes the `member` who sends a request returns the reply, for the scene to judge.
// College's methods set a scene up, and expect their own requests to succeed. The bodies are
// written here, and not from the server's types, so that a scene can send a bad one and notices a
// change to the API.
import json { Json }
import server/scenarios { Reply, TestClient, anonymous, as_user, kill, start }
import ../main
import ../terms { Credits }

// Rita is the first registrar.
pub fn with_server(scene: fn()) {
  scenarios.run(
    main.main,
    settings: ["REGISTRAR_NAME=rita", "REGISTRAR_PASSWORD=rita password"],
    scene,
  )
}

pub fn restart() {
  kill()
  start([])
}

fn words(text: Str) -> List<Text> { text.words().map(word => Text(word)) }

// Members

fn enter(path: Str, name: Str) -> TestClient {
  as_user(name).with_login(anonymous().post(path, "name={name}&password={name}+password", :form))
}

pub fn sign_up(name: Str) -> TestClient { enter("/join", name) }
pub fn log_in(name: Str) -> TestClient { enter("/login", name) }
pub fn id_of(member: TestClient) -> Text { member.get("/me").text_at("id") }

data SentPost is Json { role: Text, department: Text? }

pub fn appoint(
  member: TestClient,
  appointee: TestClient,
  role: Str,
  department: Text? = none,
) -> Reply {
  member.put("/members/{id_of(appointee)}/post", json.encode(SentPost { role, department }))
}

// The college

// Its staff are Rita, Dora, Max, Eve and Ada, in this order.
pub data College {
  registrar: TestClient,
  dean: TestClient,
  math: TestClient,
  english: TestClient,
  art: TestClient,
}

// Each half of CALC's topics.
pub const first_half = "limits derivatives"
pub const second_half = "integrals series"

pub fn open_college() -> College {
  registrar = log_in("rita")
  college = College {
    registrar,
    dean: hire(registrar, "dora", "dean"),
    math: hire(registrar, "max", "faculty", "MATH"),
    english: hire(registrar, "eve", "faculty", "ENGL"),
    art: hire(registrar, "ada", "faculty", "ART"),
  }

  college.offer("CALC", 5, "{first_half} {second_half}")
  college.offer("STAT", 3, "sampling regression")
  college.offer("WRIT", 3, "essays citation", department: "ENGL")
  college.offer("DRAW", 3, "line", department: "ART")
  college.set_degree([(5, "CALC"), (3, "WRIT")])
  college
}

pub fn with_college(scene: fn(College)) { with_server(() => scene(open_college())) }

pub fn hire(registrar: TestClient, name: Str, role: Str, department: Text? = none) -> TestClient {
  member = sign_up(name)
  expect appoint(registrar, member, role, department).status() == 200
  member
}

// Adds or replaces a new course. `topics` has spaces between them.
pub fn College.offer(self, code: Str, credits: Int, topics: Str = "", department: Str = "MATH") {
  course = json.object()
    .put("title", "About {code}")
    .put("department", department)
    .put("credits", credits)
    .put("topics", words(topics))
  expect @registrar.put("/courses/{code}", course.finish()).status() == 200
}

data SentRequirement is Json { name: Text, credits: Credits, courses: List<Text> }
data SentElectives is Json { minimum_grade: Text, up_to: Credits }

data SentProgram is Json {
  title: Text,
  requirements: List<SentRequirement>,
  electives: SentElectives?,
}

// Each requirement is its credits and its courses, and they're named "Part 1" and so on. With
// `up_to`, the degree has electives, which need a C.
pub fn College.set_degree(
  self,
  wanted: [(Credits, Str)],
  up_to: Credits? = none,
  code: Str = "BSC",
) {
  requirements = List.filled_by(wanted.size, at => {
    (credits, courses) = wanted[at]
    SentRequirement { name: "Part {at + 1}", credits, courses: words(courses) }
  })

  electives = up_to.map(limit => SentElectives { minimum_grade: "C", up_to: limit })
  degree = SentProgram { title: "Science", requirements, electives }
  expect @registrar.put("/programs/{code}", json.encode(degree)).status() == 200
}
