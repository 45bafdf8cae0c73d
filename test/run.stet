// Takes the largest case that the limits allow through the built server, from its transcript to its
// statement, and checks that the statement outlasts a kill. It also opens cases whose courses have
// thousands of precedents, and has a department read and rule on its part of them. In another, all
// 100 courses are withheld and appealed.
import exec
import json { Json }
import random
import settings
import tasks
import unix
import web

const catalog_size = 2_000
const password = "a long password"

data Member is Json { id: Text, token: Text }

// Starts the server, and waits until it says that it's ready.
fn start() -> exec.Child {
  program = settings.program("PROGRAM") else panic("PROGRAM isn't set")
  options = exec.Start {
    output: :pipe,
    error: :inherit,
    overrides: exec.any_environment(),
    settings: [
      exec.EnvVar { name: "REGISTRAR_NAME", value: "rita" },
      exec.EnvVar { name: "REGISTRAR_PASSWORD", value: password },
    ],
  }

  :started(server) = exec.start(program, options) else panic("the server didn't start")
  if Exec.stream(server, :output)?.next() is none { panic("the server didn't start") }
  server
}

// Returns the member's id, and a client that's signed in as them.
fn enter(path: Url, name: Str) -> (Text, web.Client) {
  url = settings.url("URL") else panic("URL isn't set")
  var client = web.Client { site: web.site(url) }
  login = json.object().put("name", name).put("password", password).finish()
  Member { id, token } = client.post_json<Member>(path, login)
  client.auth = web.bearer_from_secret(token, url)
  (id, client)
}

fn send(client: web.Client, method: Str, path: Url, take body: json.Writer) {
  _ = client.request(path, web.Request { method, body: :json(body.finish()) })
}

// Any two of these lists share about half of their topics, which gives the most to compare.
fn topics(edit rng: random.Rng) -> List<Text> {
  var all = List.filled_by(100, n => "topic {n}")
  rng.shuffle(edit all)
  all.truncate(50)
  all
}

data Requirement is Json { name: Text, credits: Int, courses: List<Text> }

fn fill_catalog(registrar: web.Client, edit rng: random.Rng) {
  for n in 0..catalog_size {
    course = json.object().put("title", "New").put("department", "ALL").put("credits", 5)
    send(registrar, "PUT", "/courses/NEW-{n}", course.put("topics", topics(edit rng)))
  }

  var requirements = List<Requirement>()
  for n in 0..50 {
    courses = List.filled_by(500, _ => "NEW-{rng.below(catalog_size)}")
    requirements.push(Requirement { name: "Part {n}", credits: 9, courses })
  }

  program = json.object().put("title", "Everything").put("requirements", requirements)
  electives = json.object().put("minimum_grade", "C").put("up_to", 1_000)
  send(registrar, "PUT", "/programs/ALL", program.object("electives", electives))
}

data OldCourse is Json {
  institution: Text,
  code: Text,
  title: Text,
  credits: Int,
  year: Int,
  grade: Text,
  topics: List<Text>,
}

fn application(edit rng: random.Rng, prefix: Str = "OLD", count: Size = 100) -> json.Writer {
  var transcript = List<OldCourse>()
  for n in 0..count {
    transcript.push(OldCourse {
      institution: "STATE",
      code: "{prefix}-{n}",
      title: "Old",
      credits: 3,
      year: 2024,
      grade: "B",
      topics: topics(edit rng),
    })
  }

  json.object().put("program", "ALL").put("transcript", transcript)
}

fn about(courses: List<Text>, target: Int) -> json.Writer {
  combination = json.object().put("institution", "STATE").put("courses", courses)
  json.object().object("combination", combination.put("target", "NEW-{target}"))
}

// Each old course is worth its 3 credits alone, and is also in several wasteful groups of four.
// They're sent ten at a time, or each would wait for the one before it to be applied to the case.
fn add_precedents(professor: web.Client) {
  _ = tasks.map_index(400, max_tasks: 10, n => {
    courses = List.filled_by(if n < 100 { 1 } else { 4 }, i => "OLD-{(n + i * (n / 100)) % 100}")
    precedent = about(courses, n).put("verdict", "equivalent").put("minimum_grade", "C")
    send(professor, "POST", "/precedents", precedent.put("first_year", 2020).put("last_year", 2024))
  })
}

data Match is Json { combination: json.RawJson }
data Case is Json { matches: List<Match>, version: Text }
data History is Json { items: List<json.RawJson> }

// Gives each of three old courses a precedent for every new one, and opens a case that has them.
// The department then rules on one, naming the version that it read.
fn pile_up(
  registrar: web.Client,
  professor: web.Client,
  prefix: Str,
  verdict: Str,
  last_year: Int,
  action: Str,
) {
  for n in 0..3 * catalog_size {
    precedent = about(["{prefix}-{n % 3}"], n / 3).put("verdict", verdict).put("minimum_grade", "C")
    send(
      professor,
      "POST",
      "/precedents",
      precedent.put("first_year", 2020).put("last_year", last_year),
    )
  }

  (id, _) = enter("/join", prefix.lower_ascii())
  var rng = random.new(2)
  for _ in 0..2 {
    send(registrar, "PUT", "/cases/{id}", application(edit rng, prefix, count: 3))
  }

  Case { matches, version } = professor.get_json<Case>("/cases/{id}")
  ruling = json.object().put("combination", matches[0].combination).put("action", action)
  send(professor, "POST", "/cases/{id}/actions", ruling.put("note", "No.").put("version", version))
  entries = professor.get_json<History>("/cases/{id}/history").items.size
  if entries != 1 { panic("the history has {entries} entries, and not 1") }
}

data Question is Json { status: Text }
data Queue is Json { items: List<Question> }
data Credit is Json { awarded: F64, elective: F64 }
data Statement is Json { credit: Credit }

fn act_on_course(member: web.Client, student: Str, code: Str, action: Str) {
  body = json.object().put("institution", "STATE").put("code", code).put("action", action)
  send(member, "POST", "/cases/{student}/electives", body.put("note", "é".repeat(20_000)))
}

// The courses have no topics, so that there's little to assess for each of these 500 actions.
fn withhold_everything(registrar: web.Client, dean: web.Client) {
  (id, student) = enter("/join", "bo")
  for year in [2023, 2024] {
    transcript = List.filled_by(100, n => OldCourse {
      institution: "STATE",
      code: "HELD-{n}",
      title: "Held",
      credits: 100,
      year,
      grade: "B",
      topics: [],
    })

    body = json.object().put("program", "ALL").put("transcript", transcript)
    send(registrar, "PUT", "/cases/{id}", body)
    for course in transcript {
      act_on_course(registrar, id, course.code, "withhold")
      act_on_course(student, id, course.code, "appeal")
    }
  }

  appeals = dean.get_json<Queue>("/appeals?limit=200").items.size
  if appeals != 100 { panic("the queue has {appeals} appeals, and not 100") }
  for n in 0..100 {
    act_on_course(dean, id, "HELD-{n}", if n < 50 { "deny" } else { "grant" })
  }

  elective = registrar.post_json<Statement>("/cases/{id}/statement", `{}`).credit.elective
  if elective != 1_000 {
    panic("the statement has {elective} elective credits, and not 1,000")
  }
}

data Decided is Json { precedent: Text }
data Precedent is Json { verdict: Text }

// Makes a precedent of the largest combination, with the widest scope and the longest note.
fn refuse_as_precedent(registrar: web.Client, professor: web.Client, student: Str) {
  courses: List<Text> = ["OLD-4", "OLD-5", "OLD-6", "OLD-7"]
  send(registrar, "POST", "/cases/{student}/actions", about(courses, 0).put("action", "refer"))
  scope = json.object().put("first_year", 1900).put("last_year", 9999).put("minimum_grade", "F")
  refusal = about(courses, 0).put("action", "refuse").put("note", "é".repeat(20_000))
  body = refusal.object("precedent", scope).finish()
  made = professor.post_json<Decided>("/cases/{student}/actions", body).precedent
  verdict = professor.get_json<Precedent>("/precedents/{made}").verdict
  if verdict != "not_equivalent" { panic("the precedent is {verdict}") }
}

fn main() {
  var server = start(), rng = random.new(1)
  (_, registrar) = enter("/login", "rita")
  (professor_id, professor) = enter("/join", "max")
  (id, student) = enter("/join", "ann")
  post = json.object().put("role", "faculty").put("department", "ALL")
  send(registrar, "PUT", "/members/{professor_id}/post", post)
  (dean_id, dean) = enter("/join", "dora")
  send(registrar, "PUT", "/members/{dean_id}/post", json.object().put("role", "dean"))
  fill_catalog(registrar, edit rng)

  // A correction and an action each assess the case twice, here with every course still unspent.
  for _ in 0..2 { send(registrar, "PUT", "/cases/{id}", application(edit rng)) }
  send(
    student,
    "POST",
    "/cases/{id}/actions",
    about(["OLD-1", "OLD-2", "OLD-3"], 0).put("action", "refer"),
  )

  act_on_course(registrar, id, "OLD-0", "withhold")
  act_on_course(student, id, "OLD-0", "appeal")
  act_on_course(dean, id, "OLD-0", "deny")

  // Pairs earn the most, so besides that referral, each old course is in three pairs.
  asked = professor.get_json<Queue>("/departments/ALL/questions?limit=200").items.size
  if asked != 151 { panic("the queue has {asked} questions, and not 151") }

  refuse_as_precedent(registrar, professor, id)
  add_precedents(professor)

  referral = about(["OLD-0", "OLD-50"], 0).put("action", "refer").put("note", "é".repeat(20_000))
  send(student, "POST", "/cases/{id}/actions", referral)
  posting = json.object().put("version", registrar.get_json<Case>("/cases/{id}").version)
  send(registrar, "POST", "/cases/{id}/statement", posting.put("drop_open_questions", true))

  pile_up(registrar, professor, "ACCEPTED", "equivalent", last_year: 2024, action: "revoke")
  pile_up(registrar, professor, "REFUSED", "not_equivalent", last_year: 2024, action: "reconsider")
  pile_up(registrar, professor, "LAPSED", "equivalent", last_year: 2023, action: "refuse")
  withhold_everything(registrar, dean)

  _ = exec.stop(server, :kill, 0s)
  server = start()
  Credit { awarded, elective } = student.get_json<Statement>("/cases/{id}/statement").credit
  if awarded != 300 { panic("the statement has {awarded} credits, and not 300") }
  if elective != 0 { panic("the awards left {elective} credits, and not 0") }

  // On Windows, :term is a kill.
  stopped = exec.stop(server, :term, 10s)
  if stopped is not :exited(0) and Process.system() is not :windows {
    panic("the server didn't stop cleanly")
  }
}
