// Starts the built server on a store that the last build without elective credit wrote.
//
// Ann and Bo each took M1 (5 credits) and ASL (4). Max approved her M1 for CALC (4), and her
// statement was posted. He refused Bo's, and Bo appealed.
import exec
import io
import json { Json }
import settings
import web

const old_store = embed "before_electives/data/"

// Each line is a path, and what that build sent a registrar for it.
const old_replies: Str = embed "before_electives/replies.txt"

fn start() -> exec.Child {
  io.make_folders("data")
  for (name, contents) in old_store { io.save("data/{name}", contents) }
  program = settings.program("PROGRAM") else panic("PROGRAM isn't set")
  options = exec.Start { output: :pipe, error: :inherit, overrides: exec.any_environment() }
  :started(server) = exec.start(program, options) else panic("the server didn't start")
  if Exec.stream(server, :output)?.next() is none { panic("the server didn't start") }
  server
}

data Member is Json { id: Text, token: Text }

// Returns the member's id, and a client that's signed in as them.
fn log_in(name: Str) -> (Text, web.Client) {
  url = settings.url("URL") else panic("URL isn't set")
  var client = web.Client { site: web.site(url) }
  login = json.object().put("name", name).put("password", "{name} password").finish()
  Member { id, token } = client.post_json<Member>("/login", login)
  client.auth = web.bearer_from_secret(token, url)
  (id, client)
}

fn expect_old_replies(registrar: web.Client, prefix: Str) {
  for line in old_replies.lines().filter(line => line.starts_with(prefix)) {
    (path, body) = line.cut(' ')
    url = Url.inside("/", path) else panic("{path} is no path")
    reply = registrar.get_json<json.RawJson>(url)
    if json.encode(reply) != body { panic("{path} doesn't read as it did") }
  }
}

data Credit is Json { awarded: F64, elective: F64 }
data Statement is Json { credit: Credit }

const with_electives =
  `{"title":"Science","requirements":[],"electives":{"minimum_grade":"C","up_to":12}}`

const grant =
  `{"combination":{"institution":"STATE","courses":["M1"],"target":"CALC"},"action":"grant"}`

fn main() {
  var server = start()
  ((_, registrar), (_, dean)) = (log_in("rita"), log_in("dora"))
  ((ann, _), (bo, _)) = (log_in("ann"), log_in("bo"))
  expect_old_replies(registrar, "/")

  _ = registrar.request("/programs/BSC", web.Request { method: "PUT", body: :json(with_electives) })
  expect_old_replies(registrar, "/cases/{ann}")

  _ = dean.post_json<json.RawJson>("/cases/{bo}/actions", grant)
  credit = registrar.post_json<Statement>("/cases/{bo}/statement", `{}`).credit
  if credit.awarded != 9 or credit.elective != 5 { panic("Bo's open case has no elective credit") }

  _ = exec.stop(server, :kill, 0s)
}
