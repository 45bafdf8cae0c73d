// Signing up and logging in.
import json { Json }
import server/http { Anyone, NoLimit, Request, Response, SignedIn }
import server/members
import server/verbs { Verbs }
import ./state { database, Post }
import ./terms { Code }

pub fn add_routes(edit router: http.Router<Text>) {
  router.read("GET /me", show_me)
  router.write("POST /logout", log_out)

  // These hash a password, so they get a longer time limit.
  router.with(members.slow, group => {
    group.write("POST /join", join)
    group.write("POST /login", log_in)
  })
}

// server/members limits the rate of these two itself.
fn join(_: Anyone<NoLimit>, request: Request) -> Response {
  members.sign_up_by_name(request, database)
}

fn log_in(_: Anyone<NoLimit>, request: Request) -> Response {
  members.log_in_by_name(request, database)
}

fn log_out(caller: SignedIn<Text>, request: Request) -> Response {
  members.log_out(request, caller, database)
}

type Role = student | faculty | dean | registrar
data Person is Json { id: Text, role: Role, department: Code? = none }

fn person(id: Str, post: Post?) -> Person {
  match post {
    none => Person { id, role: :student }
    some(:faculty(department)) => Person { id, role: :faculty, department }
    some(:dean) => Person { id, role: :dean }
    some(:registrar) => Person { id, role: :registrar }
  }
}

fn show_me(caller: SignedIn<Text>) -> Person {
  person(caller.id, database.state().posts.get(caller.id))
}
