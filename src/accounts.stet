// Signing up, logging in and appointing staff.
import error
import json { Json }
import server/account
import server/http { Anyone, NoLimit, Request, Response, SignedIn }
import server/members
import server/verbs { Verbs }
import ./access
import ./state { database, Post }
import ./terms { Code }

pub fn add_routes(edit router: http.Router<Text>) {
  router.read("GET /me", show_me)
  router.write("POST /logout", log_out)
  router.read("GET /staff", list_staff)
  router.write("PUT /members/:id/post", appoint)

  // These hash a password, so they get a longer time limit.
  router.with(members.slow, group => {
    group.write("POST /join", join)
    group.write("POST /login", log_in)
    group.write("PUT /me/password", change_password)
  })
}

// server/members limits the rate of these two itself.
fn join(_: Anyone<NoLimit>, request: Request) -> Response {
  members.sign_up_by_name(request, database)
}

fn log_in(_: Anyone<NoLimit>, request: Request) -> Response {
  members.log_in_by_name(request, database)
}

fn log_out(caller: SignedIn<Text>, request: Request) -> Response {
  members.log_out(request, caller, database)
}

data PasswordChange is Json { old_password: account.Password, new_password: account.Password }

fn change_password(caller: SignedIn<Text>, request: Request, change: PasswordChange) -> Response {
  PasswordChange { old_password, new_password } = change
  members.new_password(request, caller, old_password, new_password, database, (_, member) => {
    member.to_response()
  })
}

type Role = student | faculty | dean | registrar
data Person is Json { id: Text, role: Role, department: Code? = none }

fn person(id: Str, post: Post?) -> Person {
  match post {
    none => Person { id, role: :student }
    some(:faculty(department)) => Person { id, role: :faculty, department }
    some(:dean) => Person { id, role: :dean }
    some(:registrar) => Person { id, role: :registrar }
  }
}

fn show_me(caller: SignedIn<Text>) -> Person {
  person(caller.id, database.state().posts.get(caller.id))
}

data StaffList is Json { staff: List<Person> }

fn list_staff(caller: SignedIn<Text>, request: Request) -> StaffList {
  database.read(request, state => {
    access.viewer_for(state, caller).must_be_registrar()
    StaffList { staff: state.posts.all().to_list().map(((id, post)) => person(id, post)) }
  })
}

data Appointment is Json { role: Role, department: Code? }

fn Appointment.post(self) -> Post? {
  match (@role, @department) {
    (:student, none) => none
    (:faculty, some(department)) => :faculty(department)
    (:dean, none) => :dean
    (:registrar, none) => :registrar
    else => fail error.bad_request("faculty need a department, and nobody else has one")
  }
}

fn appoint(caller: SignedIn<Text>, request: Request, id: Str, wanted: Appointment) -> Response {
  database.write(request, caller, (state, tx) => {
    access.writer_for(state, tx).must_manage(id)
    _ = error.found(tx.members.get(id))
    post = wanted.post()
    if post is some(given) { state.posts.put(id, given) } else { state.posts.remove(id) }
    tx.withhold_stored_responses(id)  // They may show what the old post allowed.
    http.json_of(200, person(id, post))
  })
}
