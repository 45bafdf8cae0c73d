// Who may do what. Handlers don't test the caller themselves.
import error
import server/http
import server/private_rows
import server/saved_state { Tx }
import ./cases { Case }
import ./state { Post, State }

// Who is asking. Their post is looked up for each request, so losing it takes effect at once.
pub check Viewer { id: Text, post: Post? }

pub fn viewer_for(state: State, caller: http.SignedIn<Text>) -> Viewer {
  Viewer { id: caller.id, post: state.posts.get(caller.id) }
}

// Who a change is for. Use this inside a change, so that a proof of the rules knows it too.
pub fn writer_for(state: State, tx: Tx) -> Viewer {
  Viewer { id: tx.user_id, post: state.posts.get(tx.user_id) }
}

pub fn Viewer.must_be_registrar(self) {
  if @post is not some(:registrar) { fail error.forbidden("only a registrar may do that") }
}

// Registrars can't change their own cases. Nor can they change their own posts, so there's always
// one left.
pub fn Viewer.must_manage(self, member: Str) {
  @must_be_registrar()
  if member == @id {
    fail error.forbidden("you can't change your own post or case")
  }
}

fn Viewer.teaches(self, state: State, course: Str) -> Bool {
  @post is some(:faculty(department)) and state.catalog.get(course)?.department == department
}

pub fn Viewer.must_teach(self, state: State, course: Str) {
  if not @teaches(state, course) {
    fail error.forbidden("only the faculty of that course's department may do that")
  }
}

fn Viewer.oversees(self) -> Bool { @post is some(:registrar | :dean) }

pub fn Viewer.must_oversee(self) {
  if not @oversees() {
    fail error.forbidden("only a registrar or a dean may do that")
  }
}

// A case that the viewer may not see gets 404, as if it didn't exist.
pub fn Viewer.case_of(self, state: State, student: Str) -> Case {
  claim if succeeds { @id == student or @post is not none }

  if @id != student and not @oversees() { fail error.not_found() }
  stored = error.found(state.cases.get(student))
  stored.read(private_rows.read_as(student)) else panic("a case belongs to its student")
}
