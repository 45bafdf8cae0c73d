// The registrar posts a case's credit as its final statement.
import error
import json { Json }
import server/http { Created, Reply, Request, Response, SignedIn }
import server/saved_state { Tx }
import server/verbs { Verbs }
import ./access { File }
import ./assessment { Assessment }
import ./cases { Statement }
import ./changes
import ./credit { Credit }
import ./state { database, State }
import ./terms { Code }

pub fn add_routes(edit router: http.Router<Text>) {
  router.read("GET /cases/:student/statement", show)
  router.write("POST /cases/:student/statement", post)
}

data StatementReply is Json {
  student: Text,
  program: Code,
  posted_by: Text,
  posted_at: Moment,
  credit: Credit,
}

fn describe(student: Str, file: File) -> StatementReply {
  Statement { posted_by, posted_at, credit, .. } = file.statement()
  StatementReply { student, program: file.case.program, posted_by, posted_at, credit }
}

fn show(caller: SignedIn<Text>, request: Request, student: Str) -> StatementReply {
  database.read(request, state => {
    describe(student, access.viewer_for(state, caller).file_of(state, student))
  })
}

// Without `drop_open_questions`, a syllabus that never comes would hold a case up for ever.
data Posting is Json { drop_open_questions: Bool = false, version: Text? }

fn post(caller: SignedIn<Text>, request: Request, student: Str, posting: Posting) -> Response {
  database.write(request, caller, (state, tx) => {
    Created(post_statement(edit state, edit tx, student, posting)).respond()
  })
}

fn post_statement(
  edit state: State,
  edit tx: Tx,
  student: Str,
  posting: Posting,
) -> StatementReply {
  viewer = access.writer_for(state, tx)
  viewer.must_manage(student)
  file = viewer.file_of(state, student)

  var case = file.open_case(posting.version)
  Assessment { matches, credit } = file.assessment
  if case.has_appeal() {
    fail error.conflict("a dean has yet to decide an appeal", code: "appeal_pending")
  }

  if matches.any(each => each.status.is_open) and not posting.drop_open_questions {
    fail error.conflict("a department has yet to answer a question", code: "questions_open")
  }

  settled = matches.filter(each => not each.status.is_open)
  case.statement = Statement { posted_by: tx.user_id, posted_at: tx.now, matches: settled, credit }
  describe(student, changes.save_case(edit state, edit tx, student, case))
}
