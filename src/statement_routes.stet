// The registrar posts a case's credit as its final statement.
import error
import json { Json }
import server/http { Created, Reply, Request, Response, SignedIn }
import server/verbs { Verbs }
import ./access
import ./assessment { Assessment }
import ./cases { Statement }
import ./credit { Credit }
import ./queues
import ./state { database }
import ./terms { Code }

pub fn add_routes(edit router: http.Router<Text>) {
  router.read("GET /cases/:student/statement", show)
  router.write("POST /cases/:student/statement", post)
}

data StatementReply is Json {
  student: Text,
  program: Code,
  posted_by: Text,
  posted_at: Moment,
  credit: Credit,
}

fn describe(student: Str, program: Code, statement: Statement) -> StatementReply {
  Statement { posted_by, posted_at, credit, .. } = statement
  StatementReply { student, program, posted_by, posted_at, credit }
}

fn show(caller: SignedIn<Text>, request: Request, student: Str) -> StatementReply {
  database.read(request, state => {
    file = access.viewer_for(state, caller).file_of(state, student)
    describe(student, file.case.program, file.statement())
  })
}

// Without `drop_open_questions`, a syllabus that never comes would hold a case up for ever.
data Posting is Json { drop_open_questions: Bool = false, version: Text? }

fn post(caller: SignedIn<Text>, request: Request, student: Str, posting: Posting) -> Response {
  database.write(request, caller, (state, tx) => {
    viewer = access.writer_for(state, tx)
    viewer.must_manage(student)
    file = viewer.file_of(state, student)
    var case = file.open_case(posting.version)
    Assessment { matches, credit } = file.assessment
    if case.has_appeal() {
      fail error.conflict("a dean has yet to decide an appeal", code: "appeal_pending")
    }

    if matches.any(each => each.status.is_open) and not posting.drop_open_questions {
      fail error.conflict("a department has yet to answer a question", code: "questions_open")
    }

    settled = matches.filter(each => not each.status.is_open)
    statement = Statement { posted_by: tx.user_id, posted_at: tx.now, matches: settled, credit }
    case.statement = statement
    state.save_case(tx, student, case)
    queues.update(edit state, student, settled, case.withholdings)
    Created(describe(student, case.program, statement)).respond()
  })
}
