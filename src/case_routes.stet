// The registrar opens a case from a student's official transcript. It's found by the student's id.
import error
import format { Flat }
import json { Json }
import time
import server/http { Request, Response, SignedIn }
import server/saved_state { Tx }
import server/verbs { Verbs }
import ./access { File }
import ./cases { Case, Stage }
import ./changes
import ./paging { Page, Wanted }
import ./state { database, State }
import ./terms { Code }
import ./transcript { Transcript }
import ./views { View }

pub fn add_routes(edit router: http.Router<Text>) {
  router.read("GET /cases", list)
  router.read("GET /cases/:student", show)
  router.write("PUT /cases/:student", put)
}

data Filter is http.Query { stage: Stage = :open }
data Listed is Json { student: Text }

fn list(caller: SignedIn<Text>, request: Request, filter: Filter, wanted: Wanted) -> Page<Listed> {
  database.read(request, state => {
    access.viewer_for(state, caller).must_oversee()
    rows = state.cases.all_with_key(it => it.stage, filter.stage.name)
    paging.reply(rows.page(wanted.from, wanted.limit, (student, _) => Listed { student }))
  })
}

data CaseReply is Json { view: Flat<View>, version: Text }

fn describe(file: File) -> CaseReply {
  view = file.view()
  version = view.version()
  CaseReply { view: Flat(view), version }
}

fn show(caller: SignedIn<Text>, request: Request, student: Str) -> CaseReply {
  database.read(request, state => {
    describe(access.viewer_for(state, caller).file_of(state, student))
  })
}

data Application is Json { program: Code, transcript: Transcript }

fn put(caller: SignedIn<Text>, request: Request, student: Str, sent: Application) -> Response {
  database.write(request, caller, (state, tx) => {
    status: u16 = if state.cases.has(student) { 200 } else { 201 }
    http.json_of(status, describe(open_or_correct(edit state, edit tx, student, sent)))
  })
}

fn open_or_correct(edit state: State, edit tx: Tx, student: Str, sent: Application) -> File {
  viewer = access.writer_for(state, tx)
  viewer.must_manage(student)
  _ = error.found(tx.members.get(student))
  if not state.programs.has(sent.program) {
    fail error.bad_request("there's no such program", code: "unknown_program")
  }

  if sent.transcript.any(course => course.year > time.date(tx.now).year) {
    fail error.bad_request("a course can't have been taken in a future year", code: "future_year")
  }

  if not state.cases.has(student) {
    opened = Case { program: sent.program, transcript: sent.transcript }
    return changes.save_case(edit state, edit tx, student, opened)
  }

  var case = viewer.file_of(state, student).open_case(version: none)
  case.program = sent.program
  set_aside = case.correct(sent.transcript)
  changes.save_case(edit state, edit tx, student, case, set_aside)
}
