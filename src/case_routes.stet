// The registrar opens a case from a student's official transcript. It's found by the student's id.
import error
import format { Flat }
import json { Json }
import time
import server/http { Request, Response, SignedIn }
import server/verbs { Verbs }
import ./access { File }
import ./cases { Case, Stage }
import ./entries { Step }
import ./paging { Page, Wanted }
import ./queues
import ./state { database }
import ./terms { Code }
import ./transcript { Transcript }
import ./views { View }

pub fn add_routes(edit router: http.Router<Text>) {
  router.read("GET /cases", list)
  router.read("GET /cases/:student", show)
  router.write("PUT /cases/:student", put)
}

data Filter is http.Query { stage: Stage = :open }
data Listed is Json { student: Text }

fn list(caller: SignedIn<Text>, request: Request, filter: Filter, wanted: Wanted) -> Page<Listed> {
  database.read(request, state => {
    access.viewer_for(state, caller).must_oversee()
    rows = state.cases.all_with_key(it => it.stage, filter.stage.name)
    paging.reply(rows.page(wanted.from, wanted.limit, (student, _) => Listed { student }))
  })
}

data CaseReply is Json { view: Flat<View>, version: Text }

fn describe(file: File) -> CaseReply {
  view = file.view()
  version = view.version()
  CaseReply { view: Flat(view), version }
}

fn show(caller: SignedIn<Text>, request: Request, student: Str) -> CaseReply {
  database.read(request, state => {
    describe(access.viewer_for(state, caller).file_of(state, student))
  })
}

data Application is Json { program: Code, transcript: Transcript }

fn put(caller: SignedIn<Text>, request: Request, student: Str, sent: Application) -> Response {
  database.write(request, caller, (state, tx) => {
    viewer = access.writer_for(state, tx)
    viewer.must_manage(student)
    _ = error.found(tx.members.get(student))
    if not state.programs.has(sent.program) {
      fail error.bad_request("there's no such program", code: "unknown_program")
    }

    if sent.transcript.any(course => course.year > time.date(tx.now).year) {
      fail error.bad_request("a course can't have been taken in a future year", code: "future_year")
    }

    is_new = not state.cases.has(student)
    var case = Case { program: sent.program, transcript: sent.transcript }
    var set_aside = List<Step>()
    if not is_new {
      case = Case {
        ..viewer.file_of(state, student).open_case(version: none),
        program: sent.program,
      }

      set_aside = case.correct(sent.transcript)
    }

    state.save_case(tx, student, case)
    for step in set_aside { state.record(edit tx, student, step, "") }
    file = viewer.file_of(state, student)
    queues.update(edit state, student, file.assessment.matches, case.withholdings)
    http.json_of(if is_new { 201 } else { 200 }, describe(file))
  })
}
