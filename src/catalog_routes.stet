// The registrar keeps the catalog and the programs, and any member may read them.
import error
import json { Json }
import server/http { Request, Response, SignedIn }
import server/verbs { Verbs }
import ./access
import ./catalog { Course, Program }
import ./paging { Page, Wanted }
import ./queues
import ./state { database }
import ./terms { Code }

pub fn add_routes(edit router: http.Router<Text>) {
  router.read("GET /courses", list_courses)
  router.read("GET /courses/:code", show_course)

  // allow(mass-assignment): the registrar sets every field of a course.
  router.write("PUT /courses/:code", put_course)
  router.read("GET /programs", list_programs)
  router.read("GET /programs/:code", show_program)

  // allow(mass-assignment): the registrar sets every field of a program.
  router.write("PUT /programs/:code", put_program)
}

data Listed is Json { code: Text, title: Text }

fn list_courses(_: SignedIn<Text>, request: Request, wanted: Wanted) -> Page<Listed> {
  database.read(request, state => {
    paging.reply(state.catalog.all()
      .page(wanted.from, wanted.limit, (code, course) => { Listed { code, title: course.title } }))
  })
}

fn show_course(_: SignedIn<Text>, code: Code) -> Course {
  error.found(database.state().catalog.get(code))
}

fn put_course(caller: SignedIn<Text>, request: Request, code: Code, course: Course) -> Response {
  database.write(request, caller, (state, tx) => {
    access.writer_for(state, tx).must_be_registrar()
    state.catalog.put(code, course)
    queues.mark_all_stale(edit state, tx)
    http.json_of(200, course)
  })
}

fn list_programs(_: SignedIn<Text>, request: Request, wanted: Wanted) -> Page<Listed> {
  database.read(request, state => {
    paging.reply(state.programs.all().page(wanted.from, wanted.limit, (code, program) => {
      Listed { code, title: program.title }
    }))
  })
}

fn show_program(_: SignedIn<Text>, code: Code) -> Program {
  error.found(database.state().programs.get(code))
}

fn put_program(caller: SignedIn<Text>, request: Request, code: Code, program: Program) -> Response {
  database.write(request, caller, (state, tx) => {
    access.writer_for(state, tx).must_be_registrar()
    for at, requirement in program.requirements {
      if requirement.courses.find_where(course => not state.catalog.has(course)) is some(unknown) {
        problem = error.bad_request("that course isn't in the catalog", code: "unknown_course")
        fail error.with_field(problem, "requirements[{at}].courses[{unknown}]")
      }
    }

    state.programs.put(code, program)
    queues.mark_stale(edit state, tx, state.cases.all_with_key(it => it.program, code).keys())
    http.json_of(200, program)
  })
}
