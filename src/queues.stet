// What's waiting for each department, and for the deans.
//
// The queues are only a copy of what each case's assessment says, and no decision rests on them. A
// change to a case updates its rows at once. A change that may affect many cases marks them as
// stale, and they're updated in the background.
import format { Flat }
import json { Json }
import server/http { Request, SignedIn }
import server/jobs
import server/private_rows { Private }
import server/rules
import server/saved_state { Tx }
import server/verbs { Verbs }
import ./access { Desk }
import ./assessment
import ./cases { Match, Stage }
import ./entries { SubjectFields }
import ./paging { Page, Wanted }
import ./precedents { Precedent }
import ./questions { Priority }
import ./reviews { Status }
import ./state { database, State, Waiting }
import ./terms { Code }
import ./turns { Turn }
import ./withholdings { Withholdings }

// Raise this when a release changes which questions a case has, or their order, so that the rows
// that were saved before it are worked out again.
const edition = 3

pub fn add_routes(edit router: http.Router<Text>) {
  router.read("GET /departments/:department/questions", list_questions)
  router.read("GET /appeals", list_appeals)
  router.background(() => jobs.when_due(database, s => s.stale.times(it => it.due), refresh))
  router.background(() => if database.state().queues_edition != edition {
    database.change(rules.no_caller(), (state, tx) => adopt_edition(edit state, tx))
  })
}

data Listed is Json {
  student: Text,
  subject: Flat<SubjectFields>,
  status: Status,
  priority: Priority?,
}

fn list_questions(
  caller: SignedIn<Text>,
  request: Request,
  department: Code,
  wanted: Wanted,
) -> Page<Listed> {
  database.read(request, state => {
    list(state, access.viewer_for(state, caller).department_desk(department), wanted)
  })
}

fn list_appeals(caller: SignedIn<Text>, request: Request, wanted: Wanted) -> Page<Listed> {
  database.read(
    request,
    state => list(state, access.viewer_for(state, caller).deans_desk(), wanted),
  )
}

// The store's own cursors would have a row's number, which counts its student's other matches and
// changes with them. As with those, a `from` that's no cursor gets the first page.
fn list(state: State, desk: Desk, wanted: Wanted) -> Page<Listed> {
  var rows = state.waiting.all_by(it => it.turn).under(desk.name())
  if Turn.from_cursor(wanted.from, desk.name()) is some(turn) {
    rows = rows.after((desk.name(), turn))
  }

  page = rows.page("", wanted.limit, ((student, _), stored) => (Text(student), desk.read(stored)))
  last = if page.next is none { none } else { page.items.last() }
  Page {
    items: page.items.map(((student, row)) => {
      Listed { student, subject: row.subject.fields(), status: row.status, priority: row.priority }
    }),
    next: last.map(((student, row)) => Turn(student, row).cursor(desk.name())),
  }
}

// A row is a question that only its department's desk can read, or an appeal that only the deans'
// can.
spec fn is_filed(stored: Private<Waiting>, matches: [Match], withholdings: Withholdings) -> Bool {
  is_match = any each in matches {
    row = Waiting {
      subject: :combination(each.combination),
      status: each.status,
      priority: each.priority,
    }

    match each.status {
      :asked | :needs_syllabus => stored == Private(each.department, row)
      :appealed => stored == Private(access.deans, row)
      :approved | :refused | :granted | :denied => false
    }
  }

  is_match or any course, status in withholdings {
    row = Waiting { subject: :course(course), status: :appealed, priority: none }
    status is :appealed and stored == Private(access.deans, row)
  }
}

// Replaces a student's rows with those of their matches and withholdings that are waiting for
// someone.
pub fn update(edit state: State, student: Str, matches: [Match], withholdings: Withholdings) {
  claim every key: (Text, Int) {
    if state.waiting.row(key) is some(stored) {
      if key.0 == student {
        is_filed(stored, matches, withholdings)
      } else {
        (old state).waiting.row(key) == stored
      }
    }
  }

  _ = state.waiting.remove_range(:under(student))
  for at, Match { combination, department, status, priority, .. } in matches {
    desk: Str = if status.is_open {
      department
    } else if status is :appealed {
      access.deans
    } else {
      continue
    }

    row = Waiting { subject: :combination(combination), status, priority }
    state.waiting.insert((student, at), Private(desk, row))
  }

  for at, course in withholdings.keys() {
    if withholdings[course] is not :appealed { continue }
    row = Waiting { subject: :course(course), status: :appealed, priority: none }
    state.waiting.insert((student, matches.size + at), Private(access.deans, row))
  }

  state.stale.remove(student)
}

// A case that's already stale keeps its turn, so a run of changes can't hold it back.
pub fn mark_stale(edit state: State, tx: Tx, students: [Text]) {
  for student in students {
    if not state.stale.has(student) { state.stale.insert(student, tx.now) }
  }
}

// Only a student who took its combination's first course can be affected by a precedent.
pub fn mark_stale_for_precedent(edit state: State, tx: Tx, precedent: Precedent) {
  first = (precedent.combination.institution, precedent.combination.courses[0])
  mark_stale(edit state, tx, state.cases.all_with_key(it => it.old_course, first).keys())
}

pub fn mark_all_stale(edit state: State, tx: Tx) {
  mark_stale(edit state, tx, state.cases.all_with_key(it => it.stage, Stage.open.name).keys())
}

fn adopt_edition(edit state: State, tx: Tx) {
  mark_all_stale(edit state, tx)
  state.queues_edition = edition
}

fn refresh(edit state: State, edit _tx: Tx, student: Str) {
  stored = state.cases.get(student) else panic("no case is removed")
  case = stored.read(private_rows.read_as(student)) else panic("a case is its student's")
  update(edit state, student, assessment.assess(state, case).matches, case.withholdings)
}
