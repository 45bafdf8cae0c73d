// People act on a combination or an old course in a case, and each action is kept in its history.
import error
import format { Flat }
import json { Json }
import unicode
import server/http { Request, Response, SignedIn }
import server/private_rows
import server/saved_state { Tx }
import server/verbs { Verbs }
import ./access { File }
import ./assessment
import ./cases { Case }
import ./changes
import ./combinations { Combination, SentCombination }
import ./duties
import ./entries { Entry, Step, SubjectFields }
import ./paging { Page, Wanted }
import ./precedents { Precedent, SentScope }
import ./reviews { Action, Note, Status }
import ./state { database, State }
import ./terms { Code }
import ./transcript { CourseId }
import ./withholdings

// Nothing can be referred once a case has this many reviews, which limits what a student can store.
const most_reviews = 200

pub fn add_routes(edit router: http.Router<Text>) {
  router.write("POST /cases/:student/actions", act)
  router.write("POST /cases/:student/electives", act_on_course)
  router.read("GET /cases/:student/history", history)
}

data SentAction is Json {
  combination: SentCombination,
  action: Action,
  note: Note = "",
  version: Text?,
  precedent: SentScope?,
}

// `precedent` is the id of the one that was made with the action.
data Outcome is Json { combination: Combination, status: Status, precedent: Text? }

// The precedent that an action asks for, if any.
fn SentAction.precedent_by(self, author: Str) -> Precedent? {
  claim fails
    == (@precedent is some(sent)
      and (sent.first_year > sent.last_year or reviews.verdict_of(@action) is none))
  claim if succeeds { (result is none) == (@precedent is none) }
  claim if succeeds and result is some(made) and @precedent is some(sent) {
    made.combination == @combination.sorted()
      and made.verdict == reviews.verdict_of(@action)
      and made.scope.first_year == sent.first_year
      and made.scope.last_year == sent.last_year
      and made.scope.minimum_grade == sent.minimum_grade
      and made.author == author
      and not made.is_retired
  }

  scope = (try @precedent).checked()
  verdict = reviews.verdict_of(@action)
    else fail error.bad_request("only a decision can be made a precedent")
  Precedent { combination: @combination.sorted(), verdict, scope, author }
}

fn must_have_note(note: Str) {
  if unicode.trim(note).is_empty() {
    fail error.bad_request("that action needs a note", code: "needs_note")
  }
}

fn act(caller: SignedIn<Text>, request: Request, student: Str, sent: SentAction) -> Response {
  precedent = sent.precedent_by(caller.id)
  if sent.action.needs_note { must_have_note(sent.note) }

  database.write(request, caller, (state, tx) => {
    http.json_of(200, take_action(edit state, edit tx, student, sent, precedent))
  })
}

// If this fails, the store saves none of it.
fn take_action(
  edit state: State,
  edit tx: Tx,
  student: Str,
  sent: SentAction,
  precedent: Precedent?,
) -> Outcome {
  // The student's own decision is saved, whatever the precedent covers, and their case stays open.
  claim if succeeds {
    state.cases.row(student)?.read(private_rows.read_as(student)) is some(saved)
      and saved.reviews.get(sent.combination.sorted()) == result.status
      and saved.statement is none
  }

  // So is the precedent that was asked for, and no other.
  claim if succeeds {
    match (precedent, result.precedent) {
      (some(wanted), some(id)) => (old state).precedents.row(id) is none
        and state.precedents.row(id) == wanted
        and state.precedents.differs_only_at((old state).precedents, id)
      (none, none) => identical(state.precedents, (old state).precedents)
      else => false
    }
  }

  // An exception that a dean makes stays one student's.
  claim if sent.action is :grant | :deny and precedent is not none { fails }

  (combination, action) = (sent.combination.sorted(), sent.action)
  viewer = access.writer_for(state, tx)
  file = viewer.file_to_act_on(state, student, action.party, :combination(combination))
  if precedent is some(wanted) { viewer.must_have_say_over(state, wanted) }
  if not state.catalog.has(combination.target) {
    fail error.bad_request("that course isn't in the catalog", code: "unknown_course")
  }

  var case = file.open_case(sent.version)
  status = status_after(file, combination, action)
  case.reviews[combination] = status

  // The precedent comes first, so that the case is assessed with it.
  id = precedent.map(wanted => changes.add_precedent(edit state, edit tx, wanted))
  step = Step.review(combination, action)
  _ = changes.save_case(edit state, edit tx, student, case, [step], sent.note)
  Outcome { combination, status, precedent: id }
}

fn status_after(file: File, combination: Combination, action: Action) -> Status {
  proved require assessment.shows_reviews(file.assessment.matches, file.case.reviews)
  claim if succeeds {
    duties.changed_by(file.case.reviews.get(combination), result) == action.party
  }

  // A department's refusal is always the same, so it says nothing of what the student passed.
  claim if action.party is :department and fails refusal { identical(refusal, not_open()) }

  // Courses that weren't passed are in no match, so a department's action is refused below.
  if action.party is not :department and combination.locate(file.case.transcript) is none {
    fail error.bad_request("the student hasn't passed those courses", code: "not_passed")
  }

  if action is :refer and file.case.reviews.size >= most_reviews {
    fail error.conflict("this case has too many reviews", code: "too_many_reviews")
  }

  current = file.assessment.matches.first_where(each => each.combination == combination)
  reviews.next_status(current?.status, action) else fail not_open()
}

fn not_open() -> error.Error {
  error.conflict("that action isn't open for this match", code: "wrong_status")
}

data SentCourseAction is Json {
  institution: Code,
  code: Code,
  action: withholdings.Action,
  note: Note = "",
  version: Text?,
}

data CourseOutcome is Json { institution: Code, code: Code, status: withholdings.Status? }

fn act_on_course(
  caller: SignedIn<Text>,
  request: Request,
  student: Str,
  sent: SentCourseAction,
) -> Response {
  if sent.action.needs_note { must_have_note(sent.note) }

  database.write(request, caller, (state, tx) => {
    http.json_of(200, take_course_action(edit state, edit tx, student, sent))
  })
}

fn take_course_action(
  edit state: State,
  edit tx: Tx,
  student: Str,
  sent: SentCourseAction,
) -> CourseOutcome {
  SentCourseAction { institution, code, action, note, version } = sent
  course = CourseId { institution, code }
  file = access.writer_for(state, tx).file_to_act_on(state, student, action.party, :course(course))

  var case = file.open_case(version)
  status = course_status_after(case, course, action)
  match status {
    some(next) => case.withholdings[course] = next
    none => case.withholdings.retain((other, _) => other != course)
  }

  step = Step.withholding(course, action)
  changes.save_withholding(edit state, edit tx, student, file, case, step, note)
  CourseOutcome { institution, code, status }
}

fn course_status_after(
  case: Case,
  course: CourseId,
  action: withholdings.Action,
) -> withholdings.Status? {
  if not case.transcript.any(each => each.id() == course and each.earned() > 0) {
    fail error.bad_request("the student hasn't passed that course", code: "not_passed")
  }

  if case.withholdings.get(course) != action.was {
    fail error.conflict("that action isn't open for this course", code: "wrong_status")
  }

  action.becomes
}

data EntryReply is Json {
  by: Text,
  at: Moment,
  subject: Flat<SubjectFields>,
  action: Text,
  note: Text,
}

fn history(
  caller: SignedIn<Text>,
  request: Request,
  student: Str,
  wanted: Wanted,
) -> Page<EntryReply> {
  database.read(request, state => {
    page = access.viewer_for(state, caller).file_of(state, student).history(state, wanted)
    items = page.items.map(entry => {
      Entry { by, at, step, note } = entry
      EntryReply { by, at, subject: step.subject().fields(), action: step.action_name(), note }
    })

    Page { items, next: page.next }
  })
}
