// Who may do what. Handlers don't test the caller themselves.
import error
import server/http
import server/private_rows { Private, Reader }
import server/saved_state { Tx }
import server/store
import ./assessment { Assessment }
import ./audit
import ./cases { Case, Statement }
import ./entries { Entry, Subject }
import ./paging { Wanted }
import ./precedents { Precedent }
import ./refusals
import ./reviews { Party }
import ./state { Post, State, Waiting }
import ./terms { Code }
import ./views { View }

// Who is asking. Their post is looked up for each request, so losing it takes effect at once.
pub check Viewer { id: Text, post: Post? }

pub fn viewer_for(state: State, caller: http.SignedIn<Text>) -> Viewer {
  claim result.id == caller.id and result.post == state.posts.row(caller.id)

  Viewer { id: caller.id, post: state.posts.get(caller.id) }
}

// Who a change is for. Use this inside a change, so that a proof of the rules knows it too.
pub fn writer_for(state: State, tx: Tx) -> Viewer {
  claim result.id == tx.user_id and result.post == state.posts.row(tx.user_id)

  Viewer { id: tx.user_id, post: state.posts.get(tx.user_id) }
}

pub fn Viewer.must_be_registrar(self) {
  if @post is not some(:registrar) { fail error.forbidden("only a registrar may do that") }
}

// Registrars can't change their own cases. Nor can they change their own posts, so there's always
// one left.
pub fn Viewer.must_manage(self, member: Str) {
  @must_be_registrar()
  if member == @id {
    fail error.forbidden("you can't change your own post or case")
  }
}

fn Viewer.teaches(self, state: State, course: Str) -> Bool {
  @post is some(:faculty(department)) and state.catalog.get(course)?.department == department
}

// Only its department makes or retires a precedent. Doing so for one that applies to one's own open
// case would be a way to judge it.
pub fn Viewer.must_have_say_over(self, state: State, precedent: Precedent) {
  if not @teaches(state, precedent.combination.target) {
    fail error.forbidden("only the faculty of that course's department may do that")
  }

  if not state.cases.has(@id) { return }
  own = @file_of(state, @id).case
  if own.statement is none and precedent.applies_to(own.transcript) {
    fail error.forbidden("that precedent applies to your own case")
  }
}

fn Viewer.oversees(self) -> Bool { @post is some(:registrar | :dean) }

pub fn Viewer.must_oversee(self) {
  if not @oversees() {
    fail error.forbidden("only a registrar or a dean may do that")
  }
}

fn Viewer.must_act_as(self, party: Party, state: State, student: Str, subject: Subject) {
  is_party = match party {
    :applicant => @id == student or @post is some(:registrar)
    :department => @id != student
      and subject is :combination(combination)
      and @teaches(state, combination.target)
    :dean => @id != student and @post is some(:dean)
    :registrar => @id != student and @post is some(:registrar)
    :service => false
  }

  if not is_party { fail error.forbidden("that action isn't yours to take") }
}

// An appeal is for a second opinion.
fn Viewer.must_not_have_refused(self, state: State, file: File, subject: Subject) {
  claim fails == refusals.has_refused_spec(state, @id, file.reader, file.case.transcript, subject)

  if refusals.has_refused(state, @id, file.reader, file.case.transcript, subject) {
    fail error.forbidden("that was your own refusal, so another dean has to hear its appeal")
  }
}

// A student's case, and the right to read their other rows. `case` and `assessment` are whole, for
// deciding a request, so build a reply from the methods below, which keep to `only_for`.
pub check File {
  reader: Reader,
  only_for: Code?,  // the viewer's department, if they see only its part
  pub readonly case: Case,
  pub readonly assessment: Assessment,
}

// Faculty see a case if it has a match in their department. A case that the viewer may not see gets
// 404, as if it didn't exist.
pub fn Viewer.file_of(self, state: State, student: Str) -> File {
  claim if succeeds {
    result.reader.owner == student and (@id == student or @post is not none)
  }

  claim if succeeds and @id != student and @post is some(:faculty(department)) {
    any each in result.assessment.matches { each.department == department }
  }

  claim if succeeds {
    match @post {
      some(:faculty(department)) if @id != student => result.only_for == department
      else => result.only_for is none
    }
  }

  // The refusal is always the same, so it says nothing of the case, or of whether there is one.
  claim if fails refusal { identical(refusal, error.not_found()) }
  claim if @id == student or @post is some(:registrar | :dean) {
    succeeds == (state.cases.row(student) is not none)
  }

  claim if succeeds {
    state.cases.row(student)?.read(result.reader) is some(saved) and identical(saved, result.case)
  }

  claim if succeeds and result.case.statement is none {
    audit.passes_spec(state, result.case, result.assessment.credit)
      and assessment.shows_reviews(result.assessment.matches, result.case.reviews)
  }

  if @id != student and @post is none { fail error.not_found() }
  reader = private_rows.read_as(student)
  case = error.found(state.cases.get(student)).read(reader) else panic("a case is its student's")
  standing = assessment.assess(state, case)
  var only_for: Code? = none
  if @id != student and @post is some(:faculty(department)) {
    if not standing.matches.any(each => each.department == department) { fail error.not_found() }
    only_for = department
  }

  File { reader, only_for, case, assessment: standing }
}

// The same, for an action about `subject` that only `party` may take.
pub fn Viewer.file_to_act_on(
  self,
  state: State,
  student: Str,
  party: Party,
  subject: Subject,
) -> File {
  file = @file_of(state, student)
  @must_act_as(party, state, student, subject)
  if party is :dean { @must_not_have_refused(state, file, subject) }
  file
}

pub fn File.view(self) -> View {
  claim match @only_for {
    some(department) => result.is_only_for(department)
      and result.matches == @assessment.matches.filter(each => each.department == department)
    none => result.transcript == @case.transcript
      and result.matches == @assessment.matches
      and result.credit == @assessment.credit
  }

  whole = View {
    student: @reader.owner,
    stage: @case.stage(),
    program: @case.program,
    transcript: @case.transcript,
    matches: @assessment.matches,
    credit: @assessment.credit,
  }

  if @only_for is some(department) { whole.part_for(department) } else { whole }
}

// Returns the case for a change to it. `version` is the one that its sender read, if they say.
pub fn File.open_case(self, version: Text?) -> Case {
  claim if succeeds { identical(result, @case) and result.statement is none }
  claim succeeds == (@case.statement is none and (version is none or version == @view().version()))

  if @case.statement is not none {
    fail error.conflict("the statement has been posted, and is final", code: "posted")
  }

  if version is some(named) and named != @view().version() {
    fail error.conflict("the case has changed since you read it", code: "case_changed")
  }

  @case
}

// The other entries are left out before a page is counted, so neither its size nor its cursor tells
// of them.
pub fn File.history(self, state: State, wanted: Wanted) -> store.Page<Entry> {
  claim if succeeds and @only_for is not none {
    every entry in result.items {
      any each in @view().matches { entry.step.subject() == :combination(each.combination) }
    }
  }

  shown = Set.of(@view().matches.map(each => each.combination))
  state.history.all().under(@reader.owner).page<Entry>(wanted.from, wanted.limit, (_, stored) => {
    // This ends the request as a panic would, but `page` promises nothing of a function that
    // panics.
    entry = stored.read(@reader) else fail error.new(500, "a row isn't under its student's id")
    is_shown = entry.step is :review(combination, _) and shown.has(combination)
    if @only_for is none or is_shown { entry } else { none }
  })
}

// A department is refused whether or not there is one.
pub fn File.statement(self) -> Statement {
  claim succeeds == (@only_for is none and @case.statement is not none)

  if @only_for is not none {
    fail error.forbidden("faculty aren't shown a student's statement")
  }

  error.found(@case.statement)
}

// The right to read one queue. A department's rows are owned by its code, and appeals by `deans`,
// which can't be a code.
pub check Desk { reader: Reader }
pub const deans = "deans"

claim every department: Code { department != deans }

pub fn Viewer.department_desk(self, department: Code) -> Desk {
  claim succeeds == (@post is some(:registrar | :dean) or @post == :faculty(department))
  claim if succeeds { result.reader.owner == department }

  if @post != :faculty(department) and not @oversees() {
    fail error.forbidden("that isn't your department")
  }

  Desk { reader: private_rows.read_as(department) }
}

pub fn Viewer.deans_desk(self) -> Desk {
  claim succeeds == (@post is some(:registrar | :dean))
  claim if succeeds { result.reader.owner == deans }

  @must_oversee()
  Desk { reader: private_rows.read_as(deans) }
}

pub fn Desk.name(self) -> Str { @reader.owner }

pub fn Desk.read(self, stored: Private<Waiting>) -> Waiting {
  stored.read(@reader) else panic("a queue is indexed by its rows' owner")
}
