// The stored data, and the rules that every change to it has to pass.
import server/private_rows { Private }
import server/saved_state { Tx }
import server/store
import ./audit
import ./cases { Case }
import ./catalog { Course, Program }
import ./combinations { Combination }
import ./duties
import ./entries { Entry, Step, Subject }
import ./precedents { Precedent }
import ./questions { Priority }
import ./refusals
import ./reviews { Note, Status }
import ./terms { Code }
import ./topics
import ./turns { Turn }

// A member who has no post is a student.
pub type Post = registrar | dean | faculty(Code)

pub data CourseIndexes { topic: store.Index<Text> }

pub CourseIndexes is store.Indexes<Text, Course> {
  fn add_keys(edit self, _code: Text, course: Course) {
    for topic in topics.keys(course.topics) { @topic.add(topic) }
  }
}

// `first_course` has the precedents in force, by their institution and their first course.
// `refusal` has each one that refuses, even if it's retired, by its author and its new course.
pub data PrecedentIndexes {
  first_course: store.Index<(Text, Text)>,
  refusal: store.Index<(Text, Text)>,
}

pub PrecedentIndexes is store.Indexes<Text, Precedent> {
  fn add_keys(edit self, _id: Text, precedent: Precedent) {
    if precedent.verdict is :not_equivalent {
      @refusal.add((precedent.author, precedent.combination.target))
    }

    if precedent.is_retired { return }
    @first_course.add((precedent.combination.institution, precedent.combination.courses[0]))
  }
}

// `program` and `old_course` have only open cases, and find those that a change may affect.
pub data CaseIndexes {
  stage: store.Index<Text>,
  program: store.Index<Text>,
  old_course: store.Index<(Text, Text)>,
}

pub CaseIndexes is store.Indexes<Text, Private<Case>> {
  fn add_keys(edit self, _student: Text, stored: Private<Case>) {
    case = stored.read_for_index(@program)
    @stage.add(case.stage().name)
    if case.stage() is :posted { return }
    @program.add(case.program)
    for course in case.transcript { @old_course.add((course.institution, course.code)) }
  }
}

// A row in a queue (queues.stet). An appeal has no priority.
pub data Waiting { subject: Subject, status: Status, priority: Priority? }

pub Waiting is store.Row {
  version = 2
  fn upgrade(take old: WaitingV1) -> Waiting {
    Waiting { subject: :combination(old.combination), status: old.status, priority: old.priority }
  }
}

// A row from before a course could be withheld.
data WaitingV1 { combination: Combination, status: Status, priority: Priority? }
pub WaitingV1 is store.Row

// `turn` has each queue in order, under its desk's name.
pub data WaitingIndexes { turn: store.Index<(Text, Turn)> }

pub WaitingIndexes is store.Indexes<(Text, Int), Private<Waiting>> {
  fn add_keys(edit self, key: (Text, Int), stored: Private<Waiting>) {
    @turn.add((stored.owner, Turn(key.0, stored.read_for_index(@turn))))
  }
}

pub data StaleIndexes { due: store.Due }

pub StaleIndexes is store.Indexes<Text, Moment> {
  fn add_keys(edit self, _student: Text, since: Moment) { @due.add(since) }
}

pub type State {
  // By member.
  pub posts: store.Table<Text, Post> = store.Table(),

  // By code.
  pub catalog: store.Table<Text, Course, store.InMemory, CourseIndexes> = store.Table(),
  pub programs: store.Table<Text, Program> = store.Table(),

  // By id, which is from oldest to newest.
  pub precedents: store.Table<Text, Precedent, store.InMemory, PrecedentIndexes> = store.Table(),

  // By student. Only `put_case` changes a case.
  pub readonly cases: store.Table<Text, Private<Case>, store.InMemory, CaseIndexes> = store.Table(),
  pub history: store.Table<(Text, Text), Private<Entry>> = store.Table(),
  pub stale: store.Table<Text, Moment, store.InMemory, StaleIndexes> = store.Table(),
  pub waiting: store.Table<(Text, Int), Private<Waiting>, store.InMemory, WaitingIndexes> =
    store.Table(),

  // The edition of the rules for questions that `waiting` follows (queues.stet).
  pub queues_edition: Int = 0,
}

pub State is store.Tables

pub fn State.new() -> State { State {} }

pub const database = saved_state.Database<State>.new()

// The catalog's entry for a code that was saved in a case or a ruling.
pub fn State.course(self, code: Str) -> Course {
  @catalog.get(code) else panic("no course is removed from the catalog")
}

pub fn State.precedents_under(self, institution: Text, code: Text) -> List<(Text, Precedent)> {
  claim every (id, precedent) in result { @precedents.row(id) == precedent }
  claim every id: Text {
    if @precedents.row(id) is some(precedent) and precedent.is_filed_under(institution, code) {
      result.has((id, precedent))
    }
  }

  @precedents.all_with_key(it => it.first_course, (institution, code)).to_list()
}

pub fn State.record(edit self, edit tx: Tx, student: Str, step: Step, note: Note) {
  entry = Entry { by: tx.user_id, at: tx.now, step, note }
  @history.insert((student, tx.new_id()), Private(student, entry))
}

// Each caller has to prove that what it changes is its user's to change. A route saves a case
// through changes.stet, which also updates its history and the queues.
pub fn State.put_case(edit self, tx: Tx, student: Str, take case: Case) {
  proved require duties.may_save_spec(
    self,
    tx.user_id,
    student,
    @cases.row(student)?.read(private_rows.read_as(student)),
    case,
  )

  proved require if @cases.row(student)?.read(private_rows.read_as(student)) is some(was) {
    refusals.gives_second_opinions_spec(self, tx.user_id, private_rows.read_as(student), was, case)
  }

  @cases.put(student, Private(student, case))
}

pub State is saved_state.Stored {
  keeps_members = true

  fn rules(before: State, after: State, edit tx: Tx) {
    // A new table won't compile until it's listed here.
    State {
      posts,
      catalog,
      programs,
      cases,
      precedents,
      history,
      waiting: _,
      stale: _,
      queues_edition: _,
    } = after

    // A registrar whom the operator names has a role, and is added by a change that has no caller.
    is_registrar = before.posts.get(tx.user_id) is some(:registrar)
    appointed = posts.all_changes(before.posts, (member, _, _) => {
      if member == tx.user_id { tx.role >= 1 and tx.caller_id.is_empty() } else { is_registrar }
    })

    kept_appointed = tx.keeps_rule("only a registrar appoints staff", appointed)
    proved require kept_appointed

    same_offer = catalog.all_changes(before.catalog, (_, _, _) => false)
      and programs.all_changes(before.programs, (_, _, _) => false)
    kept_offer =
      tx.keeps_rule("only a registrar edits the catalog or a program", is_registrar or same_offer)
    proved require kept_offer

    // Rulings and cases refer to these by their codes.
    still_there = catalog.all_changes(before.catalog, (_, _, course) => course is not none)
      and programs.all_changes(before.programs, (_, _, program) => program is not none)
    kept_still_there = tx.keeps_rule("no course or program is removed", still_there)
    proved require kept_still_there

    own_case = cases.all_changes(before.cases, (student, _, case) => {
      case is some(saved) and saved.owner == student
    })

    kept_own_case = tx.keeps_rule("a case belongs to its student, and is never removed", own_case)
    proved require kept_own_case

    right_people = cases.all_changes(before.cases, (student, earlier, later) => {
      reader = private_rows.read_as(student)
      case = later?.read(reader) else return true
      duties.may_save(before, tx.user_id, student, earlier?.read(reader), case)
    })

    // This one is proved where a case is saved, in `put_case`.
    tx.guard_rule("each part of a case is changed only by those whose job it is", right_people)

    is_final = cases.all_old_rows(before.cases, stored => {
      stored.read(private_rows.read_as(stored.owner))?.statement is none
    })

    kept_is_final = tx.keeps_rule("a case never changes once its statement is posted", is_final)
    proved require kept_is_final

    is_audited = cases.all_changes(before.cases, (student, _, later) => {
      case = later?.read(private_rows.read_as(student)) else return true
      statement = case.statement else return true
      is_registrar and tx.user_id != student and audit.passes(before, case, statement.credit)
    })

    kept_is_audited =
      tx.keeps_rule("a registrar posts a statement, which passes its audit", is_audited)
    proved require kept_is_audited

    // A posted case is final, so posting it would end an appeal without a dean.
    appeals_heard = cases.all_changes(before.cases, (student, _, later) => {
      case = later?.read(private_rows.read_as(student)) else return true
      case.statement is none
        or (case.reviews.all((_, status) => status is not :appealed)
          and case.withholdings.all((_, status) => status is not :appealed))
    })

    kept_appeals_heard = tx.keeps_rule("no statement is posted during an appeal", appeals_heard)
    proved require kept_appeals_heard

    second_opinion = cases.all_changes(before.cases, (student, earlier, later) => {
      reader = private_rows.read_as(student)
      was = earlier?.read(reader) else return true
      now = later?.read(reader) else return true
      refusals.gives_second_opinions(before, tx.user_id, reader, was, now)
    })

    // This one is proved in `put_case` too.
    tx.guard_rule("nobody decides an appeal against their own refusal", second_opinion)

    only_added = history.all_old_rows(before.history, _ => false)
    kept_only_added = tx.keeps_rule("history is never rewritten", only_added)
    proved require kept_only_added

    by_department = precedents.all_changes(before.precedents, (_, _, precedent) => {
      precedent is some(saved)
        and before.posts.get(tx.user_id) is some(:faculty(department))
        and before.catalog.get(saved.combination.target)?.department == department
    })

    kept_by_department =
      tx.keeps_rule("only its department makes or retires a precedent", by_department)
    proved require kept_by_department

    impartial = precedents.all_changes(before.precedents, (_, earlier, later) => {
      precedent = (earlier else later) else return true
      stored = before.cases.get(tx.user_id) else return true
      own = stored.read(private_rows.read_as(tx.user_id)) else return true
      own.statement is not none or not precedent.applies_to(own.transcript)
    })

    kept_impartial =
      tx.keeps_rule("nobody makes or retires a precedent for their own case", impartial)
    proved require kept_impartial

    as_stated = precedents.all_changes(before.precedents, (_, earlier, later) => {
      earlier is not some(stated) or later == Precedent { ..stated, is_retired: true }
    })

    kept_as_stated = tx.keeps_rule("a precedent can be retired, but not reworded", as_stated)
    proved require kept_as_stated
  }
}
