// The stored data. state_rules.stet has the rules that every change to it has to pass.
part state_rules

import server/private_rows { Private }
import server/saved_state { Tx }
import server/store
import ./audit
import ./cases { Case }
import ./catalog { Course, Program }
import ./combinations { Combination }
import ./duties
import ./entries { Entry, Step, Subject }
import ./precedents { Precedent }
import ./questions { Priority }
import ./refusals
import ./reviews { Note, Status }
import ./terms { Code }
import ./topics
import ./turns { Turn }

// A member who has no post is a student.
pub type Post = registrar | dean | faculty(Code)

pub data CourseIndexes { topic: store.Index<Text> }

pub CourseIndexes is store.Indexes<Text, Course> {
  fn add_keys(edit self, _code: Text, course: Course) {
    for topic in topics.keys(course.topics) { @topic.add(topic) }
  }
}

// `first_course` has the precedents in force, by their institution and their first course.
// `refusal` has each one that refuses, even if it's retired, by its author and its new course.
pub data PrecedentIndexes {
  first_course: store.Index<(Text, Text)>,
  refusal: store.Index<(Text, Text)>,
}

pub PrecedentIndexes is store.Indexes<Text, Precedent> {
  fn add_keys(edit self, _id: Text, precedent: Precedent) {
    if precedent.verdict is :not_equivalent {
      @refusal.add((precedent.author, precedent.combination.target))
    }

    if precedent.is_retired { return }
    @first_course.add((precedent.combination.institution, precedent.combination.courses[0]))
  }
}

// `program` and `old_course` have only open cases, and find those that a change may affect.
pub data CaseIndexes {
  stage: store.Index<Text>,
  program: store.Index<Text>,
  old_course: store.Index<(Text, Text)>,
}

pub CaseIndexes is store.Indexes<Text, Private<Case>> {
  fn add_keys(edit self, _student: Text, stored: Private<Case>) {
    case = stored.read_for_index(@program)
    @stage.add(case.stage().name)
    if case.stage() is :posted { return }
    @program.add(case.program)
    for course in case.transcript { @old_course.add((course.institution, course.code)) }
  }
}

// A row in a queue (queues.stet). An appeal has no priority.
pub data Waiting { subject: Subject, status: Status, priority: Priority? }

pub Waiting is store.Row {
  version = 2
  fn upgrade(take old: WaitingV1) -> Waiting {
    Waiting { subject: :combination(old.combination), status: old.status, priority: old.priority }
  }
}

// A row from before a course could be withheld.
data WaitingV1 { combination: Combination, status: Status, priority: Priority? }
pub WaitingV1 is store.Row

// `turn` has each queue in order, under its desk's name.
pub data WaitingIndexes { turn: store.Index<(Text, Turn)> }

pub WaitingIndexes is store.Indexes<(Text, Int), Private<Waiting>> {
  fn add_keys(edit self, key: (Text, Int), stored: Private<Waiting>) {
    @turn.add((stored.owner, Turn(key.0, stored.read_for_index(@turn))))
  }
}

pub data StaleIndexes { due: store.Due }

pub StaleIndexes is store.Indexes<Text, Moment> {
  fn add_keys(edit self, _student: Text, since: Moment) { @due.add(since) }
}

pub type State {
  // By member.
  pub posts: store.Table<Text, Post> = store.Table(),

  // By code.
  pub catalog: store.Table<Text, Course, store.InMemory, CourseIndexes> = store.Table(),
  pub programs: store.Table<Text, Program> = store.Table(),

  // By id, which is from oldest to newest.
  pub precedents: store.Table<Text, Precedent, store.InMemory, PrecedentIndexes> = store.Table(),

  // By student. Only `put_case` changes a case.
  pub readonly cases: store.Table<Text, Private<Case>, store.InMemory, CaseIndexes> = store.Table(),
  pub history: store.Table<(Text, Text), Private<Entry>> = store.Table(),
  pub stale: store.Table<Text, Moment, store.InMemory, StaleIndexes> = store.Table(),
  pub waiting: store.Table<(Text, Int), Private<Waiting>, store.InMemory, WaitingIndexes> =
    store.Table(),

  // The edition of the rules for questions that `waiting` follows (queues.stet).
  pub queues_edition: Int = 0,
}

pub State is store.Tables

pub fn State.new() -> State { State {} }

pub const database = saved_state.Database<State>.new()

// The catalog's entry for a code that was saved in a case or a ruling.
pub fn State.course(self, code: Str) -> Course {
  @catalog.get(code) else panic("no course is removed from the catalog")
}

pub fn State.precedents_under(self, institution: Text, code: Text) -> List<(Text, Precedent)> {
  claim every (id, precedent) in result { @precedents.row(id) == precedent }
  claim every id: Text {
    if @precedents.row(id) is some(precedent) and precedent.is_filed_under(institution, code) {
      result.has((id, precedent))
    }
  }

  @precedents.all_with_key(it => it.first_course, (institution, code)).to_list()
}

pub fn State.record(edit self, edit tx: Tx, student: Str, step: Step, note: Note) {
  entry = Entry { by: tx.user_id, at: tx.now, step, note }
  @history.insert((student, tx.new_id()), Private(student, entry))
}

// Each caller has to prove that what it changes is its user's to change. A route saves a case
// through changes.stet, which also updates its history and the queues.
pub fn State.put_case(edit self, tx: Tx, student: Str, take case: Case) {
  proved require duties.may_save_spec(
    self,
    tx.user_id,
    student,
    @cases.row(student)?.read(private_rows.read_as(student)),
    case,
  )

  proved require if @cases.row(student)?.read(private_rows.read_as(student)) is some(was) {
    refusals.gives_second_opinions_spec(self, tx.user_id, private_rows.read_as(student), was, case)
  }

  @cases.put(student, Private(student, case))
}
