// These tests break each rule in `State.rules` on purpose. The routes never do, so nothing else
// would notice if a rule were weakened or removed.
import ./cases { Statement }
import ./credit { Accepted }
import ./elective_credit { Policy }
import ./precedents { Scope, Verdict }
import ./reviews { Action }
import ./samples { combination, old_course }
import ./transcript { OldCourse, Transcript }
import ./withholdings

const everyone: List<Text> = ["", "ann", "bo", "dora", "eve", "max", "mia", "rita"]

fn statistics() -> Course {
  Course { title: "Statistics", department: "MATH", credits: 3, topics: [] }
}

fn precedent(last_year: Int = 2024) -> Precedent {
  Precedent {
    combination: combination("M1", "STAT"),
    verdict: :equivalent,
    scope: Scope { first_year: 2020, last_year, minimum_grade: :c },
    author: "max",
  }
}

fn open_case() -> Case { Case { program: "BSC", transcript: [old_course("M1")] } }

fn posted_case(precedent_id: Text?) -> Case {
  accepted = Accepted {
    combination: combination("M1", "STAT"),
    course: statistics(),
    precedent: precedent_id,
  }

  total = credit.tally(open_case().transcript, [accepted], [], Policy {
    electives: none,
    withholdings: Map(),
  })

  statement = Statement { posted_by: "rita", posted_at: Moment.epoch(), matches: [], credit: total }

  Case { ..open_case(), statement }
}

fn State.save(edit self, student: Str, take case: Case) {
  @cases.put(student, Private(student, case))
}

// Returns who the rules let make this edit. Ann, Dora and Mia have open cases, and Bo's is posted.
fn allowed(make_edit: fn(edit State)) -> List<Text> { allowed_from(open_case(), make_edit) }

fn allowed_from(open: Case, make_edit: fn(edit State)) -> List<Text> {
  allowed_in(college(open), make_edit)
}

fn college(open: Case) -> State {
  var before = State(), setting_up = saved_state.fake_tx("ann", Moment.epoch())
  before.posts.put("rita", :registrar)
  before.posts.put("dora", :dean)
  before.posts.put("max", :faculty("MATH"))
  before.posts.put("mia", :faculty("MATH"))
  before.posts.put("eve", :faculty("ENGL"))
  before.catalog.put("STAT", statistics())
  before.programs.put("BSC", Program { title: "Science", requirements: [] })
  before.precedents.put("current", precedent())
  before.precedents.put("lapsed", precedent(last_year: 2023))
  for student in ["ann", "dora", "mia"] { before.save(student, open) }
  before.save("bo", posted_case("current"))
  before.record(edit setting_up, "ann", :review(combination("M1", "STAT"), :refer), "")
  before
}

fn allowed_in(before: State, make_edit: fn(edit State)) -> List<Text> {
  var after = copy before
  make_edit(edit after)
  everyone.filter(member => {
    var tx = saved_state.fake_tx(member, Moment.epoch())
    saved_state.run_rules(before, after, edit tx)
    tx.broken_rule is none
  })
}

test "only a registrar appoints staff, or edits the catalog or a transcript" {
  expect allowed(state => state.posts.put("ann", :registrar)) == ["rita"]
  expect allowed(state => state.catalog.put("NEW", statistics())) == ["rita"]
  expect allowed(state => state.save("ann", Case { ..open_case(), transcript: [old_course("M2")] }))
    == ["rita"]
  expect allowed(state => state.save("ann", Case { ..open_case(), program: "BA" })) == ["rita"]
}

test "a registrar can't change their own post, or open their own case" {
  expect allowed(state => state.posts.put("rita", :dean)) == []
  expect allowed(state => state.save("rita", open_case())) == []
}

test "nobody removes a course, a case, a precedent or history, or gives a case away" {
  expect allowed(state => state.catalog.remove("STAT")) == []
  expect allowed(state => state.cases.remove("ann")) == []
  expect allowed(state => state.precedents.remove("lapsed")) == []
  expect allowed(state => { _ = state.history.remove_range(:under("ann")) }) == []
  expect allowed(state => state.cases.put("ann", Private("bo", open_case()))) == []
}

// Mia is in the department too, but a precedent for 2024 would apply to her own case.
test "only its department makes or retires a precedent, and nobody widens one" {
  expect allowed(state => state.precedents.put("new", precedent(last_year: 2023))) == ["max", "mia"]
  expect allowed(state => state.precedents.put("new", precedent())) == ["max"]
  expect allowed(state => state.precedents.put("current", Precedent {
    ..precedent(),
    is_retired: true,
  })) == ["max"]

  expect allowed(state => state.precedents.put("lapsed", precedent())) == []
}

fn reviewed_case(status: Status) -> Case {
  Case { ..open_case(), reviews: Map.of_pairs([(combination("M1", "STAT"), status)]) }
}

fn may_review(student: Str, status: Status, was: Status? = none) -> List<Text> {
  open = if was is some(earlier) { reviewed_case(earlier) } else { open_case() }
  allowed_from(open, state => state.save(student, reviewed_case(status)))
}

test "each ruling comes from the right person, and never from the student" {
  expect may_review("ann", each(:approved, :refused, :needs_syllabus)) == ["max", "mia"]
  expect may_review("ann", each(:granted, :denied), was: :appealed) == ["dora"]
  expect may_review("ann", each(:asked, :appealed)) == ["ann", "rita"]
  expect may_review("mia", :approved) == ["max"]
    and may_review("dora", :granted, was: :appealed) == []
}

test "a dean decides only an appeal, nobody else ends one, and the decision is final" {
  (was, now) = (each(Status.all), each(Status.all))
  if was == now { return }
  is_decision = now is :granted | :denied
  if was is :appealed and is_decision {
    expect may_review("ann", now, was) == ["dora"] and may_review("ann", now) == []
  } else if is_decision or was is :appealed | :granted | :denied {
    expect may_review("ann", now, was) == []
  }
}

// Dora is the only dean.
fn may_decide(before: State) -> Text {
  allowed_in(before, state => state.save("ann", reviewed_case(each(:granted, :denied)))).join(" ")
}

test "a dean can't decide an appeal if the history has their refusal of it" {
  (member, student, action) = (each("dora", "max"), each("ann", "mia"), each(Action.all))
  var before = college(reviewed_case(:appealed))
  var tx = saved_state.fake_tx(member, Moment.epoch() + 1h)
  before.record(edit tx, student, :review(combination("M1", "STAT"), action), "")
  is_own = member == "dora" and student == "ann" and action is :refuse | :revoke
  expect may_decide(before) == if is_own { "" } else { "dora" }
}

test "a dean can't decide an appeal if they wrote a precedent that refuses it" {
  (author, last_year) = (each("dora", "max"), each(2023, 2024))
  (verdict, is_retired) = (each(Verdict.all), each(false, true))
  var before = college(reviewed_case(:appealed))
  before.precedents.put("new", Precedent { ..precedent(last_year), author, verdict, is_retired })
  is_own = author == "dora" and last_year == 2024 and verdict is :not_equivalent
  expect may_decide(before) == if is_own { "" } else { "dora" }
}

fn held_case(status: withholdings.Status?) -> Case {
  var case = open_case()
  if status is some(held) { case.withholdings[old_course("M1").id()] = held }
  case
}

test "each change to a withholding comes from the right person" {
  statuses: List<withholdings.Status?> = [none, :withheld, :appealed, :granted, :denied]
  (was, now) = (each(statuses), each(statuses))
  if was == now { return }
  expected = match (was, now) {
    (none, some(:withheld)) | (some(:withheld), none) => "rita"
    (some(:withheld), some(:appealed)) => "ann rita"
    (some(:appealed), some(:granted | :denied)) => "dora"
    else => ""
  }

  expect allowed_from(held_case(was), state => state.save("ann", held_case(now))).join(" ")
    == expected
}

test "nobody withholds or restores their own course, or opens a case with one withheld" {
  (was, now) = each((open_case(), held_case(:withheld)), (held_case(:withheld), open_case()))
  var before = college(was)
  before.posts.put("ann", :registrar)
  expect allowed_in(before, state => state.save("ann", now)) == ["rita"]
  expect allowed(state => state.save("new", held_case(:withheld))) == []
}

test "a withholding is removed when its course is corrected" {
  held = held_case(each(withholdings.Status.all))
  transcript: Transcript = [old_course("M1", grade: :d)]
  expect allowed_from(held, state => state.save("ann", Case { ..open_case(), transcript }))
    == ["rita"]
  expect allowed_from(held, state => state.save("ann", Case { ..held, transcript })) == []
}

test "a dean can't decide an appeal if the history has them withholding its course" {
  (member, student, code) = (each("dora", "rita"), each("ann", "mia"), each("M1", "M2"))
  (action, decided) = (each(withholdings.Action.all), held_case(each(:granted, :denied)))
  var before = college(held_case(:appealed))
  var tx = saved_state.fake_tx(member, Moment.epoch() + 1h)
  before.record(edit tx, student, :withholding(old_course(code).id(), action), "")
  is_own = member == "dora" and student == "ann" and code == "M1" and action is :withhold
  expect allowed_in(before, state => state.save("ann", decided)).join(" ")
    == if is_own { "" } else { "dora" }
}

test "only the department reverses its ruling, and nobody turns it back into a question" {
  expect may_review("ann", :approved, was: :refused) == ["max", "mia"]
  expect may_review("ann", :refused, was: :approved) == ["max", "mia"]
  expect may_review("ann", each(:asked, :needs_syllabus), was: each(Status.approved, :refused))
    == []
}

test "a ruling is removed when its course is corrected, and only then" {
  ruled = reviewed_case(each(:approved, :refused, :denied))
  transcript: Transcript = [old_course("M1", grade: :d)]
  expect allowed_from(ruled, state => state.save("ann", Case { ..open_case(), transcript }))
    == ["rita"]
  expect allowed_from(ruled, state => state.save("ann", Case { ..ruled, transcript })) == []
  expect allowed_from(ruled, state => state.save("ann", open_case())) == []
}

test "a correction takes a decision away if its course's facts change, and never otherwise" {
  m1 = old_course("M1", topics: "x é")
  (corrected, stands) = each(
    (OldCourse { ..m1, title: "Mended" }, true),
    (OldCourse { ..m1, topics: ["E\u{301}", " X ", "x"] }, true),
    (OldCourse { ..m1, topics: ["x", "e"] }, false),
    (OldCourse { ..m1, topics: ["x"] }, false),
    (OldCourse { ..m1, topics: ["x", "é", "y"] }, false),
    (OldCourse { ..m1, credits: 3.01 }, false),
    (OldCourse { ..m1, year: 2023 }, false),
    (OldCourse { ..m1, grade: :b_plus }, false),
    (OldCourse { ..m1, code: "M2" }, false),
    (OldCourse { ..m1, institution: "CITY" }, false),
  )

  decided = Case { ..each(reviewed_case(:granted), held_case(:denied)), transcript: [m1] }
  transcript: Transcript = [old_course("OTHER"), corrected]
  (kept, cleared) = (Case { ..decided, transcript }, Case { ..open_case(), transcript })
  (right, wrong) = if stands { (kept, cleared) } else { (cleared, kept) }
  expect allowed_from(decided, state => state.save("ann", right)) == ["rita"]
  expect allowed_from(decided, state => state.save("ann", wrong)) == []

  var case = copy decided
  expect case.correct(transcript).is_empty() == stands and case == right
}

test "a statement is posted by a registrar, rests on rulings that apply, and is final" {
  expect allowed(state => state.save("ann", posted_case("current"))) == ["rita"]
  expect allowed(state => state.save("ann", posted_case("lapsed"))) == []
  expect allowed(state => state.save("ann", posted_case(none))) == []
  expect allowed(state => state.save("rita", posted_case("current"))) == []
  expect allowed(state => state.save("bo", open_case())) == []
}

test "nobody posts a statement while an appeal waits" {
  status = each(Status.all)
  open = Case { ..open_case(), reviews: Map.of_pairs([(combination("M1", "OTHER"), status)]) }
  posted = Case { ..open, statement: posted_case("current").statement }
  expect allowed_from(open, state => state.save("ann", posted)).join(" ")
    == if status is :appealed { "" } else { "rita" }
}

test "nobody posts a statement while a withholding is appealed" {
  status = each(withholdings.Status.all)
  posted = Case { ..held_case(status), statement: posted_case("current").statement }
  expect allowed_from(held_case(status), state => state.save("ann", posted)).join(" ")
    == if status is :appealed { "" } else { "rita" }
}
