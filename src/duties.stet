// Who may change each part of a stored case. This is apart from the routes' own checks in
// access.stet, so that one slip can't get past both.
import ./cases { Case }
import ./combinations { Combination }
import ./entries { Subject }
import ./reviews { Party, Reviews, Status }
import ./state { State }
import ./transcript { CourseId, changed_courses }
import ./withholdings

// Whether `member` may save `student`'s case as it is `now`. `earlier` is none for a new case.
pub spec fn may_save_spec(
  state: State,
  member: Str,
  student: Str,
  earlier: Case?,
  now: Case,
) -> Bool {
  was = earlier else return may_open(state, member, student, now)
  may_correct(state, member, student, was, now)
    and may_review(state, member, student, was.reviews, now.reviews)
    and keeps_standing_reviews_spec(was, now)
    and keeps_to_withholding_roles_spec(state, member, student, was, now)
}

// The same, for the store to check. Comparing topics takes memory, so a proof can't tell that this
// returns, and goes by the spec.
pub fn may_save(state: State, member: Str, student: Str, earlier: Case?, now: Case) -> Bool {
  claim result == may_save_spec(state, member, student, earlier, now)

  was = earlier else return may_open(state, member, student, now)
  may_correct(state, member, student, was, now)
    and may_review(state, member, student, was.reviews, now.reviews)
    and keeps_standing_reviews(was, now)
    and keeps_to_withholding_roles(state, member, student, was, now)
}

fn manages(state: State, member: Str, student: Str) -> Bool {
  member != student and state.posts.get(member) is some(:registrar)
}

fn may_open(state: State, member: Str, student: Str, new: Case) -> Bool {
  manages(state, member, student) and new.reviews.is_empty() and new.withholdings.is_empty()
}

fn may_correct(state: State, member: Str, student: Str, was: Case, now: Case) -> Bool {
  manages(state, member, student)
    or (was.transcript == now.transcript and was.program == now.program)
}

fn may_review(state: State, member: Str, student: Str, was: Reviews, now: Reviews) -> Bool {
  claim result == every combination: Combination {
    if now.get(combination) is some(status) and was.get(combination) != status {
      is_party(
        state,
        changed_by(was.get(combination), status),
        member,
        student,
        :combination(combination),
      )
    }
  }

  now.all((combination, status) => {
    earlier = was.get(combination)
    earlier == status
      or is_party(state, changed_by(earlier, status), member, student, :combination(combination))
  })
}

// Whose job it is to change a stored review from one status to another, if it's anyone's. A
// suggestion isn't stored, and nor is a precedent's answer to an open question, so a stored review
// may skip a step of reviews.next_status.
pub table changed_by(was: Status?, now: Status) -> Party? {
  some(:appealed) | :granted or :denied                  => :dean
  some(:appealed) or some(:granted) or some(:denied) | _ => none
  _               | :granted or :denied                  => none
  _               | :approved or :refused                => :department
  some(:approved) | _                                    => none
  _               | :appealed                            => :applicant
  some(:refused)  | _                                    => none
  _               | :needs_syllabus                      => :department
  _               | :asked                               => :applicant
}

fn is_party(state: State, party: Party?, member: Str, student: Str, subject: Subject) -> Bool {
  post = state.posts.get(member)
  match party {
    some(:dean) => member != student and post is some(:dean)
    some(:registrar) => member != student and post is some(:registrar)
    some(:applicant) => member == student or post is some(:registrar)
    some(:department) => member != student
      and post is some(:faculty(department))
      and subject is :combination(combination)
      and state.catalog.get(combination.target)?.department == department
    some(:service) | none => false
  }
}

// Whether the reviews that remain are just those whose courses haven't changed. Removing any other
// refusal would let a precedent overrule it.
spec fn keeps_standing_reviews_spec(was: Case, now: Case) -> Bool {
  every combination: Combination {
    if was.reviews.has(combination) {
      now.reviews.has(combination) == combination.stands(was.transcript, now.transcript)
    }
  }
}

fn keeps_standing_reviews(was: Case, now: Case) -> Bool {
  claim result == keeps_standing_reviews_spec(was, now)

  changed = changed_courses(was.transcript, now.transcript)
  was.reviews.all((combination, _) => {
    now.reviews.has(combination) == changed.all(course => not combination.includes(course))
  })
}

// A course whose facts change loses its status, and any other's is changed only by the right party.
spec fn keeps_to_withholding_roles_spec(
  state: State,
  member: Str,
  student: Str,
  was: Case,
  now: Case,
) -> Bool {
  every course: CourseId {
    if course.stands(was.transcript, now.transcript) {
      may_change_withholding(state, member, student, was, now, course)
    } else {
      not now.withholdings.has(course)
    }
  }
}

fn keeps_to_withholding_roles(
  state: State,
  member: Str,
  student: Str,
  was: Case,
  now: Case,
) -> Bool {
  claim result == keeps_to_withholding_roles_spec(state, member, student, was, now)

  changed = changed_courses(was.transcript, now.transcript)
  (was.withholdings.keys() + now.withholdings.keys()).all(course => {
    if changed.all(each => each.id() != course) {
      may_change_withholding(state, member, student, was, now, course)
    } else {
      not now.withholdings.has(course)
    }
  })
}

fn may_change_withholding(
  state: State,
  member: Str,
  student: Str,
  was: Case,
  now: Case,
  course: CourseId,
) -> Bool {
  (earlier, later) = (was.withholdings.get(course), now.withholdings.get(course))
  earlier == later
    or is_party(state, course_changed_by(earlier, later), member, student, :course(course))
}

table course_changed_by(was: withholdings.Status?, now: withholdings.Status?) -> Party? {
  none            | some(:withheld)                 => :registrar
  some(:withheld) | none                            => :registrar
  some(:withheld) | some(:appealed)                 => :applicant
  some(:appealed) | some(:granted) or some(:denied) => :dean
  _               | _                               => none
}

// Whatever my post, all that I can do to my own case is to ask or to appeal. I can't erase a
// ruling.
pub proof fn nobody_judges_their_own_case(
  state: State,
  me: Str,
  was: Case,
  now: Case,
  about: Combination,
) {
  require may_save_spec(state, me, me, was, now)
  claim now.transcript == was.transcript
  claim now.reviews.get(about) == was.reviews.get(about)
    or (was.reviews.get(about), now.reviews.get(about)) is (
      none | some(:asked | :needs_syllabus),
      some(:asked | :appealed),
    ) | (some(:refused), some(:appealed))
}

// The department that refused me has no say in my appeal, and can't undo the dean's decision.
pub proof fn only_a_dean_ends_an_appeal(
  state: State,
  member: Str,
  me: Str,
  was: Case,
  now: Case,
  about: Combination,
) {
  require may_save_spec(state, member, me, was, now), now.transcript == was.transcript
  require was.reviews.get(about) is some(:appealed | :granted | :denied)
  claim now.reviews.get(about) == was.reviews.get(about)
    or (was.reviews.get(about) is some(:appealed) and state.posts.row(member) is some(:dean))
}

// Whatever my post, I can't lift my own withholding. All that I can do is to appeal it.
pub proof fn nobody_restores_their_own_course(
  state: State,
  me: Str,
  was: Case,
  now: Case,
  about: CourseId,
) {
  require may_save_spec(state, me, me, was, now)
  claim now.withholdings.get(about) == was.withholdings.get(about)
    or (was.withholdings.get(about), now.withholdings.get(about))
      is (some(:withheld), some(:appealed))
}

// The registrar who withheld my course can't end my appeal, or undo the dean's decision.
pub proof fn only_a_dean_ends_an_appeal_about_a_course(
  state: State,
  member: Str,
  me: Str,
  was: Case,
  now: Case,
  about: CourseId,
) {
  require may_save_spec(state, member, me, was, now), now.transcript == was.transcript
  require was.withholdings.get(about) is some(:appealed | :granted | :denied)
  claim now.withholdings.get(about) == was.withholdings.get(about)
    or (was.withholdings.get(about) is some(:appealed) and state.posts.row(member) is some(:dean))
}
