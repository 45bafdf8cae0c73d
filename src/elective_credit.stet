// What becomes of the credit that the awards leave: it's elective credit, or it's lost for a
// reason.
import json { Json }
import ./catalog { Electives }
import ./terms { Code, Credits }
import ./transcript { OldCourse }
import ./withholdings { Status, Withholdings }

pub type Reason = no_electives | low_grade | withheld | over_limit

// Where an old course's credits went. It has a `reason` if any were lost, and a `status` if a
// registrar has withheld it.
pub data CourseLine is Json {
  institution: Code,
  code: Code,
  in_award: Credits,
  elective: Credits,
  lost: Credits,
  reason: Reason?,
  status: Status?,
}

// What decides one student's elective credit.
pub data Policy { electives: Electives?, withholdings: Withholdings }

fn Policy.is_below_minimum(self, course: OldCourse) -> Bool {
  @electives is some(offered) and course.grade.rank < offered.minimum_grade.rank
}

fn Policy.withholds(self, course: OldCourse) -> Bool {
  @withholdings.get(course.id()) is some(status) and status.is_withheld
}

// An award draws first on the courses whose remainder would be lost anyway.
pub fn Policy.is_drawn_first(self, course: OldCourse) -> Bool {
  @is_below_minimum(course) or @withholds(course)
}

// The first reason why a course can have no elective credit at all.
fn Policy.bar(self, course: OldCourse) -> Reason? {
  if @electives is none {
    :no_electives
  } else if @is_below_minimum(course) {
    :low_grade
  } else if @withholds(course) {
    :withheld
  } else {
    none
  }
}

// `drawn` has what the awards took from each course of the transcript.
pub fn Policy.account(self, transcript: [OldCourse], drawn: [Credits]) -> List<CourseLine> {
  var room: Credits = if @electives is some(offered) {
    max(offered.up_to - drawn.sum(), 0)
  } else {
    0
  }

  var lines = List<CourseLine>()
  for place, course in transcript {
    left = course.earned() - drawn[place]
    bar = @bar(course)
    elective: Credits = if bar is none { min(left, room) } else { 0 }
    room -= elective
    lines.push(CourseLine {
      institution: course.institution,
      code: course.code,
      in_award: drawn[place],
      elective,
      lost: left - elective,
      reason: if elective == left { none } else { bar else :over_limit },
      status: @withholdings.get(course.id()),
    })
  }

  lines
}
