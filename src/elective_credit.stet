// What becomes of the credit that the awards leave: it's elective credit, or it's lost for a
// reason.
import json { Json }
import ./catalog { Electives }
import ./terms { Code, Credits }
import ./transcript { CourseId, OldCourse }
import ./withholdings { Status, Withholdings }

pub type Reason = no_electives | low_grade | withheld | over_limit

// Where an old course's credits went. It has a `reason` if any were lost, and a `status` if a
// registrar has withheld it.
pub data CourseLine is Json {
  institution: Code,
  code: Code,
  in_award: Credits,
  elective: Credits,
  lost: Credits,
  reason: Reason?,
  status: Status?,
}

// What decides one student's elective credit.
pub data Policy { electives: Electives?, withholdings: Withholdings }

// Whether each credit that the course earned is in just one place, and any loss has a reason. This
// and `keeps_to` judge `account`, so they share none of its helpers.
pub fn CourseLine.accounts_for(self, course: OldCourse) -> Bool {
  earned = course.earned()
  @institution == course.institution
    and @code == course.code
    and 0 <= @in_award <= earned
    and 0 <= @elective <= earned
    and 0 <= @lost <= earned
    and @in_award + @elective + @lost == earned
    and (@reason is none) == (@lost == 0)
}

// Whether it has elective credit only if its course may, and any reason is the first that's true of
// a student who's `awarded` that much in all.
pub fn CourseLine.keeps_to(self, policy: Policy, course: OldCourse, awarded: Credits) -> Bool {
  offered = policy.electives else return @elective == 0 and @reason is none | some(:no_electives)
  status = policy.withholdings.get(CourseId { institution: course.institution, code: course.code })
  if course.grade.rank < offered.minimum_grade.rank {
    @elective == 0 and @reason is none | some(:low_grade)
  } else if status is some(:withheld | :appealed | :denied) {
    @elective == 0 and @reason is none | some(:withheld)
  } else {
    (@elective == 0 or awarded <= offered.up_to)
      and (@reason is none or (@reason is some(:over_limit) and awarded >= offered.up_to))
  }
}

pub fn Policy.is_below_minimum(self, course: OldCourse) -> Bool {
  @electives is some(offered) and course.grade.rank < offered.minimum_grade.rank
}

fn Policy.withholds(self, course: OldCourse) -> Bool {
  @withholdings.get(course.id()) is some(status) and status.is_withheld
}

// An award draws first on the courses whose remainder would be lost anyway.
pub fn Policy.is_drawn_first(self, course: OldCourse) -> Bool {
  @is_below_minimum(course) or @withholds(course)
}

// The first reason why a course can have no elective credit at all.
fn Policy.bar(self, course: OldCourse) -> Reason? {
  if @electives is none {
    :no_electives
  } else if @is_below_minimum(course) {
    :low_grade
  } else if @withholds(course) {
    :withheld
  } else {
    none
  }
}

// `drawn` has what the awards took from each course of the transcript.
pub fn Policy.account(self, transcript: [OldCourse], drawn: [Credits]) -> List<CourseLine> {
  proved require drawn.size == transcript.size
  proved require every place, course in transcript { 0 <= drawn[place] <= course.earned() }
  claim result.size == transcript.size
  claim every place, course in transcript {
    result[place].in_award == drawn[place] and result[place].accounts_for(course)
  }

  claim every place, course in transcript {
    result[place].keeps_to(self, course, drawn.sum() + result.sum(line => line.elective))
  }

  claim result.sum(line => line.in_award) == drawn.sum()
  claim drawn.sum() + result.sum(line => line.elective) <= transcript.sum(course => course.earned())

  var room: Credits = if @electives is some(offered) {
    max(offered.up_to - drawn.sum(), 0)
  } else {
    0
  }

  var lines = List<CourseLine>()
  spec var given: Credits = 0
  for place, course in transcript {
    invariant lines.size == place and room >= 0
    invariant lines.sum(line => line.in_award) == drawn[..place].sum()
    invariant given == lines.sum(line => line.elective) and given >= 0
    invariant drawn[..place].sum() + given <= transcript[..place].sum(each => each.earned())
    invariant if @electives is some(offered) { room + given == max(offered.up_to - drawn.sum(), 0) }
    invariant every at, line in lines {
      line.in_award == drawn[at] and line.accounts_for(transcript[at])
    }

    invariant every at, line in lines { line.keeps_to(self, transcript[at], drawn.sum() + given) }

    left = course.earned() - drawn[place]
    bar = @bar(course)
    elective: Credits = if bar is none { min(left, room) } else { 0 }
    room -= elective
    spec given += elective
    lines.push(CourseLine {
      institution: course.institution,
      code: course.code,
      in_award: drawn[place],
      elective,
      lost: left - elective,
      reason: if elective == left { none } else { bar else :over_limit },
      status: @withholdings.get(course.id()),
    })
  }

  lines
}
