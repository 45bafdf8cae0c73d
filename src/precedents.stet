// A department's standing ruling, which is reused for each student that it covers.
import error
import json { Json }
import ./combinations { Combination }
import ./transcript { Grade, OldCourse, Year }

pub type Verdict = equivalent | not_equivalent

// The years are those in which the old courses were taken.
pub data Scope { first_year: Year, last_year: Year, minimum_grade: Grade }
  where first_year <= last_year

// A scope as a client writes it. It has no defaults, so that a ruling never reaches further than
// its department said.
pub data SentScope is Json { first_year: Year, last_year: Year, minimum_grade: Grade }

pub fn SentScope.checked(self) -> Scope {
  SentScope { first_year, last_year, minimum_grade } = self
  if first_year > last_year { fail error.bad_request("the first year is after the last") }
  Scope { first_year, last_year, minimum_grade }
}

pub data Precedent {
  combination: Combination,
  verdict: Verdict,
  scope: Scope,
  author: Text,
  is_retired: Bool = false,
}

fn Scope.covers(self, course: OldCourse) -> Bool {
  @first_year <= course.year <= @last_year and course.grade.rank >= @minimum_grade.rank
}

pub fn Precedent.applies_to(self, transcript: [OldCourse]) -> Bool {
  claim result == (not @is_retired and @covers(transcript))

  not @is_retired and @covers(transcript)
}

// Whether a student's courses are within its years and have its grade, even if it's retired.
pub fn Precedent.covers(self, transcript: [OldCourse]) -> Bool {
  claim result == every code in @combination.courses {
    any course in transcript {
      course.institution == @combination.institution
        and course.code == code
        and course.grade is not :f
        and @scope.first_year <= course.year <= @scope.last_year
        and course.grade.rank >= @scope.minimum_grade.rank
    }
  }

  @combination.courses.all(code => transcript.any(course => {
    course.institution == @combination.institution
      and course.code == code
      and course.earned() > 0
      and @scope.covers(course)
  }))
}

// Those in force are looked up by the first of their old courses.
pub spec fn Precedent.is_filed_under(self, institution: Text, code: Text) -> Bool {
  not @is_retired and @combination.institution == institution and @combination.courses[0] == code
}
