// What a ruling is about: some courses from one institution, in place of one of this college's.
import json { Json }
import ./ledger
import ./terms { Code, Credits, are_distinct }
import ./transcript { OldCourse, Transcript }

pub type CourseCodes = List<Code>
  where 1 <= it.size <= 4 and are_distinct(it), "must have 1 to 4 different courses"

// The courses are sorted, so that a combination can be compared and used as a key.
pub data Combination is Json { institution: Code, courses: CourseCodes, target: Code }
  where courses.is_sorted()

pub Combination is Ordered

// A combination as a client writes it, with its courses in any order.
pub data SentCombination is Json { institution: Code, courses: CourseCodes, target: Code }

pub fn SentCombination.sorted(self) -> Combination {
  Combination { institution: @institution, courses: @courses.sorted(), target: @target }
}

pub fn Combination.includes(self, course: OldCourse) -> Bool {
  claim result
    == (course.institution == @institution and any code in @courses { code == course.code })

  course.institution == @institution and @courses.has(course.code)
}

// Whether a correction to a transcript leaves the facts of each of its old courses as they were.
pub spec fn Combination.stands(self, was: Transcript, now: Transcript) -> Bool {
  every course in was { not @includes(course) or course.stands_in_spec(now) }
}

// The credits that a student earned in its old courses.
pub spec fn Combination.earned_in(self, transcript: [OldCourse]) -> Credits {
  transcript.sum(course => {
    is_named = course.institution == @institution and @courses.has(course.code)
    if is_named and course.grade is not :f { course.credits } else { 0 }
  })
}

// Whether a student passed every one of its old courses.
pub spec fn Combination.is_passed_in(self, transcript: [OldCourse]) -> Bool {
  every code in @courses {
    any course in transcript {
      course.institution == @institution and course.code == code and course.grade is not :f
    }
  }
}

// Returns where its courses are in the transcript, or none unless the student passed them all.
pub fn Combination.locate(self, transcript: Transcript) -> List<Size>? {
  claim (result is not none) == @is_passed_in(transcript)
  claim if result is some(places) {
    every place, course in transcript { places.has(place) == @includes(course) }
  }

  claim if result is some(places) {
    ledger.earned_at(transcript, places) == @earned_in(transcript)
  }

  var places = List<Size>()
  for place, course in transcript {
    invariant every at in places { at < place and @includes(transcript[at]) }

    if not @includes(course) { continue }
    if course.earned() == 0 { return none }
    places.push(place)
  }

  spec found = places.map(at => transcript[at].code)
  proof all_found_if_as_many(found, @courses)
  if places.size == @courses.size { places } else { none }
}

proof fn all_found_if_as_many<T: Exact>(found: [T], wanted: [T]) {
  require found.all_distinct(code => code), wanted.all_distinct(code => code)
  require every code in found { wanted.has(code) }
  claim (found.size == wanted.size) == every code in wanted { found.has(code) }

  pigeonhole(found, code => code, wanted)
  if wanted.all(code => found.has(code)) { pigeonhole(wanted, code => code, found) }
}
