// What a ruling is about: some courses from one institution, in place of one of this college's.
import json { Json }
import ./terms { Code, are_distinct }
import ./transcript { OldCourse, Transcript }

pub type CourseCodes = List<Code>
  where 1 <= it.size <= 4 and are_distinct(it), "must have 1 to 4 different courses"

// The courses are sorted, so that a combination can be compared and used as a key.
pub data Combination is Json { institution: Code, courses: CourseCodes, target: Code }
  where courses.is_sorted()

pub Combination is Ordered

// A combination as a client writes it, with its courses in any order.
pub data SentCombination is Json { institution: Code, courses: CourseCodes, target: Code }

pub fn SentCombination.sorted(self) -> Combination {
  Combination { institution: @institution, courses: @courses.sorted(), target: @target }
}

pub fn Combination.includes(self, course: OldCourse) -> Bool {
  course.institution == @institution and @courses.has(course.code)
}

// Returns where its courses are in the transcript, or none unless the student passed them all.
pub fn Combination.locate(self, transcript: Transcript) -> List<Size>? {
  claim if result is some(places) {
    every place, course in transcript { places.has(place) == @includes(course) }
  }

  var places = List<Size>()
  for place, course in transcript {
    if not @includes(course) { continue }
    if course.earned() == 0 { return none }
    places.push(place)
  }

  if places.size == @courses.size { places } else { none }
}
