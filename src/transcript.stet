// The courses that a student took elsewhere.
import json { Json }
import ./terms { Code, CourseCredits, Credits, Title, Topics, are_distinct }
import ./topics

// A pass without a letter ranks below every passing letter, so it can't stand in for one.
pub table Grade | rank: Int {
  a_plus        | 13
  a             | 12
  a_minus       | 11
  b_plus        | 10
  b             | 9
  b_minus       | 8
  c_plus        | 7
  c             | 6
  c_minus       | 5
  d_plus        | 4
  d             | 3
  d_minus       | 2
  pass          | 1
  f             | 0
}

pub Grade is Json {
  a_plus as "A+"
  a as "A"
  a_minus as "A-"
  b_plus as "B+"
  b as "B"
  b_minus as "B-"
  c_plus as "C+"
  c as "C"
  c_minus as "C-"
  d_plus as "D+"
  d as "D"
  d_minus as "D-"
  pass as "P"
  f as "F"
}

pub type Year = Int where 1900 <= it <= 9999

pub data OldCourse is Json {
  institution: Code,
  code: Code,
  title: Title,
  credits: CourseCredits,
  year: Year,
  grade: Grade,
  topics: Topics = [],
}

// Names an old course. A transcript has each only once.
pub data CourseId is Json { institution: Code, code: Code }

pub fn OldCourse.id(self) -> CourseId { CourseId { institution: @institution, code: @code } }

// Whether a transcript has this course with the facts that a decision about it rests on.
pub spec fn OldCourse.stands_in_spec(self, transcript: [OldCourse]) -> Bool {
  opaque

  claim if transcript.has(self) { result }

  any other in transcript {
    (other.institution, other.code) == (@institution, @code)
      and (other.credits, other.year, other.grade) == (@credits, @year, @grade)
      and topics.are_among(@topics, other.topics)
      and topics.are_among(other.topics, @topics)
  }
}

fn OldCourse.stands_in(self, transcript: Transcript) -> Bool {
  claim result == @stands_in_spec(transcript)

  transcript.any(other => {
    other.institution == @institution
      and other.code == @code
      and (other.credits, other.year, other.grade) == (@credits, @year, @grade)
      and topics.are_the_same(other.topics, @topics)
  })
}

// Whether a correction to a transcript leaves its facts as they were.
pub spec fn CourseId.stands(self, was: Transcript, now: Transcript) -> Bool {
  every course in was { course.id() != self or course.stands_in_spec(now) }
}

// The courses that a correction removes, or whose facts it changes. Comparing topics can be slow,
// so call this once, and not for each decision.
pub fn changed_courses(was: Transcript, now: Transcript) -> List<OldCourse> {
  claim every course in result { was.has(course) and not course.stands_in_spec(now) }
  claim every course in was { course.stands_in_spec(now) or result.has(course) }

  was.filter(course => not course.stands_in(now))
}

pub type EarnedCredits = Credits where 0 <= it <= 100

pub fn OldCourse.earned(self) -> EarnedCredits {
  claim result == if @grade is :f { 0 } else { @credits }

  if @grade.rank >= Grade.pass.rank { @credits } else { 0 }
}

// A course that was taken again is listed once, or its credits could be spent twice.
pub type Transcript = List<OldCourse>
  where 1 <= it.size <= 100 and are_distinct(it.map(course => (course.institution, course.code))),
    "must have 1 to 100 courses, and none of them twice"
