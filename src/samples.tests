// Values that several modules' tests build on.
import ./combinations { Combination }
import ./terms { Code, CourseCredits }
import ./transcript { Grade, OldCourse, Year }

pub fn old_course(
  code: Str,
  credits: CourseCredits = 3,
  year: Year = 2024,
  grade: Grade = :b,
  topics: Str = "",
) -> OldCourse {
  OldCourse {
    institution: "STATE",
    code,
    title: code,
    credits,
    year,
    grade,
    topics: topics.words().map(topic => Text(topic)),
  }
}

pub fn taught(code: Str, topics: Str) -> OldCourse { old_course(code, topics: topics) }

// `courses` has spaces between its codes.
pub fn combination(courses: Str, target: Str) -> Combination {
  Combination { institution: "STATE", courses: courses.words().map(code => Code(code)), target }
}
