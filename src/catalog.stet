// What this college offers: its courses, and the requirements of its degrees.
import json { Json }
import ./terms { Code, CourseCredits, Credits, Title, Topics, are_distinct }
import ./transcript { Grade }

pub data Course is Json { title: Title, department: Code, credits: CourseCredits, topics: Topics }

pub type RequiredCredits = Credits where 0 < it <= 1_000
pub type Choices = List<Code> where 1 <= it.size <= 500, "must have 1 to 500 courses"

// It's met by that many credits from any of these courses.
pub data Requirement is Json { name: Title, credits: RequiredCredits, courses: Choices }

pub type Requirements = List<Requirement>
  where it.size <= 50 and are_distinct(it.map(requirement => requirement.name)),
    "can have at most 50 requirements, each with its own name"

// Credit that no award takes is elective credit, if its course has this grade. `up_to` limits the
// awards and the electives together, but only electives are ever cut.
pub data Electives is Json { minimum_grade: Grade, up_to: RequiredCredits }

pub data Program is Json { title: Title, requirements: Requirements, electives: Electives? = none }
