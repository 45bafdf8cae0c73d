// What a case's history is made of.
import format { Flat }
import json { Json }
import server/store
import ./combinations { Combination }
import ./reviews { Note }
import ./transcript { CourseId }
import ./withholdings

// What an action is about.
pub type Subject = combination(Combination) | course(CourseId)

// A reply has one of these in place of the other.
pub data SubjectFields is Json { combination: Combination? = none, course: CourseId? = none }

pub fn Subject.fields(self) -> Flat<SubjectFields> {
  Flat(match self {
    :combination(combination) => SubjectFields { combination }
    :course(course) => SubjectFields { course }
  })
}

pub type Step = review(Combination, reviews.Action) | withholding(CourseId, withholdings.Action)

pub fn Step.subject(self) -> Subject {
  match self {
    :review(combination, _) => :combination(combination)
    :withholding(course, _) => :course(course)
  }
}

pub fn Step.action_name(self) -> Str {
  match self {
    :review(_, action) => action.name
    :withholding(_, action) => action.name
  }
}

// Whether an appeal about its subject would be against it.
pub fn Step.is_refusal(self) -> Bool {
  self is :review(_, :refuse | :revoke) | :withholding(_, :withhold)
}

pub data Entry { by: Text, at: Moment, step: Step, note: Note }

pub Entry is store.Row {
  version = 2
  fn upgrade(take old: EntryV1) -> Entry {
    Entry { by: old.by, at: old.at, step: :review(old.combination, old.action), note: old.note }
  }
}

// An entry from before a course could be withheld.
data EntryV1 { by: Text, at: Moment, combination: Combination, action: reviews.Action, note: Note }
pub EntryV1 is store.Row
