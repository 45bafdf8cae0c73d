// A student's case, as it's stored.
import json { Json }
import ./combinations { Combination }
import ./credit { Credit }
import ./entries { Step }
import ./questions { Priority }
import ./reviews { Status }
import ./terms { Code }
import ./transcript { CourseId, Transcript, changed_courses }
import ./withholdings { Withholdings }

// `reviews` has what people have done about this student's combinations. It's no precedent.
pub data Case {
  program: Code,
  transcript: Transcript,
  reviews: Map<Combination, Status> = Map(),
  withholdings: Withholdings = Map(),
  statement: Statement? = none,
}

// A combination in a case. It has a `precedent` if one settled it, and a `priority` if it's a
// question that the department has yet to settle.
pub data Match is Json {
  combination: Combination,
  department: Code,
  status: Status,
  precedent: Text? = none,
  priority: Priority? = none,
}

// The settled matches and their credit, as they stood when the registrar posted them.
pub data Statement { posted_by: Text, posted_at: Moment, matches: List<Match>, credit: Credit }

pub type Stage = open | posted

pub fn Case.stage(self) -> Stage {
  if @statement is none { :open } else { :posted }
}

pub fn Case.has_appeal(self) -> Bool {
  @reviews.any((_, status) => status is :appealed)
    or @withholdings.any((_, status) => status is :appealed)
}

// Replaces the transcript, and sets aside the reviews and withholdings that were about a course
// that's now gone or has other facts, since they were made on the wrong ones. Returns those steps.
pub fn Case.correct(edit self, take transcript: Transcript) -> List<Step> {
  claim @transcript == old transcript and @program == old @program
  claim identical(@statement, old @statement)
  claim every combination: Combination {
    is_intact = combination.stands(old @transcript, @transcript)
    @reviews.get(combination) == if is_intact { (old @reviews).get(combination) } else { none }
  }

  claim every course: CourseId {
    is_intact = course.stands(old @transcript, @transcript)
    @withholdings.get(course) == if is_intact { (old @withholdings).get(course) } else { none }
  }

  changed = changed_courses(@transcript, transcript)
  outdated = @reviews.keys().filter(each => changed.any(course => each.includes(course)))
  prove every combination: Combination {
    changed.any(course => combination.includes(course))
      != combination.stands(@transcript, transcript)
  }

  @reviews.retain((combination, _) => not outdated.has(combination))
  lifted = changed.map(course => course.id()).filter(course => @withholdings.has(course))
  @withholdings.retain((course, _) => not lifted.has(course))
  @transcript = transcript
  outdated.map(combination => Step.review(combination, :set_aside))
    + lifted.map(course => Step.withholding(course, :set_aside))
}
