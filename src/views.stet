// What a reader is shown of a case.
import codec
import json { Json }
import sha256
import ./cases { Match, Stage }
import ./credit { Credit }
import ./terms { Code }
import ./transcript { OldCourse }

// `credit` is none in a department's part.
pub data View is Json {
  student: Text,
  stage: Stage,
  program: Code,
  transcript: List<OldCourse>,
  matches: List<Match>,
  credit: Credit?,
}

// Whether it has nothing that's outside a department's matches.
pub spec fn View.is_only_for(self, department: Text) -> Bool {
  has_only_its_matches = every each in @matches { each.department == department }
  has_only_their_courses = every course in @transcript {
    any each in @matches { each.combination.includes(course) }
  }

  has_only_its_matches and has_only_their_courses and @credit is none
}

// What a department needs to rule on its own matches.
pub fn View.part_for(self, department: Code) -> View {
  claim result.student == @student and result.stage == @stage and result.program == @program
  claim result.matches == @matches.filter(each => each.department == department)
  claim every course in @transcript {
    result.transcript.has(course) == result.matches.any(each => each.combination.includes(course))
  }

  claim result.is_only_for(department)

  matches = @matches.filter(each => each.department == department)
  transcript = @transcript.filter(course => matches.any(each => each.combination.includes(course)))
  View { student: @student, stage: @stage, program: @program, transcript, matches, credit: none }
}

// A hash of just what's shown. A counter would have to be saved, and would tell a department when
// the rest of the case changed.
pub fn View.version(self) -> Text { codec.hex(sha256.sha256(json.encode(self))) }
