// What a reader is shown of a case.
import codec
import json { Json }
import sha256
import ./cases { Match, Stage }
import ./credit { Credit }
import ./terms { Code }
import ./transcript { OldCourse }

// `credit` is none in a department's part.
pub data View is Json {
  student: Text,
  stage: Stage,
  program: Code,
  transcript: List<OldCourse>,
  matches: List<Match>,
  credit: Credit?,
}

// What a department needs to rule on its own matches.
pub fn View.part_for(self, department: Code) -> View {
  matches = @matches.filter(each => each.department == department)
  transcript = @transcript.filter(course => matches.any(each => each.combination.includes(course)))
  View { student: @student, stage: @stage, program: @program, transcript, matches, credit: none }
}

// A hash of just what's shown. A counter would have to be saved, and would tell a department when
// the rest of the case changed.
pub fn View.version(self) -> Text { codec.hex(sha256.sha256(json.encode(self))) }
