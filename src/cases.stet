// A student's case, as it's stored.
import ./combinations { Combination }
import ./reviews { Status }
import ./terms { Code }
import ./transcript { Transcript }

// `reviews` has what people have done about this student's combinations. It's no precedent.
pub data Case { program: Code, transcript: Transcript, reviews: Map<Combination, Status> = Map() }

// Replaces the transcript, and removes and returns the reviews that were about a course that's now
// gone or different, since they were made on the wrong facts.
pub fn Case.correct(edit self, take transcript: Transcript) -> List<Combination> {
  changed = @transcript.filter(course => not transcript.has(course))
  outdated = @reviews.keys().filter(each => changed.any(course => each.includes(course)))
  @reviews.retain((combination, _) => not outdated.has(combination))
  @transcript = transcript
  outdated
}
