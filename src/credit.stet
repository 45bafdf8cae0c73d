// What a student's accepted combinations come to, as it's shown in their case and then posted.
import json { Json }
import ./catalog { Course, Requirement }
import ./combinations { Combination }
import ./elective_credit { CourseLine, Policy }
import ./fit { Offer }
import ./ledger { Ledger }
import ./terms { Credits }
import ./transcript { CourseId, Transcript }

// `precedent` is none if it was accepted for this student alone.
pub data Accepted { combination: Combination, course: Course, precedent: Text? }

// `requirement` is none if it counts toward none.
pub data Line is Json {
  combination: Combination,
  title: Text,
  credits: Credits,
  requirement: Text?,
  precedent: Text?,
}

pub data Progress is Json { name: Text, required: Credits, counted: Credits }

// `awarded` includes `elective`. That and `courses` are none only in a statement that was posted
// before there was elective credit.
pub data Credit is Json {
  earned: Credits,
  awarded: Credits,
  elective: Credits?,
  awards: List<Line>,
  requirements: List<Progress>,
  unused: List<CourseId>,
  courses: List<CourseLine>?,
  is_best_fit: Bool,
}

// A line is made of courses that were passed, and earns the lesser of what they earned and what its
// new course is worth.
pub spec fn Line.is_award_of(self, accepted: Accepted, transcript: Transcript) -> Bool {
  @combination == accepted.combination
    and @precedent == accepted.precedent
    and @combination.is_passed_in(transcript)
    and @credits == min(accepted.course.credits, @combination.earned_in(transcript))
}

// A requirement counts no more than the awards that were sent to it.
pub spec fn Progress.is_within(self, awards: [Line]) -> Bool {
  @counted <= awards.sum(line => if line.requirement == @name { line.credits } else { 0 })
}

// Each old course has a line that accounts for all of its credits, and keeps to the policy. The
// lines add up to the awards and the electives, and only a course that's in an award pays for one.
pub spec fn Credit.is_accounted_for_spec(self, transcript: Transcript, policy: Policy) -> Bool {
  opaque
  lines = @courses else return false
  lines.size == transcript.size
    and lines.sum(line => line.in_award) == @awards.sum(line => line.credits)
    and @elective == lines.sum(line => line.elective)
    and every place, course in transcript {
      lines[place].accounts_for(course)
        and lines[place].keeps_to(policy, course, @awarded)
        and (lines[place].in_award == 0 or @awards.any(line => line.combination.includes(course)))
    }
}

pub fn tally(
  transcript: Transcript,
  accepted: [Accepted],
  requirements: [Requirement],
  policy: Policy,
) -> Credit {
  claim every course in transcript {
    result.awards.count(line => line.combination.includes(course)) <= 1
  }

  claim result.awards.all_distinct(line => line.combination.target)
  claim every line in result.awards {
    any each in accepted { line.is_award_of(each, transcript) }
  }

  claim result.earned == transcript.sum(course => course.earned())
  claim result.elective == result.awarded - result.awards.sum(line => line.credits)
  claim result.awarded <= result.earned
  claim every each in result.requirements { each.is_within(result.awards) }
  claim result.is_accounted_for_spec(transcript, policy)

  chosen = fit.choose(accepted.map(each => each.offer(transcript, policy)), requirements)
  var account = Ledger(transcript), awards = List<Line>()
  for pick in chosen.picks {
    invariant account.transcript == transcript
    invariant every line in awards {
      any each in accepted { line.is_award_of(each, transcript) }
    }

    invariant awards.size == account.awards.size
    invariant every at, line in awards { line.combination.target == account.awards[at].target }
    invariant awards.sum(line => line.credits) == account.awards.sum(award => award.credits)
    invariant every place, course in transcript {
      awards.count(line => line.combination.includes(course))
        <= ledger.times_spent(account.awards, place)
    }

    invariant every place, course in transcript {
      account.drawn[place] == 0 or awards.any(line => line.combination.includes(course))
    }

    Accepted { combination, course, precedent } = accepted[pick.offer]
    places = places_of(combination, transcript)
      .sorted_by(place => not policy.is_drawn_first(transcript[place]))
    prove every place, old_course in transcript {
      places.has(place) == combination.includes(old_course)
    }

    spec earlier = account.awards
    credits = account.award(places, combination.target, course.credits)
    prove every place in 0..transcript.size {
      ledger.times_spent(account.awards, place)
        == ledger.times_spent(earlier, place) + places.count(spent => spent == place)
    }

    prove every place, old_course in transcript {
      ledger.times_spent(account.awards, place)
        >= ledger.times_spent(earlier, place) + if combination.includes(old_course) { 1 } else { 0 }
    }

    awards.push(Line {
      combination,
      title: course.title,
      credits,
      requirement: pick.requirement.map(at => Text(requirements[at].name)),
      precedent,
    })
  }

  courses = policy.account(transcript, account.drawn)
  elective = courses.sum(line => line.elective)
  Credit {
    earned: transcript.sum(course => course.earned()),
    awarded: awards.sum(line => line.credits) + elective,
    elective,
    requirements: requirements.map(requirement => progress(requirement, awards)),
    unused: transcript
      .filter(course => not awards.any(line => line.combination.includes(course)))
      .map(course => course.id()),
    awards,
    courses,
    is_best_fit: chosen.is_best,
  }
}

fn places_of(combination: Combination, transcript: Transcript) -> List<Size> {
  combination.locate(transcript) else panic("a match is only made of courses that were passed")
}

// What a combination would earn, if it were accepted and its courses were free.
pub fn worth(combination: Combination, course: Course, transcript: Transcript) -> Credits {
  min(course.credits, places_of(combination, transcript).sum(place => transcript[place].earned()))
}

fn Accepted.offer(self, transcript: Transcript, policy: Policy) -> Offer {
  places = places_of(@combination, transcript)
  credits = worth(@combination, @course, transcript)
  low = places.filter(place => policy.is_below_minimum(transcript[place]))
  low_credits = min(credits, low.sum(place => transcript[place].earned()))
  Offer { places, target: @combination.target, credits, low_credits }
}

fn progress(requirement: Requirement, awards: [Line]) -> Progress {
  claim result.is_within(awards)

  sent = awards.sum(line => if line.requirement == requirement.name { line.credits } else { 0 })
  Progress {
    name: requirement.name,
    required: requirement.credits,
    counted: min(sent, requirement.credits),
  }
}
