// What a student's accepted combinations come to, as it's shown in their case and then posted.
import json { Json }
import ./catalog { Course, Requirement }
import ./combinations { Combination }
import ./elective_credit { CourseLine, Policy }
import ./fit { Offer }
import ./ledger { Ledger }
import ./terms { Credits }
import ./transcript { CourseId, Transcript }

// `precedent` is none if it was accepted for this student alone.
pub data Accepted { combination: Combination, course: Course, precedent: Text? }

// The credit that an accepted match earns. `requirement` is none if it counts toward none.
pub data Award is Json {
  combination: Combination,
  title: Text,
  credits: Credits,
  requirement: Text?,
  precedent: Text?,
}

pub data Progress is Json { name: Text, required: Credits, counted: Credits }

// `awarded` includes `elective`. That and `courses` are none only in a statement that was posted
// before there was elective credit.
pub data Credit is Json {
  earned: Credits,
  awarded: Credits,
  elective: Credits?,
  awards: List<Award>,
  requirements: List<Progress>,
  unused: List<CourseId>,
  courses: List<CourseLine>?,
  is_best_fit: Bool,
}

// An award is made of courses that were passed, and earns the lesser of what they earned and what
// its new course is worth.
pub spec fn Award.is_made_of(self, accepted: Accepted, transcript: Transcript) -> Bool {
  @combination == accepted.combination
    and @precedent == accepted.precedent
    and @combination.is_passed_in(transcript)
    and @credits == min(accepted.course.credits, @combination.earned_in(transcript))
}

// A requirement counts no more than the awards that were sent to it.
pub spec fn Progress.is_within(self, awards: [Award]) -> Bool {
  @counted <= awards.sum(award => if award.requirement == @name { award.credits } else { 0 })
}

// Each old course has a line that accounts for all of its credits, and keeps to the policy. The
// lines add up to the awards and the electives, and only a course that's in an award pays for one.
pub spec fn Credit.is_accounted_for_spec(self, transcript: Transcript, policy: Policy) -> Bool {
  opaque
  lines = @courses else return false
  lines.size == transcript.size
    and lines.sum(line => line.in_award) == @awards.sum(award => award.credits)
    and @elective == lines.sum(line => line.elective)
    and every place, course in transcript {
      lines[place].accounts_for(course)
        and lines[place].keeps_to(policy, course, @awarded)
        and (lines[place].in_award == 0 or @awards.any(award => award.combination.includes(course)))
    }
}

pub fn tally(
  transcript: Transcript,
  accepted: [Accepted],
  requirements: [Requirement],
  policy: Policy,
) -> Credit {
  claim every course in transcript {
    result.awards.count(award => award.combination.includes(course)) <= 1
  }

  claim result.awards.all_distinct(award => award.combination.target)
  claim every award in result.awards {
    any each in accepted { award.is_made_of(each, transcript) }
  }

  claim result.earned == transcript.sum(course => course.earned())
  claim result.elective == result.awarded - result.awards.sum(award => award.credits)
  claim result.awarded <= result.earned
  claim every each in result.requirements { each.is_within(result.awards) }
  claim result.is_accounted_for_spec(transcript, policy)

  chosen = fit.choose(accepted.map(each => each.offer(transcript, policy)), requirements)
  var account = Ledger(transcript), awards = List<Award>()
  for pick in chosen.picks {
    invariant account.transcript == transcript
    invariant every award in awards {
      any each in accepted { award.is_made_of(each, transcript) }
    }

    invariant awards.size == account.debits.size
    invariant every at, award in awards { award.combination.target == account.debits[at].target }
    invariant awards.sum(award => award.credits) == account.debits.sum(debit => debit.credits)
    invariant every place, course in transcript {
      awards.count(award => award.combination.includes(course))
        <= ledger.times_spent(account.debits, place)
    }

    invariant every place, course in transcript {
      account.drawn[place] == 0 or awards.any(award => award.combination.includes(course))
    }

    Accepted { combination, course, precedent } = accepted[pick.offer]
    places = places_of(combination, transcript)
      .sorted_by(place => not policy.is_drawn_first(transcript[place]))
    prove every place, old_course in transcript {
      places.has(place) == combination.includes(old_course)
    }

    spec earlier = account.debits
    credits = account.award(places, combination.target, course.credits)
    prove every place in 0..transcript.size {
      ledger.times_spent(account.debits, place)
        == ledger.times_spent(earlier, place) + places.count(spent => spent == place)
    }

    prove every place, old_course in transcript {
      ledger.times_spent(account.debits, place)
        >= ledger.times_spent(earlier, place) + if combination.includes(old_course) { 1 } else { 0 }
    }

    awards.push(Award {
      combination,
      title: course.title,
      credits,
      requirement: pick.requirement.map(at => Text(requirements[at].name)),
      precedent,
    })
  }

  courses = policy.account(transcript, account.drawn)
  elective = courses.sum(line => line.elective)
  Credit {
    earned: transcript.sum(course => course.earned()),
    awarded: awards.sum(award => award.credits) + elective,
    elective,
    requirements: requirements.map(requirement => progress(requirement, awards)),
    unused: transcript
      .filter(course => not awards.any(award => award.combination.includes(course)))
      .map(course => course.id()),
    awards,
    courses,
    is_best_fit: chosen.is_best,
  }
}

fn places_of(combination: Combination, transcript: Transcript) -> List<Size> {
  combination.locate(transcript) else panic("a match is only made of courses that were passed")
}

// What a combination would earn, if it were accepted and its courses were free.
pub fn worth(combination: Combination, course: Course, transcript: Transcript) -> Credits {
  min(course.credits, places_of(combination, transcript).sum(place => transcript[place].earned()))
}

fn Accepted.offer(self, transcript: Transcript, policy: Policy) -> Offer {
  places = places_of(@combination, transcript)
  credits = worth(@combination, @course, transcript)
  low = places.filter(place => policy.is_below_minimum(transcript[place]))
  low_credits = min(credits, low.sum(place => transcript[place].earned()))
  Offer { places, target: @combination.target, credits, low_credits }
}

fn progress(requirement: Requirement, awards: [Award]) -> Progress {
  claim result.is_within(awards)

  sent = awards.sum(award => if award.requirement == requirement.name { award.credits } else { 0 })
  Progress {
    name: requirement.name,
    required: requirement.credits,
    counted: min(sent, requirement.credits),
  }
}
